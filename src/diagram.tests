import ./samples { switched }

fn painted(toggled: Str) -> Frame {
  station = samples.riverside(:no_rules)
  positions = switched(station, toggled)
  var frame = Frame.new((80, 7))
  paint(edit frame, station, Scene {
    positions,
    conditions: survey.conditions(station.circuit, positions),
  })

  frame
}

fn style_of(frame: Frame, text: Str) -> Style? {
  frame.runs().flat_map(row => row).first_where(run => run.text.contains(text))?.style
}

test "the diagram is drawn with lines, which show their condition" {
  lines = painted("TIE CB1 CB2 D1 D2 G1 G2").text().lines().map(line => copy line.trim())
  expect lines[1] == "(North)━[L1]━○ D1┄□ CB1═╦═[T1]═╦═□ CB2┄○ D2━[BusA]━━━━━━━━┻━■ F2━⌂ School"
  expect lines[2] == "▼ G1   ▼ G2           ┗━● D5━┓"
}

test "equipment has the color of its condition" {
  frame = painted("CB1 CB2 D1 D2 G1 G2")
  expect style_of(frame, "[T2]")?.color == :red
  expect style_of(frame, "[T1]")?.color == :green
  expect style_of(frame, "[BusA]")?.color == :usual
  expect style_of(frame, "D1")?.color == :usual
}

test "equipment isn't green until it's both isolated and grounded" {
  expect style_of(painted("CB1 CB2 G1 G2"), "[T1]")?.color == :yellow
  expect style_of(painted("CB1 CB2 D1 D2"), "[T1]")?.color == :cyan
}

test "without color, a ground behind open breakers doesn't look safe" {
  expect painted("CB1 CB2 D1 D2 G1 G2").text().contains("═[T1]═")
  expect not painted("CB1 CB2 G1 G2").text().contains("═[T1]═")
}
