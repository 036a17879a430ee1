import io
import system { FakeDisk }
import ./desk { Desk, down, end }
import ./samples

with Fs, Disk, FileInfo, FileControl = FakeDisk.new()

test "each step redraws the diagram, and says what's out of service" {
  var desk = Desk(samples.outage_text)
  expect desk.press("k").contains("□ TIE")
  expect desk.press(" ").contains("■ TIE")
  expect desk.press(down).contains("# and now all of it")
  expect desk.press("j").contains("Now dead: T1")
  expect desk.press("jj").contains("Now isolated: T1")
  expect desk.press("r").contains("Now isolated and grounded: T1")
  expect desk.press("{end}j").contains("The plan passes") and desk.app.stage().point is :finish
}

test "a stopped step shows its path, in words and on the diagram" {
  var desk = Desk("close G1")
  screen = desk.press("n")
  expect screen.contains("STOPPED") and screen.contains("North → L1 → D1 → CB1 → G1")
  expect screen.contains("✗ 3 problems")  // T1 isn't ready for work, and G1 can't be opened again.
  highlighted = desk.highlighted()
  expect highlighted.contains("(North)━[L1]━● D1━■ CB1━┳") and highlighted.contains("▽ G1")
  expect not highlighted.contains("T1")
}

test "customers are named when they lose supply, and until it's restored" {
  var desk = Desk("open F3; open F4")
  expect desk.press("n").contains("Loses supply: Mill")
  expect desk.press("n").contains("Still without supply: Mill")

  // T1 isn't ready for work.
  expect desk.press("n").contains("Still without supply: Mill, Village")
  expect desk.press("n").contains("Loses supply: Mill")
  expect desk.press("rj").contains("Supply restored: Village")
}

test "a step that cuts a customer off is marked, even in a plan that passes" {
  var desk = Desk("open F3", samples.riverside_text(:no_rules))
  screen = desk.press("")
  expect screen.contains("! 1. open F3") and screen.contains("✓ 2. close F3")
  expect screen.contains("The plan passes")
  expect desk.press("n").contains("Loses supply: Mill")
}

test "one problem is enough to fail a plan" {
  var desk = Desk("")  // T1 isn't ready for work.
  screen = desk.press("")
  expect screen.contains("✗ 1 problem") and not screen.contains("passes")
}

test "the rules are shown first, and a broken one stays in view" {
  var desk = Desk("open F1; close TIE")
  expect desk.press("").contains("Rule: keep all customers supplied")
  expect not desk.press("j").contains("Still wrong")
  expect desk.press("j").contains("Still wrong: Hospital has to stay supplied.")
}

test "p traces each of a step's paths in turn" {
  var desk = Desk("open CB2")
  for (typed, customer) in [("j", "Hospital"), ("p", "School"), ("p", "Hospital")] {
    desk.press(typed)
    expect desk.highlighted().contains(customer)
  }
}

test "moving a step mends the plan and its return, and can be undone" {
  var desk = Desk("close TIE; open D2; open CB2; open CB1; open D1; close G1; close G2")
  expect desk.press("n").contains("✗ 2. open D2")
  var screen = desk.press("]")
  expect screen.contains("The plan passes") and screen.contains("╭ 3. open D2")
  expect desk.press("[[[[").contains("╭ 1. open D2")
  screen = desk.press("uuuu")
  expect screen.contains("✗ 2 problems") and screen.contains("╭ 2. open D2")
}

test "the sample exercise can be solved by reordering" {
  var desk = Desk(samples.mistakes_text)
  expect desk.press("").contains("✗ 10 problems")
  expect desk.press("n]n]n]njjj[[[").contains("The plan passes")
}

test "a stuck breaker spoils a good plan, until it's freed" {
  var desk = Desk(samples.outage_text)
  screen = desk.press("jso")
  expect screen.contains("TIE is stuck, and didn't close.") and screen.contains("□!TIE")
  expect desk.press("j").contains("Loses supply: Hospital, School")
  expect desk.press("ks").contains("TIE is stuck open, so it won't close")
  expect desk.press("f").contains("The plan passes")
  expect desk.press("u").contains("Stuck: TIE")
}

test "a breaker can stick on the way back into service" {
  var desk = Desk(samples.outage_text)
  desk.press("s{down}o")
  expect desk.press("r").contains("Now isolated and grounded: T1")
  expect desk.press("n").contains("CB1 is stuck, and didn't close.")
}

test "breakers stay stuck while others are marked, steps are moved and the plan is loaded" {
  var desk = Desk(samples.outage_text)
  expect desk.press("jjsc").contains("CB2 is stuck, and didn't open.")
  if each(false, true) { io.save("a.plan", "{samples.outage_text}# edited") }
  screen = desk.press("kso{each("", "]", "l")}s")
  expect screen.contains("CB2 is stuck closed") and screen.contains("TIE is stuck open")
}

fn Desk.heading(edit self, columns: Size) -> Text {
  @session.resize((columns, 24))
  @frame().text().lines()[0].trim()
}

test "a long list of stuck breakers doesn't cut the verdict short" {
  var desk = Desk(samples.outage_text)
  for name in ["F1", "CB1", "CB2", "F2", "TIE"] { desk.stick_closed(name) }

  expect desk.heading(each(44, 30)).ends_with("✗ 11 problems")
}

type Length = Int where 1 <= it <= 40
type Problems = Int where 0 <= it <= 12

test "the verdict is whole at 30 columns or more, whatever else the heading holds" (
  title_length: Length,
  name_length: Length,
  is_wide: Bool,
  is_stuck: [Bool; 6],
  problems: Problems,
) {
  letter = if is_wide { "変" } else { "x" }
  title = letter.repeat(title_length)
  names = List.filled_by(is_stuck.size, at => "{letter.repeat(name_length)}{at}")
  row = names.map(name => "[{name}]-").join("")
  model_text = "title {title}\nsource S\nbus B\nbreaker {names.join(" ")}\ndiagram\n[S]-{row}[B]"

  // Each step is a problem, since the breaker is already closed.
  var desk = Desk("close {names[0]};".repeat(problems) + "return", model_text)
  for at, name in names {
    if is_stuck[at] { desk.stick_closed(name) }
  }

  expected = match problems {
    0 => "✓ The plan passes"
    1 => "✗ 1 problem"
    else => "✗ {problems} problems"
  }

  for columns in 30..=60 { expect desk.heading(columns).ends_with(expected) }
  roomy = desk.heading(140)
  expect roomy.starts_with("{title}  ") and roomy.ends_with(expected)
  expect roomy.contains("Stuck: ") == is_stuck.has(true)
}

test "a model may have no breakers" {
  var desk = Desk("", "source S\ncustomer C\ndiagram\n[S]-[C]")
  expect desk.press("sc").contains("This model has no breakers.")
}

test "? lists the keys" {
  var desk = Desk("")
  expect desk.press("?").contains("move the step earlier or later")
  expect not desk.press("\x1b").contains("Keys")
}

test "quitting asks about a new order, and saves it only if that's chosen" {
  (answer, expected) = each(("w", "open F2\nopen F1\n"), ("d", "open F1\nopen F2"))
  var desk = Desk("open F1;open F2")
  expect desk.press("j]q").contains("aren't saved") and not desk.session.has_quit()
  desk.press(answer)
  expect desk.session.has_quit() and io.read_text("a.plan") == expected
}

test "a plan that's also edited elsewhere loses neither version" {
  var desk = Desk("open F1;open F2")
  io.save("a.plan", "open F3")
  expect desk.press("j]{end}qw").contains("Not saved") and not desk.session.has_quit()
  expect not desk.press("k").contains("Not saved")
  expect desk.press("ld").contains("1. open F3")
  expect desk.press("uwy").contains("Saved.") and io.read_text("a.plan") == "open F2\nopen F1\n"
}

test "a mistake in an edited plan is shown, and the old plan stays" {
  var desk = Desk("open F1")
  io.save("a.plan", "open F9")
  screen = desk.press("l")
  expect screen.contains("Not loaded: line 1: the model has nothing named F9.")
  expect screen.contains("1. open F1")
}

test "a malformed permit isn't loaded" {
  var desk = Desk("issue P1 on T1 CB1")
  io.save("a.plan", "close TIE\n{each(samples.malformed_permits)}")
  screen = desk.press("l")
  expect screen.contains("Not loaded: line 2: ") and screen.contains("1. issue P1 on T1")
}

test "nor is a mistake in a found line" {
  var desk = Desk("open F1")
  text = each(samples.mistaken_founds)
  io.save("a.plan", text)
  screen = desk.press("l")
  expect screen.contains("Not loaded: line {text.lines().size}: ") and screen.contains("1. open F1")
}

test "nor is a source that's found grounded" {
  var desk = Desk("open F1")
  io.save("a.plan", "found closed G1")
  screen = desk.press("l")
  expect screen.contains("Not loaded: as found, G1 grounds a source: North → L1 → D1 → CB1 → G1.")
  expect screen.contains("1. open F1") and screen.contains("▽ G1")
}

test "a diagram that doesn't fit follows a permit to its first part" {
  var desk = Desk("issue P1 on Village L1 # the line crew")
  desk.session.resize((50, 14))
  expect desk.press("j").contains("⌂ Village")
  desk.session.resize((120, 30))
  expect desk.press("").contains("# the line crew")
}

test "a diagram that doesn't fit follows the step, and can be panned" {
  var desk = Desk("open F4")
  desk.session.resize((50, 14))
  expect desk.press("").contains("more →↓,")
  expect desk.press("LLLLLLJJJ").contains("more ←↑,")
  expect desk.press("HHHK").contains("(North)")
  expect desk.press("j").contains("□ F4─⌂ Village")
}

test "any keys, on a screen of any size, leave a stage selected" (
  choices: [u8; 12],
  columns: u8,
  rows: u8,
) {
  var desk = Desk("open D2; close G1; open CB1")
  desk.session.resize((columns / 2, rows / 6))
  for choice in choices {
    _ = desk.frame()
    events = desk.session.active_events()
    desk.session.send_event(events[choice % events.size])
  }

  _ = desk.frame()
  expect desk.app.selected < desk.app.stages.value.size
}

test "the legend has the diagram's own strokes, colors and symbols" {
  var desk = Desk("")
  frame = desk.frame()
  runs = frame.runs().flat_map(row => row)
  for condition in Condition.all {
    entry = "{diagram.swatch(condition)} {condition.label}"
    expect runs.first_where(run => run.text.contains(entry))?.style == diagram.style(condition)
  }

  expect frame.text().contains("closed/open: ■□ breaker  ●○ isolating  ▼▽ grounding")
}
