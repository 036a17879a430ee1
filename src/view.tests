// The heading, the rows and their details. The view_*.tests files each add one subject.
import system { FakeDisk }
import ./desk { Desk, down, end }
import ./samples

with Fs, Disk, FileInfo, FileControl = FakeDisk.new()

test "each step redraws the diagram, and says what's out of service" {
  var desk = Desk(samples.outage_text)
  expect desk.press("k").contains("□ TIE")
  expect desk.press(" ").contains("■ TIE")
  expect desk.press(down).contains("# and now all of it")
  expect desk.press("j").contains("Now dead: T1")
  expect desk.press("jj").contains("Now isolated: T1")
  expect desk.press("r").contains("Now isolated and grounded: T1")
  expect desk.press("{end}j").contains("The plan passes") and desk.app.stage().point is :finish
}

test "a stopped step shows its path, in words and on the diagram" {
  var desk = Desk("close G1")
  screen = desk.press("n")
  expect screen.contains("STOPPED") and screen.contains("North → L1 → D1 → CB1 → G1")
  expect screen.contains("✗ 3 problems")  // T1 isn't ready for work, and G1 can't be opened again.
  highlighted = desk.highlighted()
  expect highlighted.contains("(North)━[L1]━● D1━■ CB1━┳") and highlighted.contains("▽ G1")
  expect not highlighted.contains("T1")
}

test "customers are named when they lose supply, and until it's restored" {
  var desk = Desk("open F3; open F4")
  expect desk.press("n").contains("Loses supply: Mill")
  expect desk.press("n").contains("Still without supply: Mill")

  // T1 isn't ready for work.
  expect desk.press("n").contains("Still without supply: Mill, Village")
  expect desk.press("n").contains("Loses supply: Mill")
  expect desk.press("rj").contains("Supply restored: Village")
}

test "a step that cuts a customer off is marked, even in a plan that passes" {
  var desk = Desk("open F3", samples.riverside_text(:no_rules))
  screen = desk.press("")
  expect screen.contains("! 1. open F3") and screen.contains("✓ 2. close F3")
  expect screen.contains("The plan passes")
  expect desk.press("n").contains("Loses supply: Mill")
}

test "one problem is enough to fail a plan" {
  var desk = Desk("")  // T1 isn't ready for work.
  screen = desk.press("")
  expect screen.contains("✗ 1 problem") and not screen.contains("passes")
}

test "the rules are shown first, and a broken one stays in view" {
  var desk = Desk("open F1; close TIE")
  expect desk.press("").contains("Rule: keep all customers supplied")
  expect not desk.press("j").contains("Still wrong")
  expect desk.press("j").contains("Still wrong: Hospital has to stay supplied.")
}

fn Desk.heading(edit self, columns: Size) -> Text {
  @session.resize((columns, 24))
  @frame().text().lines()[0].trim()
}

test "the title ends at a #, and is Substation if there's none" {
  (line, title) = each(("title Riverside #2", "Riverside"), ("", "Substation"))
  var desk = Desk("", samples.riverside_text(:own_rules).replace("title Riverside 66/11 kV", line))
  expect desk.heading(80).starts_with("{title}  ")
}

test "a long list of stuck breakers doesn't cut the verdict short" {
  var desk = Desk(samples.outage_text)
  for name in ["F1", "CB1", "CB2", "F2", "TIE"] { desk.stick_closed(name) }

  expect desk.heading(each(44, 30)).ends_with("✗ 11 problems")
}

type Length = Int where 1 <= it <= 40
type Problems = Int where 0 <= it <= 12

test "the verdict is whole at 30 columns or more, whatever else the heading holds" (
  title_length: Length,
  name_length: Length,
  is_wide: Bool,
  is_stuck: [Bool; 6],
  problems: Problems,
) {
  letter = if is_wide { "変" } else { "x" }
  title = letter.repeat(title_length)
  names = List.filled_by(is_stuck.size, at => "{letter.repeat(name_length)}{at}")
  row = names.map(name => "[{name}]-").join("")
  model_text = "title {title}\nsource S\nbus B\nbreaker {names.join(" ")}\ndiagram\n[S]-{row}[B]"

  // Each step is a problem, since the breaker is already closed.
  var desk = Desk("close {names[0]};".repeat(problems) + "return", model_text)
  for at, name in names {
    if is_stuck[at] { desk.stick_closed(name) }
  }

  expected = match problems {
    0 => "✓ The plan passes"
    1 => "✗ 1 problem"
    else => "✗ {problems} problems"
  }

  for columns in 30..=60 { expect desk.heading(columns).ends_with(expected) }
  roomy = desk.heading(140)
  expect roomy.starts_with("{title}  ") and roomy.ends_with(expected)
  expect roomy.contains("Stuck: ") == is_stuck.has(true)
}
