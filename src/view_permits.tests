// How permits are listed, marked and refused on the screen. permits.tests has their rules.
import system { FakeDisk }
import ./desk { Desk }
import ./samples { t1_out }

with Fs, Disk, FileInfo, FileControl = FakeDisk.new()

// What's underlined on the diagram, which is above its legend.
fn Desk.underlined(edit self) -> Text {
  frame = @frame()
  rows = frame.runs()[..2 + @app.model.drawing.rows]
  rows.flat_map(row => row).filter(run => run.style.underline).map(run => run.text).join("")
}

test "a permit is listed and its part is marked, from its issue until it's canceled" {
  var desk = Desk("{t1_out}; issue P1 on T1")
  for (typed, title, is_in_force) in [
    ("rkk", "7. close G2", false),
    ("j", "8. issue P1 on T1", true),
    ("j", "Work, then return", true),
    ("j", "9. cancel P1", false),
    ("j", "10. open G2", false),
  ] {
    screen = desk.press(typed)
    expect screen.contains("The plan passes") and screen.contains("╭ {title} ")
    expect screen.contains("│Permit P1: T1  ") == is_in_force
    expect screen.contains("═*T1*═") == is_in_force
    expect desk.underlined() == if is_in_force { "*T1*" } else { "" }
    expect screen.contains("*underlined* covered by a permit")
  }
}

test "a permit that's canceled before the return isn't canceled again" {
  var desk = Desk("{t1_out}; issue P1 on T1; cancel P1")
  screen = desk.press("rj")
  expect screen.contains("The plan passes") and screen.contains("╭ 10. open G2")
}

test "a permit that's moved ahead of its ground is refused, until that's undone" {
  var desk = Desk("{t1_out}; issue P1 on T1")
  desk.session.resize((120, 24))
  var screen = desk.press("rk[")
  expect screen.contains("✗ 2 problems") and screen.contains("✗ 7. issue P1 on T1")
  expect screen.contains(
    "REFUSED: T1 isn't grounded for the work: a ground doesn't count through T1."
  )
  expect screen.contains("│T1 → G1  ") and not screen.contains("Permit P1")
  screen = desk.press("n")
  expect screen.contains("╭ 10. cancel P1") and screen.contains("P1 isn't in force.")
  expect desk.press("u").contains("The plan passes")
}

test "a covered breaker still shows its position, and whether it's stuck" {
  var desk = Desk(
    "{t1_out}; issue P1 on T1 CB1; close CB1",
    samples.riverside_text(:own_rules_and("rule isolate CB1 for work")),
  )
  var screen = desk.press("n")
  expect screen.contains("✗ 2 problems") and screen.contains("Permit P1: T1, CB1")
  expect screen.contains("STOPPED: permit P1 needs CB1 left as it is.")
  expect desk.underlined() == "□*CB1*T1*"
  screen = desk.press("so")
  expect screen.contains("CB1 is stuck, and didn't close.") and not screen.contains("STOPPED")
  expect desk.underlined() == "□!CB1*T1*"
}

test "a permit that's refused is on no row, and leaves one of the same name as it was" {
  var desk = Desk("{t1_out}; issue P1 on T1 CB1 L1")
  for _ in 0..19 {
    expect not desk.press("j").contains("Permit") and desk.underlined() == ""
  }

  desk = Desk("{t1_out}; issue P1 on T1; issue P1 on L1; cancel P1")
  screen = desk.press("n")
  expect screen.contains("P1 is already in force.") and screen.contains("│Permit P1: T1  ")
}

test "the sample with two crews passes, until a ground comes off before the second has finished" {
  var desk = Desk(samples.two_crews_text)
  screen = desk.press("rkk")
  expect screen.contains("The plan passes")
  expect screen.contains("Permit P1: T1") and screen.contains("Permit P2: T1")
  expect desk.press("rj]k").contains("STOPPED: permit P2 needs T1 grounded.")
}
