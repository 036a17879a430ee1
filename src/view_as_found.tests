// What the screen shows for a plan with `found` lines, and how they last through changes to it.
import io
import system { FakeDisk }
import ./desk { Desk }
import ./samples { t1_found, t1_return }

with Fs, Disk, FileInfo, FileControl = FakeDisk.new()

test "the first row shows the switches as they were found" {
  var desk = Desk(each(samples.as_found_text, "{t1_found};{t1_return}"))
  screen = desk.press("")
  rows = screen.lines().filter(row => row.starts_with("│✓"))
  for at, title in ["As found", "Work, then return", "1. open G2"] {
    expect rows[at].starts_with("│✓ {title} ")
  }

  expect screen.contains("The plan passes") and screen.contains("╭ As found ")
  expect screen.contains("│Found off normal: D1, CB1, CB2, D2, G1, G2, TIE  ")
  expect screen.contains("Now isolated and grounded: T1")
  for switch in ["○ D1", "□ CB1", "□ CB2", "○ D2", "▼ G1", "▼ G2", "■ TIE", "▽ G3", "■ CB3"] {
    expect screen.contains(switch)
  }

  expect not desk.press("j").contains("Found off normal")
}

test "what was found isn't undone, but still has to end up back to normal" {
  var desk = Desk(t1_found)
  var screen = desk.press("n")
  expect screen.contains("✗ 1 problem") and screen.contains("╭ Back in service ")
  expect screen.contains("Not back to normal: D1, CB1, CB2, D2, G1, G2, TIE.")
  expect desk.app.stages.value.map(stage => stage.point) == [:start, :work, :finish]

  desk = Desk("found closed TIE; open CB2; open CB1; open D2; open D1; close G1; close G2")
  screen = desk.press("n")
  expect screen.contains("✗ 1 problem") and screen.contains("Not back to normal: TIE.")
  expect desk.press("k").contains("╭ 12. close CB2 ")
}

test "a breaker that was found open can stick there" {
  var desk = Desk(samples.as_found_text)
  var screen = desk.press("rjjjjjjso")
  expect screen.contains("✗ 4 problems") and screen.contains("╭ 6. close CB2 ")
  expect screen.contains("CB2 is stuck, and didn't close.")
  screen = desk.press("j")
  expect screen.contains("Loses supply: Hospital, School")
  expect screen.contains("Hospital has to stay") and screen.contains("School has to stay")
  expect desk.press("j").contains("Not back to normal: CB2.")
}

test "customers who were found without supply didn't lose it, but a rule for them is broken" {
  var desk = Desk("found open D1")
  screen = desk.press("")
  expect screen.contains("✗ 4 problems") and screen.contains("✗ As found")
  expect screen.contains("│Hospital has to stay supplied.")
  expect screen.contains("│School has to stay supplied.") and not screen.contains("→")
  expect screen.contains("Still without supply: Hospital, School")
  expect not screen.contains("Loses supply")
  expect desk.press("j").contains("T1 isn't isolated for the work.")
  expect desk.press("j").contains("Not back to normal: D1.")
}

test "switches that were all found normal are in normal service" {
  var desk = Desk("{each("found open TIE", "found closed CB1")};{samples.outage_text}")
  screen = desk.press("")
  expect screen.contains("The plan passes") and screen.contains("✓ Normal service")
  expect not screen.contains("Found off normal") and not screen.contains("As found")
}

test "found lines stay at the top, and are saved as they were written" {
  top = "{t1_found}  # from the night shift"
  var desk = Desk("{top};issue P1 on T1;cancel P1;{t1_return};")
  screen = desk.press("j")
  expect screen.contains("The plan passes") and screen.contains("╭ 1. issue P1 on T1 ")
  expect desk.press("[") == screen and desk.app.is_saved()
  expect desk.press("]w").contains("Saved.")
  expect io.read_text("a.plan") == "{top};cancel P1;issue P1 on T1;{t1_return};".replace(";", "\n")
}

test "undo brings back the found lines that a load took away" {
  var desk = Desk("{t1_found};{t1_return}")
  io.save("a.plan", t1_return.replace(";", "\n"))
  var screen = desk.press("l")
  expect screen.contains("✓ Normal service") and screen.contains("✗ 9 problems")
  screen = desk.press("u")
  expect screen.contains("✓ As found") and screen.contains("The plan passes")
}
