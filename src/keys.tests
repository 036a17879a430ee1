// What the keys do, apart from `w`, `l` and `q`, which are in saving.tests.
import io
import system { FakeDisk }
import ./desk { Desk, down }
import ./samples

with Fs, Disk, FileInfo, FileControl = FakeDisk.new()

test "p traces each of a step's paths in turn" {
  var desk = Desk("open CB2")
  for (typed, customer) in [("j", "Hospital"), ("p", "School"), ("p", "Hospital")] {
    desk.press(typed)
    expect desk.highlighted().contains(customer)
  }
}

test "moving a step mends the plan and its return, and can be undone" {
  var desk = Desk("close TIE; open D2; open CB2; open CB1; open D1; close G1; close G2")
  expect desk.press("n").contains("✗ 2. open D2")
  var screen = desk.press("]")
  expect screen.contains("The plan passes") and screen.contains("╭ 3. open D2")
  expect desk.press("[[[[").contains("╭ 1. open D2")
  screen = desk.press("uuuu")
  expect screen.contains("✗ 2 problems") and screen.contains("╭ 2. open D2")
}

test "the sample exercise can be solved by reordering" {
  var desk = Desk(samples.mistakes_text)
  expect desk.press("").contains("✗ 10 problems")
  expect desk.press("n]n]n]njjj[[[").contains("The plan passes")
}

test "a stuck breaker spoils a good plan, until it's freed" {
  var desk = Desk(samples.outage_text)
  screen = desk.press("jso")
  expect screen.contains("TIE is stuck, and didn't close.") and screen.contains("□!TIE")
  expect desk.press("j").contains("Loses supply: Hospital, School")
  expect desk.press("ks").contains("TIE is stuck open, so it won't close")
  expect desk.press("f").contains("The plan passes")
  expect desk.press("u").contains("Stuck: TIE")
}

test "a breaker can stick on the way back into service" {
  var desk = Desk(samples.outage_text)
  desk.press("s{down}o")
  expect desk.press("r").contains("Now isolated and grounded: T1")
  expect desk.press("n").contains("CB1 is stuck, and didn't close.")
}

test "breakers stay stuck while others are marked, steps are moved and the plan is loaded" {
  var desk = Desk(samples.outage_text)
  expect desk.press("jjsc").contains("CB2 is stuck, and didn't open.")
  if each(false, true) { io.save("a.plan", "{samples.outage_text}# edited") }
  screen = desk.press("kso{each("", "]", "l")}s")
  expect screen.contains("CB2 is stuck closed") and screen.contains("TIE is stuck open")
}

test "any keys, on a screen of any size, leave a stage selected" (
  choices: [u8; 12],
  columns: u8,
  rows: u8,
) {
  var desk = Desk("open D2; close G1; open CB1")
  desk.session.resize((columns / 2, rows / 6))
  for choice in choices {
    _ = desk.frame()
    events = desk.session.active_events()
    desk.session.send_event(events[choice % events.size])
  }

  _ = desk.frame()
  expect desk.app.selected < desk.app.stages.value.size
}

test "a stuck mark isn't a change to save, and marking it again takes no undo" {
  var desk = Desk(samples.outage_text)
  screen = desk.press("jjsc")
  expect screen.contains("Stuck: CB2") and screen.contains("✗ 3 problems")
  if each(true, false) {
    desk.press("q")
    expect desk.session.has_quit() and io.read_text("a.plan") == samples.outage_text
  } else {
    freed = desk.press("scu")
    expect freed.contains("The plan passes") and not freed.contains("Stuck")
  }
}

test "after Tab the arrows scroll the details, and j still selects a step" {
  rule = "Rule: move D1 only when CB1 is open"
  var desk = Desk(samples.outage_text)
  desk.session.resize((80, 16))
  expect not desk.press("").contains(rule)
  screen = desk.press("\t{down.repeat(8)}")
  expect screen.contains(rule) and screen.contains("╭ Normal service ")
  expect desk.press("j").contains("╭ 1. close TIE ")
}
