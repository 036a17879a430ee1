// Saving, loading and quitting by their keys, and the questions that come first.
import io
import system { FakeDisk }
import ./desk { Desk, end, escape }
import ./samples

with Fs, Disk, FileInfo, FileControl = FakeDisk.new()

const load_question = "Your changes to the plan aren't saved. Load the file anyway?"
const replace_question = "You undid a load. Replace the plan in the file?"

test "quitting asks about a new order, and saves it only if that's chosen" {
  (answer, expected) = each(("w", "open F2\nopen F1\n"), ("d", "open F1\nopen F2"))
  var desk = Desk("open F1;open F2")
  expect desk.press("j]q").contains("aren't saved") and not desk.session.has_quit()
  desk.press(answer)
  expect desk.session.has_quit() and io.read_text("a.plan") == expected
}

test "a plan that's also edited elsewhere loses neither version" {
  var desk = Desk("open F1;open F2")
  io.save("a.plan", "open F3")
  expect desk.press("j]{end}qw").contains("Not saved") and not desk.session.has_quit()
  expect not desk.press("k").contains("Not saved")
  expect desk.press("ld").contains("1. open F3")
  expect desk.press("uwy").contains("Saved.") and io.read_text("a.plan") == "open F2\nopen F1\n"
}

test "a mistake in an edited plan is shown, and the old plan stays" {
  var desk = Desk("open F1")
  io.save("a.plan", "open F9")
  screen = desk.press("l")
  expect screen.contains("Not loaded: line 1: the model has nothing named F9.")
  expect screen.contains("1. open F1")
}

test "a malformed permit isn't loaded" {
  var desk = Desk("issue P1 on T1 CB1")
  io.save("a.plan", "close TIE\n{each(samples.malformed_permits)}")
  screen = desk.press("l")
  expect screen.contains("Not loaded: line 2: ") and screen.contains("1. issue P1 on T1")
}

test "nor is a mistake in a found line" {
  var desk = Desk("open F1")
  text = each(samples.mistaken_founds)
  io.save("a.plan", text)
  screen = desk.press("l")
  expect screen.contains("Not loaded: line {text.lines().size}: ") and screen.contains("1. open F1")
}

test "nor is a source that's found grounded" {
  var desk = Desk("open F1")
  io.save("a.plan", "found closed G1")
  screen = desk.press("l")
  expect screen.contains("Not loaded: as found, G1 grounds a source: North → L1 → D1 → CB1 → G1.")
  expect screen.contains("1. open F1") and screen.contains("▽ G1")
}

// The sample exercise, with its first step moved down.
fn moved() -> Desk {
  var desk = Desk(samples.mistakes_text)
  expect desk.press("").contains("✗ 10 problems")
  expect desk.press(" ]").contains("✗ 8 problems")
  desk
}

fn Desk.asks_at_q(edit self) -> Bool {
  screen = @press("q")
  screen.contains("╭ Quit ") and screen.contains("aren't saved") and not @session.has_quit()
}

test "l asks about a new order, and a second l isn't an answer" {
  var desk = moved()
  expect desk.press("ll").contains(load_question)
  screen = desk.press(escape)
  expect screen.contains("✗ 8 problems") and not screen.contains(load_question)
  expect desk.asks_at_q()
}

test "d discards the order and loads, and one u brings it back after any number of loads" {
  var desk = moved()
  expect desk.press("ld").contains("✗ 10 problems")
  screen = desk.press("l")
  expect screen.contains("Loaded. Nothing has changed.") and not screen.contains(load_question)
  expect desk.press("u").contains("✗ 8 problems") and desk.asks_at_q()
}

test "loading what was just saved asks nothing, and takes no undo" {
  var desk = moved()
  screen = desk.press("wl")
  expect screen.contains("Loaded. Nothing has changed.") and not screen.contains(load_question)
  expect desk.press("u").contains("✗ 10 problems")
  expect desk.press("w").contains("Saved.") and io.read_text("a.plan") == samples.mistakes_text
}

test "nothing is discarded if the file can't be loaded" {
  var desk = moved()
  io.save("a.plan", "Open CB1")
  expect desk.press("l").contains(load_question)
  screen = desk.press("d")
  expect screen.contains("Not loaded: line 1: ") and screen.contains("✗ 8 problems")
  expect desk.asks_at_q()
}

const with_permit: Text = "{samples.outage_text}issue P1 on T1\n"

// The sample outage, after a line was added to its file and loaded, and that was undone.
fn after_undone_load() -> Desk {
  var desk = Desk(samples.outage_text)
  io.save("a.plan", with_permit)
  expect desk.press("l").contains("Loaded. Press u ")
  desk.press("u")
  desk
}

test "saving asks before it replaces a load that was undone, and a second w isn't an answer" {
  var desk = after_undone_load()
  expect desk.press("qww").contains(replace_question)
  expect desk.press(escape).contains("q quit") and not desk.session.has_quit()
  expect desk.press("ww").contains(replace_question)
  desk.press(escape)
  expect io.read_text("a.plan") == with_permit
  desk.press("qwy")
  expect desk.session.has_quit() and io.read_text("a.plan") == samples.outage_text
}

test "y doesn't write over a file that has changed again, or quit" {
  var desk = after_undone_load()
  expect desk.press("qw").contains(replace_question)
  io.save("a.plan", "open F1")
  expect desk.press("y").contains("Not saved: the file has been changed")
  expect not desk.session.has_quit() and io.read_text("a.plan") == "open F1"
}

test "if the disk fails that save, the program stays, and the next save asks again" {
  var desk = after_undone_load()
  expect desk.press("qw").contains(replace_question)
  Fs.syncs_before_failure = each(0, 1)
  expect desk.press("y").contains("Not saved: ") and not desk.session.has_quit()
  Fs.syncs_before_failure = none
  expect desk.press("w").contains(replace_question)
  expect desk.press("y").contains("Saved.") and not desk.session.has_quit()
}

// A new order was saved, an editor wrote the old one back, and then a save was refused.
fn after_refusal() -> Desk {
  var desk = moved()
  desk.press("w")
  io.save("a.plan", samples.mistakes_text)
  expect desk.press("w").contains("Not saved: the file has been changed. Press l to load it.")
  desk
}

test "an order that the file no longer holds is unsaved, and can be put back" {
  var desk = after_refusal()
  expect desk.press("").contains("Plan (w to save)") and desk.asks_at_q()
  desk.press(escape)
  expect desk.press("lduwy").contains("Saved.")
  expect io.read_text("a.plan").lines()[1..3] == ["close TIE", "open CB2"]
  desk.press("q")
  expect desk.session.has_quit()
}

test "it stays unsaved through an undo, and a load that fails" {
  var desk = after_refusal()
  io.save("a.plan", "Open CB1")
  desk.press(each("u", "]u", "ld"))
  expect desk.asks_at_q()
}

test "a saved plan is still saved after a load that fails" {
  var desk = Desk("open F1;")
  io.save("a.plan", "Open CB1")
  expect desk.press("l").contains("Not loaded: line 1: ")
  desk.press("q")
  expect desk.session.has_quit()
}

test "so it is after the disk fails a save, unless that had something new to write" {
  // A save would add the last line's missing ending.
  (steps, is_new) = each(("open F1;", false), ("open F1", true))
  var desk = Desk(steps)
  Fs.syncs_before_failure = 0
  expect desk.press("w").contains("Not saved: ")
  expect desk.asks_at_q() == is_new
}

test "saving drops a byte-order mark, and ends every line with CR LF if any had it" {
  var desk = Desk("\u{FEFF}open F1\r\nopen F2\n# end")
  desk.press("j]w")
  expect io.read("a.plan") == "open F2\r\nopen F1\r\n# end\r\n".bytes
}

test "a plan whose file was deleted stays on the screen, and saving puts the file back" {
  var desk = Desk("open F1;open F2")
  io.remove("a.plan")
  screen = desk.press("l")
  expect screen.contains("Not loaded: no such file or folder.")
  expect screen.contains("╭ Plan ─") and screen.contains("1. open F1")
  expect desk.press("j]w").contains("Saved.") and io.read_text("a.plan") == "open F2\nopen F1\n"
}

test "the last row stays selected when a shorter plan is loaded, and when that's undone" {
  var desk = Desk(samples.outage_text)
  desk.press(end)
  io.save("a.plan", "close TIE")
  for (typed, verdict, rows) in [("l", "✗ 1 problem", 5), ("u", "The plan passes", 17)] {
    screen = desk.press(typed)
    expect screen.contains(verdict) and screen.contains("╭ Back in service ")
    expect desk.app.stages.value.size == rows and desk.app.selected == rows - 1
  }
}
