import io
import system { FakeDisk }
import ./desk { Desk }
import ./samples

with Fs, Disk, FileInfo, FileControl = FakeDisk.new()

const escape = "\x1b"
const load_question = "Your changes to the plan aren't saved. Load the file anyway?"

// The sample exercise, with its first step moved down.
fn moved() -> Desk {
  var desk = Desk(samples.mistakes_text)
  expect desk.press("").contains("✗ 10 problems")
  expect desk.press(" ]").contains("✗ 8 problems")
  desk
}

fn Desk.asks_at_q(edit self) -> Bool {
  screen = @press("q")
  screen.contains("╭ Quit ") and screen.contains("aren't saved") and not @session.has_quit()
}

test "l asks about a new order, and a second l isn't an answer" {
  var desk = moved()
  expect desk.press("ll").contains(load_question)
  screen = desk.press(escape)
  expect screen.contains("✗ 8 problems") and not screen.contains(load_question)
  expect desk.asks_at_q()
}

test "d discards the order and loads, and one u brings it back after any number of loads" {
  var desk = moved()
  expect desk.press("ld").contains("✗ 10 problems")
  screen = desk.press("l")
  expect screen.contains("Loaded. Nothing has changed.") and not screen.contains(load_question)
  expect desk.press("u").contains("✗ 8 problems") and desk.asks_at_q()
}

test "loading what was just saved asks nothing, and takes no undo" {
  var desk = moved()
  screen = desk.press("wl")
  expect screen.contains("Loaded. Nothing has changed.") and not screen.contains(load_question)
  expect desk.press("u").contains("✗ 10 problems")
  expect desk.press("w").contains("Saved.") and io.read_text("a.plan") == samples.mistakes_text
}

test "nothing is discarded if the file can't be loaded" {
  var desk = moved()
  io.save("a.plan", "Open CB1")
  expect desk.press("l").contains(load_question)
  screen = desk.press("d")
  expect screen.contains("Not loaded: line 1: ") and screen.contains("✗ 8 problems")
  expect desk.asks_at_q()
}
