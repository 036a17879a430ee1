import io
import random
import system { FakeDisk }
import ./desk { Desk, down, escape }
import ./samples
import ./yards { pick }

with Fs, Disk, FileInfo, FileControl = FakeDisk.new()

const load_question = "Your changes to the plan aren't saved. Load the file anyway?"
const replace_question = "You undid a load. Replace the plan in the file?"

// The sample exercise, with its first step moved down.
fn moved() -> Desk {
  var desk = Desk(samples.mistakes_text)
  expect desk.press("").contains("✗ 10 problems")
  expect desk.press(" ]").contains("✗ 8 problems")
  desk
}

fn Desk.asks_at_q(edit self) -> Bool {
  screen = @press("q")
  screen.contains("╭ Quit ") and screen.contains("aren't saved") and not @session.has_quit()
}

test "l asks about a new order, and a second l isn't an answer" {
  var desk = moved()
  expect desk.press("ll").contains(load_question)
  screen = desk.press(escape)
  expect screen.contains("✗ 8 problems") and not screen.contains(load_question)
  expect desk.asks_at_q()
}

test "d discards the order and loads, and one u brings it back after any number of loads" {
  var desk = moved()
  expect desk.press("ld").contains("✗ 10 problems")
  screen = desk.press("l")
  expect screen.contains("Loaded. Nothing has changed.") and not screen.contains(load_question)
  expect desk.press("u").contains("✗ 8 problems") and desk.asks_at_q()
}

test "loading what was just saved asks nothing, and takes no undo" {
  var desk = moved()
  screen = desk.press("wl")
  expect screen.contains("Loaded. Nothing has changed.") and not screen.contains(load_question)
  expect desk.press("u").contains("✗ 10 problems")
  expect desk.press("w").contains("Saved.") and io.read_text("a.plan") == samples.mistakes_text
}

test "nothing is discarded if the file can't be loaded" {
  var desk = moved()
  io.save("a.plan", "Open CB1")
  expect desk.press("l").contains(load_question)
  screen = desk.press("d")
  expect screen.contains("Not loaded: line 1: ") and screen.contains("✗ 8 problems")
  expect desk.asks_at_q()
}

const with_permit: Text = "{samples.outage_text}issue P1 on T1\n"

// The sample outage, after a line was added to its file and loaded, and that was undone.
fn after_undone_load() -> Desk {
  var desk = Desk(samples.outage_text)
  io.save("a.plan", with_permit)
  expect desk.press("l").contains("Loaded. Press u ")
  desk.press("u")
  desk
}

test "saving asks before it replaces a load that was undone, and a second w isn't an answer" {
  var desk = after_undone_load()
  expect desk.press("qww").contains(replace_question)
  expect desk.press(escape).contains("q quit") and not desk.session.has_quit()
  expect desk.press("ww").contains(replace_question)
  desk.press(escape)
  expect io.read_text("a.plan") == with_permit
  desk.press("qwy")
  expect desk.session.has_quit() and io.read_text("a.plan") == samples.outage_text
}

test "y doesn't write over a file that has changed again, or quit" {
  var desk = after_undone_load()
  expect desk.press("qw").contains(replace_question)
  io.save("a.plan", "open F1")
  expect desk.press("y").contains("Not saved: the file has been changed")
  expect not desk.session.has_quit() and io.read_text("a.plan") == "open F1"
}

test "if the disk fails that save, the program stays, and the next save asks again" {
  var desk = after_undone_load()
  expect desk.press("qw").contains(replace_question)
  Fs.syncs_before_failure = each(0, 1)
  expect desk.press("y").contains("Not saved: ") and not desk.session.has_quit()
  Fs.syncs_before_failure = none
  expect desk.press("w").contains(replace_question)
  expect desk.press("y").contains("Saved.") and not desk.session.has_quit()
}

// A new order was saved, an editor wrote the old one back, and then a save was refused.
fn after_refusal() -> Desk {
  var desk = moved()
  desk.press("w")
  io.save("a.plan", samples.mistakes_text)
  expect desk.press("w").contains("Not saved: the file has been changed. Press l to load it.")
  desk
}

test "an order that the file no longer holds is unsaved, and can be put back" {
  var desk = after_refusal()
  expect desk.press("").contains("Plan (w to save)") and desk.asks_at_q()
  desk.press(escape)
  expect desk.press("lduwy").contains("Saved.")
  expect io.read_text("a.plan").lines()[1..3] == ["close TIE", "open CB2"]
  desk.press("q")
  expect desk.session.has_quit()
}

test "it stays unsaved through an undo, and a load that fails" {
  var desk = after_refusal()
  io.save("a.plan", "Open CB1")
  desk.press(each("u", "]u", "ld"))
  expect desk.asks_at_q()
}

const riverside_breakers: List<Text> = ["F1", "CB1", "CB2", "F2", "TIE", "CB3", "CB4", "F3", "F4"]

test "in a short window, each breaker is in view as it's chosen, and so are the keys" {
  var desk = Desk(samples.outage_text)
  desk.session.resize((80, each(10, 8)))
  for row, name in riverside_breakers {
    expect desk.press(if row == 0 { "s" } else { down }).contains("c stuck closed")
    expect desk.highlighted() == name
  }

  expect desk.press("c").contains("Stuck: F4 ")
}

test "a taller window shows all nine breakers at once" {
  var desk = Desk(samples.outage_text)
  desk.session.resize((80, each(24, 13)))
  screen = desk.press("s")
  for name in riverside_breakers { expect screen.contains("│ {name}  ") }
}

test "from 8 rows up, the breaker that's marked is the one that's seen highlighted" (seed: u64) {
  run_as_written()
  var rng = random.new(seed)
  names = List.filled_by(rng.between(1, 30), number => "B{number}")
  row = names.map(name => "[{name}]-").join("")
  model_text = "source S\nbus End\nbreaker {names.join(" ")}\ndiagram\n[S]-{row}[End]"
  var desk = Desk("open {pick(edit rng, names)}", model_text)
  desk.session.resize((80, rng.between(8, 20)))
  desk.press(" s")  // The list opens at that step's breaker.
  for _ in 0..30 {
    if rng.chance(0.3) {
      desk.session.resize((rng.between(20, 100), rng.between(8, 20)))
    } else {
      // Any key, click or turn of the wheel that leaves the dialog open.
      events =
        desk.session.active_events().filter(event => event is not :key(:char(_) | :escape, _))
      desk.session.send_event(pick(edit rng, events))
    }

    screen = desk.frame().text()
    expect screen.contains("c stuck closed") and screen.contains(" back ")  // The keys may wrap.
    expect names.has(desk.highlighted())
  }

  seen = desk.highlighted()
  desk.press(pick(edit rng, ["c", "o"]))
  expect samples.names(desk.app.model.value, desk.app.stuck.keys()) == seen
}
