// The list of keys and the list of breakers. saving.tests has the dialogs that ask a question.
import random
import system { FakeDisk }
import ./desk { Desk, down, escape }
import ./samples
import ./yards { pick }

with Fs, Disk, FileInfo, FileControl = FakeDisk.new()

test "? lists the keys" {
  var desk = Desk("")
  expect desk.press("?").contains("move the step earlier or later")
  expect not desk.press(escape).contains("Keys")
}

test "a model may have no breakers" {
  var desk = Desk("", "source S\ncustomer C\ndiagram\n[S]-[C]")
  expect desk.press("sc").contains("This model has no breakers.")
}

const riverside_breakers: List<Text> = ["F1", "CB1", "CB2", "F2", "TIE", "CB3", "CB4", "F3", "F4"]

test "in a short window, each breaker is in view as it's chosen, and so are the keys" {
  var desk = Desk(samples.outage_text)
  desk.session.resize((80, each(10, 8)))
  for row, name in riverside_breakers {
    expect desk.press(if row == 0 { "s" } else { down }).contains("c stuck closed")
    expect desk.highlighted() == name
  }

  expect desk.press("c").contains("Stuck: F4 ")
}

test "a taller window shows all nine breakers at once" {
  var desk = Desk(samples.outage_text)
  desk.session.resize((80, each(24, 13)))
  screen = desk.press("s")
  for name in riverside_breakers { expect screen.contains("│ {name}  ") }
}

test "from 8 rows up, the breaker that's marked is the one that's seen highlighted" (seed: u64) {
  run_as_written()
  var rng = random.new(seed)
  names = List.filled_by(rng.between(1, 30), number => "B{number}")
  row = names.map(name => "[{name}]-").join("")
  model_text = "source S\nbus End\nbreaker {names.join(" ")}\ndiagram\n[S]-{row}[End]"
  var desk = Desk("open {pick(edit rng, names)}", model_text)
  desk.session.resize((80, rng.between(8, 20)))
  desk.press(" s")  // The list opens at that step's breaker.
  for _ in 0..30 {
    if rng.chance(0.3) {
      desk.session.resize((rng.between(20, 100), rng.between(8, 20)))
    } else {
      // Any key, click or turn of the wheel that leaves the dialog open.
      events =
        desk.session.active_events().filter(event => event is not :key(:char(_) | :escape, _))
      desk.session.send_event(pick(edit rng, events))
    }

    screen = desk.frame().text()
    expect screen.contains("c stuck closed") and screen.contains(" back ")  // The keys may wrap.
    expect names.has(desk.highlighted())
  }

  seen = desk.highlighted()
  desk.press(pick(edit rng, ["c", "o"]))
  expect samples.names(desk.app.model.value, desk.app.stuck.keys()) == seen
}
