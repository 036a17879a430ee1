// What the screen says about grounds, and which of them count for work.
import system { FakeDisk }
import ./desk { Desk }
import ./samples

with Fs, Disk, FileInfo, FileControl = FakeDisk.new()

const isolate_t1 = "close TIE; open CB2; open CB1; open D2; open D1"

// Returns the screen at the work, which is wide enough that no problem wraps.
fn Desk.at_work(edit self) -> Text {
  @session.resize((120, 24))
  @press("r")
}

test "equipment that's grounded behind an open breaker isn't called isolated" {
  var desk = Desk("close TIE; open CB2; open CB1; close G1; close G2")
  screen = desk.press("r")
  expect screen.contains("Now grounded, not isolated: T1") and not screen.contains("Now isolated")
}

test "a ground on one side of a transformer leaves it and its other side ungrounded" {
  var desk = Desk("{isolate_t1}; close G1")
  screen = desk.at_work()
  expect screen.contains("✗ 1 problem") and screen.contains("Now isolated: T1")
  expect screen.contains("CB1═╦═[T1]┄┬┄□ CB2")
  expect screen.contains("T1 isn't grounded for the work: a ground doesn't count through T1.")
  expect screen.contains("│T1 → G1  ")
  highlighted = desk.highlighted()
  expect highlighted.contains("╦═[T1]┄") and highlighted.contains("▼ G1")
}

test "work with no ground at all has no path" {
  var desk = Desk(isolate_t1)
  screen = desk.at_work()
  expect screen.contains("✗ 1 problem") and screen.contains("T1 isn't grounded for the work.")
  expect desk.app.traced_path().is_empty()
}

test "a transformer with a ground on each side is ready for work" {
  var desk = Desk("{isolate_t1}; close G1; close G2")
  screen = desk.press("r")
  expect screen.contains("The plan passes") and screen.contains("Now isolated and grounded: T1")
}

test "a ground doesn't count through a closed breaker, even one that's stuck" {
  (ground, path) = each(("G2", "BusA → D2 → CB2 → G2"), ("G1", "BusA → D2 → CB2 → T1 → G1"))
  var desk = Desk(
    "open CB1; open D1; open D5; close {ground}",
    samples.riverside_text(:only("rule isolate and ground BusA for work")),
  )
  if each(false, true) { desk.stick_closed("CB2") }

  screen = desk.at_work()
  expect screen.contains("✗ 1 problem") and screen.contains("Now isolated: T1, BusA")
  expect screen.contains("BusA isn't grounded for the work: a ground doesn't count through CB2.")
  expect screen.contains("│{path}  ")
}

const feeder_text = """
  source Grid
  breaker CB
  isolator D1 D2
  line L1
  bus B
  ground G
  open G
  rule isolate and ground L1 for work
  diagram
  [Grid]-[CB]-[D1]-[L1]-[D2]-[B]-[G]
  """

test "a ground holds along a bus, a closed isolating switch and a line" {
  var desk = Desk("open CB; open D1; close G", feeder_text)
  screen = desk.press("r")
  expect screen.contains("The plan passes") and screen.contains("Now isolated and grounded: L1, B")
}

test "a ground doesn't count through a customer" {
  with_farm = "customer Farm\n" + feeder_text.replace("[B]", "[Farm]-[B]")
  var desk = Desk("open CB; open D1; close G", with_farm)
  screen = desk.at_work()
  expect screen.contains("✗ 1 problem") and screen.contains("Now isolated: L1")
  expect screen.contains("Now isolated and grounded: B")
  expect screen.contains("L1 isn't grounded for the work: a ground doesn't count through Farm.")
  expect screen.contains("│L1 → D2 → Farm → B → G  ")
}

test "a ground beyond a transformer stops a step, though the transformer isn't grounded" {
  var desk = Desk(samples.mistakes_text)
  screen = desk.press("rjjjj")
  expect screen.contains("✗ 10 problems") and screen.contains("╭ 11. close CB1")
  expect screen.contains("STOPPED") and screen.contains("North → L1 → D1 → CB1 → T1 → G2")
  expect screen.contains("Now dead: T1") and screen.contains("CB1─┬─[T1]╍╤╍□ CB2")
}
