import sim
import system { FakeDisk }
import tasks
import ./samples { riverside }

with Fs, Disk, FileInfo, FileControl = FakeDisk.new()

// Loads a plan, and returns it with its first step moved down.
fn reordered(text: Str) -> (PlanFile, Plan) {
  io.save("a.plan", text)
  file = load("a.plan", riverside(:no_rules))
  var revised = file.plan
  expect revised.move_step(riverside(:no_rules), 0, :later)
  (file, revised)
}

test "saving keeps every comment, space and line ending" {
  run_as_written()
  end = each("\n", "\r\n")
  var (file, revised) = reordered("open  F1 # é{end}{end}# b{end}\topen F2{end}")
  file.save(revised)
  file.save(revised)
  expect io.read_text("a.plan") == "\topen F2{end}{end}# b{end}open  F1 # é{end}"
}

test "it doesn't overwrite an editor's changes" {
  run_as_written()
  var (file, revised) = reordered("open F1\nopen F2\n")
  io.save("a.plan", "open F3\n")
  expect file.save(revised) fails :changed
  expect io.read_text("a.plan") == "open F3\n"
}

test "whatever the disk does, the file has the whole of one order or the other" {
  (before, after) = ("open F1\nopen F2\n", "open F2\nopen F1\n")
  var (file, revised) = reordered(before)
  simulate(() => file.save(revised) catch _ {})
  Disk.restart(Sim.below(9))
  on_disk = io.read_text("a.plan")
  expect on_disk == after or (on_disk == before and file.plan != revised)
}

test "when several trainees save at once, one succeeds and the others are told" {
  (file, _) = reordered("open F1\nopen F2\n")
  texts: List<Text> = ["open F1\n", "open F2\n", "open F3\n"]
  simulate(only: [], () => {
    outcomes = tasks.map(texts, text => {
      var own = copy file
      own.save(plan.read(riverside(:no_rules), text)) catch :changed { return false }
      true
    })

    expect outcomes.count(is_saved => is_saved) == 1
    expect texts.find(io.read_text("a.plan")) == outcomes.find(true)
  })
}

test "a save that fails at its last sync can be tried again" {
  run_as_written()
  var (file, revised) = reordered("open F1\nopen F2\n")
  Fs.syncs_before_failure = 1
  expect file.save(revised) fails :inaccessible(_)
  Fs.syncs_before_failure = none
  file.save(revised)
  expect io.read_text("a.plan") == "open F2\nopen F1\n"
}
