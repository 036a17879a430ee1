// These tests run the real main on a fake terminal. Time is simulated, so waiting takes no time.
import sockets { FakeSignals }
import system { FakeDisk, FakeEnv, FakeLog, FakeStdin, FakeStdout }
import unix { FakeTerminal }
import ./samples

fn disk_with_files() -> FakeDisk {
  var disk = FakeDisk.new()
  disk.files["yard.model"] = copy samples.riverside_text(:own_rules).bytes
  disk.files["outage.plan"] = copy samples.outage_text.bytes
  disk
}

with Env = FakeEnv { vars: Map(), arguments: ["yard.model", "outage.plan"] },
  Fs, Disk, FileInfo, FileControl = disk_with_files(),
  Log = FakeLog.new(),
  Signals = FakeSignals.new(),
  Stdin = FakeStdin { input: [], stays_open: true },
  Stdout, Console = FakeStdout.new(),
  Terminal = FakeTerminal.new()

test "q quits, and the terminal is put back" {
  // If the q were lost, the program would rightly keep running.
  run_as_written()
  Stdin.after(2s, "q")
  expect main() == 0 and Terminal.mode is :normal
  expect Stdout.out.contains("Hospital")
}

test "Ctrl-C isn't a success" {
  run_as_written()
  Stdin.after(1s, "\x03")
  expect main() == 130
}

test "the terminal is put back after SIGTERM" {
  run_as_written()  // If the signal were lost, the program would rightly keep running.
  Signals.after(1s, :term)
  _ = main()
  expect Terminal.mode is :normal and Signals.exit_signal == :term
}

test "it says so if there's no terminal" {
  run_as_written()
  Terminal.attached = false
  expect main() == 1 and Log.lines.any(line => line.contains("can't use the terminal"))
}

test "a mistake in the model is reported with its file and line" {
  run_as_written()
  Fs.files["yard.model"] = copy "diagram\n[Grid]-".bytes
  expect main() == 1
  expect Log.lines == ["rehearse: yard.model: line 2: the wire in column 7 has a loose end"]
}

test "so is a mistake in the plan" {
  run_as_written()
  Fs.files["outage.plan"] = copy "open CB9".bytes
  expect main() == 1
  expect Log.lines == ["rehearse: outage.plan: line 1: the model has nothing named CB9"]
}

test "so is a malformed permit" {
  run_as_written()
  Fs.files["outage.plan"] = "close TIE\n{each(samples.malformed_permits)}".into_bytes()
  expect main() == 1 and Log.lines[0].starts_with("rehearse: outage.plan: line 2: ")
}

test "so is a mistake in a found line" {
  run_as_written()
  text = each(samples.mistaken_founds)
  Fs.files["outage.plan"] = copy text.bytes
  expect main() == 1
  expect Log.lines[0].starts_with("rehearse: outage.plan: line {text.lines().size}: ")
}

test "so is a source that's found grounded" {
  run_as_written()
  Fs.files["outage.plan"] = copy "found closed G1".bytes
  expect main() == 1
  expect Log.lines
    == ["rehearse: outage.plan: as found, G1 grounds a source: North → L1 → D1 → CB1 → G1"]
}

test "so is a file that's missing" {
  run_as_written()
  name = each("yard.model", "outage.plan")
  _ = Fs.files.swap_remove(name)
  expect main() == 1 and Log.lines == ["rehearse: {name}: no such file or folder"]
}
