// Loads a plan and saves it, while the trainee may also have it open in an editor.
import io
import ./mistake { Mistake }
import ./model { Model }
import ./plan { Plan }

// The file as it was when it was last read or saved.
pub type PlanFile {
  path: Path,
  contents: Text,
  pub readonly plan: Plan,
  unconfirmed: Set<Text> = Set(),   // what failed saves since then may have left in it
  was_found_changed: Bool = false,  // by a save since then
}

pub type Problem = inaccessible(io.Error) | invalid(Mistake) | changed

pub fn Problem.describe(self) -> Text {
  match self {
    :inaccessible(error) => "{error.reason}"
    :invalid(mistake) => mistake.describe()
    :changed => "the file has been changed. Press l to load it"
  }
}

pub fn load(path: Path, model: Model) -> PlanFile {
  contents = io.read_text(path) catch e { fail Problem.inaccessible(e) }
  written = plan.read(model, contents) catch e { fail Problem.invalid(e) }
  PlanFile { path, contents, plan: written }
}

pub fn PlanFile.reload(edit self, model: Model) {
  // A pipe can only be read once. Waiting for more would freeze the screen.
  entry = io.stat(@path) catch e { fail Problem.inaccessible(e) }
  if entry is some(stat) and stat.kind is not (:file | :folder) {
    fail Problem.inaccessible(io.error(@path, :not_file))
  }

  self = load(@path, model)
}

pub fn PlanFile.holds(self, wanted: Plan) -> Bool {
  wanted == @plan and @unconfirmed.is_empty() and not @was_found_changed
}

// It won't overwrite what someone else has written since the file was read.
pub fn PlanFile.save(edit self, revised: Plan) {
  claim if succeeds { @holds(revised) }
  claim if fails :changed {
    every wanted: Plan { not @holds(wanted) }
  }

  ending = if @contents.contains("\r\n") { "\r\n" } else { "\n" }
  contents = revised.lines.map(line => line.text + ending).join("")
  io.update(@path, on_disk => {
    if on_disk is some(bytes) and not @recognizes(bytes) { fail Problem.changed }
    copy contents.bytes
  }) catch e {
    match e {
      Problem(refusal) => {
        @was_found_changed = true
        fail refusal
      }
      io.Error(error) => {
        if contents != @contents { @unconfirmed.add(contents) }
        fail Problem.inaccessible(error)
      }
    }
  }

  self = PlanFile { path: @path, contents, plan: revised }
}

fn PlanFile.recognizes(self, on_disk: [u8]) -> Bool {
  on_disk == @contents.bytes or @unconfirmed.any(text => on_disk == text.bytes)
}
