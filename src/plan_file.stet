// Loads a plan and saves it, while the trainee may also have it open in an editor.
import io
import ./mistake { Mistake }
import ./model { Model }
import ./plan { Plan }

// The file as it was when it was last read or saved.
pub type PlanFile {
  path: Path,
  contents: Text,
  pub readonly plan: Plan,
  failed_writes: Set<Text> = Set(),  // since then. Any of them may be what it now holds.
}

pub type Problem = inaccessible(io.Error) | invalid(Mistake) | changed

pub fn Problem.describe(self) -> Text {
  match self {
    :inaccessible(error) => "{error.reason}"
    :invalid(mistake) => mistake.describe()
    :changed => "the file has been changed. Press l to load it"
  }
}

pub fn load(path: Path, model: Model) -> PlanFile {
  contents = io.read_text(path) catch e { fail Problem.inaccessible(e) }
  written = plan.read(model, contents) catch e { fail Problem.invalid(e) }
  PlanFile { path, contents, plan: written }
}

pub fn PlanFile.reload(edit self, model: Model) {
  // A pipe can only be read once. Waiting for more would freeze the screen.
  entry = io.stat(@path) catch e { fail Problem.inaccessible(e) }
  if entry is some(stat) and stat.kind is not (:file | :folder) {
    fail Problem.inaccessible(io.error(@path, :not_file))
  }

  self = load(@path, model)
}

// It won't overwrite what someone else has written since the file was read.
pub fn PlanFile.save(edit self, revised: Plan) {
  claim if succeeds { @plan == revised }

  contents = @text_of(revised)
  io.update(@path, on_disk => {
    if on_disk is some(bytes) and not @recognizes(bytes) { fail Problem.changed }
    copy contents.bytes
  }) catch e {
    match e {
      Problem(refusal) => fail refusal
      io.Error(error) => {
        @failed_writes.add(contents)
        fail Problem.inaccessible(error)
      }
    }
  }

  self = PlanFile { path: @path, contents, plan: revised }
}

// Even the same plan would change it, if saving mends a line's ending or drops a byte-order mark.
pub fn PlanFile.would_be_changed_by(self, revised: Plan) -> Bool { @text_of(revised) != @contents }

fn PlanFile.text_of(self, revised: Plan) -> Text {
  ending = if @contents.contains("\r\n") { "\r\n" } else { "\n" }
  revised.lines.map(line => line.text + ending).join("")
}

fn PlanFile.recognizes(self, on_disk: [u8]) -> Bool {
  on_disk == @contents.bytes or @failed_writes.any(text => on_disk == text.bytes)
}
