// Edits a plan at random, in an App and in a plain list of lines, and compares the two.
import io
import system { FakeDisk }
import ./samples { riverside }

with Fs, Disk, FileInfo, FileControl = FakeDisk.new()

table Written  | text: Str {
  plain        | "open F1"
  commented    | "open F2 # é"
  closing      | "close TIE"
  issuing      | "issue P on T1 CB1 # crew"
  canceling    | "cancel P"
  found_open   | "found open F1 D5 # night shift"
  found_closed | "found closed TIE"
  comment      | "# open F3"
  blank        | ""
  divider      | "return"
}

type Draft = List<Written> where it.size <= 8

type Action = earlier(u8) | later(u8) | undo | save | reload | edit_elsewhere(Draft)

type Actions = List<Action> where it.size <= 24

data Paper {
  lines: List<Text>,
  on_disk: List<Text>,
  last_seen: List<Text>,           // on disk, when it was last loaded or saved
  was_save_refused: Bool = false,  // since then
  past: List<List<Text>> = [],
}

fn lines_of(draft: Draft) -> List<Text> {
  var lines = List<Text>()
  for line in draft {
    // A second return would be refused, and so would a found line that's repeated or late.
    match line {
      :divider => lines.push_unique(line.text)
      :found_open | :found_closed => if not lines.has(line.text) { lines.insert(0, line.text) }
      else => lines.push(line.text)
    }
  }

  lines
}

fn contents(lines: [Text]) -> Text { lines.map(line => "{line}\n").join("") }

fn is_step(line: Str) -> Bool {
  ["open", "close", "issue", "cancel"].any(verb => line.starts_with(verb))
}

fn Paper.whole(self) -> List<Text> {
  if @lines.has("return") { return @lines }
  var whole = @lines + ["return"]
  for at, line in reverse @lines {
    match line.words().list() {
      ["open", switch, ..] => whole.push("close {switch}")
      ["close", switch, ..] => whole.push("open {switch}")
      ["issue", ..] if not @lines[at..].has("cancel P") => whole.push("cancel P")
      else => {}
    }
  }

  whole
}

// The lines that have a row in the list on screen.
fn Paper.rows(self) -> List<Int> {
  whole = @whole()
  List
    .filled_by(whole.size, at => Int(at))
    .filter(at => is_step(whole[at]) or whole[at] == "return")
}

fn move_in_both(edit app: App, edit paper: Paper, choice: u8, way: Way) {
  (whole, rows) = (paper.whole(), paper.rows())
  row = choice % rows.size
  app.select(row + 1)
  app.move_step(way)

  next_row = if way is :earlier { row - 1 } else { row + 1 }
  if not is_step(whole[rows[row]]) { return }
  other = rows.get(next_row) else return
  paper.past.push(paper.lines)
  if max(rows[row], other) >= paper.lines.size { paper.lines = whole }
  paper.lines.swap(rows[row], other)
  expect app.selected == next_row + 1
}

test "no mix of moving, undoing, saving and loading loses a line" (draft: Draft, actions: Actions) {
  lines = lines_of(draft)
  var paper = Paper { lines, on_disk: lines, last_seen: lines }
  io.save("a.plan", contents(lines))
  var app = App(riverside(:no_rules), plan_file.load("a.plan", riverside(:no_rules)))
  for action in actions {
    match action {
      :earlier(choice) => move_in_both(edit app, edit paper, choice, :earlier)
      :later(choice) => move_in_both(edit app, edit paper, choice, :later)
      :undo => {
        app.undo()
        if paper.past.pop() is some(previous) { paper.lines = previous }
      }
      :save => {
        app.save()
        is_allowed = paper.on_disk == paper.last_seen
        expect (app.notice == "Saved.") == is_allowed
        paper.was_save_refused = not is_allowed
        if is_allowed {
          (paper.on_disk, paper.last_seen) = (paper.lines, paper.lines)
        }
      }
      :reload => {
        app.reload()
        if paper.on_disk != paper.lines { paper.past.push(paper.lines) }
        (paper.lines, paper.last_seen) = (paper.on_disk, paper.on_disk)
        paper.was_save_refused = false
      }
      :edit_elsewhere(other) => {
        paper.on_disk = lines_of(other)
        io.save("a.plan", contents(paper.on_disk))
      }
    }

    expect app.plan.lines.map(line => line.text) == paper.lines
    expect app.is_saved() == (paper.lines == paper.last_seen and not paper.was_save_refused)
    expect io.read_text("a.plan") == contents(paper.on_disk)
  }
}

test "wherever a save fails, the app doesn't take it as saved, and the next one works" {
  run_as_written()
  io.save("a.plan", "open F1\nopen F2\nopen F3\n")
  var app = App(riverside(:no_rules), plan_file.load("a.plan", riverside(:no_rules)))
  app.select(1)
  app.move_step(:later)
  Fs.failing_changes = [each(0..10)]
  app.save()
  Fs.failing_changes = []

  match each(0..3) {
    0 => app.undo()
    1 => app.move_step(:later)
    else => {}
  }

  shown = contents(app.plan.lines.map(line => line.text))
  if app.is_saved() { expect io.read_text("a.plan") == shown }
  app.save()
  expect app.is_saved() and io.read_text("a.plan") == shown
}
