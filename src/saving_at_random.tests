// Presses keys at random while an editor rewrites the file. After each, the question on the screen,
// the plan and the file have to be as they're worked out here, on paper.
import io
import random
import system { FakeDisk }
import ./desk { Desk, escape }
import ./yards { pick }

with Fs, Disk, FileInfo, FileControl = FakeDisk.new()

const model_text = "source S\nbreaker A B\ncustomer C\ndiagram\n[S]-[A]-[B]-[C]"

// There are only a few plans, so that the editor and the trainee often arrive at the same one.
const first_plan = "open A\nopen B\n"
const mistaken_plan = "Open A\n"
const edits: List<Text> = [first_plan, "open B\nopen A\n", "open A # now\nopen B\n", mistaken_plan]

table Key | typed: Str {
  reorder | "]"
  undo    | "u"
  save    | "w"
  load    | "l"
  quit    | "q"
  discard | "d"
  yes     | "y"
  escape  | escape
}

table Question     | words: Str {
  quit             | "Your changes to the plan aren't saved.  "
  load             | "Your changes to the plan aren't saved. Load the file anyway?"
  replace          | "You undid a load. Replace the plan in the file?"
  replace_and_quit | "You undid a load. Replace the plan in the file?"
}

data Change { plan_before: Text, is_load: Bool }

data Paper {
  plan: Text = first_plan,
  on_disk: Text = first_plan,
  last_seen: Text = first_plan,  // on disk, when it was last loaded or saved
  past: List<Change> = [],
  has_undone_load: Bool = false,
  was_save_refused: Bool = false,
  question: Question? = none,
  notice: Text = "",  // how it begins
  has_quit: Bool = false,
}

fn Paper.is_saved(self) -> Bool { @plan == @last_seen and not @was_save_refused }

fn Paper.has_to_confirm_save(self) -> Bool { @has_undone_load and not @is_saved() }

fn Paper.press(edit self, key: Key) {
  @notice = ""
  match (@question.take(), key) {
    (none, :reorder) => @reorder()
    (none, :undo) => @undo()
    (none, :save) => if @has_to_confirm_save() { @question = :replace } else { _ = @save() }
    (none, :load) => if @is_saved() { @load() } else { @question = :load }
    (none, :quit) => if @is_saved() { @has_quit = true } else { @question = :quit }
    (some(:load), :discard) => @load()
    (some(:quit), :discard) => @has_quit = true
    (some(:quit), :save) => if @has_to_confirm_save() {
      @question = :replace_and_quit
    } else {
      @has_quit = @save()
    }
    (some(:replace), :yes) => _ = @save()
    (some(:replace_and_quit), :yes) => @has_quit = @save()
    (_, :escape) => {}
    (unanswered, _) => @question = unanswered
  }
}

fn Paper.reorder(edit self) {
  @past.push(Change { plan_before: @plan, is_load: false })
  @plan = @plan.lines().reversed().map(line => "{line}\n").join("")
}

fn Paper.undo(edit self) {
  change = @past.pop() else return
  @plan = change.plan_before
  if change.is_load { @has_undone_load = true }
}

fn Paper.save(edit self) -> Bool {
  if @on_disk != @last_seen {
    @notice = "Not saved: the file has been changed."
    @was_save_refused = true
    return false
  }

  @agree_on(@plan)
  @notice = "Saved."
  true
}

fn Paper.load(edit self) {
  if @on_disk == mistaken_plan {
    @notice = "Not loaded: line 1: "
    return
  }

  if @on_disk == @plan {
    @notice = "Loaded. Nothing has changed."
  } else {
    @notice = "Loaded. Press u "
    @past.push(Change { plan_before: @plan, is_load: true })
  }

  @agree_on(@on_disk)
}

// After a save or a load, only the list of changes is left from before.
fn Paper.agree_on(edit self, plan: Str) {
  self = Paper { plan, on_disk: plan, last_seen: plan, past: @past, notice: @notice }
}

fn press_in_both(edit desk: Desk, edit paper: Paper, key: Key) {
  desk.app.select(1)  // So ] swaps the two steps.
  screen = desk.press(key.typed)
  paper.press(key)
  expect io.read_text("a.plan") == paper.on_disk
  expect desk.session.has_quit() == paper.has_quit
  if paper.has_quit { return }

  expect desk.app.plan.lines.map(line => "{line.text}\n").join("") == paper.plan
  expect Question.all.first_where(each => screen.contains(each.words))?.words
    == paper.question?.words
  expect screen.contains("Plan (w to save)") != paper.is_saved()
  expect screen.contains(paper.notice)
}

test "no plan is dropped or written over without a question" (seed: u64) {
  run_as_written()
  var rng = random.new(seed)
  for _ in 0..10 {
    var desk = Desk(first_plan, model_text), paper = Paper {}
    while not paper.has_quit {
      if rng.chance(0.15) {
        paper.on_disk = pick(edit rng, edits)
        io.save("a.plan", paper.on_disk)
      }

      // Most keys that would quit are left out, or few sittings would get far.
      key = pick(edit rng, Key.all)
      var ahead = copy paper
      ahead.press(key)
      if not ahead.has_quit or rng.chance(0.2) { press_in_both(edit desk, edit paper, key) }
    }
  }
}
