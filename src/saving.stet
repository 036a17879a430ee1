// When a plan counts as saved, and when the trainee is asked before one could be lost.
import extra/term_ui as ui
import ./app { App, Change }
import ./model { Model }
import ./plan { Plan }
import ./plan_file { PlanFile }

// Each of these could lose a plan: the one on the screen, or the one in the file.
pub type Request = load | quit | save | save_and_quit

// The plan's file, and what has happened since the last save or load that succeeded.
pub type Saver {
  pub readonly file: PlanFile,
  is_file_in_doubt: Bool = false,  // it may no longer hold what was last read or saved
  has_undone_load: Bool = false,
}

pub fn Saver.new(take file: PlanFile) -> Saver { Saver { file } }

pub fn Saver.is_saved(self, shown: Plan) -> Bool { shown == @file.plan and not @is_file_in_doubt }

fn Saver.has_to_ask(self, request: Request, shown: Plan) -> Bool {
  match request {
    :load | :quit => not @is_saved(shown)
    // There's no redo, so the file may have the only copy of a plan that was loaded and undone.
    :save | :save_and_quit => @has_undone_load and not @is_saved(shown)
  }
}

pub fn Saver.save(edit self, shown: Plan) {
  claim if succeeds { @is_saved(shown) }
  claim if fails :changed {
    every wanted: Plan { not @is_saved(wanted) }
  }

  @file.save(shown) catch e {
    // A save that the disk fails may still have been written.
    if e is :changed or @file.would_be_changed_by(shown) { @is_file_in_doubt = true }
    fail e
  }

  @start_afresh()
}

// A load that fails leaves a saved plan saved.
pub fn Saver.reload(edit self, model: Model) {
  @file.reload(model)
  @start_afresh()
}

pub fn Saver.note_undo(edit self, undone: Change) {
  if undone is :load { @has_undone_load = true }
}

fn Saver.start_afresh(edit self) { (@is_file_in_doubt, @has_undone_load) = (false, false) }

pub fn ask_or_carry_out(edit app: App, request: Request) {
  if app.saver.has_to_ask(request, app.plan) {
    app.dialog = :confirm(request)
  } else {
    carry_out(edit app, request)
  }
}

// This doesn't ask, so it's for when the trainee has answered.
pub fn carry_out(edit app: App, request: Request) {
  match request {
    :quit => return ui.quit()
    :load => app.reload()
    :save => app.save()
    :save_and_quit => {
      app.save()
      if app.is_saved() { ui.quit() }
    }
  }

  app.dialog = none
}
