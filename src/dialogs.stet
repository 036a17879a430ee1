// The boxes that open over the screen.
import extra/term_ui as ui
import ./app { App }
import ./circuit { Id, Position }
import ./saving { Request }

pub type Dialog =
  | help
  | breakers(Size)  // with the selected row
  | confirm(Request)

const key_guide = """
  ↓ ↑  space  j k   next or previous step
  n                 next problem or loss of supply
  p                 trace the step's next path
  r                 go to the return to service
  [ ]               move the step earlier or later
  s                 mark a breaker as stuck, or free it
  u                 undo
  w l               write the plan to its file, or load it again
  H J K L           pan the diagram left, down, up or right
  Tab               let the arrows scroll the step's details
  q                 quit
  """

pub fn show(edit app: App) {
  dialog = app.dialog else return
  match dialog {
    :help => ui.dialog("help", "Keys", width: :fit, () => {
      ui.text(key_guide)
      close_at_escape(edit app)
    })
    :confirm(request) => confirm(edit app, request)
    :breakers(row) =>
      ui.dialog("breakers", "Stuck breakers", width: :fixed(60), () => breakers(edit app, row))
  }
}

// Starts at the selected step's switch, if that's a breaker.
pub fn choose_breaker(app: App) -> Dialog {
  :step(numbered) = app.stage().point else return :breakers(0)
  :move(move) = numbered.step else return :breakers(0)
  :breakers(app.model.circuit.all(:breaker).find(move.switch) else 0)
}

fn breakers(edit app: App, row: Size) {
  ids = app.model.circuit.all(:breaker)
  if ids.is_empty() {
    ui.text("This model has no breakers.")
  } else {
    chosen = ui.list("breakers", ids.size, row, height: :at_most(12), index => {
      ui.label(describe_breaker(app, ids[index]))
    })

    app.dialog = :breakers(chosen)
    if ui.is_pressed(:char('c'), help: "stuck closed") { mark(edit app, ids[chosen], :closed) }
    if ui.is_pressed(:char('o'), help: "stuck open") { mark(edit app, ids[chosen], :open) }
    if ui.is_pressed(:char('f'), help: "free") { mark(edit app, ids[chosen], none) }
  }

  close_at_escape(edit app)
}

fn describe_breaker(app: App, breaker: Id) -> Text {
  name = app.model.circuit.name(breaker)
  position = app.stuck.get(breaker) else return name
  "{name} is stuck {position.name}, so it won't {position.opposite().verb}"
}

fn mark(edit app: App, breaker: Id, position: Position?) {
  app.set_stuck(breaker, position)
  app.dialog = none
}

fn confirm(edit app: App, request: Request) {
  match request {
    :quit => ui.dialog("quit", "Quit", () => {
      ui.text("Your changes to the plan aren't saved.")
      if ui.is_pressed(:char('w'), help: "save") {
        saving.ask_or_carry_out(edit app, :save_and_quit)
      }

      if ui.is_pressed(:char('d'), help: "discard") { saving.carry_out(edit app, request) }
      close_at_escape(edit app)
    })
    :load => ui.dialog("load", "Load", width: :fit, () => {
      ui.text("Your changes to the plan aren't saved. Load the file anyway?")
      if ui.is_pressed(:char('d'), help: "discard and load") { saving.carry_out(edit app, request) }
      close_at_escape(edit app)
    })
    :save | :save_and_quit => ui.dialog("replace", "Save", width: :fit, () => {
      ui.text("You undid a load. Replace the plan in the file?")
      if ui.is_pressed(:char('y'), help: "replace") { saving.carry_out(edit app, request) }
      close_at_escape(edit app)
    })
  }
}

fn close_at_escape(edit app: App) {
  if ui.is_pressed(:escape, help: "back") { app.dialog = none }
  ui.separator()
  ui.key_help()
}
