// What each key does. The plan's list also takes the arrows, Home, End and the mouse.
import extra/term_ui as ui
import ./app { App }
import ./dialogs
import ./saving

pub fn handle(edit app: App) {
  ui.intercept_keys(_ => {
    app.notice = none
    false
  })

  if ui.is_pressed(:char(' '), help: "step") { app.select(app.selected + 1) }
  if ui.is_pressed(:char('j')) { app.select(app.selected + 1) }
  if ui.is_pressed(:char('k')) { app.select(app.selected - 1) }
  if ui.is_pressed(:char('n'), help: "problem") { app.select_next_problem() }
  if ui.is_pressed(:char('r')) { app.select_work() }
  if app.stage().findings.size > 1 and ui.is_pressed(:char('p'), help: "path") { app.trace_next() }

  if ui.is_pressed(:char('['), help: "earlier") { app.move_step(:earlier) }
  if ui.is_pressed(:char(']'), help: "later") { app.move_step(:later) }
  if ui.is_pressed(:char('u')) { app.undo() }
  if ui.is_pressed(:char('s'), help: "stuck") { app.dialog = dialogs.choose_breaker(app) }
  if ui.is_pressed(:char('w')) { saving.ask_or_carry_out(edit app, :save) }
  if ui.is_pressed(:char('l')) { saving.ask_or_carry_out(edit app, :load) }

  if ui.is_pressed(:char('?'), help: "keys") { app.dialog = :help }
  if ui.is_pressed(:char('q'), help: "quit") { saving.ask_or_carry_out(edit app, :quit) }
}
