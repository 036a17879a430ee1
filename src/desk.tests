// Runs the interface with no terminal, for tests that press its keys.
import io
import extra/term_ui as ui
import extra/tui { Frame }
import ./app { App }
import ./model
import ./plan_file
import ./samples
import ./view

// What a terminal sends for these keys.
pub const escape = "\x1b"
pub const down = "\x1b[B"
pub const home = "\x1b[H"
pub const end = "\x1b[F"

pub data Desk { app: App, session: ui.Session }

// The steps may be separated by semicolons. They're written to a.plan.
pub fn Desk.new(steps: Str, model_text: Str = samples.riverside_text(:own_rules)) -> Desk {
  station = model.read(model_text)
  io.save("a.plan", steps.replace(";", "\n"))
  Desk { app: App(station, plan_file.load("a.plan", station)), session: ui.Session.new((80, 24)) }
}

pub fn Desk.frame(edit self) -> Frame {
  @session.render((edit provider) => with ui.View = edit provider { view.show(edit @app) })
}

// Returns the screen after these keys.
pub fn Desk.press(edit self, typed: Str) -> ignorable Text {
  @session.send_keys(typed)
  @frame().text()
}

pub fn Desk.highlighted(edit self) -> Text { ui.highlighted_text(@frame()).trim() }

pub fn Desk.stick_closed(edit self, breaker: Str) {
  @app.set_stuck(samples.id(@app.model.value, breaker), :closed)
}
