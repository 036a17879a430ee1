// What the screen shows, and what each key does.
import extra/term_ui as ui
import ./diagram
import ./drawing { Drawing }

pub fn show(drawing: Drawing) {
  ui.panel(
    "Diagram",
    height: :fill,
    () => ui.canvas((edit frame) => diagram.paint(edit frame, drawing)),
  )
  if ui.is_pressed(:char('q'), help: "quit") { ui.quit() }
  ui.key_help()
}
