// What the screen shows, and what each key does.
import extra/term_ui as ui
import ./diagram { Scene }
import ./model { Model }
import ./survey

pub fn show(model: Model) {
  scene = Scene {
    positions: model.normal,
    conditions: survey.conditions(model.circuit, model.normal),
  }

  ui.panel(
    "Diagram",
    height: :fill,
    () => ui.canvas((edit frame) => diagram.paint(edit frame, model, scene)),
  )
  if ui.is_pressed(:char('q'), help: "quit") { ui.quit() }
  ui.key_help()
}
