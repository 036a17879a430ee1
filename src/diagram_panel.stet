// The panel that holds the diagram and its legend.
import extra/term_ui as ui
import extra/tui { Run, Style }
import ./app { App }
import ./diagram { Scene }
import ./survey { Condition }
import ./viewport { Axis }

const border = 2
const min_rows_for_legend = 9
const symbols = "closed/open: ■□ breaker  ●○ isolating  ▼▽ grounding   (source)  ⌂ customer"

table Pan | key: Char | columns: Int | rows: Int {
  left    | 'H'       | -1           | 0
  down    | 'J'       | 0            | 1
  up      | 'K'       | 0            | -1
  right   | 'L'       | 1            | 0
}

pub fn show(edit app: App, scene: Scene, columns: Size, max_rows: Size) {
  // The legend is the same at every stage, so that the panels don't jump from step to step.
  has_permits = app.stages.value.any(stage => not stage.permits.in_force.is_empty())
  legend_rows = if max_rows < min_rows_for_legend { 0 } else if has_permits { 3 } else { 2 }
  height = Size(min(app.model.drawing.rows + legend_rows + border, max_rows))
  across = Axis { total: app.model.drawing.columns, visible: columns - border }
  down = Axis { total: app.model.drawing.rows, visible: height - legend_rows - border }
  (left, top) = corner(app, across, down)
  for pan in Pan.all {
    if ui.is_pressed(:char(pan.key)) {
      app.panned_to = (left + pan.columns * across.stride(), top + pan.rows * down.stride())
    }
  }

  more = across.arrows(left, "←", "→") + down.arrows(top, "↑", "↓")
  title = if more.is_empty() { "Diagram" } else { "Diagram (more {more}, H J K L to pan)" }
  ui.panel(title, height: :fixed(height), () => {
    ui.canvas((edit frame) => diagram.paint(edit frame, app.model.value, scene, left, top))
    if legend_rows > 0 { legend(has_permits) }
  })
}

// The top left cell that's shown. Until the trainee pans, it keeps the step's part in view.
fn corner(app: App, across: Axis, down: Axis) -> (Int, Int) {
  if app.panned_to is some((left, top)) { return (across.limit(left), down.limit(top)) }
  part = app.latest_part() else return (0, 0)
  spot = app.model.drawing.spots[part]
  (across.center(spot.column), down.center(spot.row))
}

fn legend(has_permits: Bool) {
  ui.styled_text(Condition.all.map(legend_entry), wraps: false)
  ui.label(symbols, style: Style { dim: true })
  if has_permits {
    mark = Run { text: "*underlined*", style: Style { underline: true } }
    meaning = Run { text: " covered by a permit", style: Style { dim: true } }
    ui.styled_text([mark, meaning], wraps: false)
  }
}

fn legend_entry(condition: Condition) -> Run {
  Run { text: "{diagram.swatch(condition)} {condition.label}  ", style: diagram.style(condition) }
}
