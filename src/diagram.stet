// Paints the one-line diagram.
import extra/tui { Frame, Style }
import ./circuit { Id, Kind, Position, Positions }
import ./drawing { Direction }
import ./model { Model }
import ./survey { Condition }
import ./switching { Stuck }

// The substation at one moment, and a path to highlight in it.
pub data Scene {
  positions: Positions,
  conditions: List<Condition>,
  stuck: Stuck = Map(),
  covered: Set<Id> = Set(),  // by a permit
  path: Set<Id> = Set(),
}

pub const path_style = Style { color: :magenta, bold: true }
const stuck_style = Style { color: :yellow, bold: true }

// The characters for a wire, in the order of `shape`. They differ so that the diagram can be read
// without its colors.
table strokes(condition: Condition) -> Str {
  :live     => "━┃┏┓┗┛┣┫┳┻╋"
  :dead     => "─│┌┐└┘├┤┬┴┼"
  :isolated => "┄┆╭╮╰╯├┤┬┴┼"
  :grounded => "╍╏╒╕╘╛╞╡╤╧╪"
  :safe     => "═║╔╗╚╝╠╣╦╩╬"
}

// No two conditions have the same straight wires, which are the first two characters.
claim every one: Condition, other: Condition {
  one == other or every at in 0..2 {
    strokes(one).char_list()[at] != strokes(other).char_list()[at]
  }
}

pub table style(condition: Condition) -> Style {
  :live     => Style { color: :red }
  :dead     => Style {}
  :isolated => Style { color: :cyan }
  :grounded => Style { color: :yellow }
  :safe     => Style { color: :green }
}

// Green means that it's safe to work, and red that it's live. No two conditions share a color.
claim every condition: Condition {
  (style(condition).color is :green) == (condition.is_isolated and condition.is_grounded)
    and (style(condition).color is :red) == (condition is :live)
    and every other: Condition {
      other == condition or style(other).color != style(condition).color
    }
}

// Each is as wide as the `[name]` that it replaces.
fn symbol(kind: Kind, position: Position, name: Str, is_covered: Bool) -> Text {
  label = if is_covered { "*{name}" } else { " {name}" }
  match (kind, position) {
    (:breaker, :closed) => "■{label}"
    (:breaker, :open) => "□{label}"
    (:isolator, :closed) => "●{label}"
    (:isolator, :open) => "○{label}"
    (:ground, :closed) => "▼{label}"
    (:ground, :open) => "▽{label}"
    (:source, _) => "({name})"
    (:customer, _) => "⌂{label}"
    else => if is_covered { "*{name}*" } else { "[{name}]" }
  }
}

// A short piece of wire, for a legend.
pub fn swatch(condition: Condition) -> Text { wire(condition, [:left, :right]) }

// Paints as much as fits, from column `left` and row `top` of the diagram.
pub fn paint(edit frame: Frame, model: Model, scene: Scene, left: Int = 0, top: Int = 0) {
  for caption in model.drawing.captions {
    frame.put(caption.column - left, caption.row - top, caption.text, Style { dim: true })
  }

  for id, spot in model.drawing.spots {
    (column, row) = (spot.column - left, spot.row - top)
    if not 0 <= row < frame.rows { continue }
    is_covered = scene.covered.has(id)
    text = match spot.mark {
      :part(name) => symbol(model.circuit.kind(id), scene.positions.at(id), name, is_covered)
      else => wire(scene.conditions[id], spot.arms)
    }

    // The underline still marks a covered breaker whose * gives way to a !.
    frame.put(column, row, text, Style { ..scene.style_of(id), underline: is_covered })
    if scene.stuck.has(id) {
      frame.put(column + 1, row, "!", Style { ..stuck_style, underline: is_covered })
    }
  }
}

fn Scene.style_of(self, id: Id) -> Style {
  if @path.has(id) { return Style { ..path_style, reverse: true } }

  // An open switch has no color, since its two sides may differ.
  if @positions.at(id) is :open { Style {} } else { style(@conditions[id]) }
}

fn wire(condition: Condition, arms: [Direction]) -> Text {
  "{strokes(condition).char_list()[shape(arms)]}"
}

fn shape(arms: [Direction]) -> Size {
  match arms {
    [:left, :right] => 0
    [:up, :down] => 1
    [:right, :down] => 2
    [:left, :down] => 3
    [:right, :up] => 4
    [:left, :up] => 5
    [:right, :up, :down] => 6
    [:left, :up, :down] => 7
    [:left, :right, :down] => 8
    [:left, :right, :up] => 9
    [:left, :right, :up, :down] => 10
    else => panic("a wire has at least two arms, in the order of Direction")
  }
}
