// Paints the one-line diagram.
import extra/tui { Color, Frame, Style }
import ./circuit { Id, Kind, Position, Positions }
import ./drawing { Direction }
import ./model { Model }
import ./survey { Condition }

// The substation at one moment.
pub data Scene { positions: Positions, conditions: List<Condition> }

// The characters for a wire, in the order of `shape`. They differ so that the diagram can be read
// without its colors.
table strokes(condition: Condition) -> Str {
  :live              => "━┃┏┓┗┛┣┫┳┻╋"
  :dead              => "─│┌┐└┘├┤┬┴┼"
  :isolated          => "┄┆╭╮╰╯├┤┬┴┼"
  :grounded or :safe => "═║╔╗╚╝╠╣╦╩╬"
}

pub table color(condition: Condition) -> Color {
  :live     => :red
  :dead     => :usual
  :isolated => :cyan
  :grounded => :yellow
  :safe     => :green
}

// Each is as wide as the `[name]` that it replaces.
pub fn symbol(kind: Kind, position: Position, name: Str) -> Text {
  match (kind, position) {
    (:breaker, :closed) => "■ {name}"
    (:breaker, :open) => "□ {name}"
    (:isolator, :closed) => "● {name}"
    (:isolator, :open) => "○ {name}"
    (:ground, :closed) => "▼ {name}"
    (:ground, :open) => "▽ {name}"
    (:source, _) => "({name})"
    (:customer, _) => "⌂ {name}"
    else => "[{name}]"
  }
}

// A short piece of wire, for a legend.
pub fn swatch(condition: Condition) -> Text { wire(condition, [:left, :right]).repeat(2) }

pub fn paint(edit frame: Frame, model: Model, scene: Scene) {
  for caption in model.drawing.captions {
    frame.put(caption.column, caption.row, caption.text, Style { dim: true })
  }

  for id, spot in model.drawing.spots {
    text = match spot.mark {
      :part(name) => symbol(model.circuit.kind(id), scene.positions.at(id), name)
      else => wire(scene.conditions[id], spot.arms)
    }

    frame.put(spot.column, spot.row, text, scene.style(id))
  }
}

fn Scene.style(self, id: Id) -> Style {
  // An open switch has no color, since its two sides may differ.
  Style { color: if @positions.at(id) is :open { :usual } else { color(@conditions[id]) } }
}

fn wire(condition: Condition, arms: [Direction]) -> Text {
  "{strokes(condition).char_list()[shape(arms)]}"
}

fn shape(arms: [Direction]) -> Size {
  match arms {
    [:left, :right] => 0
    [:up, :down] => 1
    [:right, :down] => 2
    [:left, :down] => 3
    [:right, :up] => 4
    [:left, :up] => 5
    [:right, :up, :down] => 6
    [:left, :up, :down] => 7
    [:left, :right, :down] => 8
    [:left, :right, :up] => 9
    [:left, :right, :up, :down] => 10
    else => panic("a wire has at least two arms, in the order of Direction")
  }
}
