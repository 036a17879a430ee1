// Paints the one-line diagram.
import extra/tui { Frame, Style }
import ./drawing { Direction, Drawing }

// The characters for a wire, in the order of `shape`.
const thin = "─│┌┐└┘├┤┬┴┼"

pub fn paint(edit frame: Frame, drawing: Drawing) {
  for caption in drawing.captions {
    frame.put(caption.column, caption.row, caption.text, Style { dim: true })
  }

  for spot in drawing.spots {
    text = if spot.mark is :part(name) { "[{name}]" } else { wire(thin, spot.arms) }
    frame.put(spot.column, spot.row, text, Style {})
  }
}

fn wire(strokes: Str, arms: [Direction]) -> Text { "{strokes.char_list()[shape(arms)]}" }

fn shape(arms: [Direction]) -> Size {
  match arms {
    [:left, :right] => 0
    [:up, :down] => 1
    [:right, :down] => 2
    [:left, :down] => 3
    [:right, :up] => 4
    [:left, :up] => 5
    [:right, :up, :down] => 6
    [:left, :up, :down] => 7
    [:left, :right, :down] => 8
    [:left, :right, :up] => 9
    [:left, :right, :up, :down] => 10
    else => panic("a wire has at least two arms, in the order of Direction")
  }
}
