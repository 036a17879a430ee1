// Chooses which part of a diagram to show when it's too large for its panel.

// One direction, across or down: the diagram's size, and how much of it fits.
pub data Axis { total: Int, visible: Int }

// Returns the nearest offset that leaves no blank space beyond the diagram's edge.
pub fn Axis.limit(self, offset: Int) -> Int { offset.clamp(0, max(@total - @visible, 0)) }

pub fn Axis.center(self, cell: Int) -> Int {
  claim if 0 <= cell < @total and @visible > 0 { result <= cell < result + @visible }

  @limit(cell - @visible / 2)
}

// How far one key pans. It's never more than what's visible, so that nothing is skipped.
pub fn Axis.stride(self) -> Int { max(@visible / 2, 1) }

// Returns an arrow for each side on which there's more to see.
pub fn Axis.arrows(self, offset: Int, before: Str, after: Str) -> Text {
  var arrows = ""
  if offset > 0 { arrows += before }
  if offset + @visible < @total { arrows += after }
  arrows
}
