// Reads a one-line diagram that's drawn in text, such as `[North]--[CB1]--+--[Town]`.
//
// The drawing is a model's only record of what's wired to what, so the picture that a trainee sees
// can't disagree with the circuit that's checked.
import unicode
import ./mistake

pub table Direction | columns: Int | rows: Int {
  left              | -1           | 0
  right             | 1            | 0
  up                | 0            | -1
  down              | 0            | 1
}

pub type Mark = horizontal | vertical | junction | part(Text)

// One character of wire, or one bracketed name. A wire's `arms` are the ways that it leads.
pub data Spot { column: Int, row: Int, mark: Mark, arms: List<Direction> = [] }

pub data Caption { column: Int, row: Int, text: Text }

pub data Drawing {
  first_line: Int,  // the line of the file that row 0 is on
  columns: Int = 0,
  rows: Int = 0,
  spots: List<Spot> = [],
  captions: List<Caption> = [],
  spot_at: Map<(Int, Int), Size> = Map(),  // by column and row
  links: List<(Size, Size)> = [],          // the pairs of spots that touch, each pair once
}

pub fn read(lines: [Str], first_line: Int) -> Drawing {
  var drawing = Drawing { first_line, rows: lines.size }
  for row, line in lines { drawing.read_row(row, line.trim_end()) }
  for index in 0..drawing.spots.size { drawing.connect(index) }
  drawing
}

pub fn Drawing.line_of(self, spot: Size) -> Int { @first_line + @spots[spot].row }

fn Drawing.read_row(edit self, row: Int, line: Str) {
  number = @first_line + row
  if line.has('\t') {
    fail mistake.at(number, "line the diagram up with spaces, not tabs")
  }

  var rest = line, column = 0
  while rest.decode_char(0) is some((char, size)) {
    rest = rest[size..]
    var width = 1
    match char {
      ' ' => {}
      '-' => @add(Spot { column, row, mark: :horizontal }, width)
      '|' => @add(Spot { column, row, mark: :vertical }, width)
      '+' => @add(Spot { column, row, mark: :junction }, width)
      '[' => {
        (name, some(after)) = rest.cut(']') else fail mistake.at(number, "a [ has no ]")
        if not is_name(name) { fail mistake.at(number, "[{name}] isn't a name of one word") }
        if after.starts_with("[") {
          fail mistake.at(number, "put a wire or a space after [{name}]")
        }

        (rest, width) = (after, unicode.display_width(name) + 2)
        @add(Spot { column, row, mark: :part(name) }, width)
      }
      '"' => {
        (text, some(after)) = rest.cut('"') else fail mistake.at(number, "a caption has no end")
        if text.chars.first_where(each => each.is_unsafe_to_print()) is some(control) {
          code = mistake.code_point(control)
          fail mistake.at(number, "a caption can't hold the control character {code}")
        }

        (rest, width) = (after, unicode.display_width(text) + 2)
        @captions.push(Caption { column: column + 1, row, text })
      }
      else => fail mistake.at(number, "{char} isn't a wire (- | +), a [name] or a \"caption\"")
    }

    column += width
  }

  @columns = max(@columns, column)
}

fn is_name(text: Str) -> Bool {
  not text.is_empty()
    and text.chars.all(
      char => not (char is '[' | '#' or char.is_space() or char.is_unsafe_to_print())
    )
}

fn Drawing.add(edit self, take spot: Spot, width: Int) {
  for column in spot.column..spot.column + width { @spot_at[(column, spot.row)] = @spots.size }
  @spots.push(spot)
}

// Links a wire to what it touches. A loose end is refused, since a wire that just misses would make
// live equipment look isolated.
fn Drawing.connect(edit self, index: Size) {
  spot = @spots[index]
  if spot.mark is :part(_) { return }

  var arms = List<Direction>()
  for direction in Direction.all {
    other = @touched_by(spot, direction) else continue
    arms.push(direction)
    if other > index or @spots[other].mark is :part(_) { @links.push((index, other)) }
  }

  if arms.size < 2 {
    fail mistake.at(@line_of(index), "the wire in column {spot.column + 1} has a loose end")
  }

  @spots[index].arms = arms
}

fn Drawing.touched_by(self, wire: Spot, direction: Direction) -> Size? {
  if not leads(wire.mark, direction) { return none }
  var column = wire.column + direction.columns
  var other = try @spot_at.get((column, wire.row + direction.rows))

  // In `-|-` the wires cross without touching.
  if wire.mark is :horizontal and @spots[other].mark is :vertical {
    while @spots[other].mark is :vertical {
      column += direction.columns
      other = try @spot_at.get((column, wire.row))
    }

    if @spots[other].mark is not :horizontal { return none }
  }

  if leads(@spots[other].mark, direction) { other } else { none }
}

fn leads(mark: Mark, direction: Direction) -> Bool {
  match mark {
    :horizontal => direction is :left | :right
    :vertical => direction is :up | :down
    :junction | :part(_) => true
  }
}
