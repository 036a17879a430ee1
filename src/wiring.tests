// Checks that the circuit matches the drawing, on random drawings. Their wiring is worked out here
// from a grid of cells, by README.md's rules, and shares no code with the program's reader.
import random { Rng }
import extra/tui { Frame }
import ./diagram { Scene }
import ./drawing
import ./model { Model }

type Cell = blank | dash | bar | plus | name

// What's typed at one place. `width` counts its columns.
data Piece { row: Int, column: Int, width: Size, cell: Cell, text: Text }

data Sketch { pieces: List<Piece> }

// Two pieces that touch. `first` is above `second`, or to its left.
data Contact { first: Size, second: Size, is_vertical: Bool }

const rows = 6
const columns = 20

// Each column is dense in one kind of wire, so that there are long wires and wide crossings.
fn Sketch.new(edit rng: Rng) -> Sketch {
  is_upright = List.filled_by(columns, _ => rng.chance(0.35))
  var pieces = List<Piece>()
  for row in 0..rows {
    var column = 0
    while column < columns {
      follows_name = column > 0 and pieces[pieces.size - 1].cell is :name
      number = pieces.size.zero_pad(3)
      (cell, text, width): (Cell, Text, Size) = match rng.below(24) {
        0 | 1 if not follows_name => (:name, "[{number}]", 5)
        2 if not follows_name => (:name, "[東-{number}]", 8)
        3 => (:blank, `"-+|"`, 5)
        4 => (:blank, " ", 1)
        5..=9 => (:plus, "+", 1)
        _ if row == 0 or row == rows - 1 => (:plus, "+", 1)
        roll if is_upright[column] != (roll == 10) => (:bar, "|", 1)
        else => (:dash, "-", 1)
      }

      pieces.push(Piece { row, column, width, cell, text })
      column += width
    }
  }

  Sketch { pieces }
}

fn Sketch.names(self) -> List<Text> {
  @pieces.filter(piece => piece.cell is :name).map(piece => piece.name())
}

const first_line = 4  // of the diagram

// Each part that isn't one of these buses is a source.
fn Sketch.model_text(self, buses: [Text] = []) -> Text {
  sources = @names().filter(name => not buses.has(name))
  lines = List.filled_by(rows, row => {
    @pieces.filter(piece => piece.row == row).map(piece => piece.text).join("")
  })

  "source {sources.join(" ")}\nbus {buses.join(" ")}\ndiagram\n" + lines.join("\n")
}

fn Piece.name(self) -> Text {
  if @cell is :name { @text[1..@text.size - 1] } else { "" }
}

fn Sketch.contacts(self) -> List<Contact> {
  var contacts = List<Contact>()
  for first, one in @pieces {
    for second in first + 1..@pieces.size {
      other = @pieces[second]
      if other.row > one.row + 1 { break }
      if one.cell is :name and other.cell is :name { continue }
      touches = if one.row == other.row {
        touches_across(one.cell, @pieces[first + 1..second], other.cell)
      } else {
        one.column < other.column + other.width
          and other.column < one.column + one.width
          and one.cell is :bar | :plus | :name
          and other.cell is :bar | :plus | :name
      }

      if touches {
        contacts.push(Contact { first, second, is_vertical: one.row != other.row })
      }
    }
  }

  contacts
}

fn touches_across(left: Cell, between: [Piece], right: Cell) -> Bool {
  if between.is_empty() {
    return left is :dash | :plus | :name and right is :dash | :plus | :name
  }

  left is :dash and right is :dash and between.all(piece => piece.cell is :bar)
}

fn partners(contacts: [Contact], piece: Size) -> List<Size> {
  contacts.filter(each => each.second == piece).map(each => each.first)
    + contacts.filter(each => each.first == piece).map(each => each.second)
}

// Returns the wires with a loose end, or if there are none, the names that no wire touches.
fn Sketch.loose(self) -> List<Size> {
  var counts = List.filled(@pieces.size, 0), wires = List<Size>(), names = List<Size>()
  for contact in @contacts() {
    counts[contact.first] += 1
    counts[contact.second] += 1
  }

  for at, piece in @pieces {
    if piece.cell is :dash | :bar | :plus and counts[at] < 2 { wires.push(at) }
    if piece.cell is :name and counts[at] == 0 { names.push(at) }
  }

  if wires.is_empty() { names } else { wires }
}

// Turns a straight wire into a junction, and erases anything else.
fn Sketch.mend(edit self, loose: [Size]) {
  for at in loose {
    edit piece = @pieces[at]
    (piece.cell, piece.text) = if piece.cell is :dash | :bar {
      (:plus, "+")
    } else {
      (:blank, " ".repeat(piece.width))
    }
  }
}

fn tidy_sketch(seed: u64) -> Sketch {
  var rng = random.new(seed)
  var sketch = Sketch(edit rng)
  loop {
    loose = sketch.loose()
    if loose.is_empty() { return sketch }
    sketch.mend(loose)
  }
}

// The parts are numbered in reading order.
fn Sketch.id(self, piece: Size) -> Size { @pieces[..piece].count(each => each.cell is not :blank) }

test "a drawing is refused for as long as anything in it is loose" (seed: u64) {
  var rng = random.new(seed)
  var sketch = Sketch(edit rng)
  loop {
    loose = sketch.loose()
    piece = sketch.pieces[loose.first() else break]
    reason = if piece.cell is :name {
      "no wire touches {piece.name()}"
    } else {
      "the wire in column {piece.column + 1} has a loose end"
    }

    expect refusal(sketch) == "line {first_line + piece.row}: {reason}"
    sketch.mend(loose)
  }

  expect refusal(sketch) is none
}

fn refusal(sketch: Sketch, buses: [Text] = []) -> Text? {
  _ = model.read(sketch.model_text(buses)) catch e { return e.describe() }
  none
}

test "a drawing is refused at its first part that no source reaches, if it has one" (seed: u64) {
  sketch = tidy_sketch(seed)
  contacts = sketch.contacts()
  var rng = random.new(~seed), buses = sketch.names()
  rng.shuffle(edit buses)

  // The buses become sources, one at a time.
  var is_fed = List.filled(sketch.pieces.size, false)
  while buses.last() is some(next_source) {
    expect refusal(sketch, buses) == sketch.first_unfed(is_fed)
      .map(piece => "line {first_line + piece.row}: {piece.name()} isn't wired to any source")
    start = sketch.pieces.find_where(piece => piece.name() == next_source) else panic("it's drawn")
    feed(contacts, start, edit is_fed)
    _ = buses.pop()
  }
}

fn feed(contacts: [Contact], piece: Size, edit is_fed: List<Bool>) {
  if is_fed[piece] { return }
  is_fed[piece] = true
  for next in partners(contacts, piece) { feed(contacts, next, edit is_fed) }
}

fn Sketch.first_unfed(self, is_fed: [Bool]) -> Piece? {
  for at, piece in @pieces {
    if piece.cell is :name and not is_fed[at] { return piece }
  }

  none
}

test "each part is wired to just what it touches in the drawing" (seed: u64) {
  sketch = tidy_sketch(seed)
  contacts = sketch.contacts()
  parts = model.read(sketch.model_text()).circuit.parts
  expect parts.size == sketch.id(sketch.pieces.size)
  for at, piece in sketch.pieces {
    if piece.cell is :blank { continue }
    part = parts[sketch.id(at)]
    expect part.name == piece.name()
    expect part.neighbors.sorted() == partners(contacts, at).map(other => sketch.id(other))
  }
}

// Paints just one cell of the diagram.
fn stroke_at(station: Model, piece: Piece) -> Text {
  scene = Scene {
    positions: station.normal,
    conditions: List.filled(station.circuit.parts.size, :dead),
  }

  var frame = Frame.new((1, 1))
  diagram.paint(edit frame, station, scene, piece.column, piece.row)
  frame.text().trim()
}

test "each wire is painted with an arm for just what it's wired to" (seed: u64) {
  sketch = tidy_sketch(seed)
  contacts = sketch.contacts()
  station = model.read(sketch.model_text())
  for at, piece in sketch.pieces {
    if piece.cell is :blank | :name { continue }
    stroke = stroke_at(station, piece)
    expect "─┐┘┤┬┴┼".contains(stroke) == contacts.any(to => to.second == at and not to.is_vertical)
    expect "─┌└├┬┴┼".contains(stroke) == contacts.any(to => to.first == at and not to.is_vertical)
    expect "│└┘├┤┴┼".contains(stroke) == contacts.any(to => to.second == at and to.is_vertical)
    expect "│┌┐├┤┬┼".contains(stroke) == contacts.any(to => to.first == at and to.is_vertical)
  }
}

test "the hard cases are still there once the loose wires are mended" {
  texts = List.filled_by(40, seed => tidy_sketch(u64(seed)).model_text())
  for shape in ["-|-", "-||-", "+|", "|+", "]|", "]-", "++", "[東-"] {
    expect texts.count(text => text.contains(shape)) >= 2
  }
}

test "a caption or a name is refused, or takes the columns that it's painted in" {
  char = Char.of(u32(each(0, 0x300, 0x600, 0x2000, 0x4e00, 0x1f600) + each(0..0xb0)))
    else panic("it's a character")
  text = "a{char}b"
  row = each("\"{text}\"", "[{text}]")
  drawn = drawing.read([row], 1) catch _ {
    expect char.is_unsafe_to_print() or char.is_space() or char is '"' | '[' | ']' | '#'
    return
  }

  // Scrolled by all but one of those columns, just the closing mark is left.
  var frame = Frame.new((8, 1))
  frame.put(1 - drawn.columns, 0, row, tui.Style {})
  expect frame.text().trim_end() == row.last_bytes(1)
}
