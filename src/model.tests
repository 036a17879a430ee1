import ./samples { id, names }

fn refusal(text: Str) -> Text {
  _ = read(text) catch e { return e.describe() }
  "accepted"
}

test "the sample has its title, its parts and its open switches" {
  station = samples.riverside()
  expect station.title == "Riverside 66/11 kV"
  expect station.circuit.kind(id(station, "D5")) is :isolator
  expect station.circuit.parts[id(station, "BusA")].neighbors.size == 3
  expect names(station, station.normal.open.keys()) == "TIE G1 G2 G3 G4"
}

test "every wire leads both ways" {
  parts = samples.riverside().circuit.parts
  for at, part in parts {
    expect part.neighbors.all(next => parts[next].neighbors.has(at))
  }
}

test "the names have to match the diagram" {
  expect refusal("source S") == "there's no line that says diagram"
  expect refusal("source S\nbus S\ndiagram") == "line 2: S is declared twice"
  expect refusal("source S\ndiagram") == "line 1: S isn't in the diagram"
  expect refusal("source S\ndiagram\n[S]-[C]") == "line 3: C is drawn but not declared"
  expect refusal("source S\ndiagram\n[S]-[S]") == "line 3: S is drawn twice"
}

test "each part needs its wires" {
  expect refusal("source S\ndiagram\n[S]") == "line 3: no wire touches S"
  expect refusal("source S\nbreaker B\ndiagram\n[S]-[B]") == "line 4: B needs 2 wires, and has 1"
  expect refusal("bus A B\nground G\ndiagram\n[A]-[G]-[B]") == "line 4: G needs 1 wire, and has 2"
}

test "a line that isn't understood is refused" {
  rest = "\nbus A B\ndiagram\n[A]-[B]"
  expect refusal("wire W" + rest) == "line 1: a line of a model can't begin with wire"
  expect refusal("open X" + rest) == "line 1: the model has nothing named X"
  expect refusal("open A" + rest) == "line 1: A is a bus, not a switch"
}

test "a model can't start with a source grounded" {
  expect refusal("source S\nground G\ndiagram\n[S]-[G]") == "a source starts out grounded: S → G"
  expect refusal("source S\nground G\nopen G\ndiagram\n[S]-[G]") == "accepted"
}

test "a damaged model is read or refused" (at: u16, typed: Text) {
  text = samples.riverside_text
  cut = at % text.size
  _ = refusal("{text[..cut]}{typed}{text[cut + 1..]}")
}
