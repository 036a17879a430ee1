import ./samples { id, names }

fn refusal(text: Str) -> Text {
  _ = read(text) catch e { return e.describe() }
  "accepted"
}

test "the sample has its title, its parts and its open switches" {
  station = samples.riverside(:no_rules)
  expect station.title == "Riverside 66/11 kV"
  expect station.circuit.kind(id(station, "D5")) is :isolator
  expect station.circuit.parts[id(station, "BusA")].neighbors.size == 3
  expect names(station, station.normal.open.keys()) == "TIE G1 G2 G3 G4"
}

test "every wire leads both ways" {
  parts = samples.riverside(:no_rules).circuit.parts
  for at, part in parts {
    expect part.neighbors.all(next => parts[next].neighbors.has(at))
  }
}

test "the names have to match the diagram" {
  expect refusal("source S") == "there's no line that says diagram"
  expect refusal("source S\nbus S\ndiagram") == "line 2: S is declared twice"
  expect refusal("source S\ndiagram") == "line 1: S isn't in the diagram"
  expect refusal("source S\ndiagram\n[S]-[C]") == "line 3: C is drawn but not declared"
  expect refusal("source S\ndiagram\n[S]-[S]") == "line 3: S is drawn twice"
}

test "each part needs its wires" {
  expect refusal("source S\ndiagram\n[S]") == "line 3: no wire touches S"
  expect refusal("source S\nbreaker B\ndiagram\n[S]-[B]") == "line 4: B needs 2 wires, and has 1"
  expect refusal("bus A B\nground G\ndiagram\n[A]-[G]-[B]") == "line 4: G needs 1 wire, and has 2"
}

test "a line that isn't understood is refused" {
  rest = "\nbus A B\ndiagram\n[A]-[B]"
  expect refusal("wire W" + rest) == "line 1: a line of a model can't begin with wire"
  expect refusal("open X" + rest) == "line 1: the model has nothing named X"
  expect refusal("open A" + rest) == "line 1: A is a bus, not a switch"
}

test "a model can't start with a source grounded" {
  expect refusal("source S\nground G\ndiagram\n[S]-[G]") == "a source starts out grounded: S → G"
  expect refusal("source S\nground G\nopen G\ndiagram\n[S]-[G]") == "accepted"
}

// The diagram begins on line 8.
const tap_heading = """
  source S
  line L1
  ground G
  customer C
  open G
  rule isolate and ground L1 for work
  diagram
  """

test "a part that misses the wire that it was meant to tap is refused" {
  expect refusal("{tap_heading}\n[S]\n |\n |[L1]-[G]\n |\n[C]")
    == "line 10: L1 isn't wired to any source"
  expect refusal("{tap_heading}\n[S]------------[C]\n     +-[L1]\n    [G]")
    == "line 9: L1 isn't wired to any source"
}

test "so is a model with no source" {
  expect refusal("line L1\ncustomer C\ndiagram\n[L1]-[C]") == "line 4: L1 isn't wired to any source"
}

test "a + makes the tap, and then grounding the line is stopped" {
  station = read("{tap_heading}\n[S]\n |\n +[L1]-[G]\n |\n[C]")
  expect samples.report(station, "close G").lines()[0]
    == "1: STOPPED: this would connect a source to ground. S L1 G"
}

test "any source will do, even behind an open switch, and bare wire needs none" {
  expect refusal("source S1 S2\ncustomer C1 C2\ndiagram\n[S1]-[C1]\n[S2]-[C2]") == "accepted"
  expect refusal("source S\nisolator D\nbus B\nopen D\ndiagram\n[S]-[D]-[B]") == "accepted"
  expect refusal("source S\nbus B\ndiagram\n[S]-[B] ++\n        ++") == "accepted"
}

test "every other refusal comes before that of a part with no source" {
  rest = "\nsource S\nground G\nbus A B\ndiagram\n[A]-[B]\n[S]-[G]"
  expect refusal("open G" + rest) == "line 6: A isn't wired to any source"
  expect refusal("rule keep X supplied" + rest) == "line 1: the model has nothing named X"
  expect refusal(rest) == "a source starts out grounded: S → G"
}

test "a damaged model is read or refused" (at: u16, typed: Text) {
  text = samples.riverside_text(:own_rules)
  cut = at % text.size
  _ = refusal("{text[..cut]}{typed}{text[cut + 1..]}")
}
