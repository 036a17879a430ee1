// Models and helpers that several files of tests share.
import ./circuit { Id, Positions }
import ./model { Model }

pub const riverside_text: Str = embed "../examples/riverside.model"
const hilltop_text: Str = embed "../examples/hilltop.model"

pub fn riverside() -> Model { model.read(riverside_text) }

pub fn hilltop() -> Model { model.read(hilltop_text) }

pub fn id(station: Model, name: Str) -> Id { station.ids.get(name) else panic("no such name") }

// The names along a path, without its wires.
pub fn names(station: Model, ids: [Id]) -> Text {
  ids.map(each => station.circuit.name(each)).filter(name => not name.is_empty()).join(" ")
}

// The normal positions, with each of the named switches thrown the other way.
pub fn switched(station: Model, toggled: Str) -> Positions {
  var positions = copy station.normal
  for name in toggled.words() {
    switch = id(station, name)
    positions.set(switch, positions.at(switch).opposite())
  }

  positions
}
