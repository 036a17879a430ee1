// What a substation is made of, and what's wired to what.

pub table Kind | noun: Str          | wires: Size? {
  source       | "source"           | none
  customer     | "customer"         | none
  line         | "line"             | none
  transformer  | "transformer"      | none
  bus          | "bus"              | none
  breaker      | "breaker"          | 2
  isolator     | "isolating switch" | 2
  ground       | "grounding switch" | 1
  wire         | "wire"             | none
}

pub fn Kind.is_switch(self) -> Bool { self is :breaker | :isolator | :ground }

// These conduct, but a crew can't rely on a ground that lies beyond one.
pub fn Kind.is_barrier(self) -> Bool { self is :breaker | :transformer | :customer }

// A part's place in `Circuit.parts`, which is also the place of its spot in the drawing.
pub type Id = Size

// Each character of wire is a part with no name, so that a path can be traced on the diagram.
pub data Part { kind: Kind, name: Text, neighbors: List<Id> = [] }

pub data Circuit { parts: List<Part> }

pub fn Circuit.kind(self, id: Id) -> Kind { @parts[id].kind }

pub fn Circuit.name(self, id: Id) -> Str { @parts[id].name }

pub fn Circuit.all(self, kind: Kind) -> List<Id> {
  claim every id: Id {
    result.has(id) == (id < @parts.size and @parts[id].kind == kind)
  }

  var ids = List<Id>()
  for id, part in @parts {
    if part.kind == kind { ids.push(id) }
  }

  ids
}

// The parts that can be taken out of service and labeled, which switches can't.
pub fn Circuit.equipment(self) -> List<Id> { @all(:line) + @all(:transformer) + @all(:bus) }

pub fn Circuit.names(self, ids: [Id]) -> Text { ids.map(id => @name(id)).join(", ") }

// Writes a path as the names along it.
pub fn Circuit.route(self, path: [Id]) -> Text {
  path.filter(id => @kind(id) is not :wire).map(id => @name(id)).join(" → ")
}

pub table Position | verb: Str {
  open             | "open"
  closed           | "close"
}

pub fn Position.from_verb(word: Str) -> Position? {
  Position.all.first_where(each => each.verb == word)
}

pub fn Position.opposite(self) -> Position {
  if self is :open { :closed } else { :open }
}

// Where the switches stand. A part that isn't a switch counts as closed, since it always conducts.
pub data Positions { open: Set<Id> = Set() }

pub fn Positions.at(self, id: Id) -> Position {
  if @open.has(id) { :open } else { :closed }
}

pub fn Positions.set(edit self, switch: Id, position: Position) {
  match position {
    :open => @open.add(switch)
    :closed => @open.swap_remove(switch)
  }
}

pub fn Positions.set_all(edit self, switches: [Id], position: Position) {
  claim every id: Id {
    @at(id) == if switches.has(id) { position } else { (old self).at(id) }
  }

  for switch in switches { @set(switch, position) }
}
