// Reads an instructor's model: its names, the switches' normal positions, the rules and the
// diagram.
import ./circuit { Circuit, Id, Kind, Part, Positions }
import ./drawing { Drawing, Mark }
import ./mistake { Mistake }
import ./paths { are_joined, is_wired }
import ./rule_reader
import ./rules { Rules }
import ./statement { Statement }
import ./switching

pub data Model {
  title: Text = "Substation",
  drawing: Drawing,
  circuit: Circuit = Circuit { parts: [] },
  ids: Map<Text, Id> = Map(),  // by name
  normal: Positions = Positions {},
  rules: Rules = Rules {},
}

data Declaration { kind: Kind, line: Int }

pub fn read(text: Str) -> Model {
  claim if succeeds { not switching.is_faulted(result.circuit, result.normal) }
  claim if succeeds { has_drawn_parts(result.circuit, result.drawing) }
  claim if succeeds { has_wiring(result.circuit, result.drawing.links) }
  claim if succeeds { is_wired_to_sources(result.circuit) }

  statements = statement.split(text)
  heading = statements.find_where(each => each.words is ["diagram"])
    else fail Mistake { line: none, message: "there's no line that says diagram" }
  rows = statements[heading + 1..].map(each => each.text)

  var model = Model { drawing: drawing.read(rows, statements[heading].line + 1) }
  model.add_parts(declarations(statements[..heading]))
  model.add_wiring()
  for each in statements[..heading] { model.apply(each) }
  if switching.fault(model.circuit, model.normal) is some(path) {
    fail Mistake {
      line: none,
      message: "a source starts out grounded: {model.circuit.route(path)}",
    }
  }

  if first_unwired(model.circuit) is some(id) {
    fail mistake.at(model.drawing.line_of(id), "{model.circuit.name(id)} isn't wired to any source")
  }

  model
}

// Whether there's a part for each spot, with the name that's drawn there.
spec fn has_drawn_parts(circuit: Circuit, drawn: Drawing) -> Bool {
  circuit.parts.size == drawn.spots.size
    and every id in 0..circuit.parts.size { is_drawn_as(circuit.parts[id], drawn.spots[id].mark) }
}

spec fn is_drawn_as(part: Part, mark: Mark) -> Bool {
  if mark is :part(name) { part.name == name } else { part.kind is :wire }
}

// Whether each link is wired both ways, and nothing else is wired.
spec fn has_wiring(circuit: Circuit, links: [(Size, Size)]) -> Bool {
  every one: Id {
    every other: Id {
      is_wired(circuit, one, other) == (links.has((one, other)) or links.has((other, one)))
    }
  }
}

// Whether a source would reach each named part, with every switch closed.
spec fn is_wired_to_sources(circuit: Circuit) -> Bool {
  every id in 0..circuit.parts.size {
    circuit.parts[id].kind is :wire or are_joined(circuit, Set(), :kind(:source), :part(id))
  }
}

// A part that's drawn against a wire, but isn't joined to it, would look isolated when it's live.
fn first_unwired(circuit: Circuit) -> Id? {
  claim (result is none) == is_wired_to_sources(circuit)

  for id, is_reached in paths.reached(circuit, Set(), :kind(:source)) {
    if not is_reached and circuit.kind(id) is not :wire { return id }
  }

  none
}

pub fn Model.find(self, name: Str, line: Int) -> Id {
  @ids.get(name) else fail mistake.at(line, "the model has nothing named {name}")
}

pub fn Model.find_switch(self, name: Str, line: Int) -> Id {
  id = @find(name, line)
  kind = @circuit.kind(id)
  if not kind.is_switch() {
    fail mistake.at(line, "{name} is a {kind.noun}, not a switch")
  }

  id
}

// Returns the switches that aren't in their normal positions, in the order that they're drawn.
pub fn Model.off_normal(self, positions: Positions) -> List<Id> {
  either = positions.open.union(@normal.open).keys().sorted()
  either.filter(id => positions.at(id) != @normal.at(id))
}

fn declared_kind(statement: Statement) -> Kind? {
  kind = try Kind.from_name(try statement.words.first())
  if kind is :wire { none } else { kind }
}

fn declarations(statements: [Statement]) -> Map<Text, Declaration> {
  var declared = Map<Text, Declaration>()
  for each in statements {
    kind = declared_kind(each) else continue
    for name in each.words[1..] {
      if declared.has(name) { fail mistake.at(each.line, "{name} is declared twice") }
      declared[name] = Declaration { kind, line: each.line }
    }
  }

  declared
}

fn Model.add_parts(edit self, declared: Map<Text, Declaration>) {
  proved require @circuit.parts.is_empty()
  claim if succeeds { has_drawn_parts(@circuit, @drawing) }
  claim every part in @circuit.parts { part.neighbors.is_empty() }

  for id, spot in @drawing.spots {
    :part(name) = spot.mark else {
      @circuit.parts.push(Part { kind: :wire, name: "" })
      continue
    }

    line = @drawing.line_of(id)
    declaration = declared.get(name) else fail mistake.at(line, "{name} is drawn but not declared")
    if @ids.has(name) { fail mistake.at(line, "{name} is drawn twice") }
    @ids[name] = id
    @circuit.parts.push(Part { kind: declaration.kind, name })
  }

  for name, declaration in declared {
    if not @ids.has(name) {
      fail mistake.at(declaration.line, "{name} isn't in the diagram")
    }
  }
}

fn Model.add_wiring(edit self) {
  proved require has_drawn_parts(@circuit, @drawing)
  proved require every part in @circuit.parts { part.neighbors.is_empty() }
  claim has_drawn_parts(@circuit, @drawing) and has_wiring(@circuit, @drawing.links)

  for at, (one, other) in @drawing.links {
    invariant has_wiring(@circuit, @drawing.links[..at])

    @circuit.parts[one].neighbors.push(other)
    @circuit.parts[other].neighbors.push(one)
  }

  for id, part in @circuit.parts {
    line = @drawing.line_of(id)
    count = part.neighbors.size
    if count == 0 { fail mistake.at(line, "no wire touches {part.name}") }
    if part.kind.wires is some(needed) and count != needed {
      fail mistake.at(
        line,
        "{part.name} needs {needed.with_noun("wire", "wires")}, and has {count}",
      )
    }
  }
}

fn Model.apply(edit self, statement: Statement) {
  claim identical(@circuit, old @circuit) and identical(@drawing, old @drawing)

  if declared_kind(statement) is not none { return }
  (words, line) = (statement.words, statement.line)
  match words {
    [] => {}
    ["title", ..] => @title = words[1..].join(" ")
    ["open", ..] => for name in words[1..] { @normal.set(@find_switch(name, line), :open) }
    ["rule", ..] => rule_reader.add(edit self, words[1..], line)
    else => fail mistake.at(line, "a line of a model can't begin with {words[0]}")
  }
}
