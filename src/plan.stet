// A trainee's written plan. It keeps every line as it was written, so that it can be saved again.
import ./circuit { Circuit, Id, Position, Positions }
import ./mistake { Mistake }
import ./model { Model }
import ./permits { Permit }
import ./statement { Statement }
import ./switching { Move }

// What a numbered step of the plan says to do.
pub type Step = move(Move) | issue(Permit) | cancel(name: Text)

pub fn Step.describe(self, circuit: Circuit) -> Text {
  match self {
    :move(move) => move.describe(circuit)
    :issue(permit) => "issue {permit.name} on {permit.parts.map(id => circuit.name(id)).join(" ")}"
    :cancel(name) => "cancel {name}"
  }
}

pub type Content =
  | found(position: Position, switches: List<Id>)
  | step(Step)
  | divider  // the line `return`, between the outage and the return to service
  | remark   // a comment or a blank line

// Only these lines have a row in the rehearsal, and a step can only change places with one of them.
fn Content.is_action(self) -> Bool { self is :step(_) | :divider }

pub data Line { text: Text, content: Content }

pub data Plan { lines: List<Line> }

pub fn read(model: Model, text: Str) -> Plan {
  claim if succeeds {
    not switching.is_faulted(model.circuit, result.as_found(model))
  }

  claim if succeeds { is_found_one_way(result.lines) }

  var plan = Plan { lines: [] }, named = Set<Id>(), has_begun = false
  for each in statement.split(text) {
    invariant every line in plan.lines {
      if line.content is :found(_, switches) {
        every switch in switches { named.has(switch) }
      }
    }

    content = read_content(model, each, edit named)
    if content is :divider and plan.has_return() {
      fail mistake.at(each.line, "the plan already has a return")
    }

    if content is :found(_, _) and has_begun {
      fail mistake.at(each.line, "found has to come before the first step and the return")
    }

    if content.is_action() { has_begun = true }
    plan.lines.push(Line { text: each.text, content })
  }

  // A source is never connected to ground, and here there's no step to stop.
  if switching.fault(model.circuit, plan.as_found(model)) is some(path) {
    ground = model.circuit.name(path[path.size - 1])
    fail Mistake {
      line: none,
      message: "as found, {ground} grounds a source: {model.circuit.route(path)}",
    }
  }

  plan
}

// `named` has the switches on the `found` lines so far.
fn read_content(model: Model, statement: Statement, edit named: Set<Id>) -> Content {
  line = statement.line
  match statement.words {
    [] => :remark
    ["return"] => :divider
    ["found", word, _, ..] if Position.from_name(word) is some(position) =>
      :found(position, read_switches(model, statement.words[2..], line, edit named))
    ["found", ..] => fail mistake.at(line, "expected found open SWITCH or found closed SWITCH")
    [verb, name] if Position.from_verb(verb) is some(to) =>
      :step(:move(Move { switch: model.find_switch(name, line), to }))
    ["issue", name, "on", _, ..] =>
      :step(:issue(Permit { name, parts: read_parts(model, statement.words[3..], line) }))
    ["issue", ..] => fail mistake.at(line, "expected issue PERMIT on PART, with one or more parts")
    ["cancel", name] => :step(:cancel(name))
    ["cancel", ..] => fail mistake.at(line, "expected cancel PERMIT")
    else => fail mistake.at(line, "expected open SWITCH, close SWITCH, issue, cancel or return")
  }
}

fn read_switches(model: Model, names: [Str], line: Int, edit named: Set<Id>) -> List<Id> {
  claim if succeeds {
    every switch in result { not (old named).has(switch) }
  }

  claim if succeeds {
    every id: Id { named.has(id) == ((old named).has(id) or result.has(id)) }
  }

  var switches = List<Id>()
  for name in names {
    switch = model.find_switch(name, line)
    if named.has(switch) {
      fail mistake.at(line, "the plan already says how {name} was found")
    }

    named.add(switch)
    switches.push(switch)
  }

  switches
}

fn read_parts(model: Model, names: [Str], line: Int) -> List<Id> {
  var parts = List<Id>()
  for name in names {
    part = model.find(name, line)
    if parts.has(part) { fail mistake.at(line, "the permit names {name} twice") }
    parts.push(part)
  }

  parts
}

pub fn Plan.has_return(self) -> Bool { @lines.any(line => line.content is :divider) }

spec fn says_found(lines: [Line], id: Id, wanted: Position) -> Bool {
  any line in lines {
    line.content is :found(position, switches) and position == wanted and switches.has(id)
  }
}

// Whether no switch is said to be found both open and closed.
spec fn is_found_one_way(lines: [Line]) -> Bool {
  every id: Id {
    not (says_found(lines, id, :open) and says_found(lines, id, :closed))
  }
}

// Whether each switch is where a line says it was found, and every other in its normal position.
pub spec fn is_as_found(model: Model, lines: [Line], positions: Positions) -> Bool {
  every id: Id {
    if says_found(lines, id, :open) or says_found(lines, id, :closed) {
      says_found(lines, id, positions.at(id))
    } else {
      positions.at(id) == model.normal.at(id)
    }
  }
}

// Where the switches stand before the first step.
pub fn Plan.as_found(self, model: Model) -> Positions {
  claim is_as_found(model, @lines, result)
  claim if every line in @lines { line.content is not :found(_, _) } {
    identical(result, model.normal)
  }

  var positions = model.normal
  for line in @lines {
    if line.content is :found(position, switches) { positions.set_all(switches, position) }
  }

  positions
}

// The steps and the divider, in the order that they're written.
pub spec fn actions(lines: [Line]) -> [Content] {
  lines.filter(line => line.content is :step(_) | :divider).map(line => line.content)
}

// What undoes the first `count` lines.
spec fn undone_steps(lines: [Line], count: Int) -> [Content] {
  if not 0 < count <= lines.size { return [] }
  undone_step(lines[count - 1], lines[count..]) + undone_steps(lines, count - 1)
}

spec fn undone_step(line: Line, later: [Line]) -> [Content] {
  match line.content {
    :step(:move(move)) => [
      :step(:move(Move { ..move, to: if move.to is :open { :closed } else { :open } })),
    ]
    :step(:issue(permit))
      if every other in later { other.content != :step(:cancel(permit.name)) } => [
        :step(:cancel(permit.name)),
      ]
    else => []
  }
}

// If the trainee wrote no return to service, adds one that undoes each step, from last to first.
pub fn Plan.with_return(self, model: Model) -> Plan {
  claim result.lines.size >= @lines.size and result.lines[..@lines.size] == @lines
  claim result.lines[@lines.size..].map(line => line.content)
    == if any line in @lines { line.content is :divider } {
      []
    } else {
      [Content.divider] + undone_steps(@lines, @lines.size)
    }

  if @has_return() { return self }
  var undone = List<Line>()
  for at, line in reverse @lines {
    invariant undone.map(each => each.content) + undone_steps(@lines, at)
      == undone_steps(@lines, @lines.size)

    opposite = undoing(line, @lines[at + 1..]) else continue
    undone.push(Line { text: opposite.describe(model.circuit), content: :step(opposite) })
  }

  Plan { lines: @lines + [Line { text: "return", content: :divider }] + undone }
}

fn undoing(line: Line, later: [Line]) -> Step? {
  :step(step) = line.content else return none
  match step {
    :move(move) => :move(move.opposite())
    :issue(permit) if not later.any(other => other.cancels(permit)) => :cancel(permit.name)
    :issue(_) | :cancel(_) => none
  }
}

fn Line.cancels(self, permit: Permit) -> Bool {
  @content is :step(:cancel(name)) and name == permit.name
}

// Returns the comment beside a step. The steps that `with_return` would add have none.
pub fn Plan.comment(self, line: Size) -> Str? { (try @lines.get(line)).text.cut('#').1 }

pub type Way = earlier | later

// Swaps the step on `line` with the nearest step or divider, and returns whether there was one. So
// a step can cross into the return to service, or out of it. A comment beside a step goes with it.
// One on a line of its own stays where it is, and so does a `found` line.
//
// `line` may be one that `with_return` adds. A move that changes those writes them into the plan.
pub fn Plan.move_step(edit self, model: Model, line: Size, way: Way) -> Bool {
  // No line is lost, changed or doubled.
  claim is_permutation(@lines, old @lines)
    or is_permutation(@lines, (old self).with_return(model).lines)

  // It changes places with the next action that way, and is only refused if there's none. No other
  // line moves, and the return is only written if one of the two is in it.
  spec full = (old self).with_return(model).lines
  claim result == any other in 0..full.size { is_action_ahead(full, line, way, other) }
  claim if result {
    any other in 0..@lines.size {
      is_next_action(full, line, way, other)
        and line < min(@lines.size, full.size)
        and @lines[other] == full[line]
        and @lines[line] == full[other]
        and @lines.size
          == if max(line, other) < (old @lines).size { (old @lines).size } else { full.size }
        and every at in 0..@lines.size { at == line or at == other or @lines[at] == full[at] }
    }
  }

  // A move that's refused changes nothing, and remarks and `found` lines stay where they are.
  claim result or self == old self
  claim every at, before in old @lines {
    if before.content is :remark | :found(_, _) and at != line {
      at < @lines.size and @lines[at] == before
    }
  }

  whole = @with_return(model)
  other = whole.neighbor(line, way) else return false
  if max(line, other) >= @lines.size { self = whole }
  @lines.swap(line, other)
  true
}

spec fn is_action_ahead(lines: [Line], line: Int, way: Way, other: Int) -> Bool {
  0 <= other < lines.size
    and lines[other].content is :step(_) | :divider
    and if way is :earlier { other < line } else { other > line }
}

spec fn is_next_action(lines: [Line], line: Int, way: Way, other: Int) -> Bool {
  is_action_ahead(lines, line, way, other) and every between in 0..lines.size {
    if min(line, other) < between < max(line, other) {
      lines[between].content is :remark | :found(_, _)
    }
  }
}

fn Plan.neighbor(self, line: Size, way: Way) -> Size? {
  claim match result {
    some(other) => is_next_action(@lines, line, way, other)
    none => every other in 0..@lines.size { not is_action_ahead(@lines, line, way, other) }
  }

  match way {
    :earlier => @lines[..line].find_last_where(other => other.content.is_action())
    :later => line + 1 + (try @lines[line + 1..].find_where(other => other.content.is_action()))
  }
}
