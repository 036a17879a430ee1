import random
import ./circuit { Kind, Part }
import ./model { Model }
import ./samples { hilltop, id, names, riverside, switched }
import ./yards { pick }

fn current(station: Model, name: Str, toggled: Str) -> Text? {
  names(station, try through(station.circuit, switched(station, toggled), id(station, name)))
}

test "a switch that feeds a customer carries current, until a breaker stops it" {
  expect current(riverside(:no_rules), "D2", "F1") == "North L1 D1 CB1 T1 CB2 D2 BusA F2 School"
  expect current(riverside(:no_rules), "D2", each("CB2", "CB1", "F1 F2", "TIE CB2")) is none
}

test "feeds in parallel both carry current" {
  expect current(riverside(:no_rules), "D2", "TIE") is not none
  expect current(riverside(:no_rules), "D2", "TIE F1 F2 F3 F4")
    == "North L1 D1 CB1 T1 CB2 D2 BusA D5 TIE D6 BusB D4 CB4 T2 CB3 D3 L2 South"
}

test "a feeder can change buses while the coupler bypasses its switches" {
  expect current(hilltop(), each("M2", "R2"), "COUPLER R2") is none
  expect current(hilltop(), "M2", "R2") == "Grid L1 IN M1 Main M2 F1 Foundry"
}

// D feeds C from A, and a second branch joins its two sides through B.
fn with_loop(kind: Str, normally_open: Str = "") -> Model {
  model.read("""
    source A
    bus X Y
    isolator D
    customer C
    {kind} B
    open {normally_open}
    diagram
    [A]-[X]-[D]-[Y]-[C]
         |       |
         +--[B]--+
    """)
}

test "a bus or a closed switch makes a bypass" {
  expect samples.report(with_loop(each("bus", "breaker", "isolator")), "open D") == ""
  expect current(with_loop(each("breaker", "isolator"), "B"), "D", "") == "A X D Y C"
}

test "a loop through anything else isn't a bypass" {
  report = samples.report(with_loop(each("source", "customer", "line", "transformer")), "open D")
  expect report.contains("1: D is an isolating switch, and can't open under load.")
  expect report.contains("2: D is an isolating switch, and can't close under load.")
}

test "an unloaded loop carries no current, though a customer is fed past both of its ends" {
  station = model.read("""
    source Grid
    customer Town
    transformer T1 T2
    isolator D1 D2
    diagram
    [Grid]-+----+-[Town]
          [D1] [D2]
           |    |
          [T1]-[T2]
    """)

  expect samples.report(station, "open D1") == ""
}

// Whether the path leaves a bus, and later comes to one that buses alone join to it.
fn is_shorted(circuit: Circuit, positions: Positions, path: [Id]) -> Bool {
  others = List<Id>
    .filled_by(circuit.parts.size, part => part)
    .filter(part => circuit.kind(part) is not :bus)
  blocked = positions.open.union(Set.of(others))
  for at in 1..path.size {
    if not blocked.has(path[at]) { continue }
    busbar = paths.reached(circuit, blocked, :part(path[at - 1]))
    if path[at..].any(part => busbar[part]) { return true }
  }

  false
}

// Tries every way of growing `path` at either end.
fn can_carry(circuit: Circuit, positions: Positions, path: List<Id>) -> Bool {
  if is_shorted(circuit, positions, path) { return false }
  is_fed = circuit.kind(path[0]) is :source
  last = path[path.size - 1]
  if is_fed and circuit.kind(last) is :source | :customer { return true }
  circuit.parts[if is_fed { last } else { path[0] }].neighbors.any(next => {
    step: List<Id> = [next]
    positions.at(next) is :closed
      and not path.has(next)
      and can_carry(circuit, positions, if is_fed { path + step } else { step + path })
  })
}

type Other = Int where 1 <= it < 8
type Role = source | customer | bus

test "it agrees with trying every path" (
  roles: [Role; 5],
  wires: List<(Other, Other)>,
  open: Other?,
) {
  // Part 0 is the switch. It has a line on each side, so nothing can bypass it.
  kinds = [Kind.isolator, Kind.line, Kind.line]
    + roles.map(role => Kind.from_name(role.name) else panic("a role is a kind"))
  var circuit = Circuit { parts: kinds.map(kind => Part { kind, name: "" }) }
  sides: List<(Id, Id)> = [(0, 1), (0, 2)]
  for (one, other) in sides + wires.map(((a, b)) => (Id(a), Id(b))) {
    circuit.parts[one].neighbors.push_unique(other)
    circuit.parts[other].neighbors.push_unique(one)
  }

  var positions = Positions {}
  if open is some(part) { positions.set(part, :open) }

  carried = through(circuit, positions, 0)
  expect (carried is not none) == can_carry(circuit, positions, [0])
  path = carried else return
  expect path.has(0) and Set.of(path).size == path.size and not positions.open.has_any(Set.of(path))
  expect circuit.kind(path[0]) is :source
    and circuit.kind(path[path.size - 1]) is :source | :customer
  expect not is_shorted(circuit, positions, path)
  for at in 1..path.size { expect circuit.parts[path[at - 1]].neighbors.has(path[at]) }
}

fn Circuit.add(edit self, kind: Kind, wired_to: [Id]) -> ignorable Id {
  added = @parts.size
  for other in wired_to { @parts[other].neighbors.push(added) }
  @parts.push(Part { kind, name: "", neighbors: wired_to })
  added
}

const busbars = 4

// Builds busbars of `length` pieces each, and taps parts into them. The seed chooses the parts and
// their busbars, and the length only changes where they tap in. The last part is an isolating
// switch.
fn tapped(seed: u64, length: Size) -> Circuit {
  var rng = random.new(seed), layout = random.new(~seed)
  var circuit = Circuit { parts: [] }
  for _ in 0..busbars {
    var end = circuit.add(:bus, [])
    for _ in 1..length {
      end = circuit.add(pick(edit layout, [Kind.wire, Kind.bus]), [end])
    }
  }

  others = List.filled_by(4, _ => pick(edit rng, [
    Kind.line,
    :line,
    :transformer,
    :breaker,
    :source,
    :customer,
  ]))
  for kind in [Kind.source, Kind.customer] + others + [Kind.isolator] {
    wires = if kind is :source | :customer { 1 } else { 2 }
    circuit.add(
      kind,
      List<Id>.filled_by(wires, _ => rng.below(busbars) * length + layout.below(length)),
    )
  }

  circuit
}

test "where a part taps its busbar makes no difference to the current" (seed: u64) {
  (compact, spread) = (tapped(seed, 1), tapped(seed, 5))
  expect (through(compact, Positions {}, compact.parts.size - 1) is none)
    == (through(spread, Positions {}, spread.parts.size - 1) is none)
}
