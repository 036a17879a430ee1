// Works out what's live, dead, isolated or grounded.
import ./circuit { Circuit, Id, Positions }
import ./paths { Route, are_joined, is_path }

pub table Condition | label: Str               | is_isolated: Bool | is_grounded: Bool {
  live              | "live"                   | false             | false
  dead              | "dead"                   | false             | false
  isolated          | "isolated"               | true              | false
  grounded          | "grounded, not isolated" | false             | true
  safe              | "isolated and grounded"  | true              | true
}

// A label says no more and no less than what was worked out.
claim every condition: Condition {
  condition.label == match (condition.is_isolated, condition.is_grounded) {
    (true, true) => "isolated and grounded"
    (true, false) => "isolated"
    (false, true) => "grounded, not isolated"
    (false, false) => if condition is :live { "live" } else { "dead" }
  }
}

pub spec fn is_live(circuit: Circuit, positions: Positions, id: Id) -> Bool {
  are_joined(circuit, positions.open, :kind(:source), :part(id))
}

// A part that a ground doesn't count through needs one on every wire that touches it.
pub spec fn is_grounded(circuit: Circuit, positions: Positions, id: Id) -> Bool {
  if is_barrier(circuit, id) {
    wires = circuit.parts[id].neighbors
    positions.at(id) is :closed
      and wires.size > 0
      and every wire in wires { has_direct_ground(circuit, positions, wire) }
  } else {
    has_direct_ground(circuit, positions, id)
  }
}

pub spec fn is_barrier(circuit: Circuit, id: Id) -> Bool {
  id < circuit.parts.size and circuit.kind(id) is :breaker | :transformer | :customer
}

spec fn has_direct_ground(circuit: Circuit, positions: Positions, id: Id) -> Bool {
  any route: Route { is_direct_ground(circuit, positions, id, route.path) }
}

// Whether `path` is a closed one from a grounding switch to the part, with no barrier on it.
spec fn is_direct_ground(circuit: Circuit, positions: Positions, id: Id, path: [Id]) -> Bool {
  is_path(circuit, positions.open, :kind(:ground), :part(id), path)
    and every at in 0..path.size { not is_barrier(circuit, path[at]) }
}

// No source reaches the part, and none would if every breaker closed.
pub spec fn is_isolated(circuit: Circuit, positions: Positions, id: Id) -> Bool {
  not is_live(circuit, positions, id)
    and not are_joined(circuit, gaps(circuit, positions), :kind(:source), :part(id))
}

// Returns the condition of each part. That of an open switch says nothing about its two sides.
pub fn conditions(circuit: Circuit, positions: Positions) -> List<Condition> {
  claim result.size == circuit.parts.size
  claim every id in 0..result.size { (result[id] is :live) == is_live(circuit, positions, id) }
  claim every id in 0..result.size {
    if result[id].is_isolated { not is_live(circuit, positions, id) }
  }

  claim every id in 0..result.size {
    if result[id] is not :live {
      result[id].is_grounded == is_grounded(circuit, positions, id)
        and result[id].is_isolated
          != are_joined(circuit, gaps(circuit, positions), :kind(:source), :part(id))
    }
  }

  live = paths.reached(circuit, positions.open, :kind(:source))
  exposed = paths.reached(circuit, gaps(circuit, positions), :kind(:source))
  grounded = grounding(circuit, positions)
  List.filled_by(circuit.parts.size, id => condition(live[id], exposed[id], grounded[id]))
}

// Returns whether each part is grounded.
fn grounding(circuit: Circuit, positions: Positions) -> List<Bool> {
  claim result.size == circuit.parts.size
  claim every id in 0..result.size { result[id] == is_grounded(circuit, positions, id) }

  held = direct_grounding(circuit, positions)
  List.filled_by(circuit.parts.size, id => {
    if not circuit.kind(id).is_barrier() { return held[id] }
    wires = circuit.parts[id].neighbors
    positions.at(id) is :closed and not wires.is_empty() and wires.all(wire => held[wire])
  })
}

fn direct_grounding(circuit: Circuit, positions: Positions) -> List<Bool> {
  claim result.size == circuit.parts.size
  claim every id in 0..result.size { result[id] == has_direct_ground(circuit, positions, id) }

  blocked = ground_obstacles(circuit, positions)
  prove every id in 0..circuit.parts.size {
    every route: Route {
      is_direct_ground(circuit, positions, id, route.path)
        == is_path(circuit, blocked, :kind(:ground), :part(id), route.path)
    }
  }

  paths.reached(circuit, blocked, :kind(:ground))
}

// Returns the path that keeps a part from being isolated: a closed one from a source if there is
// one, or else one that only breakers hold open.
pub fn exposure(circuit: Circuit, positions: Positions, part: Id) -> List<Id>? {
  claim (result is none) == is_isolated(circuit, positions, part)

  feed(circuit, positions.open, part) else feed(circuit, gaps(circuit, positions), part)
}

// Returns a path from a source to the part.
pub fn feed(circuit: Circuit, blocked: Set<Id>, part: Id) -> List<Id>? {
  paths.find(circuit, blocked, :kind(:source), :part(part))
}

// Returns a path that counts as a ground, from a part that isn't a barrier to a grounding switch.
pub fn ground_path(circuit: Circuit, positions: Positions, id: Id) -> List<Id>? {
  paths.find(circuit, ground_obstacles(circuit, positions), :part(id), :kind(:ground))
}

// The open switches and the barriers.
fn ground_obstacles(circuit: Circuit, positions: Positions) -> Set<Id> {
  var blocked = positions.open
  for id, part in circuit.parts {
    invariant every other in 0..circuit.parts.size {
      blocked.has(other)
        == (positions.open.has(other) or (other < id and is_barrier(circuit, other)))
    }

    if part.kind.is_barrier() { blocked.add(id) }
  }

  blocked
}

table condition(live: Bool, exposed: Bool, grounded: Bool) -> Condition {
  true  | _     | _     => :live
  false | true  | false => :dead
  false | false | false => :isolated
  false | true  | true  => :grounded
  false | false | true  => :safe
}

// The open switches that count toward isolation. A breaker doesn't, since it can close by remote
// control and has no gap that a worker can see.
fn gaps(circuit: Circuit, positions: Positions) -> Set<Id> {
  claim every id in 0..circuit.parts.size {
    result.has(id) == (positions.at(id) is :open and circuit.kind(id) is not :breaker)
  }

  positions.open.filter(id => circuit.kind(id) is not :breaker)
}
