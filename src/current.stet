// Works out whether moving a switch makes or breaks current, which an isolating switch can't do.
//
// It isn't enough to ask whether a customer loses supply. Two feeds in parallel both carry current,
// though either could be opened without anyone noticing.
import graph
import ./circuit { Circuit, Id, Positions }
import ./paths { Route, is_path }

// Returns a path that current takes through a closed switch, from a source to a customer or to
// another source. It's none if there's no such path, or if the switch is bypassed.
pub fn through(circuit: Circuit, positions: Positions, switch: Id) -> List<Id>? {
  if is_bypassed(circuit, positions, switch) { return none }
  (one, other) = try separate_legs(circuit, positions, switch)
  path = one.reversed() + other[1..]
  if circuit.kind(path[0]) is :source { path } else { path.reversed() }
}

// Whether `path` joins the switch's two sides through nothing but buses and other closed switches.
// There's then no voltage across it to draw an arc.
spec fn is_bypass(circuit: Circuit, positions: Positions, switch: Id, path: [Id]) -> Bool {
  switch < circuit.parts.size
    and circuit.parts[switch].neighbors is [one, other]
    and is_path(circuit, positions.open, :part(one), :part(other), path)
    and every at in 0..path.size { can_bypass(circuit, switch, path[at]) }
}

spec fn can_bypass(circuit: Circuit, switch: Id, id: Id) -> Bool {
  id != switch
    and id < circuit.parts.size
    and circuit.kind(id) is :wire | :bus | :breaker | :isolator
}

fn is_bypassed(circuit: Circuit, positions: Positions, switch: Id) -> Bool {
  claim result == any route: Route { is_bypass(circuit, positions, switch, route.path) }

  var blocked = positions.open
  for id, part in circuit.parts {
    invariant every other in 0..circuit.parts.size {
      blocked.has(other)
        == (positions.open.has(other) or (other < id and not can_bypass(circuit, switch, other)))
    }

    if id == switch or part.kind is not (:wire | :bus | :breaker | :isolator) { blocked.add(id) }
  }

  [one, other] = circuit.parts[switch].neighbors else panic("the switch has two wires")
  prove every route: Route {
    is_bypass(circuit, positions, switch, route.path)
      == is_path(circuit, blocked, :part(one), :part(other), route.path)
  } by {
    paths.stays_inside(circuit, blocked, :part(one), :part(other), route.path)
  }

  paths.find(circuit, blocked, :part(one), :part(other)) is not none
}

// Returns two closed paths that begin at the switch and share no other part. One ends at a source,
// and the other at a source or a customer.
//
// They're a flow of 2 in a network whose edges each carry 1. A part is an edge from its inlet to
// its outlet, so only one path can use it, and the customers share one edge to the sink.
fn separate_legs(circuit: Circuit, positions: Positions, switch: Id) -> (List<Id>, List<Id>)? {
  customers = 2 * circuit.parts.size
  sink = customers + 1
  var edges: List<(Int, Int)> = [(customers, sink)]
  for id, part in circuit.parts {
    if positions.at(id) is :open { continue }
    edges.push((inlet(id), outlet(id)))
    for next in part.neighbors { edges.push((outlet(id), inlet(next))) }
    if part.kind is :source { edges.push((outlet(id), sink)) }
    if part.kind is :customer { edges.push((outlet(id), customers)) }
  }

  network = graph.Network.from_edges(sink + 1, edges) else panic("each neighbor is a part")
  flow = network.max_flow(outlet(switch), sink, List.filled(edges.size, u32(1)))
  if flow.total < 2 { return none }

  var legs = List<List<Id>>(), next_part = Map<Id, Id>()
  for index, (from, to) in edges {
    if flow.edge_flows[index] == 0 or to >= customers or part_of(from) == part_of(to) { continue }
    if part_of(from) == switch {
      legs.push([switch, part_of(to)])
    } else {
      next_part[part_of(from)] = part_of(to)
    }
  }

  for edit leg in legs {
    while next_part.get(leg[leg.size - 1]) is some(next) { leg.push(next) }
  }

  (legs[0], legs[1])
}

fn inlet(id: Id) -> Int { 2 * id }

fn outlet(id: Id) -> Int { 2 * id + 1 }

fn part_of(node: Int) -> Id { node / 2 }
