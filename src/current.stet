// Works out whether moving a switch makes or breaks current, which an isolating switch can't do.
//
// It isn't enough to ask whether a customer loses supply. Two feeds in parallel both carry current,
// though either could be opened without anyone noticing.
import graph
import ./circuit { Circuit, Id, Positions }
import ./paths

// Returns a path that current takes through a closed switch, from a source to a customer or to
// another source. It's none if there's no such path, or if the switch is bypassed.
pub fn through(circuit: Circuit, positions: Positions, switch: Id) -> List<Id>? {
  if is_bypassed(circuit, positions, switch) { return none }
  (one, other) = try separate_legs(circuit, positions, switch)
  path = one.reversed() + other[1..]
  if circuit.kind(path[0]) is :source { path } else { path.reversed() }
}

// Whether the switch's two sides are also joined through nothing but buses and closed switches.
// There's then no voltage across it to draw an arc.
fn is_bypassed(circuit: Circuit, positions: Positions, switch: Id) -> Bool {
  var blocked = positions.open
  for id, part in circuit.parts {
    if id == switch or part.kind is :line | :transformer { blocked.add(id) }
  }

  [one, other] = circuit.parts[switch].neighbors else panic("the switch has two wires")
  paths.find(circuit, blocked, :part(one), :part(other)) is not none
}

// Returns two closed paths that begin at the switch and share no other part. One ends at a source,
// and the other at a source or a customer.
//
// They're a flow of 2 in a network whose edges each carry 1. A part is an edge from its inlet to
// its outlet, so only one path can use it, and the customers share one edge to the sink.
fn separate_legs(circuit: Circuit, positions: Positions, switch: Id) -> (List<Id>, List<Id>)? {
  customers = 2 * circuit.parts.size
  sink = customers + 1
  var edges: List<(Int, Int)> = [(customers, sink)]
  for id, part in circuit.parts {
    if positions.at(id) is :open { continue }
    edges.push((inlet(id), outlet(id)))
    for next in part.neighbors { edges.push((outlet(id), inlet(next))) }
    if part.kind is :source { edges.push((outlet(id), sink)) }
    if part.kind is :customer { edges.push((outlet(id), customers)) }
  }

  network = graph.Network.from_edges(sink + 1, edges) else panic("each neighbor is a part")
  flow = network.max_flow(outlet(switch), sink, List.filled(edges.size, u32(1)))
  if flow.total < 2 { return none }

  var legs = List<List<Id>>(), next_part = Map<Id, Id>()
  for index, (from, to) in edges {
    if flow.edge_flows[index] == 0 or to >= customers or part_of(from) == part_of(to) { continue }
    if part_of(from) == switch {
      legs.push([switch, part_of(to)])
    } else {
      next_part[part_of(from)] = part_of(to)
    }
  }

  for edit leg in legs {
    while next_part.get(leg[leg.size - 1]) is some(next) { leg.push(next) }
  }

  (legs[0], legs[1])
}

fn inlet(id: Id) -> Int { 2 * id }

fn outlet(id: Id) -> Int { 2 * id + 1 }

fn part_of(node: Int) -> Id { node / 2 }
