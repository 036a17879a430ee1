// Works out whether moving a switch makes or breaks current, which an isolating switch can't do.
//
// It isn't enough to ask whether a customer loses supply. Two feeds in parallel both carry current,
// though either could be opened without anyone noticing.
import graph
import ./circuit { Circuit, Id, Positions }
import ./paths { Route, is_path }

// Returns a path that current takes through a closed switch, from a source to a customer or to
// another source. It's none if there's no such path, or if the switch is bypassed. A path that
// comes back to a busbar that it has left doesn't count, since the busbar shorts it out.
pub fn through(circuit: Circuit, positions: Positions, switch: Id) -> List<Id>? {
  if is_bypassed(circuit, positions, switch) { return none }
  node_of = nodes(circuit, positions)
  (one, other) = try separate_legs(circuit, positions, node_of, switch)
  path = follow(circuit, node_of, one).reversed() + follow(circuit, node_of, other)[1..]
  if circuit.kind(path[0]) is :source { path } else { path.reversed() }
}

// Whether `path` joins the switch's two sides through nothing but buses and other closed switches.
// There's then no voltage across it to draw an arc.
spec fn is_bypass(circuit: Circuit, positions: Positions, switch: Id, path: [Id]) -> Bool {
  switch < circuit.parts.size
    and circuit.parts[switch].neighbors is [one, other]
    and is_path(circuit, positions.open, :part(one), :part(other), path)
    and every at in 0..path.size { can_bypass(circuit, switch, path[at]) }
}

spec fn can_bypass(circuit: Circuit, switch: Id, id: Id) -> Bool {
  id != switch
    and id < circuit.parts.size
    and circuit.kind(id) is :wire | :bus | :breaker | :isolator
}

fn is_bypassed(circuit: Circuit, positions: Positions, switch: Id) -> Bool {
  claim result == any route: Route { is_bypass(circuit, positions, switch, route.path) }

  var blocked = positions.open
  for id, part in circuit.parts {
    invariant every other in 0..circuit.parts.size {
      blocked.has(other)
        == (positions.open.has(other) or (other < id and not can_bypass(circuit, switch, other)))
    }

    if id == switch or part.kind is not (:wire | :bus | :breaker | :isolator) { blocked.add(id) }
  }

  [one, other] = circuit.parts[switch].neighbors else panic("the switch has two wires")
  prove every route: Route {
    is_bypass(circuit, positions, switch, route.path)
      == is_path(circuit, blocked, :part(one), :part(other), route.path)
  } by {
    paths.stays_inside(circuit, blocked, :part(one), :part(other), route.path)
  }

  paths.find(circuit, blocked, :part(one), :part(other)) is not none
}

// Returns each part's electrical node, which is known by its first part. Wires and buses that touch
// are one busbar, and so one node. Any other part is a node by itself.
fn nodes(circuit: Circuit, positions: Positions) -> List<Id> {
  is_bare = List.filled_by(
    circuit.parts.size,
    id => circuit.kind(id) is :wire | :bus and positions.at(id) is :closed,
  )
  var joined = graph.UnionFind()
  for id, part in circuit.parts {
    for next in part.neighbors {
      if is_bare[id] and is_bare[next] { _ = joined.union(id, next) }
    }
  }

  joined.labels(circuit.parts.size)
}

// Returns the parts along a path of nodes, with the wire that it uses in each busbar.
fn follow(circuit: Circuit, node_of: [Id], leg: [Id]) -> List<Id> {
  used = Set.of(leg)
  var elsewhere = Set<Id>()
  for id, node in node_of {
    if not used.has(node) { elsewhere.add(id) }
  }

  paths.find(circuit, elsewhere, :part(leg[0]), :part(leg[leg.size - 1]))
    else panic("each node of a leg touches the next")
}

// Returns two closed paths of nodes that begin at the switch and share no other node. One ends at a
// source, and the other at a source or a customer.
//
// They're a flow of 2 in a network whose edges each carry 1. A node is an edge from its inlet to
// its outlet, so only one path can use it, and the customers share one edge to the sink.
fn separate_legs(
  circuit: Circuit,
  positions: Positions,
  node_of: [Id],
  switch: Id,
) -> (List<Id>, List<Id>)? {
  customers = 2 * circuit.parts.size
  sink = customers + 1
  var edges: List<(Int, Int)> = [(customers, sink)]
  for id, part in circuit.parts {
    if positions.at(id) is :open { continue }
    node = node_of[id]
    if node == id { edges.push((inlet(node), outlet(node))) }
    for next in part.neighbors {
      if node_of[next] != node { edges.push((outlet(node), inlet(node_of[next]))) }
    }

    if part.kind is :source { edges.push((outlet(node), sink)) }
    if part.kind is :customer { edges.push((outlet(node), customers)) }
  }

  network = graph.Network.from_edges(sink + 1, edges) else panic("each neighbor is a part")
  flow = network.max_flow(outlet(switch), sink, List.filled(edges.size, u32(1)))
  if flow.total < 2 { return none }

  var legs = List<List<Id>>(), next_node = Map<Id, Id>()
  for index, (from, to) in edges {
    if flow.edge_flows[index] == 0 or to >= customers or node_at(from) == node_at(to) { continue }
    if node_at(from) == switch {
      legs.push([switch, node_at(to)])
    } else {
      next_node[node_at(from)] = node_at(to)
    }
  }

  for edit leg in legs {
    while next_node.get(leg[leg.size - 1]) is some(next) { leg.push(next) }
  }

  (legs[0], legs[1])
}

fn inlet(node: Id) -> Int { 2 * node }

fn outlet(node: Id) -> Int { 2 * node + 1 }

fn node_at(vertex: Int) -> Id { vertex / 2 }
