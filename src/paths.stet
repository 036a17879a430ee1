// Finds paths through a circuit. Every question about what's live or grounded comes down to one.
import ./circuit { Circuit, Id, Kind }

// Where a path begins or ends: at one part, or at any part of a kind.
pub type End = part(Id) | kind(Kind)

pub fn End.is_at(self, circuit: Circuit, id: Id) -> Bool {
  if id >= circuit.parts.size { return false }
  match self {
    :part(wanted) => id == wanted
    :kind(wanted) => circuit.kind(id) == wanted
  }
}

pub spec fn is_wired(circuit: Circuit, one: Id, other: Id) -> Bool {
  one < circuit.parts.size and circuit.parts[one].neighbors.has(other)
}

// Whether `path` follows the wiring from one end to the other, through no part that's blocked.
pub spec fn is_path(circuit: Circuit, blocked: Set<Id>, from: End, to: End, path: [Id]) -> Bool {
  path.size > 0
    and from.is_at(circuit, path[0])
    and to.is_at(circuit, path[path.size - 1])
    and every at in 0..path.size { not blocked.has(path[at]) }
    and every at in 1..path.size { is_wired(circuit, path[at - 1], path[at]) }
}

// A list in a `spec data` can be of any length.
pub spec data Route { path: List<Id> }

pub spec fn are_joined(circuit: Circuit, blocked: Set<Id>, from: End, to: End) -> Bool {
  any route: Route { is_path(circuit, blocked, from, to, route.path) }
}

pub proof fn stays_inside(circuit: Circuit, blocked: Set<Id>, from: End, to: End, path: [Id]) {
  claim every at in 0..path.size {
    if is_path(circuit, blocked, from, to, path) { path[at] < circuit.parts.size }
  }
}

// Returns a shortest path between the two ends.
pub fn find(circuit: Circuit, blocked: Set<Id>, from: End, to: End) -> List<Id>? {
  claim (result is not none) == are_joined(circuit, blocked, from, to)
  claim if result is some(path) { is_path(circuit, blocked, from, to, path) }

  tree = search(circuit, blocked, from)
  proof joined_is_marked(circuit, blocked, from, to, tree.came_from)
  var at = try tree.order.first_where(id => to.is_at(circuit, id))
  var back: List<Id> = [at]
  while not from.is_at(circuit, at) {
    invariant back.size > 0 and to.is_at(circuit, back[0]) and back[back.size - 1] == at
    invariant every i in 0..back.size { not blocked.has(back[i]) }
    invariant every i in 1..back.size { is_wired(circuit, back[i], back[i - 1]) }

    at = tree.came_from[at] else panic("a marked part comes from a marked part")
    back.push(at)
  }

  back.reversed()
}

// Returns whether a path reaches each part.
pub fn reached(circuit: Circuit, blocked: Set<Id>, from: End) -> List<Bool> {
  claim result.size == circuit.parts.size
  claim every id in 0..result.size { result[id] == are_joined(circuit, blocked, from, :part(id)) }

  search(circuit, blocked, from).came_from.map(previous => previous is not none)
}

data Tree {
  order: List<Id>,       // the parts that were reached, nearest first
  came_from: List<Id?>,  // for each part. A starting part comes from itself.
}

fn search(circuit: Circuit, blocked: Set<Id>, from: End) -> Tree {
  claim result.came_from.size == circuit.parts.size
  claim lists_the_marked(result.order, result.came_from)
  claim is_sound(circuit, blocked, from, result.came_from)
  claim is_complete(circuit, blocked, from, result.came_from)

  var order = List<Id>(), came_from = List<Id?>.filled(circuit.parts.size, none)
  for id in 0..circuit.parts.size {
    invariant is_sound(circuit, blocked, from, came_from)

    if not from.is_at(circuit, id) or blocked.has(id) { continue }
    prove is_path(circuit, blocked, from, :part(id), Route { path: [id] }.path)
    came_from[id] = id
    order.push(id)
  }

  var done = 0
  while done < order.size {
    invariant came_from.size == circuit.parts.size and lists_the_marked(order, came_from)
    invariant is_sound(circuit, blocked, from, came_from)
    invariant has_starts(circuit, blocked, from, came_from, came_from.size)

    // Once this covers every marked part, no path can lead out of them.
    invariant every i in 0..done { is_explored(circuit, blocked, came_from, order[i]) }

    id = order[done]
    neighbors = circuit.parts[id].neighbors
    for index, next in neighbors {
      invariant done < order.size and order[done] == id
      invariant every i in 0..done { is_explored(circuit, blocked, came_from, order[i]) }
      invariant every i in 0..index {
        blocked.has(neighbors[i]) or is_marked(came_from, neighbors[i])
      }

      if came_from[next] is not none or blocked.has(next) { continue }
      proof joins_neighbor(circuit, blocked, from, id, next)
      came_from[next] = id
      order.push(next)
    }

    done += 1
  }

  Tree { order, came_from }
}

// ## Why the search is right
// It marks only parts that a path reaches, and no path can leave the marked parts once it's done.

spec fn is_marked(came_from: [Id?], id: Int) -> Bool {
  0 <= id < came_from.size and came_from[id] is not none
}

spec fn lists_the_marked(order: [Id], came_from: [Id?]) -> Bool {
  every id in order { is_marked(came_from, id) } and every id in 0..came_from.size {
    if is_marked(came_from, id) { order.has(id) }
  }
}

spec fn is_sound(circuit: Circuit, blocked: Set<Id>, from: End, came_from: [Id?]) -> Bool {
  every id in 0..circuit.parts.size {
    if id < came_from.size and came_from[id] is some(previous) {
      not blocked.has(id)
        and are_joined(circuit, blocked, from, :part(id))
        and (from.is_at(circuit, id)
          or (is_marked(came_from, previous) and is_wired(circuit, previous, id)))
    }
  }
}

spec fn has_starts(
  circuit: Circuit,
  blocked: Set<Id>,
  from: End,
  came_from: [Id?],
  below: Size,
) -> Bool {
  every id in 0..below {
    if from.is_at(circuit, id) { blocked.has(id) or is_marked(came_from, id) }
  }
}

spec fn is_explored(circuit: Circuit, blocked: Set<Id>, came_from: [Id?], id: Id) -> Bool {
  id < circuit.parts.size and every next in circuit.parts[id].neighbors {
    blocked.has(next) or is_marked(came_from, next)
  }
}

spec fn is_complete(circuit: Circuit, blocked: Set<Id>, from: End, came_from: [Id?]) -> Bool {
  has_starts(circuit, blocked, from, came_from, circuit.parts.size)
    and every id in 0..circuit.parts.size {
      if is_marked(came_from, id) { is_explored(circuit, blocked, came_from, id) }
    }
}

proof fn joins_neighbor(circuit: Circuit, blocked: Set<Id>, from: End, id: Id, next: Id) {
  require are_joined(circuit, blocked, from, :part(id)), is_wired(circuit, id, next)
  require next < circuit.parts.size, not blocked.has(next)
  claim are_joined(circuit, blocked, from, :part(next))

  prove every route: Route {
    if is_path(circuit, blocked, from, :part(id), route.path) {
      are_joined(circuit, blocked, from, :part(next))
    }
  } by {
    prove is_path(circuit, blocked, from, :part(next), Route { path: route.path + [next] }.path)
  }
}

proof fn joined_is_marked(
  circuit: Circuit,
  blocked: Set<Id>,
  from: End,
  to: End,
  came_from: [Id?],
) {
  require is_complete(circuit, blocked, from, came_from)
  claim if are_joined(circuit, blocked, from, to) {
    any id in 0..circuit.parts.size { is_marked(came_from, id) and to.is_at(circuit, id) }
  }

  prove every route: Route {
    if is_path(circuit, blocked, from, to, route.path) {
      is_marked(came_from, route.path[route.path.size - 1])
    }
  } by {
    path_is_marked(circuit, blocked, from, to, came_from, route.path, route.path.size - 1)
  }
}

proof fn path_is_marked(
  circuit: Circuit,
  blocked: Set<Id>,
  from: End,
  to: End,
  came_from: [Id?],
  path: [Id],
  at: Int,
) {
  require is_complete(circuit, blocked, from, came_from)
  require is_path(circuit, blocked, from, to, path), 0 <= at < path.size
  claim is_marked(came_from, path[at])

  if at > 0 {
    path_is_marked(circuit, blocked, from, to, came_from, path, at - 1)
  }
}
