import graph
import ./circuit { Part }
import ./samples { id, names }

test "the path to a customer comes from the nearest source" {
  station = samples.riverside(:no_rules)
  path = find(station.circuit, Set(), :kind(:source), :part(id(station, "Mill"))) else []
  expect names(station, path) == "South L2 D3 CB3 T2 CB4 D4 BusB F3 Mill"
}

test "an open switch ends a path" {
  station = samples.riverside(:no_rules)
  (north, south) = (id(station, "North"), id(station, "South"))
  expect find(station.circuit, station.normal.open, :part(north), :part(south)) is none
  expect find(station.circuit, station.normal.open, :kind(:source), :kind(:ground)) is none
}

type Small = Int where 0 <= it < 8

test "it reaches what the graph library does" (edges: List<(Small, Small)>, blocked: Small) {
  var circuit = Circuit { parts: List.filled(8, Part { kind: :wire, name: "" }) }
  for (one, other) in edges { circuit.parts[one].neighbors.push(other) }

  reference = graph.Graph.of_lists(circuit.parts.map(part => part.neighbors.map(next => Int(next))))
  starts: List<Int> = if blocked == 0 { [] } else { [0] }
  expected = reference.reached_along(starts, (_, next) => next != blocked)
  expect reached(circuit, Set<Id>.of([blocked]), :part(0)) == expected
}
