import ./samples { id, names, switched }

// Returns the path that stops the switch from closing.
fn closing(name: Str, toggled: Str) -> Text? {
  station = samples.riverside(:no_rules)
  var positions = switched(station, toggled)
  move = Move { switch: id(station, name), to: :closed }
  :stopped_by_fault(path) = carry_out(station.circuit, edit positions, Map(), move) else return none
  expect positions == switched(station, toggled)
  names(station, path)
}

test "grounding something that's live is stopped" {
  expect closing("G1", "") == "North L1 D1 CB1 G1"
  expect closing("G2", "TIE CB1 D1") == "South L2 D3 CB3 T2 CB4 D4 BusB D6 TIE D5 BusA D2 CB2 G2"
}

test "energizing something that's grounded is stopped" {
  expect closing("CB1", "CB1 G2") == "North L1 D1 CB1 T1 G2"
}

test "something that's dead can be grounded" { expect closing("G1", "CB1") is none }

test "a breaker that's stuck open can open, but can't close again" {
  station = samples.riverside(:no_rules)
  move = Move { switch: id(station, "CB1"), to: :open }
  stuck = Map.of_pairs([(move.switch, Position.open)])
  var positions = copy station.normal
  expect carry_out(station.circuit, edit positions, stuck, move) is :done
  expect carry_out(station.circuit, edit positions, stuck, move.opposite()) is :stuck
  expect carry_out(station.circuit, edit positions, stuck, move) is :already_there
}
