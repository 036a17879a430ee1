import ./samples { id, switched }

fn condition_of(name: Str, toggled: Str) -> Condition {
  station = samples.riverside(:no_rules)
  conditions(station.circuit, switched(station, toggled))[id(station, name)]
}

test "a transformer goes from live to safe" {
  expect condition_of("T1", "") is :live
  expect condition_of("T1", "CB1 CB2") is :dead
  expect condition_of("T1", "CB1 CB2 D1 D2") is :isolated
  expect condition_of("T1", "CB1 CB2 D1 D2 G1") is :isolated
  expect condition_of("T1", "CB1 CB2 D1 D2 G1 G2") is :safe
}

test "a transformer can be fed backward through the tie" {
  expect condition_of("T1", "TIE CB1 D1") is :live
}

test "an open breaker isn't isolation, however far away it is" {
  expect condition_of("T1", "CB1 D1") is :dead
  expect condition_of("T1", "CB1 D1 G1 G2") is :grounded
  expect condition_of("T1", "CB1 D1 D6") is :isolated
}
