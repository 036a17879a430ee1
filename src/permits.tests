import ./samples { report, riverside, t1_out }

fn station(more_rules: Str = "") -> Model { model.read(samples.riverside_plus(more_rules)) }

test "a permit on a part that's ready passes, whether or not its cancel is written" {
  expect report(station(), "{t1_out}; issue P1 on T1{each("", "; cancel P1")}") == ""
}

test "each part that isn't ready is a problem, and none of the permit comes into force" {
  expect report(station(), "{t1_out}; issue P1 on T1 CB1 L1") == """
    8: REFUSED: CB1 isn't grounded for the work.
    8: REFUSED: L1 isn't isolated for the work. North L1
    9: P1 isn't in force.
    """
}

test "a part needs a ground unless its only rule for work is to isolate it" {
  steps = "close TIE; open CB2; open CB1; open D2; open D1; issue P1 on T1"
  expect report(riverside("rule isolate T1 for work"), steps) == ""
  rules = each(
    "",
    "rule isolate CB1 for work",
    "rule isolate T1 for work\nrule isolate and ground T1 for work",
    "rule isolate and ground T1 for work\nrule isolate T1 for work",
  )
  expect report(riverside(rules), steps)
    .starts_with("6: REFUSED: T1 isn't grounded for the work.\n")
}

test "a name can't be issued while it's in force, but can once it's canceled" {
  expect report(station(), "{t1_out}; issue P1 on T1; issue P1 on L1; cancel P1")
    == "9: P1 is already in force."
  expect report(station(), "{t1_out}; issue P1 on T1; cancel P1; issue P1 on T1") == ""
}

test "a name that isn't in force can't be canceled" {
  expect report(riverside(), "cancel P9") == "1: P9 isn't in force."
  expect report(station(), "{t1_out}; issue P1 on T1; cancel p1") == "9: p1 isn't in force."
}

test "permits that are left in force are one problem, in order of issue" {
  permits = "issue A on T1; issue C on T1; issue B on T1; cancel A; return; issue A on T1"
  expect report(station(), "{t1_out}; {permits}") == """
    finish: Not back to normal: D1, CB1, CB2, D2, G1, G2, TIE.
    finish: Not canceled: C, B, A.
    """
}

test "a permit that's left in force fails a plan that has nothing else wrong" {
  spare = model.read(
    "source S\nisolator D\nline L\nopen D\nrule isolate L for work\ndiagram\n[S]-[D]-[L]"
  )
  expect report(spare, "issue P1 on L; return") == "finish: Not canceled: P1."
}
