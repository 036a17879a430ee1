import ./circuit { Position }
import ./samples { id, report, riverside, t1_return, t1_found }

test "the sample plan passes, and so does its return" {
  expect report(riverside(:no_rules), samples.outage_text) == ""
  stages =
    rehearse(riverside(:no_rules), plan.read(riverside(:no_rules), samples.outage_text), Map())
  expect stages.size == 17 and stages[8].point is :work and count_findings(stages) == 0
}

test "customers are listed at the step that cuts them off, and not again" {
  expect report(riverside(:no_rules), "open F2; open CB2; open CB1; close TIE") == """
    1: lost School
    2: lost Hospital
    4: restored Hospital
    5: lost Hospital
    7: restored Hospital
    8: restored School
    """
}

test "a stopped step isn't done, and the rehearsal goes on" {
  expect report(riverside(:no_rules), "close G1") == """
    1: STOPPED: this would connect a source to ground. North L1 D1 CB1 G1
    2: G1 is already open.
    """
}

test "an isolating switch can neither break load nor pick it up" {
  expect report(riverside(:no_rules), "open D4") == """
    1: lost Mill Village
    1: D4 is an isolating switch, and can't open under load. South L2 D3 CB3 T2 CB4 D4 BusB F3 Mill
    2: restored Mill Village
    2: D4 is an isolating switch, and can't close under load. South L2 D3 CB3 T2 CB4 D4 BusB F3 Mill
    """
}

test "a stuck tie leaves the next step to cut customers off" {
  stuck = Map.of_pairs([(id(riverside(:no_rules), "TIE"), Position.open)])
  expect report(riverside(:no_rules), "close TIE; open CB2; return; close CB2", stuck) == """
    1: TIE is stuck, and didn't close.
    2: lost Hospital School
    3: restored Hospital School
    """
}

test "a return to service has to put every switch back" {
  expect report(riverside(:no_rules), "close TIE; open CB2; return")
    == "finish: Not back to normal: CB2, TIE."
}

test "a rehearsal starts as found, even with a breaker that's stuck the other way" {
  station = riverside(:own_rules)
  steps = "{t1_found};{t1_return}"
  stuck = Map.of_pairs([(id(station, "CB1"), Position.closed)])
  stages = rehearse(station, plan.read(station, steps.replace(";", "\n")), stuck)
  expect stages[0].positions == samples.switched(station, "TIE G1 G2 CB1 CB2 D1 D2")
  expect report(station, steps, stuck) == ""
}

test "nothing moves at the start, but the rules that are broken there count once" {
  station = riverside(:own_rules)
  expect report(station, "found open D1") == """
    start: Hospital has to stay supplied.
    start: School has to stay supplied.
    work: T1 isn't isolated for the work. South L2 D3 CB3 T2 CB4 D4 BusB D6 TIE D5 BusA D2 CB2 T1
    finish: Not back to normal: D1.
    """

  rules = "rule isolate before grounding\nrule never connect BusA to BusB"
  expect report(riverside(:only(rules)), "found closed G1 TIE; found open CB1 CB2") == """
    start: BusA must never be connected to BusB. BusA D5 TIE D6 BusB
    start: G1 grounds equipment that isn't isolated. North L1 D1 CB1 G1
    finish: Not back to normal: CB1, CB2, G1, TIE.
    """
}

test "a ground that was found closed stops a step" {
  expect report(riverside(:no_rules), "{t1_found}; return; close D1; close CB1")
    .starts_with("2: STOPPED: this would connect a source to ground. North L1 D1 CB1 G1\n")
}
