import ./circuit { Position }
import ./samples { id, report, riverside, t1_in, t1_out }

test "a permit on a part that's ready passes, whether or not its cancel is written" {
  expect report(riverside(:own_rules), "{t1_out}; issue P1 on T1{each("", "; cancel P1")}") == ""
}

test "each part that isn't ready is a problem, and none of the permit comes into force" {
  expect report(riverside(:own_rules), "{t1_out}; issue P1 on T1 CB1 L1") == """
    8: REFUSED: CB1 isn't grounded for the work.
    8: REFUSED: L1 isn't isolated for the work. North L1
    9: P1 isn't in force.
    """
}

test "a part needs a ground unless its only rule for work is to isolate it" {
  steps = "close TIE; open CB2; open CB1; open D2; open D1; issue P1 on T1"
  expect report(riverside(:only("rule isolate T1 for work")), steps) == ""
  rules = each(
    "",
    "rule isolate CB1 for work",
    "rule isolate T1 for work\nrule isolate and ground T1 for work",
    "rule isolate and ground T1 for work\nrule isolate T1 for work",
  )
  expect report(riverside(:only(rules)), steps)
    .starts_with("6: REFUSED: T1 isn't grounded for the work.\n")
}

test "a name can't be issued while it's in force, but can once it's canceled" {
  expect report(riverside(:own_rules), "{t1_out}; issue P1 on T1; issue P1 on L1; cancel P1")
    == "9: P1 is already in force."
  expect report(riverside(:own_rules), "{t1_out}; issue P1 on T1; cancel P1; issue P1 on T1") == ""
}

test "a name that isn't in force can't be canceled" {
  expect report(riverside(:no_rules), "cancel P9") == "1: P9 isn't in force."
  expect report(riverside(:own_rules), "{t1_out}; issue P1 on T1; cancel p1")
    == "9: p1 isn't in force."
}

test "permits that are left in force are one problem, in order of issue" {
  permits = "issue A on T1; issue C on T1; issue B on T1; cancel A; return; issue A on T1"
  expect report(riverside(:own_rules), "{t1_out}; {permits}") == """
    finish: Not back to normal: D1, CB1, CB2, D2, G1, G2, TIE.
    finish: Not canceled: C, B, A.
    """
}

test "a permit that's left in force fails a plan that has nothing else wrong" {
  spare = model.read(
    "source S\nisolator D\nline L\nopen D\nrule isolate L for work\ndiagram\n[S]-[D]-[L]"
  )
  expect report(spare, "issue P1 on L; return") == "finish: Not canceled: P1."
}

test "the earliest permit that objects stops a step, until the last is canceled" {
  permits = "issue P2 on T1; issue P1 on T1"
  back = "open G1; cancel P2; open G2; close D1; close CB1; close D1"
  expect report(riverside(:own_rules), "{t1_out}; {permits}; return; {back}") == """
    10: STOPPED: permit P2 needs T1 grounded. T1 G1
    12: STOPPED: permit P1 needs T1 grounded. T1 G2
    13: STOPPED: permit P1 needs T1 isolated. North L1 D1 CB1 T1
    15: STOPPED: this would connect a source to ground. North L1 D1 CB1 G1
    15: Wrong order: CB1 has to be open before you close D1. D1 CB1
    finish: Not back to normal: D1, CB2, D2, G1, G2, TIE.
    finish: Not canceled: P1.
    """
}

test "a part that needs no ground may lose one, but not its isolation" {
  ungrounded =
    model.read(samples.riverside_text(:own_rules).replace("isolate and ground", "isolate"))
  out = "close TIE; open CB2; open CB1; open D2; open D1; issue P1 on T1; close G1; open G1"
  back = "close D1; cancel P1; close D1; close D2; close CB1; close CB2; open TIE"
  expect report(ungrounded, "{out}; return; {back}")
    == "9: STOPPED: permit P1 needs T1 isolated. North L1 D1 CB1 T1"
}

test "a covered switch is left as it is, but one that's stuck or in place says so instead" {
  yard = riverside(:own_rules_and("rule isolate CB1 for work"))
  steps = "{t1_out}; issue P1 on T1 CB1; close CB1"
  expect report(yard, steps)
    == "9: STOPPED: permit P1 needs CB1 left as it is.\n10: CB1 is already open."
  expect report(yard, steps, Map.of_pairs([(id(yard, "CB1"), Position.open)])) == """
    9: CB1 is stuck, and didn't close.
    10: CB1 is already open.
    16: CB1 is stuck, and didn't close.
    17: Wrong order: CB1 has to be closed before you close CB2. CB2 T1 CB1
    18: lost Hospital School
    18: Hospital has to stay supplied. South L2 D3 CB3 T2 CB4 D4 BusB D6 TIE D5 BusA F1 Hospital
    18: School has to stay supplied. South L2 D3 CB3 T2 CB4 D4 BusB D6 TIE D5 BusA F2 School
    finish: Not back to normal: CB1.
    """
}

test "the permit's first part that objects is named, whatever the reasons of the others" {
  (parts, reason) = each(("T1 G1", "T1 grounded. T1 G1"), ("G1 T1", "G1 left as it is."))
  expect report(riverside(:own_rules), "{t1_out}; issue P1 on {parts}; open G1").lines()[0]
    == "9: STOPPED: permit P1 needs {reason}"
}

test "a step that a permit stops is still checked for its order, but not for load" {
  yard = riverside(:only("rule isolate BusA for work\nrule move D2 only when CB2 is open"))
  steps = "open CB2; open D2; open D5; issue P1 on BusA; close CB2; close D2"
  expect report(yard, steps).lines().filter(line => line.starts_with("6:")) == [
    "6: STOPPED: permit P1 needs BusA isolated. North L1 D1 CB1 T1 CB2 D2 BusA",
    "6: Wrong order: CB2 has to be open before you close D2. D2 CB2",
  ]
}

const siding_text = """
  source S
  isolator D1 D2 D3
  breaker CB
  line L
  ground G1 G2 G3
  open D1
  diagram
  [S]-[D1]-+-[CB]-[L]-[D2]-+-[D3]-[G3]
          [G1]            [G2]
  """

test "a spare ground may be opened, but the last can't be cut off, however near another is" {
  (first, part, path) = each(
    ("", "L", "L D2 D3 G3"),
    ("", "D2", "D2 D3 G3"),
    ("", "CB", "CB L D2 D3 G3"),
    ("open CB", "CB", "CB L D2 D3 G3"),
  )
  noticed = report(model.read(siding_text), "{first}; issue P1 on {part}; open G2; open D3")
  expect noticed.lines().map(line => line.cut(':').1 else "")
    == [" STOPPED: permit P1 needs {part} grounded. {path}", " D3 is already closed."]
}

test "a plan may work on one transformer and then the other, with a permit for each" {
  yard = riverside(:own_rules_and("rule isolate and ground T2 for work\nrule permit before work"))
  first = "{t1_out}; issue P1 on T1; cancel P1; {t1_in}"
  t2_out = "open CB4; open CB3; open D4; open D3; close G3; close G4"
  t2_in = "open G4; open G3; close D3; close D4; close CB3; close CB4"
  expect report(yard, "{first}; {t2_out}; issue P1 on T2; return; cancel P1; {t2_in}; open TIE")
    == ""
  expect report(yard, "{first}; {t2_out}; return; {t2_in}; open TIE")
    == "work: No permit was issued for the work on T2."
}

test "a rule for work is judged at the return, unless a permit on its part came into force" {
  back = "cancel P1; {t1_in}; return; open TIE"
  expect report(riverside(:own_rules), "{t1_out}; issue P1 on T1; {back}") == ""
  expect report(riverside(:own_rules), "{t1_out}; issue P1 on {each("G1", "T1 L1")}; {back}")
    .ends_with("work: T1 isn't isolated for the work. North L1 D1 CB1 T1")
}

test "a permit after the return is too late, which is one problem however many rules the part has" {
  yard =
    riverside(:own_rules_and("rule permit before work\n{each("", "rule isolate T1 for work")}"))
  expect report(yard, "return; {t1_out}; issue P1 on T1; cancel P1; {t1_in}; open TIE")
    == "work: No permit was issued for the work on T1."
}
