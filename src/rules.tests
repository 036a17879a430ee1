import ./model
import ./samples { report }

fn under(rule: Str, steps: Str) -> Text {
  report(samples.riverside(:only("rule {rule}")), steps) catch e { e.describe() }
}

test "the sample plans keep their instructors' rules" {
  expect report(samples.riverside(:own_rules), samples.outage_text) == ""
  expect report(samples.hilltop(), samples.transfer_text) == ""
}

test "a protected customer's lost feed is shown once" {
  expect under("keep School supplied", "open CB2; open CB1") == """
    1: lost Hospital School
    1: School has to stay supplied. North L1 D1 CB1 T1 CB2 D2 BusA F2 School
    4: restored Hospital School
    """
}

test "sources that have to stay apart are caught each time that they're joined" {
  path = "North L1 D1 CB1 T1 CB2 D2 BusA D5 TIE D6 BusB D4 CB4 T2 CB3 D3 L2 South"
  expect under("never connect North to South", "close TIE; open CB2") == """
    1: North must never be connected to South. {path}
    3: North must never be connected to South. {path}
    """
}

test "a ground can't go on before the isolation, or come off after it" {
  rule = "isolate before grounding"
  expect under(rule, "close TIE; open CB2; open CB1; open D2; close G1; open D1") == """
    5: G1 grounds equipment that isn't isolated. North L1 D1 CB1 G1
    7: G1 grounds equipment that isn't isolated. North L1 D1 CB1 G1
    """
}

test "an interlock catches steps in the wrong order" {
  expect under("open CB1 only when CB2 is open", "close TIE; open CB1")
    == "2: Wrong order: CB2 has to be open before you open CB1. CB1 T1 CB2"
  expect under("move CB1 only when CB2 is open", "close TIE; open CB1").lines().size == 2
  expect under("move CB1 only when CB2 is open", "close TIE; open CB2; open CB1") == ""
}

test "an isolating switch may switch an unloaded transformer, unless an interlock forbids it" {
  text = """
    source S
    breaker CB1 CB2
    isolator D
    transformer T
    customer C
    diagram
    [S]-[CB1]-[D]-[T]-[CB2]-[C]
    """

  steps = "open CB2; open D"
  expect report(model.read(text), steps) == "1: lost C\n4: restored C"
  expect report(model.read("rule move D only when CB1 is open\n{text}"), steps) == """
    1: lost C
    2: Wrong order: CB1 has to be open before you open D. D CB1
    3: Wrong order: CB1 has to be open before you close D. D CB1
    4: restored C
    """
}

test "a rule that's written twice counts once, but two that overlap each count" {
  (rule, count) = each(("isolate and ground T1 for work", 1), ("isolate T1 for work", 2))
  problems = report(samples.riverside(:own_rules_and("rule {rule}")), "")
  expect problems.lines().size == count
  expect problems.count("work: T1 isn't isolated for the work.") == count
}

test "work needs isolation, and a ground if the rule says so" {
  dead = "close TIE; open CB2; open CB1; open D2"
  expect under("isolate T1 for work", dead)
    == "work: T1 isn't isolated for the work. North L1 D1 CB1 T1"
  expect under("isolate T1 for work", "{dead}; open D1") == ""
  expect under("isolate and ground T1 for work", "{dead}; open D1")
    == "work: T1 isn't grounded for the work."
}

test "work on a switch needs both of its sides isolated" {
  expect under("isolate TIE for work", "open D5; open D6") == ""
  expect under("isolate D5 for work", "open D5; open D6")
    == "work: D5 isn't isolated for the work. North L1 D1 CB1 T1 CB2 D2 BusA"
}

test "work on a breaker needs a ground on each of its sides, even if it's closed" {
  station = model.read("""
    source S
    isolator D
    breaker CB
    ground G1 G2
    open G1 G2
    rule isolate and ground CB for work
    diagram
    [S]-[D]-+-[CB]-+
           [G1]   [G2]
    """)

  ground = each("G1", "G2")
  expect report(station, "open CB; open D; close {ground}")
    == "work: CB isn't grounded for the work."
  expect report(station, "open CB; open D; close G1; close G2") == ""
  expect report(station, "open D; close {ground}")
    == "work: CB isn't grounded for the work: a ground doesn't count through CB. CB {ground}"
  expect report(station, "open D; close G1; close G2") == ""
}

test "the path to a ground that doesn't count may begin at either side of an open switch" {
  station = model.read("""
    source S
    isolator D1 D2
    transformer T1 T2
    ground G1 G2
    open G1 G2
    rule isolate and ground D2 for work
    diagram
    [S]-[D1]-+-[T1]-[D2]-[T2]-+
            [G1]             [G2]
    """)

  (ground, barrier) = each(("G1", "T1"), ("G2", "T2"))
  reason = "a ground doesn't count through {barrier}"
  expect report(station, "open D1; open D2; close {ground}")
    == "work: D2 isn't grounded for the work: {reason}. {barrier} {ground}"
}

test "a rule that normal service breaks is reported at the start" {
  expect under("never connect North to L1", "")
    == "start: North must never be connected to L1. North L1"
}

test "a rule that isn't understood is refused" {
  expect under("keep T1 supplied", "") == "line 1: T1 isn't a customer"
  expect under("trip CB1 only when CB2 is open", "")
    == "line 1: expected open, close or move, not trip"
  expect under("open CB1 only when CB2 is off", "") == "line 1: expected open or closed, not off"
  expect under("be careful", "").starts_with("line 1: there's no such rule")
}
