// Checks whole rehearsals against a slow copy of the Riverside model, whose wiring and rules are
// written out by hand here and share no code with the program.
import ./plan
import ./rehearsal
import ./samples { id }
import ./switching { Stuck }

type Switch = cb1 | cb2 | cb3 | cb4 | tie | f1 | d1 | d2 | d5 | g1 | g2 | g3

const runs_of_wire: List<Text> = [
  "North L1 D1 CB1 T1 CB2 D2 BusA D5 TIE D6 BusB D4 CB4 T2 CB3 D3 L2 South",
  "Hospital F1 BusA F2 School",
  "Mill F3 BusB F4 Village",
  "G1 T1 G2",
  "G3 T2 G4",
]

const customers: List<Text> = ["Hospital", "School", "Mill", "Village"]
const grounds: List<Text> = ["G1", "G2", "G3", "G4"]

fn energized(open: Set<Text>) -> Set<Text> {
  var live = Set<Text>.of(["North", "South"]), known = 0
  while live.size > known {
    known = live.size
    for run in runs_of_wire {
      names = run.words().list()
      for at in 1..names.size {
        (one, other) = (names[at - 1], names[at])
        if live.has(one) and not open.has(other) { live.add(other) }
        if live.has(other) and not open.has(one) { live.add(one) }
      }
    }
  }

  live
}

fn has_live_ground(open: Set<Text>) -> Bool { energized(open).has_any(Set.of(grounds)) }

fn has_exposed_ground(open: Set<Text>) -> Bool {
  has_live_ground(open.filter(name => name.starts_with("D") or name.starts_with("G")))
}

test "any plan is rehearsed as it would be by hand" (
  steps: [(Switch, Bool); 12],
  is_cb2_stuck: Bool,
) {
  station = samples.riverside(:own_rules)
  lines = steps.map(
    ((switch, opens)) => "{if opens { "open" } else { "close" }} {switch.name.upper_ascii()}"
  )
  var stuck: Stuck = Map()
  if is_cb2_stuck { stuck[id(station, "CB2")] = :closed }
  stages = rehearsal.rehearse(station, plan.read(station, lines.join("\n") + "\nreturn"), stuck)

  var open = Set.of(grounds + ["TIE"])
  for at, (switch, opens) in steps {
    name = switch.name.upper_ascii()
    was_live = energized(open)
    var moved = copy open
    if not opens {
      moved.swap_remove(name)
    } else if not (is_cb2_stuck and name == "CB2") {
      moved.add(name)
    }

    is_stopped = has_live_ground(moved)
    if not is_stopped { open = moved }
    is_live = energized(open)
    lost = customers.filter(customer => was_live.has(customer) and not is_live.has(customer))

    stage = stages[at + 1]
    expect stage.positions.open == Set.of(open.map(each => id(station, each)))
    expect stage.supply.lost == lost.map(each => id(station, each))
    expect stage.findings.any(finding => finding.problem is :stopped_by_fault) == is_stopped
    if not lost.is_empty() or has_exposed_ground(open) {
      expect rehearsal.count_findings(stages[..at + 2]) > 0
    }

    if not lost.is_empty() and name.starts_with("D") {
      expect stage.findings.any(finding => finding.problem is :under_load(_))
    }
  }
}
