// Models and helpers that several files of tests share.
import ./circuit { Id, Positions }
import ./model { Model }
import ./plan
import ./rehearsal
import ./switching { Stuck }

const riverside_file: Str = embed "../examples/riverside.model"
pub const outage_text: Str = embed "../examples/t1-outage.plan"
pub const transfer_text: Str = embed "../examples/main-bus.plan"
pub const mistakes_text: Str = embed "../examples/t1-mistakes.plan"
pub const two_crews_text: Str = embed "../examples/t1-two-crews.plan"
pub const as_found_text: Str = embed "../examples/t1-as-found.plan"
const hilltop_text: Str = embed "../examples/hilltop.model"

// The steps that isolate and ground T1.
pub const t1_out = "close TIE; open CB2; open CB1; open D2; open D1; close G1; close G2"

// How those steps leave the switches.
pub const t1_found = "found closed TIE G1 G2;found open CB1 CB2 D1 D2"

// The steps that put T1 on load again. They leave the tie closed.
pub const t1_in = "open G2;open G1;close D1;close D2;close CB1;close CB2"

// The whole return to service, with its `return` line.
pub const t1_return: Text = "return;{t1_in};open TIE"

pub const malformed_permits: List<Text> = [
  "issue P1", "issue P1 on", "issue P1 on T9", "issue P1 on T1 T1", "cancel", "cancel P1 P2",
]

// The last line of each of these plans is refused.
pub const mistaken_founds: List<Text> = [
  "found",
  "found open",
  "found shut CB1",
  "found open T1",
  "found open CB9",
  "found open CB1 CB1",
  "found closed CB1\nfound open CB1",
  "close TIE\nfound open CB1",
  "return\nfound open CB1",
]

// Which rules a test gives Riverside. A text holds whole lines of a model.
pub type RuleChoice = own_rules | own_rules_and(Text) | no_rules | only(Text)

pub fn riverside(rules: RuleChoice) -> Model { model.read(riverside_text(rules)) }

pub fn riverside_text(rules: RuleChoice) -> Text {
  match rules {
    :own_rules => riverside_file
    :own_rules_and(lines) => "{lines}\n{riverside_file}"
    :no_rules => riverside_file.replace("\nrule", "\n#")
    :only(lines) => "{lines}\n{riverside_text(:no_rules)}"
  }
}

pub fn hilltop() -> Model { model.read(hilltop_text) }

pub fn id(station: Model, name: Str) -> Id { station.ids.get(name) else panic("no such name") }

// The names along a path, without its wires.
pub fn names(station: Model, ids: [Id]) -> Text {
  ids.map(each => station.circuit.name(each)).filter(name => not name.is_empty()).join(" ")
}

// The normal positions, with each of the named switches thrown the other way.
pub fn switched(station: Model, toggled: Str) -> Positions {
  var positions = copy station.normal
  for name in toggled.words() {
    switch = id(station, name)
    positions.set(switch, positions.at(switch).opposite())
  }

  positions
}

// Rehearses a plan whose lines may be separated by semicolons, and returns all that was noticed.
pub fn report(station: Model, steps: Str, stuck: Stuck = Map()) -> Text {
  var lines = List<Text>()
  for stage in rehearsal.rehearse(station, plan.read(station, steps.replace(";", "\n")), stuck) {
    label = if stage.point is :step(numbered) { "{numbered.number}" } else { "{stage.point}" }
    for (change, ids) in [("lost", stage.supply.lost), ("restored", stage.supply.restored)] {
      if not ids.is_empty() { lines.push("{label}: {change} {names(station, ids)}") }
    }

    for finding in stage.findings {
      lines.push(
        "{label}: {finding.problem.describe(station.circuit)} {names(station, finding.path)}".trim()
      )
    }
  }

  lines.join("\n")
}
