// Gives the program random exercises as text. It has to agree with the slow rehearsal of each.
import random
import ./circuit { Positions }
import ./drills { Drill, work_everywhere }
import ./finding { Finding }
import ./model { Model }
import ./plan
import ./rehearsal
import ./samples { id }
import ./slow_rehearsal { Problems, before_barrier, without_barrier }
import ./survey
import ./yards { name, names }

test "any exercise has the stages, problems and paths that it would by hand" (seed: u64) {
  check_stages(Drill(seed))
}

test "so has any exercise with permits" (seed: u64) { check_stages(Drill.with_permits(seed)) }

test "so has any exercise that starts as found" (seed: u64) { check_stages(Drill.as_found(seed)) }

test "a plan is refused just when its switches are found grounding a source" (seed: u64) {
  var drill = Drill(seed), rng = random.new(~seed)
  drill.find_switches(edit rng)
  faults = drill.yard.routes(slow_rehearsal.faults(drill, slow_rehearsal.open_at_first(drill)))
  station = model.read(drill.model_text())
  _ = plan.read(station, drill.plan_text()) catch e {
    expect faults.any(
      route => e.message == "as found, {route.last_bytes(3)} grounds a source: {route}"
    )
    return
  }

  expect faults.is_empty()
}

test "work on any part is judged as it would be by hand, wherever the grounds are" (seed: u64) {
  (drill, draws) = work_everywhere(seed)
  station = model.read(drill.model_text())
  for open in draws {
    positions = Positions { open: Set.of(open.map(item => id(station, name(item)))) }
    conditions = survey.conditions(station.circuit, positions)
    findings = station.rules.check_work(station.circuit, positions, conditions, Set())
    drill.check_findings(station, findings, slow_rehearsal.work_problems(drill, open))
  }
}

test "an isolating switch that changes anyone's supply is always under load" (seed: u64) {
  drill = Drill(seed)
  station = model.read(drill.model_text())
  for stage in rehearsal.rehearse(station, plan.read(station, drill.plan_text()), Map()) {
    :step(numbered) = stage.point else continue
    :move(move) = numbered.step else continue
    if station.circuit.kind(move.switch) is not :isolator { continue }
    if stage.supply.lost.is_empty() and stage.supply.restored.is_empty() { continue }
    expect stage.findings.any(finding => finding.problem == :under_load(move))
  }
}

fn check_stages(drill: Drill) {
  station = model.read(drill.model_text())
  stages = rehearsal.rehearse(station, plan.read(station, drill.plan_text()), drill.stuck(station))
  by_hand = slow_rehearsal.rehearse(drill)
  expect stages.size == by_hand.size
  for at, expected in by_hand {
    stage = stages[at]
    expect stage.positions.open == Set.of(expected.open.map(item => id(station, name(item))))
    expect station.circuit.names(stage.supply.lost) == names(expected.lost)
    expect stage.permits.in_force.map(permit => permit.name) == expected.jobs.map(job => job.permit)
    drill.check_findings(station, stage.findings, expected.problems)
  }
}

fn Drill.check_findings(self, station: Model, findings: [Finding], expected: Problems) {
  problems = findings.map(finding => finding.problem.describe(station.circuit))
  expect problems.map(words => without_barrier(words)).sorted() == expected.keys().sorted()
  for index, finding in findings {
    if problems[index].starts_with("STOPPED") { expect index == 0 }
    if problems[index].starts_with("REFUSED") {
      expect without_barrier(problems[index]) == expected.keys()[index]
    }

    paths = expected.get(without_barrier(problems[index])) else panic("it was expected")
    expect finding.path.is_empty() == paths.is_empty()
    if paths.is_empty() { continue }
    at = @yard.routes(paths).find(station.circuit.route(finding.path))
      else panic("the path is a fair one")
    if problems[index].cut_text(before_barrier) is (_, some(named)) {
      expect named == "{name(@yard.first_barrier(paths[at]))}."
    }
  }
}
