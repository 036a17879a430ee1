// Takes a whole plan through a model, and records what each step does. The terms that its claims
// use are defined in rehearsal_spec.stet.
part rehearsal_spec

import ./circuit { Circuit, Id, Positions }
import ./current
import ./finding { Finding }
import ./model { Model }
import ./paths { is_path }
import ./permits { Permits }
import ./plan { Content, Line, Plan, Step, actions, is_as_found }
import ./rules { Breach }
import ./supply { Supply, lists_losses }
import ./survey
import ./switching { Move, Outcome, Stuck, is_faulted }

// `line` is the step's index in `Plan.lines`, and `number` counts the steps from 1.
pub data Numbered { step: Step, line: Size, number: Int }

pub type Point =
  | start
  | step(Numbered)
  | work  // after the outage, and before the return to service
  | finish

// How things stand once the rehearsal has passed a point.
pub data Stage {
  point: Point,
  positions: Positions,
  permits: Permits,
  supply: Supply,
  findings: List<Finding>,  // the problems that began here
  standing: Set<Breach>,    // the rules that these positions break, whichever step is to blame
}

pub fn rehearse(model: Model, plan: Plan, stuck: Stuck) -> List<Stage> {
  // It starts as found, and nobody has lost supply by then.
  claim result.size > 0
  claim is_as_found(model, plan.lines, result[0].positions)
  claim result[0].supply.lost.is_empty()

  spec start = plan.as_found(model)
  claim has_point_for_each_action(plan.with_return(model).lines, result.map(stage => stage.point))

  // Each stage lists just the customers that it cut off.
  claim every at in 0..result.size {
    lists_losses(
      model.circuit,
      positions_before(start, result, at),
      result[at].positions,
      result[at].supply.lost,
    )
  }

  claim every at in 0..result.size {
    moves_no_other_or_stuck_switch(
      model.circuit,
      stuck,
      positions_before(start, result, at),
      result[at],
    )
  }

  claim every at in 0..result.size {
    takes_its_step(
      model,
      stuck,
      permits_before(result, at),
      positions_before(start, result, at),
      result[at],
    )
  }

  claim if not is_faulted(model.circuit, start) {
    every stage in result { not is_faulted(model.circuit, stage.positions) }
  }

  claim every at in 0..result.size {
    tracks_permits(model, permits_before(result, at), result[at])
  }

  // Whatever the steps, all that a permit covers stays ready for work while it's in force.
  claim every stage in result { stage.permits.are_ready(model, stage.positions) }

  // No switch is moved while a crew is working on it.
  claim every at in 0..result.size {
    moves_nothing_covered(positions_before(start, result, at), result[at])
  }

  // The plan passes just when nothing is wrong at any stage.
  claim has_no_findings(result) == deserves_to_pass(model, start, result)

  // If it passes, every crew got its permit, and none is still at work.
  claim if has_no_findings(result) {
    result[result.size - 1].permits.in_force.is_empty() and every stage in result {
      if action_at(stage.point) is :step(:issue(permit)) { stage.permits.in_force.has(permit) }
    }
  }

  var stages = List<Stage>(), positions = plan.as_found(model), permits = Permits {}
  planned = points(plan.with_return(model))
  for point in planned {
    invariant if stages.first() is some(first) {
      identical(first.positions, start) and first.supply.lost.is_empty()
    }

    invariant identical(positions, positions_before(start, stages, stages.size))
    invariant identical(permits, permits_before(stages, stages.size))
    invariant has_no_findings(stages) == deserves_to_pass(model, start, stages)
    invariant if has_no_findings(stages) and stages.last() is some(last) {
      last.standing.is_empty()
    }

    stage = advance(model, stuck, positions, permits, stages.last()?.standing else Set(), point)
    (positions, permits) = (stage.positions, stage.permits)
    stages.push(stage)
  }

  stages
}

// A plan passes if this is 0.
pub fn count_findings(stages: [Stage]) -> Int {
  claim (result == 0) == has_no_findings(stages)

  stages.sum(stage => stage.findings.size)
}

fn points(plan: Plan) -> List<Point> {
  claim has_point_for_each_action(plan.lines, result)

  var planned: List<Point> = [:start], number = 0
  for line, written in plan.lines {
    invariant planned[1..].map(point => action_at(point)) == actions(plan.lines[..line])
    invariant number == planned.count(point => point is :step(_))
    invariant is_numbered(plan.lines, planned)

    match written.content {
      :step(step) => {
        number += 1
        planned.push(:step(Numbered { step, line, number }))
      }
      :divider => planned.push(:work)
      :found(_, _) | :remark => {}
    }
  }

  planned + [:finish]
}

// `known` has the rules that were already broken, which aren't blamed on this point.
fn advance(
  model: Model,
  stuck: Stuck,
  before: Positions,
  take permits: Permits,
  known: Set<Breach>,
  point: Point,
) -> Stage {
  claim result.point == point
  claim if point is :start {
    identical(result.positions, before) and result.supply.lost.is_empty()
  }

  claim lists_losses(model.circuit, before, result.positions, result.supply.lost)
  claim moves_no_other_or_stuck_switch(model.circuit, stuck, before, result)
  claim takes_its_step(model, stuck, old permits, before, result)
  claim tracks_permits(model, old permits, result)
  claim moves_nothing_covered(before, result)
  claim if (old permits).are_ready(model, before) {
    result.permits.are_ready(model, result.positions)
  }

  claim if is_faulted(model.circuit, result.positions) { is_faulted(model.circuit, before) }
  claim result.standing.is_empty() == breaks_no_rule(model, result.positions)
  claim if known.is_empty() {
    result.findings.is_empty()
      == (result.standing.is_empty()
        and meets_needs_of_point(model, old permits, before, result.positions, point))
  }

  var positions = before, findings = List<Finding>()
  if point is :step(Numbered { step: :move(move), .. }) {
    findings = attempt(model, stuck, permits, edit positions, move)
      + model.rules.check_move(model.circuit, before, move)
  }

  // No switch moves after this, so one survey does for the work, the permits and the rules.
  conditions = survey.conditions(model.circuit, positions)
  match point {
    :start => {}
    :work =>
      findings = model.rules.check_work(model.circuit, positions, conditions, permits.ever_covered)
    :step(numbered) => match numbered.step {
      :move(_) => {}
      :issue(permit) => findings = permits.issue(model, positions, conditions, permit)
      :cancel(name) => findings = permits.cancel(name)
    }
    :finish => findings = judge_finish(model, positions) + permits.check_finish()
  }

  standing = model.rules.breaches(model.circuit, positions, conditions)
  begun = standing.difference(known).map(breach => breach.explain(model.circuit, before, positions))
  prove every finding in begun { finding.problem is :breach(_) }
  Stage {
    point,
    positions,
    permits,
    supply: supply.compare(model.circuit, before, positions),
    findings: findings + begun,
    standing,
  }
}

// A permit is only asked about a step that would otherwise be done.
fn attempt(
  model: Model,
  stuck: Stuck,
  permits: Permits,
  edit positions: Positions,
  move: Move,
) -> List<Finding> {
  claim if permits.are_ready(model, old positions) { permits.are_ready(model, positions) }
  claim if positions.at(move.switch) != (old positions).at(move.switch) {
    every finding in result { finding.problem is :under_load(_) }
  }

  var after = positions
  outcome = switching.carry_out(model.circuit, edit after, stuck, move)
  if outcome is :done and permits.objection(model, positions, move) is some(finding) {
    return [finding]
  }

  positions = after
  judge_move(model, positions, move, outcome)
}

fn judge_move(model: Model, after: Positions, move: Move, outcome: Outcome) -> List<Finding> {
  match outcome {
    :stopped_by_fault(path) => [Finding { problem: :stopped_by_fault, path }]
    :stuck => [Finding { problem: :stuck(move) }]
    :already_there => [Finding { problem: :already_there(move) }]
    :done => judge_load(model.circuit, after, move)
  }
}

fn judge_load(circuit: Circuit, after: Positions, move: Move) -> List<Finding> {
  claim result.is_empty() != is_under_load(circuit, after, move.switch)

  if circuit.kind(move.switch) is not :isolator { return [] }
  while_closed = switching.after(after, Move { ..move, to: :closed })
  path = current.through(circuit, while_closed, move.switch) else return []
  [Finding { problem: :under_load(move), path }]
}

fn judge_finish(model: Model, positions: Positions) -> List<Finding> {
  claim result.is_empty() == every id: Id { positions.at(id) == model.normal.at(id) }

  misplaced = model.off_normal(positions)
  if misplaced.is_empty() { [] } else { [Finding { problem: :not_normal(misplaced) }] }
}
