// The terms that rehearsal.stet's claims use. None of this runs. It's written apart from the code
// that it checks, even where the two look alike, so that one slip can't change both.
part of rehearsal

// ## Which stages there are

// Whether there's a start, a point for each of the plan's actions in order, and a finish. A step
// has its own line and the next number.
spec fn has_point_for_each_action(lines: [Line], planned: [Point]) -> Bool {
  planned.size >= 2
    and planned[0] is :start
    and planned[planned.size - 1] is :finish
    and planned[1..planned.size - 1].map(point => action_at(point)) == actions(lines)
    and is_numbered(lines, planned)
}

spec fn action_at(point: Point) -> Content {
  match point {
    :step(numbered) => :step(numbered.step)
    :work => :divider
    :start | :finish => :remark
  }
}

spec fn is_numbered(lines: [Line], planned: [Point]) -> Bool {
  every at in 0..planned.size {
    if planned[at] is :step(numbered) {
      numbered.line < lines.size
        and lines[numbered.line].content == :step(numbered.step)
        and numbered.number == 1 + planned[..at].count(point => point is :step(_))
    }
  }
}

// ## What each stage changes

spec fn positions_before(start: Positions, stages: [Stage], at: Int) -> Positions {
  if 0 < at <= stages.size { stages[at - 1].positions } else { start }
}

spec fn permits_before(stages: [Stage], at: Int) -> Permits {
  if 0 < at <= stages.size { stages[at - 1].permits } else { Permits {} }
}

// Whether the stage moved no switch but that of its own step, and no breaker from where it's stuck.
spec fn moves_no_other_or_stuck_switch(
  circuit: Circuit,
  stuck: Stuck,
  before: Positions,
  stage: Stage,
) -> Bool {
  every id in 0..circuit.parts.size {
    if stage.positions.at(id) != before.at(id) {
      stage.point is :step(Numbered { step: :move(move), .. })
        and move.switch == id
        and stuck.get(id) != before.at(id)
    }
  }
}

// Whether the stage's step moved its switch, unless that was in place or stuck, or would have
// grounded a source or gone against a permit. The reason is then the first finding, which is the
// one that's traced.
spec fn takes_its_step(
  model: Model,
  stuck: Stuck,
  permits: Permits,
  before: Positions,
  stage: Stage,
) -> Bool {
  opaque
  :step(Numbered { step: :move(move), .. }) =
    stage.point else return identical(stage.positions, before)
  moved = switching.after(before, move)
  is_in_place = before.at(move.switch) == move.to
  is_stuck = stuck.get(move.switch) == before.at(move.switch)
  is_fault = is_faulted(model.circuit, moved)
  if not (is_in_place or is_stuck or is_fault) and permits.allow_move(model, before, move) {
    return identical(stage.positions, moved) and every finding in stage.findings {
      finding.problem is not (:stopped_by_fault | :stopped_by_permit(_, _, _))
    }
  }

  first = stage.findings.first() else return false
  identical(stage.positions, before)
    and if is_in_place {
      first.problem == :already_there(move)
    } else if is_stuck {
      first.problem == :stuck(move)
    } else if is_fault {
      first.problem is :stopped_by_fault
        and is_path(model.circuit, moved.open, :kind(:source), :kind(:ground), first.path)
    } else {
      first.problem is :stopped_by_permit(_, _, _)
    }
}

// Whether a permit came into force just if it could be issued, and ended just if it was canceled.
// A part counts as having had a permit from when one comes into force on it.
spec fn tracks_permits(model: Model, before: Permits, stage: Stage) -> Bool {
  Permits { in_force, ever_covered } = stage.permits
  match stage.point {
    :step(Numbered { step: :issue(permit), .. })
      if before.can_issue(model, stage.positions, permit) => in_force == before.in_force + [permit]
        and every id: Id {
          ever_covered.has(id) == (before.ever_covered.has(id) or permit.parts.has(id))
        }
    :step(Numbered { step: :cancel(name), .. }) => in_force
        == before.in_force.filter(permit => permit.name != name)
      and ever_covered == before.ever_covered
    else => stage.permits == before
  }
}

spec fn moves_nothing_covered(before: Positions, stage: Stage) -> Bool {
  every permit in stage.permits.in_force {
    every part in permit.parts { stage.positions.at(part) == before.at(part) }
  }
}

// ## When a plan passes

pub spec fn has_no_findings(stages: [Stage]) -> Bool {
  every stage in stages { stage.findings.is_empty() }
}

spec fn deserves_to_pass(model: Model, start: Positions, stages: [Stage]) -> Bool {
  every at in 0..stages.size {
    breaks_no_rule(model, stages[at].positions)
      and meets_needs_of_point(
        model,
        permits_before(stages, at),
        positions_before(start, stages, at),
        stages[at].positions,
        stages[at].point,
      )
  }
}

spec fn breaks_no_rule(model: Model, positions: Positions) -> Bool {
  every breach: Breach { not model.rules.is_broken(model.circuit, positions, breach) }
}

// What each kind of point needs, apart from the rules that hold throughout. `permits` is as it was
// before the point.
spec fn meets_needs_of_point(
  model: Model,
  permits: Permits,
  before: Positions,
  after: Positions,
  point: Point,
) -> Bool {
  opaque
  match point {
    :start => true
    :work => model.rules.allow_work(model.circuit, after, permits.ever_covered)
    :step(numbered) => match numbered.step {
      :move(move) => after.at(move.switch) != before.at(move.switch)
        and model.rules.allow_move(before, move)
        and not is_under_load(model.circuit, after, move.switch)
      :issue(permit) => permits.can_issue(model, after, permit)
      :cancel(name) => permits.has(name)
    }
    :finish => permits.in_force.is_empty() and every id: Id { after.at(id) == model.normal.at(id) }
  }
}

// This trusts `current.through`, which is only tested.
spec fn is_under_load(circuit: Circuit, positions: Positions, switch: Id) -> Bool {
  switch < circuit.parts.size
    and circuit.kind(switch) is :isolator
    and current.through(circuit, switching.after(positions, Move { switch, to: :closed }), switch)
      is not none
}
