// Permits to work, each of which hands some parts over to a crew.
import ./circuit { Id, Positions }
import ./finding { Finding }
import ./model { Model }
import ./survey { Condition }
import ./switching { Move }

pub data Permit { name: Text, parts: List<Id> }

pub data Permits {
  in_force: List<Permit> = [],    // in order of issue
  ever_covered: Set<Id> = Set(),  // by those, or by one that has been canceled
}

// What a permit needs of a part for as long as it's in force.
pub table Need | words: Str {
  unmoved      | "left as it is"
  isolated     | "isolated"
  grounded     | "grounded"
}

pub spec fn Permit.is_ready(self, model: Model, positions: Positions) -> Bool {
  opaque
  every part in @parts {
    model.rules.permit_site(part).is_ready(model.circuit, positions)
  }
}

pub spec fn Permits.are_ready(self, model: Model, positions: Positions) -> Bool {
  every permit in @in_force { permit.is_ready(model, positions) }
}

pub spec fn Permits.has(self, name: Str) -> Bool {
  any permit in @in_force { permit.name == name }
}

pub spec fn Permits.can_issue(self, model: Model, positions: Positions, permit: Permit) -> Bool {
  not @has(permit.name) and permit.is_ready(model, positions)
}

pub fn Permits.covered(self) -> Set<Id> { Set.of(@in_force.flat_map(permit => permit.parts)) }

// Returns the reasons that the permit is refused, if it is.
pub fn Permits.issue(
  edit self,
  model: Model,
  positions: Positions,
  conditions: [Condition],
  permit: Permit,
) -> List<Finding> {
  proved require conditions == survey.conditions(model.circuit, positions)
  claim result.is_empty() == (old self).can_issue(model, positions, permit)
  claim @in_force == if result.is_empty() { old @in_force + [permit] } else { old @in_force }
  claim every id: Id {
    @ever_covered.has(id)
      == ((old @ever_covered).has(id) or (result.is_empty() and permit.parts.has(id)))
  }

  if @in_force.any(other => other.name == permit.name) {
    return [Finding { problem: :already_in_force(permit.name) }]
  }

  refusals = permit.parts.filter_map(part => {
    reason = try model.rules.permit_site(part).check(model.circuit, positions, conditions)
    Finding { problem: :refused(reason.problem), path: reason.path }
  })

  if not refusals.is_empty() { return refusals }
  @in_force.push(permit)
  @ever_covered.extend(permit.parts)
  []
}

pub fn Permits.cancel(edit self, name: Str) -> List<Finding> {
  claim result.is_empty() == (old self).has(name)
  claim @in_force == (old @in_force).filter(permit => permit.name != name)
  claim identical(@ever_covered, old @ever_covered)

  count = @in_force.size
  @in_force.retain(permit => permit.name != name)
  if @in_force.size < count { [] } else { [Finding { problem: :not_in_force(name) }] }
}

pub fn Permits.check_finish(self) -> List<Finding> {
  if @in_force.is_empty() { return [] }
  [Finding { problem: :not_canceled(@in_force.map(permit => permit.name)) }]
}

// Whether the step would move no switch that's covered, and leave every covered part ready.
pub spec fn Permits.allow_move(self, model: Model, before: Positions, move: Move) -> Bool {
  every permit in @in_force {
    not permit.parts.has(move.switch) and permit.is_ready(model, switching.after(before, move))
  }
}

// Returns the first reason that a permit has to stop the step. All that the permits cover has to be
// ready before it.
pub fn Permits.objection(self, model: Model, before: Positions, move: Move) -> Finding? {
  claim (result is none) == @allow_move(model, before, move)
  claim if result is some(finding) { finding.problem is :stopped_by_permit(_, _, _) }

  if @in_force.is_empty() { return none }

  // One survey does for all the permits, however many there are.
  after = switching.after(before, move)
  conditions = survey.conditions(model.circuit, after)
  for permit in @in_force {
    for part in permit.parts {
      if part == move.switch { return permit.stop(part, :unmoved, []) }
      site = model.rules.permit_site(part)
      lack = site.lack(model.circuit, conditions) else continue
      return match lack {
        :isolation => permit.stop(part, :isolated, site.exposure(model.circuit, after))
        :ground => permit.stop(part, :grounded, site.lost_ground(model.circuit, before, conditions))
      }
    }
  }

  none
}

fn Permit.stop(self, part: Id, need: Need, take path: List<Id>) -> Finding {
  Finding { problem: :stopped_by_permit(@name, part, need), path }
}
