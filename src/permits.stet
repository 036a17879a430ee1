// Permits to work, each of which hands some parts over to a crew.
import ./circuit { Id, Positions }
import ./finding { Finding }
import ./model { Model }

pub data Permit { name: Text, parts: List<Id> }

pub data Permits {
  in_force: List<Permit> = [],  // in order of issue
}

pub spec fn Permit.is_ready(self, model: Model, positions: Positions) -> Bool {
  every part in @parts {
    model.rules.permit_site(part).is_ready(model.circuit, positions)
  }
}

pub spec fn Permits.has(self, name: Str) -> Bool {
  any permit in @in_force { permit.name == name }
}

pub spec fn Permits.can_issue(self, model: Model, positions: Positions, permit: Permit) -> Bool {
  not @has(permit.name) and permit.is_ready(model, positions)
}

// Returns the reasons that the permit is refused, if it is.
pub fn Permits.issue(
  edit self,
  model: Model,
  positions: Positions,
  permit: Permit,
) -> List<Finding> {
  claim result.is_empty() == (old self).can_issue(model, positions, permit)
  claim @in_force == if result.is_empty() { old @in_force + [permit] } else { old @in_force }

  if @in_force.any(other => other.name == permit.name) {
    return [Finding { problem: :already_in_force(permit.name) }]
  }

  refusals = permit.parts.filter_map(part => refusal(model, positions, part))
  if refusals.is_empty() { @in_force.push(permit) }
  refusals
}

fn refusal(model: Model, positions: Positions, part: Id) -> Finding? {
  found = try model.rules.permit_site(part).check(model.circuit, positions)
  Finding { problem: :refused(found.problem), path: found.path }
}

pub fn Permits.cancel(edit self, name: Str) -> List<Finding> {
  claim result.is_empty() == (old self).has(name)
  claim @in_force == (old @in_force).filter(permit => permit.name != name)

  count = @in_force.size
  @in_force.retain(permit => permit.name != name)
  if @in_force.size < count { [] } else { [Finding { problem: :not_in_force(name) }] }
}

pub fn Permits.check_finish(self) -> List<Finding> {
  if @in_force.is_empty() { return [] }
  [Finding { problem: :not_canceled(@in_force.map(permit => permit.name)) }]
}
