// The instructor's rules, and the path behind each way of breaking one.
import ./circuit { Circuit, Id, Position, Positions }
import ./finding { Finding }
import ./paths
import ./survey { Condition }
import ./switching { Move }
import ./worksite { Worksite }

// `move` may only be made while `other` is at `position`.
pub data Interlock { move: Move, other: Id, position: Position }

pub data Rules {
  written: List<Text> = [],  // in the instructor's words
  keep_supplied: Set<Id> = Set(),
  keep_apart: Set<(Id, Id)> = Set(),
  isolate_before_grounding: Bool = false,
  interlocks: List<Interlock> = [],
  worksites: List<Worksite> = [],
  permit_before_work: Bool = false,
}

// A broken rule that stays broken until a later step mends it.
pub type Breach = unsupplied(Id) | connected(Id, Id) | exposed_ground(Id)

pub spec fn Rules.is_broken(self, circuit: Circuit, positions: Positions, breach: Breach) -> Bool {
  match breach {
    :unsupplied(customer) =>
      @keep_supplied.has(customer) and not survey.is_live(circuit, positions, customer)
    :connected(one, other) => @keep_apart.has((one, other))
      and paths.are_joined(circuit, positions.open, :part(one), :part(other))
    :exposed_ground(ground) => @isolate_before_grounding
      and ground < circuit.parts.size
      and circuit.kind(ground) is :ground
      and positions.at(ground) is :closed
      and not survey.is_isolated(circuit, positions, ground)
  }
}

pub fn Rules.breaches(
  self,
  circuit: Circuit,
  positions: Positions,
  conditions: [Condition],
) -> Set<Breach> {
  proved require conditions == survey.conditions(circuit, positions)

  // None is missed, and none is made up.
  claim every breach: Breach { result.has(breach) == @is_broken(circuit, positions, breach) }

  var broken = Set<Breach>()
  for customer in @keep_supplied {
    invariant every breach: Breach {
      broken.has(breach)
        == (@is_broken(circuit, positions, breach)
          and breach is :unsupplied(id)
          and not _rest.has(id))
    }

    if conditions[customer] is not :live { broken.add(:unsupplied(customer)) }
  }

  for (one, other) in @keep_apart {
    invariant every breach: Breach {
      broken.has(breach)
        == (@is_broken(circuit, positions, breach)
          and (breach is :unsupplied(_) or (breach is :connected(a, b) and not _rest.has((a, b)))))
    }

    if paths.reached(circuit, positions.open, :part(one))[other] {
      broken.add(:connected(one, other))
    }
  }

  if @isolate_before_grounding {
    grounds = circuit.all(:ground)
    for at, ground in grounds {
      invariant every breach: Breach {
        broken.has(breach)
          == (@is_broken(circuit, positions, breach)
            and if breach is :exposed_ground(id) { grounds[..at].has(id) })
      }

      if positions.at(ground) is :closed and not conditions[ground].is_isolated {
        broken.add(:exposed_ground(ground))
      }
    }
  }

  broken
}

// Finds the path behind a breach that has just begun. For a customer, it's the feed that they lost.
pub fn Breach.explain(self, circuit: Circuit, before: Positions, now: Positions) -> Finding {
  path = match self {
    :unsupplied(customer) => survey.feed(circuit, before.open, customer)
    :connected(one, other) => paths.find(circuit, now.open, :part(one), :part(other))
    :exposed_ground(ground) => survey.exposure(circuit, now, ground)
  }

  Finding { problem: :breach(self), path: path else [] }
}

pub spec fn Rules.allow_move(self, before: Positions, move: Move) -> Bool {
  every rule in @interlocks {
    if rule.move == move { before.at(rule.other) == rule.position }
  }
}

pub fn Rules.check_move(self, circuit: Circuit, before: Positions, move: Move) -> List<Finding> {
  claim result.is_empty() == @allow_move(before, move)
  claim every finding in result { finding.problem is :out_of_order(_) }

  @interlocks
    .filter(rule => rule.move == move and before.at(rule.other) != rule.position)
    .map(rule => {
      wiring = paths.find(circuit, Set(), :part(move.switch), :part(rule.other))
      Finding { problem: :out_of_order(rule), path: wiring else [] }
    })
}

// `permitted` has each part that a permit has covered by the time of the return.
pub spec fn Rules.allow_work(
  self,
  circuit: Circuit,
  positions: Positions,
  permitted: Set<Id>,
) -> Bool {
  every site in @worksites {
    permitted.has(site.part) or (not @permit_before_work and site.is_ready(circuit, positions))
  }
}

// What a permit needs of a part: a ground too, unless its only rule for work is to isolate it.
pub fn Rules.permit_site(self, part: Id) -> Worksite {
  claim result.part == part
  claim result.needs_ground
    == (not @worksites.any(site => site.part == part)
      or @worksites.any(site => site.part == part and site.needs_ground))

  isolated = Worksite { part, needs_ground: false }
  grounded = Worksite { part, needs_ground: true }
  if @worksites.has(isolated) and not @worksites.has(grounded) { isolated } else { grounded }
}

pub fn Rules.check_work(
  self,
  circuit: Circuit,
  positions: Positions,
  conditions: [Condition],
  permitted: Set<Id>,
) -> List<Finding> {
  proved require conditions == survey.conditions(circuit, positions)
  claim result.is_empty() == @allow_work(circuit, positions, permitted)

  sites = @worksites.filter(site => not permitted.has(site.part))
  if @permit_before_work {
    // A part may have both rules for work, and that's still one problem.
    return Set.of(sites.map(site => site.part)).map(part => Finding { problem: :no_permit(part) })
  }

  var findings = List<Finding>()
  for at, site in sites {
    invariant findings.is_empty() == every i in 0..at { sites[i].is_ready(circuit, positions) }

    if site.check(circuit, positions, conditions) is some(finding) { findings.push(finding) }
  }

  findings
}
