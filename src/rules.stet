// The instructor's rules, and the path behind each way of breaking one.
import ./circuit { Circuit, Id, Position, Positions }
import ./finding { Finding }
import ./paths
import ./survey
import ./switching { Move }

// `move` may only be made while `other` is at `position`.
pub data Interlock { move: Move, other: Id, position: Position }

// What has to be isolated before a crew can work on it.
pub data Worksite { part: Id, needs_ground: Bool }

pub data Rules {
  written: List<Text> = [],  // in the instructor's words
  keep_supplied: Set<Id> = Set(),
  keep_apart: Set<(Id, Id)> = Set(),
  isolate_before_grounding: Bool = false,
  interlocks: List<Interlock> = [],
  worksites: List<Worksite> = [],
  permit_before_work: Bool = false,
}

// A broken rule that stays broken until a later step mends it.
pub type Breach = unsupplied(Id) | connected(Id, Id) | exposed_ground(Id)

pub spec fn Rules.is_broken(self, circuit: Circuit, positions: Positions, breach: Breach) -> Bool {
  match breach {
    :unsupplied(customer) =>
      @keep_supplied.has(customer) and not survey.is_live(circuit, positions, customer)
    :connected(one, other) => @keep_apart.has((one, other))
      and paths.are_joined(circuit, positions.open, :part(one), :part(other))
    :exposed_ground(ground) => @isolate_before_grounding
      and ground < circuit.parts.size
      and circuit.kind(ground) is :ground
      and positions.at(ground) is :closed
      and not survey.is_isolated(circuit, positions, ground)
  }
}

pub fn Rules.breaches(self, circuit: Circuit, positions: Positions) -> Set<Breach> {
  // None is missed, and none is made up.
  claim every breach: Breach { result.has(breach) == @is_broken(circuit, positions, breach) }

  conditions = survey.conditions(circuit, positions)
  var broken = Set<Breach>()
  for customer in @keep_supplied {
    invariant every breach: Breach {
      broken.has(breach)
        == (@is_broken(circuit, positions, breach)
          and breach is :unsupplied(id)
          and not _rest.has(id))
    }

    if conditions[customer] is not :live { broken.add(:unsupplied(customer)) }
  }

  for (one, other) in @keep_apart {
    invariant every breach: Breach {
      broken.has(breach)
        == (@is_broken(circuit, positions, breach)
          and (breach is :unsupplied(_) or (breach is :connected(a, b) and not _rest.has((a, b)))))
    }

    if paths.reached(circuit, positions.open, :part(one))[other] {
      broken.add(:connected(one, other))
    }
  }

  if @isolate_before_grounding {
    grounds = circuit.all(:ground)
    for at, ground in grounds {
      invariant every breach: Breach {
        broken.has(breach)
          == (@is_broken(circuit, positions, breach)
            and if breach is :exposed_ground(id) { grounds[..at].has(id) })
      }

      if positions.at(ground) is :closed and not conditions[ground].is_isolated {
        broken.add(:exposed_ground(ground))
      }
    }
  }

  broken
}

// Finds the path behind a breach that has just begun. For a customer, it's the feed that they lost.
pub fn Breach.explain(self, circuit: Circuit, before: Positions, now: Positions) -> Finding {
  path = match self {
    :unsupplied(customer) => feed(circuit, before.open, customer)
    :connected(one, other) => paths.find(circuit, now.open, :part(one), :part(other))
    :exposed_ground(ground) => exposure(circuit, now, ground)
  }

  Finding { problem: :breach(self), path: path else [] }
}

pub spec fn Rules.allow_move(self, before: Positions, move: Move) -> Bool {
  every rule in @interlocks {
    if rule.move == move { before.at(rule.other) == rule.position }
  }
}

pub fn Rules.check_move(self, circuit: Circuit, before: Positions, move: Move) -> List<Finding> {
  claim result.is_empty() == @allow_move(before, move)

  @interlocks
    .filter(rule => rule.move == move and before.at(rule.other) != rule.position)
    .map(rule => {
      wiring = paths.find(circuit, Set(), :part(move.switch), :part(rule.other))
      Finding { problem: :out_of_order(rule), path: wiring else [] }
    })
}

// `permitted` has each part that a permit has covered by the time of the return.
pub spec fn Rules.allow_work(
  self,
  circuit: Circuit,
  positions: Positions,
  permitted: Set<Id>,
) -> Bool {
  every site in @worksites {
    permitted.has(site.part) or (not @permit_before_work and site.is_ready(circuit, positions))
  }
}

// What a permit needs of a part: a ground too, unless its only rule for work is to isolate it.
pub fn Rules.permit_site(self, part: Id) -> Worksite {
  claim result.part == part
  claim result.needs_ground
    == (not @worksites.any(site => site.part == part)
      or @worksites.any(site => site.part == part and site.needs_ground))

  isolated = Worksite { part, needs_ground: false }
  grounded = Worksite { part, needs_ground: true }
  if @worksites.has(isolated) and not @worksites.has(grounded) { isolated } else { grounded }
}

pub spec fn Worksite.is_ready(self, circuit: Circuit, positions: Positions) -> Bool {
  if @part < circuit.parts.size and circuit.kind(@part) is :breaker | :isolator | :ground {
    every side in circuit.parts[@part].neighbors { @is_ready_at(circuit, positions, side) }
  } else {
    @is_ready_at(circuit, positions, @part)
  }
}

spec fn Worksite.is_ready_at(self, circuit: Circuit, positions: Positions, id: Id) -> Bool {
  survey.is_isolated(circuit, positions, id)
    and (not @needs_ground or survey.is_grounded(circuit, positions, id))
}

pub fn Rules.check_work(
  self,
  circuit: Circuit,
  positions: Positions,
  permitted: Set<Id>,
) -> List<Finding> {
  claim result.is_empty() == @allow_work(circuit, positions, permitted)

  sites = @worksites.filter(site => not permitted.has(site.part))
  if not @permit_before_work {
    return sites.filter_map(site => site.check(circuit, positions))
  }

  // A part may have both rules for work, and that's still one problem.
  Set.of(sites.map(site => site.part)).map(part => Finding { problem: :no_permit(part) })
}

pub fn Worksite.check(self, circuit: Circuit, positions: Positions) -> Finding? {
  claim (result is none) == @is_ready(circuit, positions)

  sides = @sides(circuit)
  for at, side in sides {
    invariant every i in 0..at { survey.is_isolated(circuit, positions, sides[i]) }

    if exposure(circuit, positions, side) is some(path) {
      return Finding { problem: :not_isolated(@part), path }
    }
  }

  is_grounded = survey.grounding(circuit, positions)
  if @needs_ground and not sides.all(side => is_grounded[side]) {
    return missing_ground(circuit, positions, is_grounded, @part)
  }

  none
}

// An open switch can be safe on one side and live on the other.
pub fn Worksite.sides(self, circuit: Circuit) -> List<Id> {
  if circuit.kind(@part).is_switch() { circuit.parts[@part].neighbors } else { [@part] }
}

// Finds the path from an ungrounded side of the part to a ground that doesn't count, if there's
// one.
fn missing_ground(
  circuit: Circuit,
  positions: Positions,
  is_grounded: [Bool],
  part: Id,
) -> Finding {
  kind = circuit.kind(part)
  sides: List<Id> = if kind.is_switch() or kind.is_barrier() {
    circuit.parts[part].neighbors
  } else {
    [part]
  }

  for side in sides {
    if is_grounded[side] { continue }
    path = paths.find(circuit, positions.open, :part(side), :kind(:ground)) else continue
    barrier = path.first_where(id => circuit.kind(id).is_barrier())
      else panic("a side with a clear path to ground is grounded")
    return Finding { problem: :ground_beyond(part, barrier), path }
  }

  Finding { problem: :not_grounded(part) }
}

// Returns the path that keeps a part from being isolated: a closed one from a source if there is
// one, or else one that only breakers hold open.
pub fn exposure(circuit: Circuit, positions: Positions, part: Id) -> List<Id>? {
  claim (result is none) == survey.is_isolated(circuit, positions, part)

  feed(circuit, positions.open, part) else feed(circuit, survey.gaps(circuit, positions), part)
}

fn feed(circuit: Circuit, blocked: Set<Id>, part: Id) -> List<Id>? {
  paths.find(circuit, blocked, :kind(:source), :part(part))
}
