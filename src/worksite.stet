// Whether a part is ready for work, and the path behind it if it isn't. The instructor's rules for
// work and the permits both ask here.
import ./circuit { Circuit, Id, Positions }
import ./finding { Finding }
import ./paths
import ./survey { Condition }

// What has to be isolated before a crew can work on it.
pub data Worksite { part: Id, needs_ground: Bool }

pub type Lack = isolation | ground

pub spec fn Worksite.is_ready(self, circuit: Circuit, positions: Positions) -> Bool {
  if @part < circuit.parts.size and circuit.kind(@part) is :breaker | :isolator | :ground {
    every side in circuit.parts[@part].neighbors { @is_ready_at(circuit, positions, side) }
  } else {
    @is_ready_at(circuit, positions, @part)
  }
}

spec fn Worksite.is_ready_at(self, circuit: Circuit, positions: Positions, id: Id) -> Bool {
  survey.is_isolated(circuit, positions, id)
    and (not @needs_ground or survey.is_grounded(circuit, positions, id))
}

// Returns the first thing that keeps the part from being ready, given each part's condition.
pub fn Worksite.lack(self, circuit: Circuit, conditions: [Condition]) -> Lack? {
  sides = @sides(circuit)
  if not sides.all(side => conditions[side].is_isolated) { return :isolation }
  if @needs_ground and not sides.all(side => conditions[side].is_grounded) { return :ground }
  none
}

// Where the part is judged. A switch is judged at its wires, since an open one can be safe on one
// side and live on the other. Any other part always conducts, so it's its own side. That goes for a
// transformer too, whose condition is only grounded when all its wires are.
fn Worksite.sides(self, circuit: Circuit) -> List<Id> {
  if circuit.kind(@part).is_switch() { circuit.parts[@part].neighbors } else { [@part] }
}

// Where a ground is missing: at a side, or if that's a transformer or a customer, which no ground
// counts through, at one of its wires.
fn Worksite.ungrounded_points(self, circuit: Circuit, conditions: [Condition]) -> List<Id> {
  var points = List<Id>()
  for side in @sides(circuit) {
    if circuit.kind(side).is_barrier() {
      points.extend(circuit.parts[side].neighbors)
    } else {
      points.push(side)
    }
  }

  points.filter(point => not conditions[point].is_grounded)
}

pub fn Worksite.check(
  self,
  circuit: Circuit,
  positions: Positions,
  conditions: [Condition],
) -> Finding? {
  proved require conditions == survey.conditions(circuit, positions)
  claim (result is none) == @is_ready(circuit, positions)

  match try @lack(circuit, conditions) {
    :isolation => Finding { problem: :not_isolated(@part), path: @exposure(circuit, positions) }
    :ground => @explain_missing_ground(circuit, positions, conditions)
  }
}

// Returns the path from a source to a part that lacks isolation.
pub fn Worksite.exposure(self, circuit: Circuit, positions: Positions) -> List<Id> {
  for side in @sides(circuit) {
    if survey.exposure(circuit, positions, side) is some(path) { return path }
  }

  panic("a part that isn't isolated has a path from a source")
}

// Finds the path from where a ground is missing to one that doesn't count, if there's one.
fn Worksite.explain_missing_ground(
  self,
  circuit: Circuit,
  positions: Positions,
  conditions: [Condition],
) -> Finding {
  for point in @ungrounded_points(circuit, conditions) {
    path = paths.find(circuit, positions.open, :part(point), :kind(:ground)) else continue
    barrier = path.first_where(id => circuit.kind(id).is_barrier())
      else panic("a point with a clear path to ground is grounded")
    return Finding { problem: :ground_beyond(@part, barrier), path }
  }

  Finding { problem: :not_grounded(@part) }
}

// Returns a path that a move would cut, from the part to a grounding switch. The part is grounded
// `before` the move, and lacks a ground in the conditions `after` it.
pub fn Worksite.lost_ground(
  self,
  circuit: Circuit,
  before: Positions,
  after: [Condition],
) -> List<Id> {
  if survey.ground_path(circuit, before, @part) is some(path) { return path }

  // A barrier or an open switch has a ground on each wire, and may lose just one of them.
  wire = @ungrounded_points(circuit, after).first() else panic("the part would lose a ground")
  path = survey.ground_path(circuit, before, wire) else panic("the part was grounded before")
  [@part] + path
}
