// Opens or closes one switch, unless it's in place, it's stuck or that would ground a source. It
// knows nothing of permits, so `rehearsal.attempt` has the last word on whether the switch moves.
import ./circuit { Circuit, Id, Position, Positions }
import ./paths { are_joined, is_path }

// A step that says `open` or `close`.
pub data Move { switch: Id, to: Position }

pub fn Move.opposite(self) -> Move { Move { switch: @switch, to: @to.opposite() } }

pub fn Move.describe(self, circuit: Circuit) -> Text { "{@to.verb} {circuit.name(@switch)}" }

// Each stuck breaker, with the position that it can move into but can't leave.
pub type Stuck = Map<Id, Position>

pub type Outcome =
  | done
  | already_there
  | stuck
  | stopped_by_fault(List<Id>)  // with the path from a source to ground that it would have made

pub spec fn is_faulted(circuit: Circuit, positions: Positions) -> Bool {
  are_joined(circuit, positions.open, :kind(:source), :kind(:ground))
}

// Returns a closed path from a source to ground.
pub fn fault(circuit: Circuit, positions: Positions) -> List<Id>? {
  paths.find(circuit, positions.open, :kind(:source), :kind(:ground))
}

pub fn carry_out(circuit: Circuit, edit positions: Positions, stuck: Stuck, move: Move) -> Outcome {
  // A source is never connected to ground.
  claim if is_faulted(circuit, positions) { is_faulted(circuit, old positions) }

  // A step is stopped only for a real path, and that's the one that's returned.
  claim if result is :stopped_by_fault(path) {
    is_path(circuit, after(old positions, move).open, :kind(:source), :kind(:ground), path)
  }

  // Nothing else keeps a step from being done, unless its switch is in place or stuck.
  claim (result is :already_there) == ((old positions).at(move.switch) == move.to)
  claim if result is :stuck { stuck.get(move.switch) == move.to.opposite() }
  claim identical(
    positions,
    if result is :done { after(old positions, move) } else { old positions },
  )

  // A stuck breaker never leaves the position that it's stuck in.
  claim every breaker, position in stuck {
    if (old positions).at(breaker) == position { positions.at(breaker) == position }
  }

  from = positions.at(move.switch)
  if from == move.to { return :already_there }
  if stuck.get(move.switch) == from { return :stuck }

  moved = after(positions, move)
  if fault(circuit, moved) is some(path) { return :stopped_by_fault(path) }
  positions = moved
  :done
}

// Where the switches would stand if nothing prevented the step.
pub fn after(take positions: Positions, move: Move) -> Positions {
  claim every id: Id {
    result.at(id) == if id == move.switch { move.to } else { (old positions).at(id) }
  }

  positions.set(move.switch, move.to)
  positions
}
