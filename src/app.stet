// The state of the interface, and what a trainee can do to it.
import ./circuit { Id, Position }
import ./dialogs { Dialog }
import ./model { Model }
import ./plan { Plan, Way }
import ./plan_file { PlanFile }
import ./rehearsal { Stage }
import ./saving { Saver }
import ./switching { Stuck }

// The large fields are Frozen, since the event loop copies an App for every key.
pub type App {
  pub readonly model: Frozen<Model>,
  pub readonly plan: Plan,
  pub readonly stuck: Stuck = Map(),
  pub readonly stages: Frozen<List<Stage>>,
  pub readonly selected: Size = 0,  // in `stages`
  pub readonly traced: Size = 0,    // the finding of that stage whose path is highlighted
  pub readonly saver: Saver,
  pub panned_to: (Int, Int)? = none,  // a column and row of the diagram
  pub dialog: Dialog? = none,
  pub notice: Text? = none,  // shown until the next key
  history: List<Undoable> = [],
}
  // What's shown is never left over from another order of steps, or other stuck breakers.
  claim @stages.value == rehearsal.rehearse(@model.value, @plan, @stuck)

pub type Change = reorder | stuck_mark | load

// A change that can be undone, and how things stood before it.
data Undoable { change: Change, plan: Frozen<Plan>, stuck: Stuck, selected: Size }

pub fn App.new(take model: Model, take file: PlanFile) -> App {
  stages = Frozen.of(rehearsal.rehearse(model, file.plan, Map()))
  App { model: Frozen.of(model), plan: file.plan, stages, saver: Saver(file) }
}

pub fn App.stage(self) -> read Stage { @stages.value[@selected] }

// The first part that the selected step names, or else that the last step with one did.
pub fn App.latest_part(self) -> Id? {
  for index in reverse 0..@selected + 1 {
    :step(numbered) = @stages.value[index].point else continue
    match numbered.step {
      :move(move) => return move.switch
      :issue(permit) => return permit.parts[0]
      :cancel(_) => {}
    }
  }

  none
}

pub fn App.select(edit self, index: Int) {
  if index == @selected or not 0 <= index < @stages.value.size { return }
  (@selected, @traced, @panned_to) = (index, 0, none)
}

// Goes to the next stage that has a finding or cuts a customer off, starting over after the last.
pub fn App.select_next_problem(edit self) {
  count = @stages.value.size
  for ahead in 1..count {
    index = (@selected + ahead) % count
    stage = @stages.value[index]
    if stage.findings.is_empty() and stage.supply.lost.is_empty() { continue }
    @select(index)
    return
  }
}

pub fn App.select_work(edit self) {
  @select(
    @stages.value.find_where(stage => stage.point is :work)
      else panic("every rehearsal has a return")
  )
}

pub fn App.traced_path(self) -> List<Id> { @stage().findings.get(@traced)?.path else [] }

pub fn App.trace_next(edit self) {
  @traced = if @traced + 1 < @stage().findings.size { @traced + 1 } else { 0 }
}

// Moves the selected step by one row, and keeps it selected.
pub fn App.move_step(edit self, way: Way) {
  claim @stuck == old @stuck

  :step(numbered) = @stage().point else return
  var moved = @plan
  if not moved.move_step(@model.value, numbered.line, way) { return }
  @revise(:reorder, moved, @stuck)
  @select(if way is :earlier { @selected - 1 } else { @selected + 1 })
}

// With no position, it frees the breaker.
pub fn App.set_stuck(edit self, breaker: Id, position: Position?) {
  // It changes this breaker's mark, and neither another's nor the plan.
  claim every id: Id {
    @stuck.get(id) == if id == breaker { position } else { (old @stuck).get(id) }
  }

  claim @plan == old @plan

  var stuck = @stuck.filter((id, _) => id != breaker)
  if position is some(held) { stuck[breaker] = held }
  if stuck != @stuck { @revise(:stuck_mark, @plan, stuck) }
}

pub fn App.undo(edit self) {
  latest = @history.pop() else return
  @saver.note_undo(latest.change)
  @selected = latest.selected
  @rehearse(latest.plan.value, latest.stuck)
}

pub fn App.is_saved(self) -> Bool { @saver.is_saved(@plan) }

pub fn App.save(edit self) {
  @saver.save(@plan) catch e {
    @notice = "Not saved: {e.describe()}."
    return
  }

  @notice = "Saved."
}

pub fn App.reload(edit self) {
  claim @stuck == old @stuck

  @saver.reload(@model.value) catch e {
    @notice = "Not loaded: {e.describe()}."
    return
  }

  if @saver.file.plan == @plan {
    @notice = "Loaded. Nothing has changed."
    return
  }

  @revise(:load, @saver.file.plan, @stuck)
  @notice = "Loaded. Press u to go back to the plan that you had."
}

fn App.revise(edit self, change: Change, take plan: Plan, take stuck: Stuck) {
  @history.push(Undoable { change, plan: Frozen.of(@plan), stuck: @stuck, selected: @selected })
  @rehearse(plan, stuck)
}

fn App.rehearse(edit self, take plan: Plan, take stuck: Stuck) {
  (@plan, @stuck) = (plan, stuck)
  @stages = Frozen.of(rehearsal.rehearse(@model.value, @plan, @stuck))
  @selected = min(@selected, @stages.value.size - 1)  // A plan that was loaded may be shorter.
  @traced = 0
}
