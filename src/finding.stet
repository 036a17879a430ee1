// What can be wrong with a plan, and the words for it.
import ./circuit { Circuit, Id }
import ./permits { Need }
import ./rules { Breach, Interlock }
import ./switching { Move }

pub type Problem =
  | stopped_by_fault  // it would connect a source to ground
  | stuck(Move)
  | already_there(Move)
  | under_load(Move)
  | not_normal(List<Id>)
  | already_in_force(permit: Text)
  | not_in_force(permit: Text)
  | not_canceled(permits: List<Text>)
  | refused(Problem)  // with why one of a permit's parts isn't ready
  | stopped_by_permit(permit: Text, part: Id, need: Need)
  // The rest break an instructor's rule.
  | breach(Breach)
  | out_of_order(Interlock)
  | not_isolated(Id)
  | not_grounded(Id)
  | ground_beyond(part: Id, barrier: Id)
  | no_permit(Id)

// `path` is the path behind the problem. It's empty if the problem is only where a switch stands.
pub data Finding { problem: Problem, path: List<Id> = [] }

pub fn Problem.describe(self, circuit: Circuit) -> Text {
  match self {
    :stopped_by_fault => "STOPPED: this would connect a source to ground."
    :stuck(move) => "{circuit.name(move.switch)} is stuck, and didn't {move.to.verb}."
    :already_there(move) => "{circuit.name(move.switch)} is already {move.to.name}."
    :under_load(move) =>
      "{circuit.name(move.switch)} is an isolating switch, and can't {move.to.verb} under load."
    :not_normal(switches) => "Not back to normal: {circuit.names(switches)}."
    :already_in_force(permit) => "{permit} is already in force."
    :not_in_force(permit) => "{permit} isn't in force."
    :not_canceled(permits) => "Not canceled: {permits.join(", ")}."
    :refused(reason) => "REFUSED: {reason.describe(circuit)}"
    :stopped_by_permit(permit, part, need) =>
      "STOPPED: permit {permit} needs {circuit.name(part)} {need.words}."
    :breach(:unsupplied(customer)) => "{circuit.name(customer)} has to stay supplied."
    :breach(:connected(one, other)) =>
      "{circuit.name(one)} must never be connected to {circuit.name(other)}."
    :breach(:exposed_ground(ground)) =>
      "{circuit.name(ground)} grounds equipment that isn't isolated."
    :out_of_order(rule) => {
      needed = "{circuit.name(rule.other)} has to be {rule.position.name}"
      "Wrong order: {needed} before you {rule.move.describe(circuit)}."
    }
    :not_isolated(part) => "{circuit.name(part)} isn't isolated for the work."
    :not_grounded(part) => "{circuit.name(part)} isn't grounded for the work."
    :ground_beyond(part, barrier) => {
      reason = "a ground doesn't count through {circuit.name(barrier)}"
      "{circuit.name(part)} isn't grounded for the work: {reason}."
    }
    :no_permit(part) => "No permit was issued for the work on {circuit.name(part)}."
  }
}
