// What can be wrong with a plan, and the words for it.
import ./circuit { Circuit, Id }
import ./switching { Step }

pub type Problem =
  | stopped
  | stuck(Step)
  | already_there(Step)
  | under_load(Step)
  | not_normal(List<Id>)

// `path` is the path behind the problem. It's empty if the problem is only where a switch stands.
pub data Finding { problem: Problem, path: List<Id> = [] }

pub fn Problem.describe(self, circuit: Circuit) -> Text {
  match self {
    :stopped => "STOPPED: this would connect a source to ground."
    :stuck(step) => "{circuit.name(step.switch)} is stuck, and didn't {step.to.verb}."
    :already_there(step) => "{circuit.name(step.switch)} is already {step.to.name}."
    :under_load(step) =>
      "{circuit.name(step.switch)} is an isolating switch, and can't {step.to.verb} under load."
    :not_normal(switches) => "Not back to normal: {circuit.names(switches)}."
  }
}
