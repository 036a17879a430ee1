// Reads a model's lines that begin with `rule`.
import ./circuit { Id, Position }
import ./mistake
import ./model { Model }
import ./rules { Interlock }
import ./switching { Move }
import ./worksite { Worksite }

// `words` are those after `rule`.
pub fn add(edit model: Model, words: [Str], line: Int) {
  match words {
    ["keep", "all", "customers", "supplied"] =>
      model.rules.keep_supplied.extend(model.circuit.all(:customer))
    ["keep", name, "supplied"] => model.rules.keep_supplied.add(find_customer(model, name, line))
    ["never", "connect", one, "to", other] =>
      model.rules.keep_apart.add((model.find(one, line), model.find(other, line)))
    ["isolate", "before", "grounding"] => model.rules.isolate_before_grounding = true
    ["permit", "before", "work"] => model.rules.permit_before_work = true
    ["isolate", name, "for", "work"] => model.rules.worksites.push_unique(Worksite {
      part: model.find(name, line),
      needs_ground: false,
    })
    ["isolate", "and", "ground", name, "for", "work"] => model.rules.worksites.push_unique(
      Worksite { part: model.find(name, line), needs_ground: true }
    )
    [verb, name, "only", "when", other_name, "is", state] => {
      (switch, other) = (model.find_switch(name, line), model.find_switch(other_name, line))
      position =
        Position.from_name(state) else fail mistake.at(line, "expected open or closed, not {state}")
      for to in destinations(verb, line) {
        model.rules.interlocks.push_unique(Interlock { move: Move { switch, to }, other, position })
      }
    }
    else => fail mistake.at(line, "there's no such rule. The README lists those that there are")
  }

  model.rules.written.push(words.join(" "))
}

fn find_customer(model: Model, name: Str, line: Int) -> Id {
  id = model.find(name, line)
  if model.circuit.kind(id) is not :customer { fail mistake.at(line, "{name} isn't a customer") }
  id
}

fn destinations(verb: Str, line: Int) -> List<Position> {
  if verb == "move" { return [:open, :closed] }
  [Position.from_verb(verb) else fail mistake.at(line, "expected open, close or move, not {verb}")]
}
