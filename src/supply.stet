// Works out what a step does to the customers.
import ./circuit { Circuit, Id, Positions }
import ./paths
import ./survey { is_live }

pub data Supply {
  lost: List<Id>,
  restored: List<Id>,
  still_off: List<Id>,  // those who had no supply before the step either
}

// Whether `lost` has every customer who was live before and isn't after, and nothing else.
pub spec fn lists_losses(
  circuit: Circuit,
  before: Positions,
  after: Positions,
  lost: [Id],
) -> Bool {
  every id: Id {
    lost.has(id)
      == (id < circuit.parts.size
        and circuit.kind(id) is :customer
        and is_live(circuit, before, id)
        and not is_live(circuit, after, id))
  }
}

pub fn compare(circuit: Circuit, before: Positions, after: Positions) -> Supply {
  claim lists_losses(circuit, before, after, result.lost)

  was_on = paths.reached(circuit, before.open, :kind(:source))
  is_on = paths.reached(circuit, after.open, :kind(:source))
  customers = circuit.all(:customer)
  Supply {
    lost: customers.filter(id => was_on[id] and not is_on[id]),
    restored: customers.filter(id => is_on[id] and not was_on[id]),
    still_off: customers.filter(id => not is_on[id] and not was_on[id]),
  }
}
