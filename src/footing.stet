// Builds the frame on one set of feet, for a round of the search.

import ./connectors { Connectors }
import ./contact { Contact, remaining }
import ./ill_conditioned { IllConditioned }
import ./loads { MeshLoads }
import ./looseness { Looseness }
import ./model { Model }
import ./springs { Spring }
import ./structure { Structure, is_built }
import ./tethers { on_softest_tethers }

// The frame on one set of feet. If it would fall there, its structure has tethers.
pub data Footing { structure: Frozen<Structure>, fall: Fall? }

// A frame is `unstable` if its own forces buckle it on the feet that are left.
pub type Fall = loose(Looseness) | unstable

// It's loose just if a swing is found on what's left, and has only that unless it falls.
pub spec fn is_footing_on(
  footing: Footing,
  model: Model,
  left: Connectors,
  from_loads: [Spring],
) -> Bool {
  looseness.find(model.frame, left.all()) returns found and match footing.fall {
    none => found is none
      and is_built(model.frame, model.mesh, from_loads, footing.structure)
      and identical(footing.structure.connectors, left)
    some(:loose(told)) => found is some(swing) and identical(swing, told)
    some(:unstable) => found is none
  }
}

pub fn footing_on(
  model: Model,
  contacts: [Contact],
  from_loads: [Spring],
  loads: MeshLoads,
) -> Footing fails IllConditioned {
  proved require contacts.size == model.frame.feet.size

  claim if succeeds {
    is_footing_on(result, model, remaining(model, contacts), from_loads)
  }

  if from_loads.is_empty() and contacts.all(contact => contact is :planted) {
    return Footing { structure: model.planted, fall: none }
  }

  left = remaining(model, contacts)
  var fall = Fall.unstable
  if looseness.find(model.frame, left.all()) is some(swing) {
    fall = :loose(swing)
  } else {
    {
      return Footing {
        structure: Frozen.of(Structure(model.frame, model.mesh, left, from_loads)),
        fall: none,
      }
    } catch e {
      // With no forces to soften it, only rounding can be at fault.
      if from_loads.is_empty() { fail e }
    }
  }

  structure = on_softest_tethers(model, contacts, from_loads, loads)
  Footing { structure: Frozen.of(structure), fall }
}
