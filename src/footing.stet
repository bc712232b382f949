// Builds the frame on one set of feet, for a round of the search.

import ./contact { Contact, remaining }
import ./ill_conditioned { IllConditioned }
import ./loads { MeshLoads }
import ./looseness { Looseness }
import ./model { Model }
import ./springs { Spring }
import ./structure { Structure, is_built }
import ./tethers { on_softest_tethers }

// The frame on one set of feet. If it would fall there, its structure has tethers.
pub data Footing { contacts: List<Contact>, structure: Frozen<Structure>, fall: Fall? }

// A frame is `unstable` if its own forces buckle it on the feet that are left.
pub type Fall = loose(Looseness) | unstable

// It's loose just if a swing is found on what's left of its feet, and has only that unless it
// falls.
pub spec fn Footing.is_of(self, model: Model, from_loads: [Spring]) -> Bool {
  require @contacts.size == model.frame.feet.size

  left = remaining(model, @contacts)
  looseness.find(model.frame, left.all()) returns found and match @fall {
    none => found is none
      and is_built(model.frame, model.mesh, from_loads, @structure)
      and identical(@structure.connectors, left)
    some(:loose(told)) => found is some(swing) and identical(swing, told)
    some(:unstable) => found is none
  }
}

pub fn Footing.new(
  model: Model,
  contacts: [Contact],
  from_loads: [Spring],
  loads: MeshLoads,
) -> Footing fails IllConditioned {
  proved require contacts.size == model.frame.feet.size

  claim if succeeds {
    result.contacts == contacts and result.is_of(model, from_loads)
  }

  if from_loads.is_empty() and contacts.all(contact => contact is :planted) {
    return Footing { contacts, structure: model.planted, fall: none }
  }

  left = remaining(model, contacts)
  var fall = Fall.unstable
  if looseness.find(model.frame, left.all()) is some(swing) {
    fall = :loose(swing)
  } else {
    {
      sound = Structure(model.frame, model.mesh, left, from_loads)
      return Footing { contacts, structure: Frozen.of(sound), fall: none }
    } catch e {
      // With no forces to soften it, only rounding can be at fault.
      if from_loads.is_empty() { fail e }
    }
  }

  tethered = on_softest_tethers(model, contacts, from_loads, loads)
  Footing { contacts, structure: Frozen.of(tethered), fall }
}
