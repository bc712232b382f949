// A frame that's loose or unstable on the feet that are left can't be solved, though it may yet
// rock back onto a lifted foot. So soft springs, called tethers, stand in for what the feet have
// lost, and show which way it goes. They only guide the search, and no answer is worked out on
// them.

import ./connectors { Connectors, Movement }
import ./contact { Contact }
import ./frame { Pole }
import ./ill_conditioned { IllConditioned }
import ./loads { MeshLoads }
import ./model { Model }
import ./springs { Spring }
import ./structure { Structure, is_built, springs_of }

// At its softest, a tether is at least this many times softer than the restraint that it replaces.
// Otherwise a foot that's softer than its pole would be held as firmly as if it hadn't let go.
const times_softer = 1000.0

// A tether that's ten times as firm wins back one of a float's digits.
const float_digits = 16

// Soft tethers show best which way a loose frame tips, but in a tall or a stiff one they're lost in
// rounding, and they may not keep it stable. So they're made firmer until it can be solved.
pub fn on_softest_tethers(
  model: Model,
  contacts: [Contact],
  from_loads: [Spring],
  loads: MeshLoads,
) -> Structure fails IllConditioned {
  claim if succeeds { is_built(model.frame, model.mesh, from_loads, result) }

  for power in 0..float_digits {
    connectors = tethered(model, contacts, 10.0.powi(power))
    structure = Structure(model.frame, model.mesh, connectors, from_loads) catch _ { continue }
    _ = structure.solve(loads) catch _ { continue }
    return structure
  }

  fail IllConditioned {}
}

// Returns the connectors with a tether in place of each spring that the feet have lost.
fn tethered(model: Model, contacts: [Contact], firmness: F64) -> Connectors {
  var connectors = copy model.planted.connectors
  for foot, contact in contacts {
    edit connector = connectors.feet[foot]
    pole = model.frame.poles[connector.grip.first.pole]
    if contact is :lifted {
      connector.prop = connector.prop.map(lost => firmness * softest_tether(pole, :shift, lost))
    }

    if contact is not :planted {
      for edit lost in connector.grip.restraints {
        lost.stiffness = firmness * softest_tether(pole, lost.movement, lost.stiffness)
      }
    }
  }

  connectors
}

// It's far softer than the whole length of its pole is in bending, and than the stiffness that the
// foot has lost.
fn softest_tether(pole: Pole, movement: Movement, lost: F64) -> F64 {
  turning = pole.material.elastic_modulus * pole.butt_section.inertia() / pole.length() / 100.0
  for_pole = match movement {
    :shift => turning / pole.length().powi(2)
    :turn => turning
  }

  min(lost / times_softer, for_pole)
}

// Returns the tethers of a structure that `on_softest_tethers` made for these contacts.
pub fn tethers_in(model: Model, structure: Structure, contacts: [Contact]) -> List<Spring> {
  var tethers = List<Spring>()
  for foot, contact in contacts {
    if contact is :lifted { tethers.push(prop_tether(structure, foot)) }
    if contact is not :planted {
      tethers.append(springs_of(model.frame, model.mesh, structure.connectors.feet[foot].grip))
    }
  }

  tethers
}

// The tether that stands in for a lifted foot's prop.
pub fn prop_tether(structure: Structure, foot: Size) -> Spring {
  stiffness = structure.connectors.feet[foot].prop else panic("each lost prop has a tether")
  Spring { gauge: structure.height_gauge(foot), stiffness }
}
