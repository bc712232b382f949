// Finds the lifted foot that a loose frame swings down onto, in the two cases where its motion on
// tethers doesn't show that.

import ./contact { Contact, least_pull, let_go }
import ./footing { Footing }
import ./loads { MeshLoads }
import ./model { Model }
import ./springs { add_holding, holding_loads }
import ./structure { Motion, Structure }
import ./tethers { prop_tether, tethers_in }

// A drop that's less than this share of the rising foot's move is rounding error.
const least_drop = 1e-6

// Each of these rounds shrinks the bending that's mixed with a swing, the more so on softer
// tethers.
const swing_rounds = 8

// The structure is sound, but only because of one sliding foot, which the ground is pulling down.
// Returns the lifted foot that lands first as that one rises, or none if the frame swings clear.
pub fn first_to_land(
  structure: Structure,
  contacts: [Contact],
  rising: Size,
  motion: Motion,
) -> Size? {
  claim if succeeds and result is some(foot) { foot < contacts.size and contacts[foot] is :lifted }

  // Nothing but that foot's prop resists a force there, so the frame moves just as it swings.
  height = structure.height_gauge(rising)
  var lift = List.filled(motion.of_nodes.size, 0.0)
  add_holding(edit lift, height, 1.0)
  swing = structure.motion_under(lift)
  drops = List.filled_by(contacts.size, foot => {
    -structure.height_gauge(foot).reading(swing) / height.reading(swing)
  })

  falling = let_go(contacts).filter(foot => contacts[foot] is :lifted and drops[foot] > least_drop)
  falling.min_by(foot => motion.clearances[foot] / drops[foot])
}

// The footing is a loose frame on tethers. Returns the lifted foot that would land first without
// them, or none if the loads swing no foot down.
pub fn first_across_gap(model: Model, footing: Footing, loads: MeshLoads, motion: Motion) -> Size? {
  claim if succeeds and result is some(foot) {
    foot < footing.contacts.size and footing.contacts[foot] is :lifted
  }

  (contacts, structure) = (footing.contacts, footing.structure)

  // Only the tethers resist the swing, so their forces bring all of it back, and little else.
  tethers = tethers_in(model, structure, contacts)
  var swing = structure.motion_under(loads.at_nodes)
  for _ in 0..swing_rounds {
    swing = structure.motion_under(holding_loads(tethers, swing))
  }

  tolerance = least_pull * loads.total_force
  falling = let_go(contacts).filter(foot => {
    contacts[foot] is :lifted and prop_tether(structure, foot).tension(swing) < -tolerance
  })

  falling.min_by(foot => motion.clearances[foot] / -structure.height_gauge(foot).reading(swing))
}
