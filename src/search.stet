// Searches for the feet that lift or slide under a combination.

import ./contact { Contact, LiftOff, anchors_hold, let_go, names_its_swing, remaining, wrong_feet }
import ./descent { Descent }
import ./footing { footing_on, is_footing_on }
import ./ground { Ground }
import ./ill_conditioned { IllConditioned }
import ./landing { first_across_gap, first_to_land }
import ./loads { MeshLoads }
import ./looseness
import ./model { Model }
import ./springs { Spring }
import ./structure { Motion, Structure, is_built }

// The frame on the feet that stay down, and how it moves.
pub data Stance { contacts: List<Contact>, structure: Frozen<Structure>, motion: Motion }

// How a search chooses among the feet that are wrong. A `quick` one mostly ends in a few rounds,
// but on many close feet it can wander for thousands. A `steady` one takes a few for each foot.
pub type Pace = quick | steady

// The search didn't end.
pub data OutOfRounds {}

// The frame is solved on just what's left of its feet, and no swing is found there.
pub spec fn is_solved_on_its_feet(stance: Stance, model: Model, from_loads: [Spring]) -> Bool {
  anchors_hold(model.frame, stance.contacts)
    and is_built(model.frame, model.mesh, from_loads, stance.structure)
    and identical(stance.structure.connectors, remaining(model, stance.contacts))
    and looseness.find(model.frame, stance.structure.connectors.all()) returns none
}

// A foot that has lifted this often comes back without its grip, or it could rock forever.
const lifts_before_sliding = 3

// Changing every wrong foot at once is quick, but can go round in circles. So after these rounds
// only the first wrong one changes, which is Murty's rule.
const quick_rounds = 12
const rounds_per_foot = 20

// The search begins with the feet as in `start`. `from_loads` is any stiffness that the frame gains
// or loses from its forces.
pub fn search_from(
  model: Model,
  start: [Contact],
  from_loads: [Spring],
  loads: MeshLoads,
  pace: Pace,
) -> Stance {
  proved require anchors_hold(model.frame, start)

  claim if succeeds { is_solved_on_its_feet(result, model, from_loads) }

  claim if fails LiftOff(told) { names_its_swing(told, model) }

  var contacts = copy start
  var lift_counts = List.filled(model.frame.feet.size, 0)
  var footing = footing_on(model, contacts, from_loads, loads)
  var landing: Size? = none
  var descent = Descent(model.frame.feet.size)
  load_size = loads.total_force()

  for round in 0..quick_rounds + rounds_per_foot * model.frame.feet.size {
    invariant anchors_hold(model.frame, contacts)
    invariant if landing is some(foot) {
      foot < model.frame.feet.size and not model.frame.feet[foot].is_anchored
    }

    invariant is_footing_on(footing, model, remaining(model, contacts), from_loads)

    structure = footing.structure
    motion = structure.solve(loads)
    var wrong = wrong_feet(model.frame, contacts, loads, motion)
    if landing.take() is some(foot) { wrong = [foot] }

    // On uneven ground, the tethers may be all that keeps a foot from crossing the gap under it.
    if wrong.is_empty()
        and footing.fall is some(:loose(_))
        and not loads.ground.is_even()
        and first_across_gap(model, structure, contacts, loads, motion) is some(foot)
        and lift_counts[foot] <= lifts_before_sliding {
      wrong = [foot]
    }

    if wrong.is_empty() {
      match footing.fall {
        none => return Stance { contacts, structure, motion }
        some(:loose(looseness)) => fail LiftOff { feet: let_go(contacts), contacts, looseness }
        some(:unstable) => fail IllConditioned {}
      }
    }

    if pace is :steady { wrong = [descent.step(wrong, contacts, motion.clearances)] }
    if round >= quick_rounds { wrong.truncate(1) }

    // Ground that drags one foot down levers others up, and with no load they'd never come back.
    if load_size == 0.0 { wrong = deepest(wrong, loads.ground) }
    is_losing_a_prop =
      round >= quick_rounds and footing.fall is none and contacts[wrong[0]] is :sliding
    for foot in wrong {
      invariant anchors_hold(model.frame, contacts)

      if contacts[foot] is not :lifted { lift_counts[foot] += 1 }
      contacts[foot] = opposite(contacts[foot], lift_counts[foot])
    }

    // Tethers bend the frame too, and could bring that same foot down again and again.
    if is_losing_a_prop
        and looseness.find(model.frame, remaining(model, contacts).all()) is some(looseness) {
      landing = first_to_land(structure, contacts, wrong[0], motion)
      if landing is none { fail LiftOff { feet: let_go(contacts), contacts, looseness } }
    }

    footing = footing_on(model, contacts, from_loads, loads)
  }

  fail OutOfRounds {}
}

fn opposite(contact: Contact, lift_count: Int) -> Contact {
  match contact {
    :planted | :sliding => :lifted
    :lifted => if lift_count < lifts_before_sliding { :planted } else { :sliding }
  }
}

// Returns those of the feet under which the ground has sunk furthest.
fn deepest(feet: [Size], ground: Ground) -> List<Size> {
  furthest = feet.map(foot => ground.sinks[foot]).max()
  feet.filter(foot => ground.sinks[foot] == furthest)
}
