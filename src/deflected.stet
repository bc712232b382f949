// The frame as it has deflected, where the axial forces behind a combination's frame margin also
// act on the deflections. That's one second-order pass, so those forces aren't worked out again.

import ./balance { only_anchors_pull }
import ./contact { Contact, anchors_hold, remaining }
import ./cuts { Stretch, stretches_of }
import ./frame { Combination }
import ./looseness
import ./model { Model }
import ./outcome { Outcome }
import ./response { Action, Response }
import ./search { Stance, search_from }
import ./stiffening { load_springs }
import ./structure { Structure }

// Each list is in the order of the frame's own, and actions are as in a Response.
pub data Deflected {
  contacts: List<Contact>,
  poles: List<List<Stretch>>,
  lashings: List<Action>,
  feet: List<Action>,
  ties: List<Action>,
}

// Returns none if the combination gives way.
pub fn deflect(model: Model, combination: Combination, outcome: Outcome) -> Deflected? {
  proved require anchors_hold(model.frame, outcome.contacts)

  // It's neither buckled, nor loose or unstable on the feet that its sway leaves down.
  claim if result is some(deflected) {
    left = remaining(model, deflected.contacts)
    outcome.frame_buckling.margin > 1.0
      and anchors_hold(model.frame, deflected.contacts)
      and looseness.find(model.frame, left.all()) is none
      and Structure(
        model.frame,
        model.mesh,
        left,
        load_springs(model.frame, model.mesh, model.factored(combination), outcome.response),
      ) succeeds
  }

  if outcome.frame_buckling.margin <= 1.0 { return none }

  factored = model.factored(combination)
  loads = model.mesh_loads(factored)
  from_loads = load_springs(model.frame, model.mesh, factored, outcome.response)
  Stance { contacts, structure, motion } = search_from(
    model, outcome.contacts, from_loads, loads, :quick,
  ) catch _ {
    return none
  }

  // Its segments leave out the sway, so stretches take their place.
  swayed = Response(model.frame, model.mesh, structure, loads, motion)
  if not only_anchors_pull(model.frame, model.loading, combination, swayed) { return none }
  poles = stretches_of(model.frame, model.mesh, factored, outcome.response, swayed)
  Deflected { contacts, poles, lashings: swayed.lashings, feet: swayed.feet, ties: swayed.ties }
}
