// Works out all that one combination does to a frame.

import ./balance { is_balanced, only_anchors_pull }
import ./contact { Contact, LiftOff, anchors_hold, names_its_swing, remaining }
import ./frame { Combination, Frame }
import ./frame_buckling { FrameBuckling, is_stable_at }
import ./ill_conditioned { IllConditioned }
import ./looseness
import ./model { Model }
import ./pole_buckling { PoleBuckling, held_stations }
import ./reported_feet { reported_stance, slides_only_if_it_must }
import ./response { Response, is_nothing, is_only_vertical }
import ./search { Stance }
import ./spans { is_weakest_span }
import ./stiffening { load_springs }
import ./structure { Structure }

// What one combination does to the frame, and how close it brings it to buckling.
pub data Outcome {
  response: Response,

  // One for each foot, in order.
  contacts: List<Contact>,

  // One for each pole, in order.
  pole_buckling: List<PoleBuckling>,
  frame_buckling: FrameBuckling,
}

// All that's claimed of a combination's outcome.
pub spec fn is_true_outcome(outcome: Outcome, model: Model, combination: Combination) -> Bool {
  reactions_fit_contacts(model.frame, outcome)
    and supports_fit_loads(model, combination, outcome.response)
    and has_no_swing(model, outcome)
    and slides_only_if_it_must(
      model,
      outcome.contacts,
      model.mesh_loads(model.factored(combination)),
    )
    and margins_fit_forces(model, outcome)
    and is_stable_at_margin(model, combination, outcome)
}

// All that's claimed of a combination that lifts the frame off.
pub spec fn is_true_lift_off(told: LiftOff, model: Model, combination: Combination) -> Bool {
  names_its_swing(told, model)
    and slides_only_if_it_must(model, told.contacts, model.mesh_loads(model.factored(combination)))
}

// An anchored foot stays planted, a lifted one holds nothing, and a sliding one has no grip.
spec fn reactions_fit_contacts(frame: Frame, outcome: Outcome) -> Bool {
  anchors_hold(frame, outcome.contacts)
    and outcome.response.feet.size == frame.feet.size
    and every foot, reaction in outcome.response.feet {
      match outcome.contacts[foot] {
        :planted => true
        :sliding => is_only_vertical(reaction)
        :lifted => is_nothing(reaction)
      }
    }
}

// The supports balance the loads, and the ground holds down only what is anchored.
spec fn supports_fit_loads(model: Model, combination: Combination, response: Response) -> Bool {
  is_balanced(model.frame, model.loading, combination, response)
    and only_anchors_pull(model.frame, model.loading, combination, response)
}

// No swing is found in what's left of the frame once its feet have lifted or slid.
spec fn has_no_swing(model: Model, outcome: Outcome) -> Bool {
  outcome.contacts.size == model.frame.feet.size
    and looseness.find(model.frame, remaining(model, outcome.contacts).all()) returns none
}

// Each pole has the margin of its weakest span, under this outcome's own forces and on the feet
// that are left.
spec fn margins_fit_forces(model: Model, outcome: Outcome) -> Bool {
  require outcome.contacts.size == model.frame.feet.size

  left = remaining(model, outcome.contacts)
  is_held = held_stations(model.frame, model.mesh, left.all())
  outcome.pole_buckling.size == model.frame.poles.size
    and outcome.response.poles.size == model.frame.poles.size
    and is_held.size == model.frame.poles.size
    and every i, pole in model.frame.poles {
      is_weakest_span(
        outcome.pole_buckling[i],
        pole,
        outcome.response.poles[i].segments,
        is_held[i],
      )
    }
}

// The frame passed the check for stability at its margin, under this outcome's own forces and on
// the feet that are left.
spec fn is_stable_at_margin(model: Model, combination: Combination, outcome: Outcome) -> Bool {
  require outcome.contacts.size == model.frame.feet.size

  left = remaining(model, outcome.contacts)
  Structure(model.frame, model.mesh, left, []) returns structure
    and is_stable_at(
      outcome.frame_buckling.margin,
      structure,
      load_springs(model.frame, model.mesh, model.factored(combination), outcome.response),
    )
}

pub fn Outcome.new(model: Model, combination: Combination) -> Outcome {
  claim if succeeds { is_true_outcome(result, model, combination) }
  claim if fails LiftOff(told) { is_true_lift_off(told, model, combination) }

  (frame, mesh) = (model.frame, model.mesh)
  factored = model.factored(combination)
  loads = model.mesh_loads(factored)
  Stance { contacts, structure, motion } = reported_stance(model, loads)
  response = Response(frame, mesh, structure, loads, motion)
  is_held = held_stations(frame, mesh, structure.connectors.all())
  of_poles = pole_buckling.of_poles(frame, is_held, response.poles)
  of_frame = frame_buckling.of_frame(mesh, structure, load_springs(frame, mesh, factored, response))

  if not is_balanced(frame, model.loading, combination, response) { fail IllConditioned {} }
  if not only_anchors_pull(frame, model.loading, combination, response) { fail IllConditioned {} }
  Outcome { response, contacts, pole_buckling: of_poles, frame_buckling: of_frame }
}
