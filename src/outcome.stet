// Works out all that one combination does to a frame.

import ./contact { Contact, LiftOff, Settled, anchors_hold, come_to_rest, is_true_of, remaining }
import ./contact { slides_only_if_it_must }
import ./frame { Combination, Frame }
import ./frame_buckling { FrameBuckling, is_stable_at }
import ./looseness
import ./model { Model }
import ./pole_buckling { PoleBuckling, held_stations }
import ./response { Response, has_finite_forces, is_nothing, is_only_vertical }
import ./spans { is_weakest_span }
import ./stiffening { load_springs }
import ./structure { Structure }

// What one combination does to the frame, and how close it brings it to buckling.
pub data Outcome {
  response: Response,

  // One for each foot, in order.
  contacts: List<Contact>,

  // One for each pole, in order.
  pole_buckling: List<PoleBuckling>,
  frame_buckling: FrameBuckling,
}

// The search finds no swing in what's left of the frame once its feet have lifted or slid.
pub spec fn has_no_swing(model: Model, outcome: Outcome) -> Bool {
  outcome.contacts.size == model.frame.feet.size
    and looseness.find(
      model.frame,
      remaining(model.planted.connectors, outcome.contacts).all(),
    ) returns none
}

// An anchored foot stays planted, a lifted one holds nothing, and a sliding one has no grip.
pub spec fn reactions_fit_contacts(frame: Frame, outcome: Outcome) -> Bool {
  anchors_hold(frame, outcome.contacts)
    and outcome.response.feet.size == frame.feet.size
    and every foot, reaction in outcome.response.feet {
      match outcome.contacts[foot] {
        :planted => true
        :sliding => is_only_vertical(reaction)
        :lifted => is_nothing(reaction)
      }
    }
}

// Each pole has the margin of its weakest span, under this outcome's own forces and on the feet
// that are left.
pub spec fn margins_fit_forces(model: Model, outcome: Outcome) -> Bool {
  require outcome.contacts.size == model.planted.connectors.feet.size

  is_held = held_stations(
    model.frame,
    model.mesh,
    remaining(model.planted.connectors, outcome.contacts).all(),
  )
  outcome.pole_buckling.size == model.frame.poles.size
    and outcome.response.poles.size == model.frame.poles.size
    and is_held.size == model.frame.poles.size
    and every i, pole in model.frame.poles {
      is_weakest_span(
        outcome.pole_buckling[i],
        pole,
        outcome.response.poles[i].segments,
        is_held[i],
      )
    }
}

// The frame passed the check for stability at its margin, under this outcome's own forces and on
// the feet that are left.
pub spec fn is_stable_at_margin(model: Model, combination: Combination, outcome: Outcome) -> Bool {
  require outcome.contacts.size == model.planted.connectors.feet.size

  Structure(
    model.frame,
    model.mesh,
    remaining(model.planted.connectors, outcome.contacts),
    [],
  ) returns structure
    and is_stable_at(
      outcome.frame_buckling.margin,
      structure,
      load_springs(model.frame, model.mesh, model.factored(combination), outcome.response),
    )
}

pub fn Outcome.new(model: Model, combination: Combination) -> Outcome {
  claim if succeeds { result.pole_buckling.size == model.frame.poles.size }
  claim if succeeds { has_no_swing(model, result) }
  claim if succeeds and has_finite_forces(result.response.feet) {
    reactions_fit_contacts(model.frame, result)
  }

  claim if succeeds { margins_fit_forces(model, result) }
  claim if succeeds { is_stable_at_margin(model, combination, result) }

  claim if fails LiftOff(told) { is_true_of(told, model) }

  spec on_mesh = model.mesh_loads(model.factored(combination))
  claim if succeeds { slides_only_if_it_must(model, result.contacts, on_mesh) }

  claim if fails LiftOff(told) { slides_only_if_it_must(model, told.contacts, on_mesh) }

  factored = model.factored(combination)
  loads = model.mesh_loads(factored)
  Settled { contacts, structure, motion } = come_to_rest(model, loads)
  response = Response(model.frame, model.mesh, structure, loads, motion)
  is_held = held_stations(model.frame, model.mesh, structure.connectors.all())
  from_loads = load_springs(model.frame, model.mesh, factored, response)
  Outcome {
    pole_buckling: pole_buckling.of_poles(model.frame, is_held, response.poles),
    frame_buckling: frame_buckling.of_frame(model.mesh, structure, from_loads),
    response,
    contacts,
  }
}
