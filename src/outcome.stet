// Works out all that one combination does to a frame.

import ./connectors { Connectors }
import ./contact { Contact, LiftOff, Settled, anchors_hold, come_to_rest, is_standing, is_true_of }
import ./contact { remaining, slides_only_if_it_must }
import ./factored { FactoredLoads }
import ./frame { Combination, Frame, Loading }
import ./frame_buckling { FrameBuckling, is_stable_at }
import ./loads { MeshLoads }
import ./looseness
import ./mesh { Mesh }
import ./pole_buckling { PoleBuckling, held_stations }
import ./response { Response, has_finite_forces, is_nothing, is_only_vertical }
import ./spans { is_weakest_span }
import ./stiffening { load_springs }
import ./structure { Structure }

// What one combination does to the frame, and how close it brings it to buckling.
pub data Outcome {
  response: Response,

  // One for each foot, in order.
  contacts: List<Contact>,

  // One for each pole, in order.
  pole_buckling: List<PoleBuckling>,
  frame_buckling: FrameBuckling,
}

// The search finds no swing in what's left of the frame once its feet have lifted or slid.
pub spec fn has_no_swing(frame: Frame, all: Connectors, outcome: Outcome) -> Bool {
  outcome.contacts.size == frame.feet.size
    and looseness.find(frame, remaining(all, outcome.contacts).all()) returns none
}

// An anchored foot stays planted, a lifted one holds nothing, and a sliding one has no grip.
pub spec fn reactions_fit_contacts(frame: Frame, outcome: Outcome) -> Bool {
  anchors_hold(frame, outcome.contacts)
    and outcome.response.feet.size == frame.feet.size
    and every foot, reaction in outcome.response.feet {
      match outcome.contacts[foot] {
        :planted => true
        :sliding => is_only_vertical(reaction)
        :lifted => is_nothing(reaction)
      }
    }
}

// Each pole has the margin of its weakest span, under this outcome's own forces and on the feet
// that are left.
pub spec fn margins_fit_forces(
  frame: Frame,
  mesh: Mesh,
  all: Connectors,
  outcome: Outcome,
) -> Bool {
  require outcome.contacts.size == all.feet.size

  is_held = held_stations(frame, mesh, remaining(all, outcome.contacts).all())
  outcome.pole_buckling.size == frame.poles.size
    and outcome.response.poles.size == frame.poles.size
    and is_held.size == frame.poles.size
    and every i, pole in frame.poles {
      is_weakest_span(
        outcome.pole_buckling[i],
        pole,
        outcome.response.poles[i].segments,
        is_held[i],
      )
    }
}

// The frame passed the check for stability at its margin, under this outcome's own forces and on
// the feet that are left.
pub spec fn is_stable_at_margin(
  frame: Frame,
  mesh: Mesh,
  all: Connectors,
  loading: Loading,
  combination: Combination,
  outcome: Outcome,
) -> Bool {
  require outcome.contacts.size == all.feet.size

  Structure(frame, mesh, remaining(all, outcome.contacts), []) returns structure
    and is_stable_at(
      outcome.frame_buckling.margin,
      structure,
      load_springs(frame, mesh, FactoredLoads(frame, loading, combination), outcome.response),
    )
}

// `standing` is the frame with every foot planted.
pub fn Outcome.new(
  frame: Frame,
  mesh: Mesh,
  standing: Frozen<Structure>,
  loading: Loading,
  combination: Combination,
) -> Outcome {
  proved require is_standing(frame, mesh, standing)

  claim if succeeds { result.pole_buckling.size == frame.poles.size }
  claim if succeeds { has_no_swing(frame, standing.connectors, result) }
  claim if succeeds and has_finite_forces(result.response.feet) {
    reactions_fit_contacts(frame, result)
  }

  claim if succeeds { margins_fit_forces(frame, mesh, standing.connectors, result) }
  claim if succeeds {
    is_stable_at_margin(frame, mesh, standing.connectors, loading, combination, result)
  }

  claim if fails LiftOff(told) { is_true_of(told, frame, standing.connectors) }

  spec on_mesh = MeshLoads(frame, mesh, FactoredLoads(frame, loading, combination))
  claim if succeeds {
    slides_only_if_it_must(frame, mesh, standing.connectors, result.contacts, on_mesh)
  }

  claim if fails LiftOff(told) {
    slides_only_if_it_must(frame, mesh, standing.connectors, told.contacts, on_mesh)
  }

  factored = FactoredLoads(frame, loading, combination)
  loads = MeshLoads(frame, mesh, factored)
  Settled { contacts, structure, motion } = come_to_rest(frame, mesh, standing, loads)
  response = Response(frame, mesh, structure, loads, motion)
  is_held = held_stations(frame, mesh, structure.connectors.all())
  from_loads = load_springs(frame, mesh, factored, response)
  Outcome {
    pole_buckling: pole_buckling.of_poles(frame, is_held, response.poles),
    frame_buckling: frame_buckling.of_frame(mesh, structure, from_loads),
    response,
    contacts,
  }
}
