// The frame as it has deflected, where the axial forces behind a combination's frame margin also
// act on the deflections. That's one second-order pass, so those forces aren't worked out again.

import ./balance { only_anchors_pull }
import ./contact { Contact, Settled, anchors_hold, is_standing, remaining, settle }
import ./cuts { Stretch, stretches_of }
import ./factored { FactoredLoads }
import ./frame { Combination, Frame, Loading }
import ./loads { MeshLoads }
import ./looseness
import ./mesh { Mesh }
import ./outcome { Outcome }
import ./response { Action, Response }
import ./stiffening { load_springs }
import ./structure { Structure }

// Each list is in the order of the frame's own, and actions are as in a Response.
pub data Deflected {
  contacts: List<Contact>,
  poles: List<List<Stretch>>,
  lashings: List<Action>,
  feet: List<Action>,
  ties: List<Action>,
}

// Returns none if the combination gives way. `standing` is the frame with every foot planted.
pub fn deflect(
  frame: Frame,
  mesh: Mesh,
  standing: Frozen<Structure>,
  loading: Loading,
  combination: Combination,
  outcome: Outcome,
) -> Deflected? {
  proved require is_standing(frame, mesh, standing), anchors_hold(frame, outcome.contacts)

  // It's neither buckled, nor loose or unstable on the feet that its sway leaves down.
  claim if result is some(deflected) {
    left = remaining(standing.connectors, deflected.contacts)
    outcome.frame_buckling.margin > 1.0
      and anchors_hold(frame, deflected.contacts)
      and looseness.find(frame, left.all()) is none
      and Structure(
        frame,
        mesh,
        left,
        load_springs(frame, mesh, FactoredLoads(frame, loading, combination), outcome.response),
      ) succeeds
  }

  if outcome.frame_buckling.margin <= 1.0 { return none }

  factored = FactoredLoads(frame, loading, combination)
  loads = MeshLoads(frame, mesh, factored)
  from_loads = load_springs(frame, mesh, factored, outcome.response)
  Settled { contacts, structure, motion } = settle(
    frame, mesh, standing, outcome.contacts, from_loads, loads, :quick,
  ) catch _ {
    return none
  }

  // Its segments leave out the sway, so stretches take their place.
  swayed = Response(frame, mesh, structure, loads, motion)
  if not only_anchors_pull(frame, loading, combination, swayed) { return none }
  poles = stretches_of(frame, mesh, factored, outcome.response, swayed)
  Deflected { contacts, poles, lashings: swayed.lashings, feet: swayed.feet, ties: swayed.ties }
}
