// Searches for the feet that lift or slide under a combination. Each round solves the frame on its
// present feet, finds the `candidates` for a change, has `choose` pick among them, and lifts or
// lands those. The search ends when there's no candidate.
//
// A frame may be able to come to rest in several ways. So the order of the rules in `candidates`
// and in `choose` decides answers, and not just how soon they come.

import ./contact { Contact, LiftOff, anchors_hold, can_let_go, let_go, names_its_swing, remaining }
import ./contact { wrong_feet }
import ./descent { Descent }
import ./footing { Footing }
import ./ground { Ground }
import ./ill_conditioned { IllConditioned }
import ./landing { first_across_gap, first_to_land }
import ./loads { MeshLoads }
import ./looseness
import ./model { Model }
import ./springs { Spring }
import ./structure { Motion, Structure, is_built }

// The frame on the feet that stay down, and how it moves.
pub data Stance { contacts: List<Contact>, structure: Frozen<Structure>, motion: Motion }

// How a search chooses among its candidates. A `quick` one mostly ends in a few rounds, but on many
// close feet it can wander for thousands. A `steady` one takes a few for each foot.
pub type Pace = quick | steady

// The search didn't end.
pub data OutOfRounds {}

// What a search was asked, and what it remembers from one round to the next.
type Search {
  model: read Model,
  loads: read MeshLoads,
  pace: Pace,

  // How often each foot has lifted.
  lift_counts: List<Int>,

  // Only a steady search uses this.
  descent: Descent,

  // A foot that the last round's change has swung down, as `swung_down` found.
  due_to_land: Size? = none,
}

// The frame is solved on just what's left of its feet, and no swing is found there.
pub spec fn is_solved_on_its_feet(stance: Stance, model: Model, from_loads: [Spring]) -> Bool {
  anchors_hold(model.frame, stance.contacts)
    and is_built(model.frame, model.mesh, from_loads, stance.structure)
    and identical(stance.structure.connectors, remaining(model, stance.contacts))
    and looseness.find(model.frame, stance.structure.connectors.all()) returns none
}

// A foot that has lifted this often comes back without its grip, or it could rock forever.
const lifts_before_sliding = 3

// A search that outlasts its early rounds may be going round in circles, so it takes more care.
const early_rounds = 12

// It gives up after this many late rounds for each foot.
const rounds_per_foot = 20

// The search begins with the feet as in `start`. `from_loads` is any stiffness that the frame gains
// or loses from its forces.
pub fn search_from(
  model: Model,
  start: [Contact],
  from_loads: [Spring],
  loads: MeshLoads,
  pace: Pace,
) -> Stance {
  proved require anchors_hold(model.frame, start)

  claim if succeeds { is_solved_on_its_feet(result, model, from_loads) }
  claim if fails LiftOff(told) { names_its_swing(told, model) }

  count = model.frame.feet.size
  var search = Search {
    model,
    loads,
    pace,
    lift_counts: List.filled(count, 0),
    descent: Descent(count),
  }

  var footing = Footing(model, start, from_loads, loads)
  for round in 0..early_rounds + rounds_per_foot * count {
    invariant anchors_hold(model.frame, footing.contacts) and footing.is_of(model, from_loads)

    motion = footing.structure.solve(loads)
    candidates = search.candidates(footing, motion)
    if candidates.is_empty() { return conclude(footing, motion) }

    is_late = round >= early_rounds
    chosen = search.choose(candidates, is_late, footing, motion)
    contacts = search.change(footing.contacts, chosen)
    search.due_to_land = if is_late {
      swung_down(model, footing, motion, chosen[0], contacts)
    } else {
      none
    }

    footing = Footing(model, contacts, from_loads, loads)
  }

  fail OutOfRounds {}
}

// Returns the feet that have cause to lift or land. The first rule that names any is the only one
// that counts.
fn Search.candidates(self, footing: Footing, motion: Motion) -> List<Size> {
  proved require anchors_hold(@model.frame, footing.contacts)
  proved require if @due_to_land is some(foot) { can_let_go(@model.frame, foot) }

  claim if succeeds {
    every foot in result { can_let_go(@model.frame, foot) }
  }

  // 1. A foot that's due to land does so, whatever the tethers show.
  if @due_to_land is some(foot) { return [foot] }

  // 2. The ground pulls on some feet, or some have sunk into it.
  wrong = wrong_feet(@model.frame, footing.contacts, @loads, motion)
  if not wrong.is_empty() { return wrong }

  // 3. On uneven ground, the tethers may be all that keeps a foot from crossing the gap under it.
  if footing.fall is some(:loose(_))
      and not @loads.ground.is_even()
      and first_across_gap(@model, footing, @loads, motion) is some(foot)
      and @lift_counts[foot] <= lifts_before_sliding {
    return [foot]
  }

  []
}

// Returns the candidates that change in this round, by the first rule that applies.
fn Search.choose(
  edit self,
  candidates: [Size],
  is_late: Bool,
  footing: Footing,
  motion: Motion,
) -> List<Size> {
  claim every foot in result { candidates.has(foot) }

  // 1. A steady search changes one foot in every round, by Lawson and Hanson's rule.
  if @pace is :steady {
    return [@descent.step(candidates, footing.contacts, motion.clearances)]
  }

  // 2. Changing many at once can go round in circles, so a late round follows Murty's rule.
  if is_late { return [candidates[0]] }

  // 3. Ground that drags one foot down levers others up, and with no load they'd never come back.
  if @loads.total_force == 0.0 { return deepest(candidates, @loads.ground) }

  // 4. Otherwise it's quickest to change them all.
  candidates
}

// Returns the contacts once each chosen foot has lifted or landed.
fn Search.change(edit self, before: [Contact], chosen: [Size]) -> List<Contact> {
  proved require anchors_hold(@model.frame, before)
  proved require every foot in chosen { can_let_go(@model.frame, foot) }

  claim anchors_hold(@model.frame, result)

  var contacts = copy before
  for foot in chosen {
    if contacts[foot] is :lifted {
      contacts[foot] = if @lift_counts[foot] < lifts_before_sliding { :planted } else { :sliding }
    } else {
      contacts[foot] = :lifted
      @lift_counts[foot] += 1
    }
  }

  contacts
}

// If a sliding foot has just lifted and left a sound frame loose, returns the foot that the frame
// swings down onto, or fails if it swings clear. That isn't left to the tethers, since they bend
// the frame too, and could bring the same foot down again and again. `before` and `motion` are the
// frame on the feet that it had, and `contacts` is what they've changed to.
fn swung_down(
  model: Model,
  before: Footing,
  motion: Motion,
  changed: Size,
  contacts: [Contact],
) -> Size? {
  claim if succeeds and result is some(foot) { foot < contacts.size and contacts[foot] is :lifted }

  if before.fall is not none or before.contacts[changed] is not :sliding { return none }
  swing = try looseness.find(model.frame, remaining(model, contacts).all())
  first_to_land(before.structure, contacts, changed, motion)
    else fail LiftOff { feet: let_go(contacts), contacts, looseness: swing }
}

// No foot has cause to change, so the frame is at rest unless only tethers hold it.
fn conclude(take footing: Footing, take motion: Motion) -> Stance {
  Footing { contacts, structure, fall } = take footing
  match fall {
    none => Stance { contacts, structure, motion }
    some(:loose(looseness)) => fail LiftOff { feet: let_go(contacts), contacts, looseness }
    some(:unstable) => fail IllConditioned {}
  }
}

// Returns those of the feet under which the ground has sunk furthest.
fn deepest(feet: [Size], ground: Ground) -> List<Size> {
  furthest = feet.map(foot => ground.sinks[foot]).max()
  feet.filter(foot => ground.sinks[foot] == furthest)
}
