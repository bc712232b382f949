// Finds which feet lift under a combination. The ground can only push on a foot that isn't
// anchored, so this lets go of each foot that it pulls, puts back each that then sinks, and solves
// again.

import math
import ./connectors { Connector, Connectors, FootConnector, Movement }
import ./descent { Descent }
import ./frame { Frame, Pole }
import ./ground { Ground }
import ./ill_conditioned { IllConditioned }
import ./loads { MeshLoads }
import ./looseness { Looseness }
import ./model { Model }
import ./sparse { part_at }
import ./springs { Spring, add_holding, holding_loads, linear }
import ./structure { Motion, Structure, is_built, springs_of }

// A foot that's `sliding` touches the ground, but so lightly that any grip would lift it. It's held
// up and nothing more.
pub type Contact = planted | sliding | lifted

// The frame on the feet that stay down, and how it moves.
pub data Settled { contacts: List<Contact>, structure: Frozen<Structure>, motion: Motion }

// The feet that let go leave the frame free to swing.
pub data LiftOff {
  // The feet that have lifted or are sliding. There's at least one.
  feet: List<Size>,

  // One for each of the frame's feet, in order.
  contacts: List<Contact>,
  looseness: Looseness,
}

// The frame on one set of feet. If it would fall there, its structure has tethers, which show which
// way it goes, since it may yet rock back onto a lifted foot.
type Footing { structure: Frozen<Structure>, fall: Fall? }

// A frame is `unstable` if its own forces buckle it on the feet that are left.
type Fall = loose(Looseness) | unstable

// How a search chooses among the feet that are wrong. A `quick` one mostly ends in a few rounds,
// but on many close feet it can wander for thousands. A `steady` one takes a few for each foot.
pub type Pace = quick | steady

// The search for the feet that lift didn't end.
pub data Unsettled {}

// Each foot has a contact, and one that's anchored is planted.
pub spec fn anchors_hold(frame: Frame, contacts: [Contact]) -> Bool {
  contacts.size == frame.feet.size and every i, foot in frame.feet {
    if foot.is_anchored { contacts[i] is :planted }
  }
}

// It names just the feet that have let go, and the swing that's found without their hold.
pub spec fn is_true_of(told: LiftOff, model: Model) -> Bool {
  anchors_hold(model.frame, told.contacts)
    and told.feet.size > 0
    and (every foot in told.feet { foot < model.frame.feet.size })
    and (every foot, contact in told.contacts { told.feet.has(foot) == (contact is not :planted) })
    and looseness.find(
      model.frame,
      remaining(model.planted.connectors, told.contacts).all(),
    ) returns some(found)
    and identical(found, told.looseness)
}

// The frame is solved on just what's left of its feet, and no swing is found there.
spec fn is_solved_on_its_feet(settled: Settled, model: Model, from_loads: [Spring]) -> Bool {
  anchors_hold(model.frame, settled.contacts)
    and is_built(model.frame, model.mesh, from_loads, settled.structure)
    and identical(
      settled.structure.connectors,
      remaining(model.planted.connectors, settled.contacts),
    )
    and looseness.find(model.frame, settled.structure.connectors.all()) returns none
}

// If a foot slides, the frame isn't found to rest with the same feet down and all of them planted.
pub spec fn slides_only_if_it_must(model: Model, contacts: [Contact], loads: MeshLoads) -> Bool {
  not contacts.has(:sliding) or resting_planted(model, contacts, loads) is none
}

// A pull that's less than this share of all the loads is rounding error.
const least_pull = 1e-7

// A drop that's less than this share of the rising foot's move is rounding error.
const least_drop = 1e-6

// A foot that has lifted this often comes back without its grip, or it could rock forever.
const lifts_before_sliding = 3

// Changing every wrong foot at once is quick, but can go round in circles. So after these rounds
// only the first wrong one changes, which is Murty's rule.
const quick_rounds = 12
const rounds_per_foot = 20

// At its softest, a tether is at least this many times softer than the restraint that it replaces.
// Otherwise a foot that's softer than its pole would be held as firmly as if it hadn't let go.
const times_softer = 1000.0

// A tether that's ten times as firm wins back one of a float's digits.
const float_digits = 16

// Each of these rounds shrinks the bending that's mixed with a swing, the more so on softer
// tethers.
const swing_rounds = 8

// Finds the feet that are reported.
pub fn come_to_rest(model: Model, loads: MeshLoads) -> Settled {
  claim if succeeds {
    is_solved_on_its_feet(result, model, [])
      and slides_only_if_it_must(model, result.contacts, loads)
  }

  claim if fails LiftOff(told) {
    is_true_of(told, model) and slides_only_if_it_must(model, told.contacts, loads)
  }

  // The search takes the grip from any foot that lifts often, though other feet may be the cause.
  found = search(model, loads) catch LiftOff(told) {
    if not told.contacts.has(:sliding) { fail told }
    return resting_planted(model, told.contacts, loads) else fail told
  }

  if not found.contacts.has(:sliding) { return found }
  resting_planted(model, found.contacts, loads) else found
}

// Begins with every foot planted, and begins again at a steady pace if a quick one doesn't end.
fn search(model: Model, loads: MeshLoads) -> Settled {
  claim if succeeds { is_solved_on_its_feet(result, model, []) }

  claim if fails LiftOff(told) { is_true_of(told, model) }

  planted = List.filled(model.frame.feet.size, Contact.planted)
  settle(model, planted, [], loads, :quick) catch Unsettled(_) {
    settle(model, planted, [], loads, :steady)
  }
}

// Plants every foot that isn't lifted. Returns none if the frame doesn't rest so, or can't be
// solved.
fn resting_planted(model: Model, given: [Contact], loads: MeshLoads) -> Settled? {
  claim if anchors_hold(model.frame, given) and result is some(settled) {
    is_solved_on_its_feet(settled, model, []) and not settled.contacts.has(:sliding)
  }

  contacts = given.map(contact => if contact is :sliding { Contact.planted } else { contact })
  left = remaining(model.planted.connectors, contacts)
  {
    if looseness.find(model.frame, left.all()) is not none { return none }
    structure = Frozen.of(Structure(model.frame, model.mesh, left, []))
    motion = structure.solve(loads)
    if not wrong_feet(model.frame, contacts, loads, motion).is_empty() { return none }
    Settled { contacts, structure, motion }
  } catch IllConditioned(_) {
    none
  }
}

// The search begins with the feet as in `start`. `from_loads` is any stiffness that the frame gains
// or loses from its forces.
pub fn settle(
  model: Model,
  start: [Contact],
  from_loads: [Spring],
  loads: MeshLoads,
  pace: Pace,
) -> Settled {
  proved require anchors_hold(model.frame, start)

  claim if succeeds { is_solved_on_its_feet(result, model, from_loads) }

  claim if fails LiftOff(told) { is_true_of(told, model) }

  var contacts = copy start
  var lift_counts = List.filled(model.frame.feet.size, 0)
  var footing = footing_on(model, contacts, from_loads, loads)
  var landing: Size? = none
  var descent = Descent(model.frame.feet.size)
  load_size = total_force(loads.at_nodes)

  for round in 0..quick_rounds + rounds_per_foot * model.frame.feet.size {
    invariant anchors_hold(model.frame, contacts)
    invariant if landing is some(foot) {
      foot < model.frame.feet.size and not model.frame.feet[foot].is_anchored
    }

    invariant is_footing_on(
      footing,
      model,
      remaining(model.planted.connectors, contacts),
      from_loads,
    )

    structure = footing.structure
    motion = structure.solve(loads)
    var wrong = wrong_feet(model.frame, contacts, loads, motion)
    if landing.take() is some(foot) { wrong = [foot] }

    // On uneven ground, the tethers may be all that keeps a foot from crossing the gap under it.
    if wrong.is_empty()
        and footing.fall is some(:loose(_))
        and not loads.ground.is_even()
        and first_across_gap(model, structure, contacts, loads, motion) is some(foot)
        and lift_counts[foot] <= lifts_before_sliding {
      wrong = [foot]
    }

    if wrong.is_empty() {
      match footing.fall {
        none => return Settled { contacts, structure, motion }
        some(:loose(looseness)) => fail LiftOff { feet: let_go(contacts), contacts, looseness }
        some(:unstable) => fail IllConditioned {}
      }
    }

    if pace is :steady { wrong = [descent.step(wrong, contacts, motion.clearances)] }
    if round >= quick_rounds { wrong.truncate(1) }

    // Ground that drags one foot down levers others up, and with no load they'd never come back.
    if load_size == 0.0 { wrong = deepest(wrong, loads.ground) }
    is_losing_a_prop =
      round >= quick_rounds and footing.fall is none and contacts[wrong[0]] is :sliding
    for foot in wrong {
      invariant anchors_hold(model.frame, contacts)

      if contacts[foot] is not :lifted { lift_counts[foot] += 1 }
      contacts[foot] = opposite(contacts[foot], lift_counts[foot])
    }

    // Tethers bend the frame too, and could bring that same foot down again and again.
    if is_losing_a_prop
        and looseness.find(model.frame, remaining(model.planted.connectors, contacts).all())
          is some(looseness) {
      landing = first_to_land(structure, contacts, wrong[0], motion)
      if landing is none { fail LiftOff { feet: let_go(contacts), contacts, looseness } }
    }

    footing = footing_on(model, contacts, from_loads, loads)
  }

  fail Unsettled {}
}

// It's loose just if the search finds a swing on what's left, and has only that unless it falls.
spec fn is_footing_on(
  footing: Footing,
  model: Model,
  left: Connectors,
  from_loads: [Spring],
) -> Bool {
  looseness.find(model.frame, left.all()) returns found and match footing.fall {
    none => found is none
      and is_built(model.frame, model.mesh, from_loads, footing.structure)
      and identical(footing.structure.connectors, left)
    some(:loose(told)) => found is some(swing) and identical(swing, told)
    some(:unstable) => found is none
  }
}

fn footing_on(model: Model, contacts: [Contact], from_loads: [Spring], loads: MeshLoads) -> Footing
    fails IllConditioned {
  proved require contacts.size == model.frame.feet.size

  claim if succeeds {
    is_footing_on(result, model, remaining(model.planted.connectors, contacts), from_loads)
  }

  if from_loads.is_empty() and contacts.all(contact => contact is :planted) {
    return Footing { structure: model.planted, fall: none }
  }

  left = remaining(model.planted.connectors, contacts)
  var fall = Fall.unstable
  if looseness.find(model.frame, left.all()) is some(swing) {
    fall = :loose(swing)
  } else {
    {
      return Footing {
        structure: Frozen.of(Structure(model.frame, model.mesh, left, from_loads)),
        fall: none,
      }
    } catch e {
      // With no forces to soften it, only rounding can be at fault.
      if from_loads.is_empty() { fail e }
    }
  }

  structure = on_softest_tethers(model, contacts, from_loads, loads)
  Footing { structure: Frozen.of(structure), fall }
}

// The structure is sound, but only because of one sliding foot, which the ground is pulling down.
// Returns the lifted foot that lands first as that one rises, or none if the frame swings clear.
fn first_to_land(structure: Structure, contacts: [Contact], rising: Size, motion: Motion) -> Size? {
  claim if succeeds and result is some(foot) { foot < contacts.size and contacts[foot] is :lifted }

  // Nothing but that foot's prop resists a force there, so the frame moves just as it swings.
  height = structure.height_gauge(rising)
  var lift = List.filled(motion.of_nodes.size, 0.0)
  add_holding(edit lift, height, 1.0)
  swing = structure.motion_under(lift)
  drops = List.filled_by(contacts.size, foot => {
    -structure.height_gauge(foot).reading(swing) / height.reading(swing)
  })

  falling = let_go(contacts).filter(foot => contacts[foot] is :lifted and drops[foot] > least_drop)
  falling.min_by(foot => motion.clearances[foot] / drops[foot])
}

// The structure is a loose frame on tethers. Returns the lifted foot that would land first without
// them, or none if the loads swing no foot down.
fn first_across_gap(
  model: Model,
  structure: Structure,
  contacts: [Contact],
  loads: MeshLoads,
  motion: Motion,
) -> Size? {
  claim if succeeds and result is some(foot) { foot < contacts.size and contacts[foot] is :lifted }

  var tethers = List<Spring>()
  for foot, contact in contacts {
    if contact is :lifted { tethers.push(prop_tether(structure, foot)) }
    if contact is not :planted {
      tethers.append(springs_of(model.frame, model.mesh, structure.connectors.feet[foot].grip))
    }
  }

  // Only the tethers resist the swing, so their forces bring all of it back, and little else.
  var swing = structure.motion_under(loads.at_nodes)
  for _ in 0..swing_rounds {
    swing = structure.motion_under(holding_loads(tethers, swing))
  }

  tolerance = least_pull * total_force(loads.at_nodes)
  falling = let_go(contacts).filter(foot => {
    contacts[foot] is :lifted and prop_tether(structure, foot).tension(swing) < -tolerance
  })

  falling.min_by(foot => motion.clearances[foot] / -structure.height_gauge(foot).reading(swing))
}

// The tether that stands in for a lifted foot's prop.
fn prop_tether(structure: Structure, foot: Size) -> Spring {
  stiffness = structure.connectors.feet[foot].prop else panic("each lost prop has a tether")
  Spring { gauge: structure.height_gauge(foot), stiffness }
}

// Returns the resting feet that the ground pulls on, and the lifted ones that have sunk into it.
fn wrong_feet(frame: Frame, contacts: [Contact], loads: MeshLoads, motion: Motion) -> List<Size> {
  claim every foot in result { foot < frame.feet.size and not frame.feet[foot].is_anchored }

  // It's a tenth of the pull that the finished answer is checked against.
  tolerance = least_pull * total_force(loads.at_nodes) + loads.ground.rounding(frame) / 10.0
  resting_feet(frame).filter(foot => {
    is_wrong(contacts[foot], frame.feet[foot].stiffness * motion.clearances[foot], tolerance)
  })
}

// `pull` is how hard the ground would pull the foot down, if it were attached where the foot is
// now.
fn is_wrong(contact: Contact, pull: F64, tolerance: F64) -> Bool {
  match contact {
    :planted | :sliding => pull > tolerance
    :lifted => pull < -tolerance
  }
}

fn opposite(contact: Contact, lift_count: Int) -> Contact {
  match contact {
    :planted | :sliding => :lifted
    :lifted => if lift_count < lifts_before_sliding { :planted } else { :sliding }
  }
}

// Returns the connectors without the restraints that the feet have lost.
pub fn remaining(all: Connectors, contacts: [Contact]) -> Connectors {
  require contacts.size == all.feet.size

  claim never panics
  claim identical(result.lashings, all.lashings) and identical(result.ties, all.ties)
  claim result.feet.size == all.feet.size
  claim every foot, contact in contacts { is_left_of(result.feet[foot], all.feet[foot], contact) }
  claim if every contact in contacts { contact is :planted } { identical(result, all) }

  feet = List.filled_by(contacts.size, foot => left_of(all.feet[foot], contacts[foot]))
  Connectors { ..all, feet }
}

fn left_of(foot: FootConnector, contact: Contact) -> FootConnector {
  match contact {
    :planted => foot
    :sliding => FootConnector { prop: foot.prop, grip: Connector { ..foot.grip, restraints: [] } }
    :lifted => FootConnector { prop: none, grip: Connector { ..foot.grip, restraints: [] } }
  }
}

spec fn is_left_of(left: FootConnector, whole: FootConnector, contact: Contact) -> Bool {
  identical(left.grip, Connector { ..whole.grip, restraints: left.grip.restraints })
    and match contact {
      :planted => identical(left, whole)
      :sliding => identical(left.prop, whole.prop) and left.grip.restraints.size == 0
      :lifted => left.prop is none and left.grip.restraints.size == 0
    }
}

// Soft tethers show best which way a loose frame tips, but in a tall or a stiff one they're lost in
// rounding, and they may not keep it stable. So they're made firmer until it can be solved.
fn on_softest_tethers(
  model: Model,
  contacts: [Contact],
  from_loads: [Spring],
  loads: MeshLoads,
) -> Structure fails IllConditioned {
  claim if succeeds { is_built(model.frame, model.mesh, from_loads, result) }

  for power in 0..float_digits {
    connectors = tethered(model, contacts, 10.0.powi(power))
    structure = Structure(model.frame, model.mesh, connectors, from_loads) catch _ { continue }
    _ = structure.solve(loads) catch _ { continue }
    return structure
  }

  fail IllConditioned {}
}

// Returns the connectors with a tether in place of each restraint that the feet have lost.
fn tethered(model: Model, contacts: [Contact], firmness: F64) -> Connectors {
  var connectors = copy model.planted.connectors
  for foot, contact in contacts {
    edit connector = connectors.feet[foot]
    pole = model.frame.poles[connector.grip.first.pole]
    if contact is :lifted {
      connector.prop = connector.prop.map(lost => firmness * softest_tether(pole, :shift, lost))
    }

    if contact is not :planted {
      for edit lost in connector.grip.restraints {
        lost.stiffness = firmness * softest_tether(pole, lost.movement, lost.stiffness)
      }
    }
  }

  connectors
}

// It's far softer than the whole length of its pole is in bending, and than the stiffness that the
// foot has lost.
fn softest_tether(pole: Pole, movement: Movement, lost: F64) -> F64 {
  turning = pole.material.elastic_modulus * pole.butt_section.inertia() / pole.length() / 100.0
  for_pole = match movement {
    :shift => turning / pole.length().powi(2)
    :turn => turning
  }

  min(lost / times_softer, for_pole)
}

fn let_go(contacts: [Contact]) -> List<Size> {
  claim every foot in result { foot < contacts.size }
  claim every foot, contact in contacts { result.has(foot) == (contact is not :planted) }

  var feet = List<Size>()
  for foot, contact in contacts {
    if contact is not :planted { feet.push(foot) }
  }

  feet
}

// Returns those of the feet under which the ground has sunk furthest.
fn deepest(feet: [Size], ground: Ground) -> List<Size> {
  furthest = feet.map(foot => ground.sinks[foot]).max()
  feet.filter(foot => ground.sinks[foot] == furthest)
}

fn resting_feet(frame: Frame) -> List<Size> {
  claim every foot in result { foot < frame.feet.size and not frame.feet[foot].is_anchored }

  var feet = List<Size>()
  for index, foot in frame.feet {
    if not foot.is_anchored { feet.push(index) }
  }

  feet
}

fn total_force(loads: [F64]) -> F64 {
  math.sum(List.filled_by(loads.size / 6, node => linear(part_at(loads, node)).length()))
}
