// Finds which feet lift under a combination. The ground can only push on a foot that isn't
// anchored, so this lets go of each foot that it pulls, puts back each that then sinks, and solves
// again.

import math
import ./connectors { Connectors, Movement }
import ./frame { Frame, Pole }
import ./looseness { IllConditioned, Looseness }
import ./mesh { Mesh }
import ./sparse { part_at }
import ./springs { linear }
import ./structure { Structure, springs_of }

// A foot that's `sliding` touches the ground, but so lightly that any grip would lift it. It's held
// up and nothing more.
pub type Contact = planted | sliding | lifted

// The frame on the feet that stay down, and how it moves.
pub data Settled { contacts: List<Contact>, structure: Frozen<Structure>, motion: List<F64> }

// The feet that let go leave the frame free to swing.
pub data LiftOff {
  // The feet that have lifted or are sliding. There's at least one.
  feet: List<Size>,

  // One for each of the frame's feet, in order.
  contacts: List<Contact>,
  looseness: Looseness,
}

// The search for the feet that lift didn't end.
pub data Unsettled {}

// A pull that's less than this share of all the loads is rounding error.
const least_pull = 1e-7

// A foot that has lifted this often comes back without its grip, or it could rock forever.
const lifts_before_sliding = 3

// Changing every wrong foot at once is quick, but can go round in circles. So after these rounds
// only the first wrong one changes, which is Murty's rule.
const quick_rounds = 12
const rounds_per_foot = 20

// `standing` is the frame with every foot planted.
pub fn settle(frame: Frame, mesh: Mesh, standing: Frozen<Structure>, loads: [F64]) -> Settled {
  var contacts = List.filled(frame.feet.size, Contact.planted)
  var lift_counts = List.filled(frame.feet.size, 0)
  var structure = standing, swing: Looseness? = none
  tolerance = least_pull * total_force(loads)

  for round in 0..quick_rounds + rounds_per_foot * frame.feet.size {
    motion = structure.motion_under(loads)
    var wrong = feet_where(frame, foot => {
      pull = springs_of(frame, mesh, standing.connectors.feet[foot])[0].tension(motion)
      not frame.feet[foot].is_anchored and is_wrong(contacts[foot], pull, tolerance)
    })

    if wrong.is_empty() {
      looseness = swing else return Settled { contacts, structure, motion }
      feet = feet_where(frame, foot => contacts[foot] is not :planted)
      fail LiftOff { feet, contacts, looseness }
    }

    if round >= quick_rounds { wrong.truncate(1) }
    for foot in wrong {
      if contacts[foot] is not :lifted { lift_counts[foot] += 1 }
      contacts[foot] = opposite(contacts[foot], lift_counts[foot])
    }

    // If it's loose now, it may yet rock back onto a lifted foot. Tethers show which way it goes.
    swing = looseness.find(frame, released(frame, standing.connectors, contacts, false).all())
    connectors = released(frame, standing.connectors, contacts, swing is not none)
    structure = Frozen.of(Structure(frame, mesh, connectors))
  }

  fail Unsettled {}
}

// `pull` is how hard the ground would pull the foot down, if it were attached where the foot is
// now.
fn is_wrong(contact: Contact, pull: F64, tolerance: F64) -> Bool {
  match contact {
    :planted | :sliding => pull > tolerance
    :lifted => pull < -tolerance
  }
}

fn opposite(contact: Contact, lift_count: Int) -> Contact {
  match contact {
    :planted | :sliding => :lifted
    :lifted => if lift_count < lifts_before_sliding { :planted } else { :sliding }
  }
}

// Returns the connectors without the restraints that the feet have lost, or with tethers for them.
fn released(frame: Frame, all: Connectors, contacts: [Contact], is_tethered: Bool) -> Connectors {
  var connectors = copy all
  for foot, contact in contacts {
    edit connector = connectors.feet[foot]
    kept = match contact {
      :planted => connector.restraints.size
      :sliding => 1
      :lifted => 0
    }

    pole = frame.poles[connector.first.pole]
    for edit restraint in connector.restraints[kept..] {
      tether = if is_tethered { tether_stiffness(pole, restraint.movement) } else { 0.0 }
      restraint.stiffness = min(restraint.stiffness / 1000.0, tether)
    }
  }

  connectors
}

// A tether is far softer than the whole length of its pole is in bending.
fn tether_stiffness(pole: Pole, movement: Movement) -> F64 {
  turning = pole.material.elastic_modulus * pole.butt_section.inertia() / pole.length() / 100.0
  match movement {
    :shift => turning / pole.length().powi(2)
    :turn => turning
  }
}

fn feet_where(frame: Frame, is_wanted: fn(Size) -> Bool) -> List<Size> {
  var feet = List<Size>()
  for foot in 0..frame.feet.size {
    if is_wanted(foot) { feet.push(foot) }
  }

  feet
}

fn total_force(loads: [F64]) -> F64 {
  math.sum(List.filled_by(loads.size / 6, node => linear(part_at(loads, node)).length()))
}
