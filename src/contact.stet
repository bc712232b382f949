// What it means for a foot to be planted, sliding or lifted: which springs it keeps, and when the
// frame's motion shows it to be wrong. search.stet looks for contacts of which none is wrong.

import ./connectors { Connector, Connectors, FootConnector }
import ./frame { Frame }
import ./loads { MeshLoads }
import ./looseness { Looseness }
import ./model { Model }
import ./structure { Motion }

// A foot that's `sliding` touches the ground, but so lightly that any grip would lift it. It's held
// up and nothing more.
pub type Contact = planted | sliding | lifted

// The feet that let go leave the frame free to swing.
pub data LiftOff {
  // The feet that have lifted or are sliding. There's at least one.
  feet: List<Size>,

  // One for each of the frame's feet, in order.
  contacts: List<Contact>,
  looseness: Looseness,
}

// Each foot has a contact, and one that's anchored is planted.
pub spec fn anchors_hold(frame: Frame, contacts: [Contact]) -> Bool {
  contacts.size == frame.feet.size and every i, foot in frame.feet {
    if foot.is_anchored { contacts[i] is :planted }
  }
}

pub spec fn can_let_go(frame: Frame, foot: Size) -> Bool {
  foot < frame.feet.size and not frame.feet[foot].is_anchored
}

// It names just the feet that have let go, and the swing that's found without their hold.
pub spec fn names_its_swing(told: LiftOff, model: Model) -> Bool {
  anchors_hold(model.frame, told.contacts)
    and told.feet.size > 0
    and (every foot in told.feet { foot < model.frame.feet.size })
    and (every foot, contact in told.contacts { told.feet.has(foot) == (contact is not :planted) })
    and looseness.find(model.frame, remaining(model, told.contacts).all()) returns some(found)
    and identical(found, told.looseness)
}

// A pull that's less than this share of all the loads is rounding error.
pub const least_pull = 1e-7

// Returns the unanchored feet that the ground pulls on, and the lifted ones that have sunk into it.
pub fn wrong_feet(
  frame: Frame,
  contacts: [Contact],
  loads: MeshLoads,
  motion: Motion,
) -> List<Size> {
  claim every foot in result { can_let_go(frame, foot) }

  // It's a tenth of the pull that the finished answer is checked against.
  tolerance = least_pull * loads.total_force + loads.ground.rounding(frame) / 10.0
  unanchored_feet(frame).filter(foot => {
    is_wrong(contacts[foot], frame.feet[foot].stiffness * motion.clearances[foot], tolerance)
  })
}

// `pull` is how hard the ground would pull the foot down, if it were attached where the foot is
// now.
fn is_wrong(contact: Contact, pull: F64, tolerance: F64) -> Bool {
  match contact {
    :planted | :sliding => pull > tolerance
    :lifted => pull < -tolerance
  }
}

// Returns the connectors without the props and grips that the feet have lost.
pub fn remaining(model: Model, contacts: [Contact]) -> Connectors {
  require contacts.size == model.frame.feet.size

  spec whole = model.planted.connectors
  claim never panics
  claim identical(result.lashings, whole.lashings) and identical(result.ties, whole.ties)
  claim result.feet.size == whole.feet.size
  claim every foot, contact in contacts { is_left_of(result.feet[foot], whole.feet[foot], contact) }
  claim if every contact in contacts { contact is :planted } { identical(result, whole) }

  all = model.planted.connectors
  feet = List.filled_by(contacts.size, foot => left_of(all.feet[foot], contacts[foot]))
  Connectors { ..all, feet }
}

fn left_of(foot: FootConnector, contact: Contact) -> FootConnector {
  match contact {
    :planted => foot
    :sliding => FootConnector { prop: foot.prop, grip: Connector { ..foot.grip, restraints: [] } }
    :lifted => FootConnector { prop: none, grip: Connector { ..foot.grip, restraints: [] } }
  }
}

spec fn is_left_of(left: FootConnector, whole: FootConnector, contact: Contact) -> Bool {
  identical(left.grip, Connector { ..whole.grip, restraints: left.grip.restraints })
    and match contact {
      :planted => identical(left, whole)
      :sliding => identical(left.prop, whole.prop) and left.grip.restraints.size == 0
      :lifted => left.prop is none and left.grip.restraints.size == 0
    }
}

// Returns the feet that have lifted or are sliding.
pub fn let_go(contacts: [Contact]) -> List<Size> {
  claim every foot in result { foot < contacts.size }
  claim every foot, contact in contacts { result.has(foot) == (contact is not :planted) }

  var feet = List<Size>()
  for foot, contact in contacts {
    if contact is not :planted { feet.push(foot) }
  }

  feet
}

fn unanchored_feet(frame: Frame) -> List<Size> {
  claim every foot in result { can_let_go(frame, foot) }

  var feet = List<Size>()
  for index, foot in frame.feet {
    if not foot.is_anchored { feet.push(index) }
  }

  feet
}
