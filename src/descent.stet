// Chooses one foot at a time to lift or land, by Lawson and Hanson's rule. It eases the frame from
// one position to the next, and never through the ground. So each foot that lifts lowers the
// frame's energy, and only a change of grip can bring the search back to where it has been.

import ./contact { Contact }

// How far each foot is above its ground, in the position that the frame has reached.
pub type Descent { gaps: List<F64> }

// It begins with every foot down.
pub fn Descent.new(foot_count: Size) -> Descent { Descent { gaps: List.filled(foot_count, 0.0) } }

// Returns which of the wrong feet to change. `clearances` is where the frame would go on its
// present contacts.
pub fn Descent.step(edit self, wrong: [Size], contacts: [Contact], clearances: [F64]) -> Size {
  require not wrong.is_empty()

  claim wrong.has(result)

  // The frame goes only as far as the first foot that lands.
  sinking = wrong.filter(foot => contacts[foot] is :lifted)
  landing = sinking.min_by(foot => share_to_land(@gaps[foot], clearances[foot]))
  share = if landing is some(foot) { share_to_land(@gaps[foot], clearances[foot]) } else { 1.0 }
  for foot, contact in contacts {
    eased = @gaps[foot] + (clearances[foot] - @gaps[foot]) * share
    @gaps[foot] = if contact is :lifted { max(eased, 0.0) } else { 0.0 }
  }

  // If none lands, the one that the ground stretches most lets go.
  landing else wrong.max_by(foot => clearances[foot]) else panic("a foot is wrong")
}

// How much of the way to a clearance below the ground a foot goes before it lands.
fn share_to_land(gap: F64, clearance: F64) -> F64 { gap / (gap - clearance) }
