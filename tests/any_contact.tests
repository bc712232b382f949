// What's said of a frame's feet, tried on drawn frames against the plain calculation.

import random
import /bamboo { solve }
import /src/contact { Contact }
import /src/frame { Frame, Load, Loading }
import /src/mesh { Mesh }
import /src/samples { at, lying_pole, v, with_own_weight }
import ./helpers/comparisons { is_at_rest }
import ./helpers/drawn { add_settlements, any_loading }
import ./helpers/lattice { lattice_frame }
import ./helpers/plain_frame { PlainFrame }
import ./helpers/plain_swing { plain_swing }

// What the caller is told of the first combination's feet, in a report or as the frame lifts off.
fn told_contacts(frame: Frame, loading: Loading) -> List<Contact>? {
  solve(frame, loading).outcomes[0].contacts catch problem {
    if problem is :lifts_off(_, told) { return told.contacts }
    return none
  }
}

fn all_planted(contacts: [Contact]) -> List<Contact> {
  contacts.map(contact => if contact is :lifted { Contact.lifted } else { Contact.planted })
}

// The frame mustn't be loose on these feet.
fn rests_on(frame: Frame, loading: Loading, contacts: [Contact]) -> Bool {
  plain =
    PlainFrame(frame, Mesh(frame, loading).stations, contacts, loading, loading.combinations[0])
  is_at_rest(frame, plain, contacts, 0.0)
}

// A weight somewhere on a lying pole, and half of the time, ground that sinks under some feet.
fn pressed_down(edit rng: random.Rng, frame: Frame) -> Loading {
  spot = at(0, rng.float() * frame.poles[0].length())
  var loads: List<Load> = [:point(spot, v(0, 0, -6000.0 * rng.float()))]
  if rng.chance(0.5) {
    depth = 10.0.pow(-1.5 - 3.5 * rng.float())
    for foot in 0..frame.feet.size {
      if rng.chance(0.5) { loads.push(:settlement(foot, depth * rng.float())) }
    }
  }

  with_own_weight(loads)
}

test "no foot of a lying pole slides, if it would rest with the same feet planted" (seed: u32) {
  var rng = random.new(seed)
  frame = lying_pole(3.0 + 5.0 * rng.float(), rng.between(4, 30))
  loading = pressed_down(edit rng, frame)
  contacts = told_contacts(frame, loading) else return
  expect not (contacts.has(:sliding) and rests_on(frame, loading, all_planted(contacts)))
}

test "no foot of a lattice frame slides, if it would rest with the same feet planted" (seed: u32) {
  var rng = random.new(seed)
  for _ in 0..10 {
    frame = lattice_frame(edit rng)
    var loading = any_loading(edit rng, frame)
    if rng.chance(0.5) { add_settlements(edit rng, frame, edit loading) }
    loading.combinations.truncate(1)
    if told_contacts(frame, loading) is some(contacts) and contacts.has(:sliding) {
      planted = all_planted(contacts)
      expect plain_swing(frame, planted) != ([], []) or not rests_on(frame, loading, planted)
    }
  }
}

test "a pole that's pressed down on many feet comes to rest, wherever its load is" (seed: u32) {
  set_time_limit(120s)
  var rng = random.new(seed)
  frame = lying_pole(4, rng.between(55, 80))
  loading = pressed_down(edit rng, frame)
  expect rests_on(frame, loading, solve(frame, loading).outcomes[0].contacts)
}
