// Compares where a frame is said to be loose with an exact calculation.

import random
import /bamboo { solve }
import /src/contact { Contact }
import /src/frame { Frame, Loading }
import /src/looseness { Looseness }
import ./helpers/drawn { any_loading }
import ./helpers/lattice { lattice_frame }
import ./helpers/plain_swing { equations_of, error_in, plain_swing, units_per_meter }

type Ending =
  | partly_loose
  | all_loose
  | all_but_loose
  | lifts_off
  | slides_off
  | stands
  | stands_on_fewer_feet

fn expect_swing(frame: Frame, contacts: [Contact], told: Looseness) {
  (poles, hinges) = plain_swing(frame, contacts)
  named = told.poles.map(each => each.pole)
  expect not named.is_empty()
  expect poles.all(pole => named.has(pole)) and hinges.all(hinge => told.hinges.has(hinge))

  // More may be named only for a swing that's resisted, but by no more than some millionths.
  strain = strain_of(frame, contacts, told)
  expect strain < 1e-5
  if strain < 1e-9 { expect (named, told.hinges) == (poles, hinges) }
}

// The most that the moves which are shown would strain any spring, for their own size.
fn strain_of(frame: Frame, contacts: [Contact], told: Looseness) -> F64 {
  var motion = List.filled(6 * frame.poles.size, 0.0), size = 0.0
  for move in told.poles {
    pole = frame.poles[move.pole]
    turn =
      pole.axis().cross(move.tip_move - move.butt_move) / pole.length() + pole.axis() * move.spin
    size = max(size, max(move.butt_move.length(), turn.length() * pole.length()))
    shift = (move.butt_move - turn.cross(pole.butt)) * units_per_meter
    for i, x in [shift.x, shift.y, shift.z, turn.x, turn.y, turn.z] {
      motion[6 * move.pole + i] = x
    }
  }

  strains = equations_of(frame, contacts).map(equation => error_in(equation, motion))
  (strains.max() else 0.0) / size
}

// About one frame in 20,000 is held only by the 10 cm between two poles, through so many levers
// that it would move by kilometers even on anchors. Floats can't solve those, and they're refused.
fn is_all_but_loose(frame: Frame, loading: Loading) -> Bool {
  var anchored = copy frame
  for edit foot in anchored.feet { foot.is_anchored = true }
  report = solve(anchored, loading) catch problem { return problem is :ill_conditioned }
  report.outcomes
    .flat_map(outcome => outcome.response.poles)
    .any(pole => pole.stations.any(each => each.deflection.length() > 1000.0))
}

fn compare(seed: u32) -> Ending {
  var rng = random.new(seed)
  frame = lattice_frame(edit rng)
  planted = List.filled(frame.feet.size, Contact.planted)
  loading = any_loading(edit rng, frame)
  report = solve(frame, loading) catch problem {
    match problem {
      :loose(told) => {
        expect_swing(frame, planted, told)
        return if told.poles.size < frame.poles.size { :partly_loose } else { :all_loose }
      }
      :lifts_off(_, told) => {
        expect plain_swing(frame, planted) == ([], [])
        expect_swing(frame, told.contacts, told.looseness)
        return if told.contacts.has(:sliding) { :slides_off } else { :lifts_off }
      }
      :ill_conditioned => {
        expect plain_swing(frame, planted) == ([], []) and is_all_but_loose(frame, loading)
        return :all_but_loose
      }
      else => panic("seed {seed}: {problem}")
    }
  }

  for outcome in report.outcomes { expect plain_swing(frame, outcome.contacts) == ([], []) }

  if report.outcomes.all(outcome => outcome.contacts == planted) {
    :stands
  } else {
    :stands_on_fewer_feet
  }
}

test "just the poles that can move are named, whichever feet have let go" (seed: u32) {
  _ = compare(seed)
}

test "just the poles that can move are named, in 200 frames that end in every usual way" {
  endings = List.filled_by(200, seed => compare(u32(seed)))
  expect Ending.all.filter(ending => not endings.has(ending)) == [:all_but_loose]
}

test "a frame that's all but loose is refused" { expect compare(7099) == :all_but_loose }

test "a frame that's all but loose and also lifts off is told where" {
  expect compare(53273) == :lifts_off
}

test "frames whose feet once went round in circles now swing clear, or land on another foot" {
  expect compare(each(832, 36811, 57295)) == :lifts_off
  expect compare(each(40221, 55964)) == :slides_off
  expect compare(each(5816, 38681)) == :stands_on_fewer_feet
}

test "a pole is named even if the search's first random motion all but misses its swing" {
  expect compare(7405) == :partly_loose
}

test "a frame that's within millionths of swinging is loose" {
  expect compare(11551) == :slides_off and compare(47249) == :partly_loose
}
