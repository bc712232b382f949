// Whether a frame on unanchored feet tips over follows from statics, however long its poles are and
// however stiff its lashings. So none of these may be refused as too extreme.

import random
import /bamboo { solve }
import /src/frame { Foot, Frame, Lashing, Load }
import /src/samples { at, is_close, only, pole_between, tie, v }

// A pole of 2 to 60 m lies on feet at these shares of its length, and a stub is lashed to its tip.
fn seesaw(edit rng: random.Rng, shares: [F64]) -> Frame {
  length = 2.0 * 30.0.pow(rng.float())
  slip = 10.0.pow(13.0 - 8.0 * rng.float().powi(3))
  Frame {
    poles: [
      pole_between(v(0, 0, 0), v(length, 0, 0)),
      pole_between(v(length, 0, 0), v(length, 0, 1)),
    ],
    lashings: [
      Lashing { first: at(0, length), second: at(1, 0), slip, scissor: 500.0, roll: 500.0 },
    ],
    feet: shares.map(share => Foot { at: at(0, share * length), stiffness: 1e7 }),
    ties: [at(0, 0), at(1, 0), at(1, 1)].map(spot => tie(spot, v(0, 1, 0))),
  }
}

// A weight in the middle, and a wind that lifts the butt's half more than the tip's.
fn gusts(frame: Frame, on_butt: F64, on_tip: F64) -> List<Load> {
  length = frame.poles[0].length()
  [(0.25, on_butt), (0.5, -30.0), (0.75, on_tip)].map(((share, force)) => {
    Load.point(at(0, share * length), v(0, 0, force))
  })
}

test "a seesaw of any length and stiffness tips over if no foot can catch it" (seed: u32) {
  var rng = random.new(seed)
  frame = seesaw(edit rng, [0.0, 0.5])
  _ = solve(frame, only(gusts(frame, 10.0, 9.0 * rng.float()))) catch problem {
    :lifts_off(0, told) = problem else panic("{problem}")
    expect told.contacts == [:lifted, :planted] and told.looseness.poles.size == 2
    return
  }

  panic("it had margins")
}

test "a seesaw comes to rest if a foot can catch it, even if both ends are pulled at first" (
  seed: u32,
) {
  var rng = random.new(seed)
  frame = seesaw(edit rng, [0.0, 0.5, 1.0])
  on_tip = 9.0 * rng.float()
  outcome = solve(frame, only(gusts(frame, 10.0, on_tip))).outcomes[0]
  expect outcome.contacts == [:lifted, :planted, :planted]
  expect is_close(outcome.response.feet[2].force.z, (10.0 - on_tip) / 2.0, 1e-4)
}

fn expect_rest_across_gaps(seed: u32) {
  var rng = random.new(seed)
  frame = seesaw(edit rng, [0.0, 0.5, 1.0])
  on_tip = 10.0 - 10.0.pow(1.0 - 3.0 * rng.float())
  gaps = [0, 2].map(foot => Load.settlement(foot, 0.1 * rng.float()))
  outcome = solve(frame, only(gusts(frame, 10.0, on_tip) + gaps)).outcomes[0]
  expect outcome.contacts == [:lifted, :planted, :planted]
  expect is_close(outcome.response.feet[2].force.z, (10.0 - on_tip) / 2.0, 1e-4)
}

test "a seesaw comes to rest if the ground has sunk away from both ends" (seed: u32) {
  expect_rest_across_gaps(seed)
}

test "a seesaw that's tipped so lightly that tethers could hold it up comes to rest across a gap" {
  expect_rest_across_gaps(16)
}
