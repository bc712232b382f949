// Poles that are lashed end to end, and aren't quite in line.

import math { pi }
import random
import /bamboo { solve }
import /src/frame { Frame, Lashing }
import /src/samples { at, cantilever, is_close, only, pinned, pole_between, v }

// A fixed post, and a pole that leans from its top by this angle, with its far end on a pin.
fn splice(angle: F64, scissor: F64, roll: F64) -> Frame {
  var frame = cantilever(v(0, 0, 2))
  frame.poles.push(pole_between(v(0, 0, 2), v(0, 0, 2) + v(angle.sin(), 0, angle.cos()) * 2.0))
  frame.lashings = [Lashing { first: at(0, 2), second: at(1, 0), slip: 2e5, scissor, roll }]
  frame.feet.push(pinned(at(1, 2)))
  frame
}

fn swapped(frame: Frame) -> Frame {
  lashings = frame.lashings.map(each => Lashing { ..each, first: each.second, second: each.first })
  Frame { ..frame, lashings }
}

const loading = only([:point(at(1, 1), v(30, 10, -100))])

test "a lapped pole that can spin is loose, whether it's the lashing's first or its second" {
  frame = splice(3.0.to_radians(), 1000.0, 0.0)
  expect solve(each(frame, swapped(frame)), loading) fails :loose(_)
}

// From a billionth of a radian to a whole one, with the pole running on or doubling back.
fn any_angle(edit rng: random.Rng) -> F64 {
  10.0.pow(-9.0 * rng.float().powi(3)) + if rng.chance(0.5) { pi } else { 0.0 }
}

fn any_stiffness(edit rng: random.Rng) -> F64 { 10.0.pow(5.0 * rng.float()) }

test "at any angle, a lashing with no roll stiffness lets either pole spin" (seed: u32) {
  var rng = random.new(seed)
  frame = splice(any_angle(edit rng), any_stiffness(edit rng), 0.0)
  expect solve(each(frame, swapped(frame)), loading) fails :loose(_)
}

test "it makes no difference which of a lashing's poles is its first" (seed: u32) {
  var rng = random.new(seed)
  frame = splice(any_angle(edit rng), any_stiffness(edit rng), any_stiffness(edit rng))
  (one, other) = (solve(frame, loading).outcomes[0], solve(swapped(frame), loading).outcomes[0])
  expect is_close(one.frame_buckling.margin, other.frame_buckling.margin, 2e-4)
  for pole, response in one.response.poles {
    for i, station in response.stations {
      expect (station.rotation - other.response.poles[pole].stations[i].rotation).length() < 1e-8
    }
  }
}
