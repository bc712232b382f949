// Frames whose buckling loads are in the textbooks.

import math { pi }
import /bamboo { solve }
import /src/frame { Combination, Foot, Frame, Load, Loading }
import /src/frame_buckling { FrameBuckling }
import /src/samples { at, cantilever, down, ei, fixed, is_close, joint, only, pole_between, portal }
import /src/samples { tie, v, weight_per_meter }

fn buckling(frame: Frame, loads: [Load]) -> FrameBuckling {
  solve(frame, only(loads)).outcomes[0].frame_buckling
}

// A post of 4 m between pins. Its foot has just enough stiffness to keep it from spinning.
fn pinned_post() -> Frame {
  var frame = cantilever(v(0, 0, 4))
  frame.feet[0].rocking = 1e-3
  frame.ties = [tie(at(0, 4), v(1, 0, 0)), tie(at(0, 4), v(0, 1, 0))]
  frame
}

test "a post between pins buckles at Euler's load, in half a sine wave" {
  found = buckling(pinned_post(), [down(0, 4, 1000)])
  expect is_close(found.margin, pi * pi * ei / 16.0 / 1000.0, 2e-4)

  mode = found.mode else panic("it buckles")
  expect mode.peak == at(0, 2)
  for i, move in mode.moves[0] {
    expect move.length().is_near((pi * F64(i) / 8.0).sin(), 1e-4)
  }
}

test "a flagpole buckles at a quarter of Euler's load, whichever way it points" {
  direction = each(v(0, 0, 1), v(1, 0, 0), v(2, -1, 2) / 3.0)
  force = each(1e-3, 1000.0, 1e9)
  found = buckling(cantilever(direction * 4.0), [:point(at(0, 4), direction * -force)])
  expect is_close(found.margin, pi * pi * ei / 64.0 / force, 2e-4)
}

test "a flagpole buckles under its own weight at Greenhill's 7.837 EI/L³" {
  loading = Loading { cases: [], combinations: [Combination { own_weight: 1.0, terms: [] }] }
  found = solve(cantilever(v(0, 0, 10)), loading).outcomes[0].frame_buckling
  expect is_close(found.margin, 7.8373 * ei / 1000.0 / weight_per_meter, 2e-4)
}

test "soft ties at its top let a post fall over straight, at kL" {
  var frame = pinned_post()
  for edit each in frame.ties { each.stiffness = 500.0 }
  expect is_close(buckling(frame, [down(0, 4, 1000)]).margin, 500.0 * 4.0 / 1000.0, 2e-4)
}

test "ties at mid-height quadruple a post's buckling load, but only if they hold it both ways" {
  var frame = pinned_post()
  frame.ties.push(tie(at(0, 2), v(1, 0, 0)))
  expect is_close(buckling(frame, [down(0, 4, 1)]).margin, pi * pi * ei / 16.0, 2e-4)

  frame.ties.push(tie(at(0, 2), v(0, 1, 0)))
  expect is_close(buckling(frame, [down(0, 4, 1)]).margin, pi * pi * ei / 4.0, 1e-3)
}

test "a portal sways where kL tan kL is its corner's stiffness over EI/L" {
  scissor = each(50.0, 2000.0, 1e9)
  margin = buckling(portal(scissor), [down(0, 3, 1), down(1, 3, 1)]).margin
  corner = 1.0 / (1.0 / scissor + 4.0 / (6.0 * ei))
  kl = (margin / ei).sqrt() * 3.0
  expect is_close(kl * kl.tan(), corner * 3.0 / ei, 2e-3)
}

test "a frame that's only pulled, only bent or not loaded has no limit" {
  load = each(v(100, 200, 200), v(200, -100, 0), v(0, 0, 0))
  found = buckling(cantilever(v(1, 2, 2)), [:point(at(0, 3), load)])
  expect found.margin == F64.infinity() and found.mode is none
}

test "one lightly pressed pole is found among many that the wind pulls hard" {
  var frame = cantilever(v(0, 0, 2)), loads: List<Load> = [down(0, 2, 0.01)]
  for i in 1..25 {
    frame.poles.push(pole_between(v(F64(i), 0, 0), v(F64(i), 0, 4.0 + F64(i) / 7.0)))
    frame.feet.push(fixed(at(i, 0)))
    loads.push(down(i, 4, -500.0 * F64(i)))
  }

  found = buckling(frame, loads)
  expect is_close(found.margin, pi * pi * ei / 16.0 / 0.01, 2e-4)
  expect found.mode?.peak == at(0, 2)
}

test "a post that's spliced across a gap topples at k/Ph, for the whole of its height" {
  frame = Frame {
    poles: [pole_between(v(0, 0, 0), v(0, 0, 1)), pole_between(v(0, 0, 1.25), v(0, 0, 2))],
    lashings: [joint(at(0, 1), at(1, 0), 1e9)],
    feet: [Foot { ..fixed(at(0, 0)), rocking: 10.0 }],
    ties: [],
  }

  expect is_close(buckling(frame, [down(1, 0.75, 1)]).margin, 10.0 / 2.0, 1e-3)
}

test "a pole that's lashed on top of another rolls it over at k/Ph" {
  frame = Frame {
    poles: [pole_between(v(-1, 0, 0), v(1, 0, 0)), pole_between(v(0, -1, 0.08), v(0, 1, 0.08))],
    lashings: [joint(at(0, 1), at(1, 1), 1e9)],
    feet: [0.0, 2.0].map(along => Foot { ..fixed(at(0, along)), rocking: 1.0 }),
    ties: [],
  }

  expect is_close(buckling(frame, [down(1, 1, 100)]).margin, 2.0 / 100.0 / 0.08, 1e-3)
}

test "a load that shares a station topples a post from its own height" {
  var frame = cantilever(v(0, 0, 1))
  frame.feet[0].rocking = 10.0
  frame.ties = [tie(at(0, 0.5), v(0, 1, 0))]
  height = each(0.47, 0.53)
  expect is_close(buckling(frame, [down(0, height, 1)]).margin, 10.0 / height, 1e-3)
}

test "a load on a short bearing buckles a flagpole as one at the bearing's middle does" {
  found = buckling(cantilever(v(0, 0, 3)), [:line(0, 2.97, 3.0, v(0, 0, -1000))])
  expect is_close(found.margin, pi * pi * ei / (2.0 * 2.985).powi(2) / 30.0, 1e-3)
}
