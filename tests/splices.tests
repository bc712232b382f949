// Poles that are lashed end to end, and aren't quite in line.

import /bamboo { solve }
import /src/frame { Frame, Lashing }
import /src/samples { at, cantilever, only, pinned, pole_between, v }

// A fixed post, and a pole that leans from its top by this angle, with its far end on a pin.
fn splice(angle: F64, scissor: F64, roll: F64) -> Frame {
  var frame = cantilever(v(0, 0, 2))
  frame.poles.push(pole_between(v(0, 0, 2), v(0, 0, 2) + v(angle.sin(), 0, angle.cos()) * 2.0))
  frame.lashings = [Lashing { first: at(0, 2), second: at(1, 0), slip: 2e5, scissor, roll }]
  frame.feet.push(pinned(at(1, 2)))
  frame
}

fn swapped(frame: Frame) -> Frame {
  lashings = frame.lashings.map(each => Lashing { ..each, first: each.second, second: each.first })
  Frame { ..frame, lashings }
}

const loading = only([:point(at(1, 1), v(30, 10, -100))])

test "a lapped pole that can spin is loose, whether it's the lashing's first or its second" {
  frame = splice(3.0.to_radians(), 1000.0, 0.0)
  expect solve(each(frame, swapped(frame)), loading) fails :loose(_)
}
