// Single poles whose margins can be checked by hand.

import math { pi }
import /bamboo { solve }
import /src/frame { Frame, Load, LoadCase, Section }
import /src/pole_buckling { PoleBuckling }
import /src/samples { at, cantilever, down, ei, is_close, only, portal, tie, v }

fn first_pole(frame: Frame, loads: [Load]) -> PoleBuckling {
  solve(frame, only(loads)).outcomes[0].pole_buckling[0]
}

test "a post between its foot and a lashing has Euler's load" {
  post = first_pole(portal(100.0), [down(0, 3, 1000)])
  expect is_close(post.capacity, pi * pi * ei / 9.0) and is_close(post.compression, 1000.0, 1e-4)
  expect is_close(post.margin, pi * pi * ei / 9.0 / 1000.0, 1e-4)
}

test "a post with a free top has a quarter of Euler's load" {
  expect is_close(first_pole(cantilever(v(0, 0, 3)), [down(0, 3, 1)]).margin, pi * pi * ei / 36.0)
}

test "a pole that's pulled, or only bent, can't buckle" {
  expect first_pole(cantilever(v(0, 0, 3)), [down(0, 3, -1000)]).margin == F64.infinity()
  expect first_pole(cantilever(v(1, 2, 2)), [:point(at(0, 3), v(200, -100, 0))]).margin
    == F64.infinity()
}

test "it takes ties in two directions to end a span" {
  var frame = cantilever(v(0, 0, 3))
  frame.ties = [tie(at(0, 3), v(0, 1, 0)), tie(at(0, 3), v(0, -2, 0))]
  expect is_close(first_pole(frame, [down(0, 3, 1)]).capacity, pi * pi * ei / 36.0)

  frame.ties[1].toward = v(1, 1, 0)
  expect is_close(first_pole(frame, [down(0, 3, 1)]).capacity, pi * pi * ei / 9.0)
}

test "ties that are in line but for rounding are one direction, and a slight angle makes two" {
  (angle, length) = each((1e-4, 6.0), (1e-2, 3.0))
  var frame = cantilever(v(0, 0, 3))
  frame.ties = [tie(at(0, 3), v(0, 1, 0)), tie(at(0, 3), v(angle, 1, 0))]
  expect is_close(first_pole(frame, [down(0, 3, 1)]).capacity, pi * pi * ei / (length * length))
}

test "the weakest span is the one whose load is nearest to its own capacity" {
  var frame = cantilever(v(0, 0, 5))
  for along in [2.0, 5.0] {
    frame.ties.extend([tie(at(0, along), v(1, 0, 0)), tie(at(0, along), v(0, 1, 0))])
  }

  upper = first_pole(frame, [down(0, 5, 100), down(0, 2, 100)])
  expect (upper.from, upper.to) == (2.0, 5.0) and is_close(upper.margin, pi * pi * ei / 900.0)

  lower = first_pole(frame, [down(0, 5, 100), down(0, 2, 200)])
  expect (lower.from, lower.to) == (0.0, 2.0) and is_close(lower.margin, pi * pi * ei / 1200.0)
}

test "a span is judged by its thin end and its greatest compression" {
  var frame = cantilever(v(0, 0, 3))
  frame.poles[0].tip_section = Section { diameter: 0.04, wall: 0.004 }
  post = first_pole(frame, [:line(0, 0.0, 3.0, v(0, 0, -10))])
  expect is_close(post.capacity, pi * pi * ei / 16.0 / 36.0) and is_close(post.compression, 30.0)
}

test "a load beside two ties doesn't part them, even if no combination uses it" {
  var frame = cantilever(v(0, 0, 4))
  frame.ties = [tie(at(0, 2), v(1, 0, 0)), tie(at(0, 2.03), v(0, 1, 0))]
  var loading = only([down(0, 2, 1000)])
  loading.cases.push(LoadCase { loads: [down(0, 2.05, 1)] })
  post = solve(frame, loading).outcomes[0].pole_buckling[0]
  expect is_close(post.capacity, pi * pi * ei / 4.0)
}
