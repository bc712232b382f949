// A level pole that lies on many feet, few of which it needs. The figures are the owner's.

import math
import /bamboo { solve }
import /src/frame { Load }
import /src/outcome { Outcome }
import /src/samples { at, is_close, lying_pole, only, v, with_own_weight }

// These feet are planted, and push so hard to 1% or 1 N. The rest are lifted.
fn expect_on(outcome: Outcome, pushes: [(Size, F64)]) {
  for foot, contact in outcome.contacts {
    expect contact == if pushes.any(each => each.0 == foot) { :planted } else { :lifted }
  }

  for (foot, push) in pushes {
    expect outcome.response.feet[foot].force.z.is_near(push, max(0.01 * push, 1.0))
  }
}

test "a foot that bears little stays planted, when nothing pushes it sideways" {
  loading = with_own_weight([:point(at(0, 0.5), v(0, 0, -5000))])
  expect_on(solve(lying_pole(4, 13), loading).outcomes[0], [(1, 2373.0), (2, 2671.0), (12, 8.6)])
}

test "a pole rests on its middle feet, however far the ground has sunk from each end" {
  sinks = [0.005, 0.01, 0.015, 0.02, 0.025, 0.03, 0.04, 0.05]
  loading = with_own_weight([:settlement(0, each(sinks)), :settlement(3, each(sinks))])
  expect_on(solve(lying_pole(4.5, 4), loading).outcomes[0], [(1, 29.9), (2, 29.9)])
}

test "a weightless pole goes down with all of its feet, if one's distance comes in two parts" {
  ends: List<Load> = [:settlement(0, 0.01), :settlement(2, 0.01)]
  in_parts = only(ends + [:settlement(1, 0.001), :settlement(1, 0.009)])
  expect_on(solve(lying_pole(4, 3), in_parts).outcomes[0], [(0, 0.0), (1, 0.0), (2, 0.0)])

  // A thousandth of a millimeter is a real difference.
  further = only(ends + [:settlement(1, 0.010001)])
  expect_on(solve(lying_pole(4, 3), further).outcomes[0], [(0, 0.0), (2, 0.0)])
}

test "a pole on 61 feet gets a report, whichever end its load is nearer" {
  (along, foot, pushes) = each(
    (2.5, 37, [2513.0, 2513.0]),
    (1.5, 22, [2513.0, 2513.0]),
    (3.5, 52, [2577.0, 2443.0]),
    (0.5, 7, [2443.0, 2577.0]),
  )

  loading = with_own_weight([:point(at(0, along), v(0, 0, -5000))])
  feet = solve(lying_pole(4, 61), loading).outcomes[0].response.feet
  expect is_close(math.sum_of(feet, each => each.force.z), 5053.0, 0.01)
  for i, push in pushes { expect is_close(feet[foot + i].force.z, push, 0.05) }
}
