// Which pole and which combination are named.

import math { pi }
import /bamboo { solve }
import /src/frame { Frame, LoadCase, Term }
import /src/samples { at, cantilever, ei, fixed, is_close, multiples_of, pole_between, portal, tie }
import /src/samples { v }

// Two posts that stand apart, of 2 m and 4 m.
fn two_posts() -> Frame {
  var frame = cantilever(v(0, 0, 2))
  frame.poles.push(pole_between(v(1, 0, 0), v(1, 0, 4)))
  frame.feet.push(fixed(at(1, 0)))
  frame
}

test "a light wind that lifts governs, if it turns a slender pole's tension into compression" {
  // The long pole hangs from its fixing, and the short one stands on its own.
  var frame = two_posts()
  frame.feet[1] = fixed(at(1, 4))
  factors = each([1.0, 2.0, -0.75], [-0.75, 1.0, 2.0], [2.0, -0.75, 1.0])
  loading =
    multiples_of([:point(at(0, 2), v(0, 0, -100)), :point(at(1, 0), v(0, 0, -100))], factors)
  report = solve(frame, loading)

  [hanger, post] = report.ranking else panic("there are two poles")
  expect report.weakest_pole == hanger
  expect hanger.pole == 1 and factors[hanger.combination] == -0.75
  expect is_close(hanger.margin, pi * pi * ei / 64.0 / 75.0)
  expect post.pole == 0 and factors[post.combination] == 2.0
  expect is_close(post.margin, pi * pi * ei / 16.0 / 200.0)
}

test "of combinations that tie, the first is named" {
  report = solve(two_posts(), multiples_of([:point(at(1, 4), v(0, 0, -100))], [0.5, 1.0, 1.0]))
  expect report.weakest_pole?.combination == 1
}

test "no pole is named if none is in compression" {
  report = solve(two_posts(), multiples_of([:point(at(1, 4), v(0, 0, -100))], [0.0]))
  expect report.weakest_pole is none and report.worst is none
  expect report.ranking.map(entry => entry.pole) == [0, 1]
}

test "the worst combination is the frame's, if it sways before any pole buckles" {
  // The first combination puts more on one post, and the second more on the two together.
  var loading = multiples_of([:point(at(0, 3), v(0, 0, -100))], [1.5, 1.0])
  loading.cases.push(LoadCase { loads: [:point(at(1, 3), v(0, 0, -100))] })
  loading.combinations[1].terms.push(Term { case: 1, factor: 1.0 })
  report = solve(portal(50.0), loading)
  expect report.weakest_pole?.combination == 0

  worst = report.worst else panic("it buckles")
  expect worst.combination == 1 and worst.buckles == :whole_frame
  expect is_close(worst.margin, 50.0 / 3.0 / 100.0, 0.01)
}

test "the worst combination is a pole's, if its margin is lower than the frame's" {
  // The check of a single pole takes no credit for the fixed foot.
  frame = Frame { ..two_posts(), ties: [tie(at(1, 4), v(1, 0, 0)), tie(at(1, 4), v(0, 1, 0))] }
  report = solve(frame, multiples_of([:point(at(1, 4), v(0, 0, -100))], [-3.0, 1.0]))
  worst = report.worst else panic("it buckles")
  expect worst.combination == 1 and worst.buckles == :pole(1)
  expect is_close(report.outcomes[1].frame_buckling.margin / worst.margin, 2.0457, 1e-3)
}
