// The owner's cases on one post, whose figures are good to 1%.

import /bamboo { solve }
import /src/flaws { Flaw }
import /src/frame { Combination, FootLimits, Frame, Lashing, Loading, Term, Vector }
import /src/readings { is_usage, usages_in }
import /src/samples { any_foot, at, cantilever, is_close, only, pole_between, standard, v }

const post = standard(cantilever(v(0, 0, 3)))

fn is_close_to(actual: Vector, expected: Vector) -> Bool {
  error = (actual - expected).map(x => x.abs())
  allowed = expected.map(x => 0.01 * x.abs() + 1e-6)
  error.x <= allowed.x and error.y <= allowed.y and error.z <= allowed.z
}

test "a load case that a combination names twice counts by the sum of its factors" {
  var frame = post
  frame.feet[0].limits = FootLimits { ..any_foot, moment: 500.0 }
  var loading = only([
    :point(at(0, 3), v(25, 0, -500)),
    :line(0, 1.0, 3.0, v(10, 0, -100)),
    :settlement(0, 0.02),
  ])

  factors: List<F64> = each([2.5, -0.5], [2.0])
  loading.combinations[0].terms = factors.map(factor => Term { case: 0, factor })
  loading.combinations[0].movement_limit = 0.1
  report = solve(frame, loading)

  outcome = report.outcomes[0]
  top = outcome.response.poles[0].stations.last() else panic("a pole has ends")
  expect is_close_to(outcome.response.feet[0].force, v(-90, 0, 1400))
  expect is_close_to(outcome.response.feet[0].moment, v(0, -230, 0))
  expect is_close_to(top.deflection, v(0.0542, 0, -0.0402))
  expect is_close(outcome.pole_buckling[0].margin, 2.32, 0.01)
  expect is_close(outcome.frame_buckling.margin, 2.76, 0.01)

  usages = usages_in(frame, loading)
  expect is_usage(usages.poles[0], 0.412, :axial_and_bending(0.0), 0.01)
  expect is_usage(usages.feet[0], 0.665, :moment, 0.01)
  expect usages.movement is some(movement) and is_close(movement.ratio, 0.936, 0.01)
  expect report.strength?.verdict == :holds
}

test "a post whose own weight is reversed pulls on its anchor, and lifts off without one" {
  var frame = post
  frame.poles[0].material.density = 750.0
  loading = Loading { cases: [], combinations: [Combination { own_weight: -1.0, terms: [] }] }
  report = solve(frame, loading)
  expect is_close_to(report.outcomes[0].response.feet[0].force, v(0, 0, -39.9))
  expect report.weakest_pole is none and report.worst is none

  frame.feet[0].is_anchored = false
  expect solve(frame, loading) fails :lifts_off(0, told) and told.contacts == [:lifted]
}

test "a margin of a billion or more is infinite" {
  under = solve(post, only([:point(at(0, 3), v(0, 0, -1e-5))])).outcomes[0]
  expect is_close(under.pole_buckling[0].margin, 3.25e8, 0.01)
  expect is_close(under.frame_buckling.margin, 3.25e8, 0.01)

  report = solve(post, only([:point(at(0, 3), v(0, 0, -1e-6))]))
  over = report.outcomes[0]
  expect over.pole_buckling[0].margin == F64.infinity()
  expect over.frame_buckling.margin == F64.infinity() and over.frame_buckling.mode is none
  expect report.weakest_pole is none and report.worst is none
}

test "poles whose ends meet aren't joined without a lashing" {
  var frame = post
  frame.poles.push(pole_between(v(0, 0, 3), v(1, 0, 3)))
  expect solve(standard(frame), only([])) fails problem
    and "{problem}" == "the frame can swing freely: poles [1] move, and lashings [] turn"
}

// The post stands at this site, with an arm of 1 m that's lashed to its top across a gap.
fn post_with_arm(site: Vector, gap: F64) -> Frame {
  standard(Frame {
    ..post,
    poles: [
      pole_between(site, site + v(0, 0, 3)),
      pole_between(site + v(0, gap, 3), site + v(1, gap, 3)),
    ],
    lashings: [
      Lashing { first: at(0, 3), second: at(1, 0), slip: 1e10, scissor: 1e10, roll: 1e10 },
    ],
  })
}

test "a lashing acts halfway across its gap, wherever it is on the map" {
  site = each(v(0, 0, 0), v(500_000, 5_400_000, 0))
  loading = only([:point(at(1, 1), v(0, 0, -100))])
  response = solve(post_with_arm(site, 0.31), loading).outcomes[0].response
  expect (response.lashings[0].point - site - v(0, 0.155, 3)).length() < 1e-3
  expect is_close_to(response.lashings[0].force, v(0, 0, -100))
  expect is_close_to(response.lashings[0].moment, v(-15.5, 100, 0))
  expect is_close_to(response.feet[0].moment, v(31, -100, 0))

  expect solve(post_with_arm(site, 0.33), loading) fails :invalid(Flaw {
    part: :lashing(0),
    mistake: :poles_not_meeting,
  })
}
