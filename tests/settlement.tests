// The owner's cases for ground that sinks, whose figures are good to 1%.

import /bamboo { solve }
import /src/flaws { Flaw, Mistake }
import /src/frame { Combination, Foot, FootLimits, Frame, Load, LoadCase, Loading, PoleLimits }
import /src/frame { Term, Tie }
import /src/readings { expect_pushes, height_at, is_usage, strength_of, usages_in }
import /src/samples { any_foot, at, beam, cantilever, deck, is_close, only, post_on_sill, standard }
import /src/samples { tie, v }

test "a foot that sinks hands load to its neighbors, in one settlement or in two" {
  expect_pushes(solve(beam(), only([deck])).outcomes[0], [375.0, 1250.0, 375.0])

  once = only([deck, :settlement(1, 0.01)])
  twice = only([deck, :settlement(1, 0.004), :settlement(1, 0.006)])
  outcome = solve(beam(), each(once, twice)).outcomes[0]
  expect_pushes(outcome, [419.5, 1161.0, 419.5], 1e-3)
  expect is_close(height_at(outcome, 2.0), -0.01, 1e-3)
}

test "a combination's factor multiplies a settlement" {
  loading = Loading {
    cases: [LoadCase { loads: [deck] }, LoadCase { loads: [:settlement(1, 0.01)] }],
    combinations: [2.0, -1.0, 0.0].map(factor => Combination {
      own_weight: 1.0,
      terms: [Term { case: 0, factor: 1.0 }, Term { case: 1, factor }],
    }),
  }

  outcomes = solve(beam(), loading).outcomes
  expect_pushes(outcomes[0], [464.0, 1072.0, 464.0])
  expect_pushes(outcomes[1], [330.5, 1339.0, 330.5])
  expect_pushes(outcomes[2], [375.0, 1250.0, 375.0])
}

test "a settlement alone bends an anchored beam" {
  var frame = beam(is_anchored: true)
  frame.poles[0].limits = PoleLimits {
    compression: 30e6,
    tension: 30e6,
    bending: 30e6,
    shear: 30e6,
  }

  loading = only([:settlement(1, 0.01)])
  expect_pushes(solve(frame, loading).outcomes[0], [44.5, -89.0, 44.5])

  usage = usages_in(frame, loading).poles[0] else panic("it has limits")
  expect is_close(usage.ratio, 0.100, 0.01)
  expect usage.check is :axial_and_bending(along) and (along - 2.0).abs() < 0.01
}

test "sinking counts as movement, even if it changes no force" {
  (distance, ratio, holds) = each((0.03, 1.35, false), (0.0, 0.146, true))
  var loading = only(List.filled_by(3, foot => Load.settlement(foot, distance)) + [deck])
  loading.combinations[0].movement_limit = 0.025
  expect_pushes(solve(beam(), loading).outcomes[0], [375.0, 1250.0, 375.0])

  expect usages_in(beam(), loading).movement is some(found) and is_close(found.ratio, ratio, 0.01)
  expect strength_of(beam(), loading).verdict == if holds { :holds } else { :fails }
}

test "a post that sinks hangs on its tie, which raises both margins" {
  (distance, push, margin) = each((0.0, 2951.0, 4.41), (0.01, 1967.0, 6.62))
  ties: List<Tie> = [Tie { ..tie(at(0, 3), v(0, 1, 0)), sideways: 1e5 }]
  foot = Foot { at: at(0, 0), stiffness: 1e10, rocking: 1.0 }
  frame = standard(Frame { ..cantilever(v(0, 0, 3)), feet: [foot], ties })
  loading = only([:point(at(0, 3), v(0, 0, -3000)), :settlement(0, distance)])
  outcome = solve(frame, loading).outcomes[0]
  expect_pushes(outcome, [push])
  expect is_close(outcome.response.ties[0].force.z, 3000.0 - push, 0.01)
  expect is_close(outcome.pole_buckling[0].margin, margin, 0.01)
  expect is_close(outcome.frame_buckling.margin, margin, 0.01)
}

test "a post leans toward a sunken foot, which then bears more in the deflected frame" {
  var frame = standard(post_on_sill([-0.4, 0.4]))
  for edit foot in frame.feet { foot.limits = FootLimits { ..any_foot, push: 1500.0 } }
  loading = only([:point(at(0, 3), v(0, 0, -1500)), :settlement(1, 0.008)])
  outcome = solve(frame, loading).outcomes[0]
  top = outcome.response.poles[0].stations.last() else panic("a pole has ends")
  expect is_close(top.deflection.x, 0.030, 0.01)
  expect_pushes(outcome, [750.0, 750.0])

  feet = usages_in(frame, loading).feet
  expect is_usage(feet[0], 0.433, :push, 0.01) and is_usage(feet[1], 0.567, :push, 0.01)
}

test "a bad settlement is invalid, and its case and load are named" {
  (load, mistake) = each(
    (Load.settlement(3, 0.01), Mistake.no_such_foot),
    (Load.settlement(1, F64.infinity()), Mistake.bad_distance),
    (Load.settlement(1, F64.nan()), Mistake.bad_distance),
  )

  expect solve(beam(), only([deck, load])) fails :invalid(flaw)
    and flaw == Flaw { part: :load(0, 1), mistake }
}
