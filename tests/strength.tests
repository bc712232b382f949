// The owner's cases, whose figures are good to 1%, and the edges of the verdict.

import /bamboo { solve }
import /src/flaws { Flaw }
import /src/frame { FootLimits, Frame, Lashing, LashingLimits, LoadCase, Loading, Section, Term }
import /src/frame { Tie, TieLimits }
import /src/readings { is_usage, strength_of, usages_in }
import /src/samples { any_foot, at, cantilever, endless, is_close, multiples_of, on_top, only }
import /src/samples { pole_between, post_on_sill, standard, tie, v }
import /src/strength { FramePart, Strength }

fn post() -> Frame { standard(cantilever(v(0, 0, 3))) }

fn order_of(strength: Strength) -> List<(FramePart, Size)> {
  strength.ranking.map(entry => (entry.part, entry.combination))
}

test "a post is judged with its sway, and fails if its foot can't bear that" {
  var frame = post()
  expect is_close(
    solve(frame, on_top(100, 1500)).outcomes[0].response.feet[0].moment.length(),
    300.0,
  )
  sound = strength_of(frame, on_top(100, 1500))
  expect is_usage(
    usages_in(frame, on_top(100, 1500)).poles[0],
    0.614,
    :axial_and_bending(0.0),
    0.01,
  )
  expect sound.verdict == :holds and sound.giving_way == [] and sound.without_limits == []

  frame.feet[0].limits = FootLimits { ..any_foot, moment: 400.0 }
  weak = strength_of(frame, on_top(100, 1500))
  expect order_of(weak) == [(:foot(0), 0), (:pole(0), 0)] and weak.verdict == :fails
  expect is_usage(weak.ranking[0].usage, 510.0 / 400.0, :moment, 0.01)
}

test "a limit on movement decides the verdict, and isn't ranked" {
  (limit, ratio, holds) = each((0.1, 1.40, false), (0.2, 0.699, true))
  var loading = on_top(100, 1500)
  loading.combinations[0].movement_limit = limit
  strength = strength_of(post(), loading)
  movement = usages_in(post(), loading).movement else panic("it's limited")
  expect is_close(movement.ratio, ratio, 0.01) and movement.at == at(0, 3)
  expect strength.verdict == if holds { :holds } else { :fails }
  expect order_of(strength) == [(:pole(0), 0), (:foot(0), 0)]
}

test "a combination that buckles the frame gives way, and the ranking leaves it out" {
  var loading = multiples_of([:point(at(0, 3), v(100, 0, -1500))], [1.0, 1.0])
  loading.cases.push(LoadCase { loads: [:point(at(0, 3), v(0, 0, -2500))] })
  loading.combinations[1].terms.push(Term { case: 1, factor: 1.0 })
  expect is_close(solve(post(), loading).outcomes[1].frame_buckling.margin, 0.814, 0.01)

  strength = strength_of(post(), loading)
  expect strength.bearings[1] == :gives_way and strength.giving_way == [1]
  expect strength.verdict == :fails and order_of(strength)[0] == (:pole(0), 0)
  expect is_close(strength.ranking[0].usage.ratio, 0.614, 0.01)
}

test "a tapered pole is most used far from its butt" {
  var frame = standard(cantilever(v(3, 0, 0)))
  frame.poles[0].butt_section = Section { diameter: 0.1, wall: 0.01 }
  frame.poles[0].tip_section = Section { diameter: 0.04, wall: 0.004 }
  usage = strength_of(frame, only([:point(at(0, 3), v(0, 0, -200))])).ranking[0].usage
  expect is_close(usage.ratio, 0.532, 0.01)
  expect usage.check is :axial_and_bending(along) and (along - 2.0).abs() < 0.01
}

test "a bracket twists its pole, and a foot with no limits leaves the verdict incomplete" {
  var frame = cantilever(v(0.2, 0, 0))
  frame.poles.push(pole_between(v(0.2, 0, 0), v(0.2, 0.05, 0)))
  frame.lashings = [
    Lashing { first: at(0, 0.2), second: at(1, 0), slip: 1e10, scissor: 1e10, roll: 1e10 },
  ]
  frame = standard(frame)
  frame.lashings[0].limits = LashingLimits { force: 2000.0, moment: 150.0 }
  frame.feet[0].limits = none

  strength = strength_of(frame, only([:point(at(1, 0.05), v(0, 0, -1500))]))
  expect order_of(strength) == [(:pole(0), 0), (:lashing(0), 0), (:pole(1), 0)]
  [first, lashing, second] =
    strength.ranking.map(entry => entry.usage) else panic("there are three")
  expect is_close(first.ratio, 0.974, 0.01) and first.check is :shear(_)
  expect is_usage(lashing, 0.75, :force, 0.01)
  expect is_close(second.ratio, 0.553, 0.01) and second.check is :shear(_)
  expect strength.verdict == :incomplete and strength.without_limits == [:foot(0)]
}

fn tied_post(pull: F64) -> Frame {
  var frame = standard(Frame { ..cantilever(v(0, 0, 3)), ties: [tie(at(0, 3), v(0, 1, 0))] })
  frame.feet[0].rocking = 1.0
  frame.ties[0].limits = TieLimits { push: 2000.0, pull, sideways: 500.0 }
  frame
}

fn winds() -> Loading {
  multiples_of([:line(0, 0.0, 3.0, v(0, 200, 0))], [1.0, -0.5])
}

test "a light wind governs a tie that's weak in pull, though nothing can buckle" {
  report = solve(tied_post(120.0), winds())
  strength = report.strength else panic("it has limits")
  (onto, off) = (usages_in(tied_post(120.0), winds(), 0), usages_in(tied_post(120.0), winds(), 1))
  expect is_usage(onto.ties[0], 0.15, :push, 0.01) and is_usage(off.ties[0], 1.25, :pull, 0.01)
  for (found, ratio) in [(onto.poles[0], 0.253), (off.poles[0], 0.126)] {
    usage = found else panic("it has limits")
    expect is_close(usage.ratio, ratio, 0.01)
    expect usage.check is :axial_and_bending(along) and (along - 1.5).abs() < 0.01
  }

  expect order_of(strength) == [(:tie(0), 1), (:pole(0), 0), (:foot(0), 0)]
  expect report.worst is none and strength.verdict == :fails
}

test "sway loads a foot, and tips a narrower frame that's reported as planted" {
  (half, pushes) = each((0.4, [375.0, 1125.0]), (0.3, [250.0, 1250.0]))
  var frame = standard(post_on_sill([-half, half]))
  for edit foot in frame.feet { foot.limits = FootLimits { ..any_foot, push: 1500.0 } }
  report = solve(frame, on_top(100, 1500))
  (outcome, strength) = (report.outcomes[0], report.strength else panic("it has limits"))
  expect outcome.contacts == [:planted, :planted]
  for i, push in pushes {
    expect is_close(outcome.response.feet[i].force.z, push, 0.01)
  }

  if half == 0.4 {
    feet = usages_in(frame, on_top(100, 1500)).feet
    expect is_usage(feet[0], 85.0 / 1500.0, :push, 0.01) and is_usage(feet[1], 0.944, :push, 0.01)
    expect strength.verdict == :holds
  } else {
    expect is_close(outcome.frame_buckling.margin, 2.10, 0.01)
    expect strength.giving_way == [0] and strength.ranking == [] and strength.verdict == :fails
  }
}

test "a bad limit is invalid, and its tie or combination is named" {
  bad = each(0.0, -1.0, F64.nan())
  expect solve(tied_post(bad), winds()) fails :invalid(Flaw { part: :tie(0), mistake: :bad_limit })

  var loading = on_top(100, 1500)
  loading.combinations[0].movement_limit = bad
  expect solve(post(), loading) fails :invalid(Flaw { part: :combination(0), mistake: :bad_limit })
}

test "with no limits there's no verdict, and one on movement alone has every combination checked" {
  var frame = post()
  (frame.poles[0].limits, frame.feet[0].limits) = (none, none)
  var loading = multiples_of([:point(at(0, 3), v(100, 0, -1500))], [1.0, 3.0])
  expect solve(frame, loading).strength is none

  loading.combinations[0].movement_limit = endless
  strength = strength_of(frame, loading)
  expect strength.giving_way == [1] and strength.ranking == [] and strength.verdict == :fails
  expect strength.without_limits == [:pole(0), :foot(0)]
}

test "a pole's margin fails a frame that stands and passes no limit" {
  // The check of a single pole takes no credit for the fixed foot.
  ties: List<Tie> = [tie(at(0, 3), v(1, 0, 0)), tie(at(0, 3), v(0, 1, 0))]
  frame = standard(Frame { ..cantilever(v(0, 0, 3)), ties })
  (down, holds) = each((13000.0, true), (13100.0, false))
  strength = strength_of(frame, only([:point(at(0, 3), v(0, 0, -down))]))
  expect strength.giving_way == [] and strength.ranking[0].usage.ratio < 0.4
  expect strength.verdict == if holds { :holds } else { :fails }
}

test "a part that's fully used still holds" {
  var frame = post()
  frame.feet[0].limits = FootLimits { ..any_foot, moment: 1.0 }
  frame.feet[0].limits = FootLimits {
    ..any_foot,
    moment: strength_of(frame, on_top(100, 1500)).ranking[0].usage.ratio,
  }

  strength = strength_of(frame, on_top(100, 1500))
  expect strength.ranking[0].usage.ratio == 1.0 and strength.verdict == :holds
}

test "of equals, poles come first, then lashings, feet and ties, in the first combination" {
  loading = multiples_of([:point(at(0, 3), v(100, 0, -1500))], [9.0, 0.0, 0.0])
  expect order_of(strength_of(standard(post_on_sill([-2.0, 2.0])), loading))
    == [(:pole(0), 1), (:pole(1), 1), (:lashing(0), 1), (:foot(0), 1), (:foot(1), 1), (:tie(0), 1)]
}
