import ./frame { Section }
import ./response { Action }
import ./samples { at, cantilever, multiples_of, v }

const post = cantilever(v(0, 0, 2))

const loading =
  multiples_of([:point(at(0, 2), v(5, 0, 0)), :line(0, 1.0, 2.0, v(0, 0, -50))], [2.0])

const right = Action { point: zero, force: v(-10, 0, 100), moment: v(0, -20, 0) }

fn accepts(feet: [Action]) -> Bool {
  response = Response { poles: [], lashings: [], feet, ties: [] }
  is_balanced(post, loading, loading.combinations[0], response)
}

test "the right reaction is accepted" { expect accepts([right]) }

test "a reaction that's slightly off in any direction is refused" {
  error = each(v(1, 0, 0), v(0, 1, 0), v(0, 0, 1)) * each(1e-3, -1e-3, F64.nan())
  expect not accepts([Action { ..right, force: right.force + error }])
  expect not accepts([Action { ..right, moment: right.moment + error }])
  expect not accepts([Action { ..right, point: error }])
}

test "what's left over may be a millionth of the loads, and no more" {
  // The loads come to 110 N, and the post reaches 2 m.
  share = each(0.9e-6, 1.1e-6)
  expect accepts([Action { ..right, force: right.force + v(0, 110.0 * share, 0) }])
    == (share < 1e-6)
  expect accepts([Action { ..right, moment: right.moment + v(220.0 * share, 0, 0) }])
    == (share < 1e-6)
}

test "a missing or extra reaction is refused" {
  expect not accepts([])
  expect not accepts([right, Action { point: zero, force: zero, moment: zero }])
}

test "a cone that tapers to half its size has 7/12 of the weight, 11/28 of the way along" {
  var cone = cantilever(v(2, 0, 0)).poles[0]
  cone.tip_section = Section { diameter: 0.04, wall: 0.004 }
  var total = Total { about: zero }
  total.add_weight(cone, 1.0)
  weight = samples.weight_per_meter * 2.0 * 7.0 / 12.0
  expect samples.is_close(total.force.z, -weight)
  expect samples.is_close(total.moment.y, weight * 2.0 * 11.0 / 28.0)
}

test "the ground may pull only on a foot that's anchored" {
  (is_anchored, lift) = (each(false, true), each(-0.001, 0.0, 5.0))
  var standing = post
  standing.feet[0].is_anchored = is_anchored
  feet: List<Action> = [Action { ..right, force: v(0, 0, lift) }]
  response = Response { poles: [], lashings: [], feet, ties: [] }
  expect only_anchors_pull(standing, loading, loading.combinations[0], response)
    == (is_anchored or lift >= 0.0)
}

test "however far the ground sinks, the checks of balance and pull excuse only a millinewton" {
  var frame = Frame { ..post, ties: [samples.tie(at(0, 0), v(1, 0, 0))] }
  frame.feet[0].is_anchored = false
  sinking = multiples_of([:settlement(0, each(0.01, 1e300))], [1.0])
  pull = each(0.9e-3, 1.1e-3)
  idle = Action { point: zero, force: zero, moment: zero }
  feet: List<Action> = [Action { ..idle, force: v(0, 0, -pull) }]
  response = Response { poles: [], lashings: [], feet, ties: [idle] }
  expect is_balanced(frame, sinking, sinking.combinations[0], response) == (pull < 1e-3)
  expect only_anchors_pull(frame, sinking, sinking.combinations[0], response) == (pull < 1e-3)
}
