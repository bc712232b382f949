// Whatever numbers the caller passes, it gets a problem or a report that makes sense.

import /bamboo { Report, solve }
import /src/frame { FootLimits, Frame, LashingLimits, Loading, TieLimits }
import /src/samples { at, cantilever, is_close, only, portal, v }

fn is_sound(report: Report) -> Bool {
  report.outcomes.all(outcome => outcome.response.poles.all(pole => {
    pole.stations.all(each => each.deflection.is_finite() and each.rotation.is_finite())
      and pole.segments.all(each => each.start.axial.is_finite() and each.end.bending.is_finite())
  }))
}

fn fails_or_is_sound(frame: Frame, loading: Loading) -> Bool {
  is_sound(solve(frame, loading)) catch _ { true }
}

test "any input at all gets a problem or a finite report" (frame: Frame, loading: Loading) {
  expect fails_or_is_sound(frame, loading)
}

test "one extreme number in a sound frame gets a problem or a finite report" {
  x = each(0.0, 5e-324, 1e-300, 1e-160, 1e-30, 1e30, 1e160, 1e300, F64.max_value(), F64.nan())
  var frame = portal(500.0)
  var loading = only([:point(at(2, 2), v(10, 0, -300)), :line(0, 0.0, 3.0, v(1, 1, 0))])
  loading.combinations[0].own_weight = 1.0
  match each(0..16) {
    0 => frame.poles[0].material.elastic_modulus = x
    1 => frame.poles[2].material.shear_modulus = x
    2 => frame.poles[2].material.density = x
    3 => frame.poles[1].tip_section.diameter = x
    4 => frame.poles[1].tip_section.wall = x
    5 => frame.poles[2].tip.x = x
    6 => frame.lashings[0].slip = x
    7 => frame.lashings[0].roll = x
    8 => frame.feet[0].stiffness = x
    9 => frame.ties[0].toward.y = x
    10 => frame.ties[0].sideways = x
    11 => loading.combinations[0].terms[0].factor = x
    12 => loading.combinations[0].own_weight = -x
    13 => loading.cases[0].loads.push(:settlement(1, x))
    14 => loading.cases[0].loads.push(:settlement(1, -x))
    else => {
      frame.poles.push(samples.pole_between(v(0, 0, 0), v(x, x, 0)))
      frame.feet.push(samples.fixed(at(3, 0)))
    }
  }

  frame.feet[1].is_anchored = each(true, false)
  expect fails_or_is_sound(frame, loading)

  // Nor can extreme limits turn its report into a problem.
  bare = solve(frame, loading) catch _ { return }
  limit = each(5e-324, 1.0, F64.infinity())
  for edit pole in frame.poles { pole.limits = samples.strengths }
  frame.lashings[0].limits = LashingLimits { force: limit, moment: limit }
  frame.feet[0].limits = FootLimits { push: limit, pull: limit, sideways: limit, moment: limit }
  frame.ties[0].limits = TieLimits { push: limit, pull: limit, sideways: limit }
  loading.combinations[0].movement_limit = limit
  limited = solve(frame, loading)
  expect limited.outcomes == bare.outcomes and limited.strength is not none
}

// The pole is 3 m long, and the force of 1 mN for each unit of stiffness tips it by 9 mm.
fn tip_move_on(rocking: F64) -> F64 {
  var frame = cantilever(v(1, 2, 2))
  frame.feet[0].rocking = rocking
  force = v(0, 1, -1) / 2.0.sqrt() * (rocking / 1000.0)
  stations = solve(frame, only([:point(at(0, 3), force)])).outcomes[0].response.poles[0].stations
  stations[stations.size - 1].deflection.length()
}

test "a pole on a foot that's far softer than itself gets the right answer, or else none" {
  expect is_close(tip_move_on(each(1e-2, 1e-4, 1e-5)), 0.009)
  expect tip_move_on(each(1e-7, 1e-9)) fails :ill_conditioned
}
