// Checks the supports against the loads. It works from the caller's own input and the finished
// response, and knows nothing of the mesh, so that a mistake there can't cancel out here.

import ./factored { FactoredLoads }
import ./frame { Combination, Frame, Load, Loading, Pole, Vector, zero }
import ./response { Response, has_finite_forces }

// What's left over may be this share of all the loads' sizes added up, plus any rounding that comes
// from uneven ground. For moments, that's multiplied by the frame's reach.
const tolerance = 1e-6

// Forces added up, with their moment about one point.
type Total { about: Vector, force: Vector = zero, moment: Vector = zero, load_size: F64 = 0.0 }

// Whether each foot and tie has a reaction in its own place, and together they cancel the loads.
pub fn is_balanced(
  frame: Frame,
  loading: Loading,
  combination: Combination,
  response: Response,
) -> Bool {
  claim if result { has_finite_forces(response.feet) }

  reactions = response.feet + response.ties
  spots = frame.feet.map(foot => foot.at) + frame.ties.map(tie => tie.at)
  if reactions.map(each => each.point) != spots.map(spot => frame.point_at(spot)) { return false }

  var total = total_load(frame, loading, combination)
  for i, reaction in reactions {
    invariant if total.force.is_finite() { has_finite_forces(reactions[..i]) }

    total.add_action(frame.poles[spots[i].pole], spots[i].along, reaction.force, reaction.moment)
  }

  allowed = tolerance * total.load_size + ground_rounding(frame, loading, combination)
  allowed.is_finite()
    and total.force.length() <= allowed
    and total.moment.length() <= allowed * reach(frame, total.about)
}

// Whether the ground pulls on no foot that isn't anchored.
pub fn only_anchors_pull(
  frame: Frame,
  loading: Loading,
  combination: Combination,
  response: Response,
) -> Bool {
  // The limit is written out, so that it can't be loosened unnoticed.
  claim if response.feet.size == frame.feet.size {
    millionth = 1e-6 * total_load(frame, loading, combination).load_size
    limit = millionth + FactoredLoads(frame, loading, combination).ground.rounding(frame)
    result == every i, foot in frame.feet { foot.is_anchored or response.feet[i].force.z >= -limit }
  }

  allowed = tolerance * total_load(frame, loading, combination).load_size
    + ground_rounding(frame, loading, combination)
  for i, foot in frame.feet {
    if not (foot.is_anchored or response.feet[i].force.z >= -allowed) { return false }
  }

  true
}

fn ground_rounding(frame: Frame, loading: Loading, combination: Combination) -> F64 {
  FactoredLoads(frame, loading, combination).ground.rounding(frame)
}

fn total_load(frame: Frame, loading: Loading, combination: Combination) -> Total {
  var total = Total { about: frame.poles[0].butt }
  for pole in frame.poles { total.add_weight(pole, combination.own_weight) }
  for term in combination.terms {
    for load in loading.cases[term.case].loads { total.add_load(frame, load, term.factor) }
  }

  total
}

fn reach(frame: Frame, from: Vector) -> F64 {
  var furthest = 0.0
  for pole in frame.poles {
    furthest = max(furthest, max((pole.butt - from).length(), (pole.tip - from).length()))
  }

  furthest
}

fn Total.add_action(edit self, pole: Pole, along: F64, force: Vector, moment: Vector) {
  @force += force

  // The butts are subtracted first, since a point far out on the map would lose digits.
  arm = pole.butt - @about + pole.axis() * along
  @moment += moment + arm.cross(force)
}

fn Total.add_force(edit self, pole: Pole, along: F64, force: Vector) {
  @add_action(pole, along, force, zero)
  @load_size += force.length()
}

// Simpson's rule is exact here, since a tapered pole's weight is a quadratic along it.
fn Total.add_weight(edit self, pole: Pole, factor: F64) {
  for (share, weight) in [(0.0, 1.0), (0.5, 4.0), (1.0, 1.0)] {
    along = share * pole.length()
    force = pole.weight_at(along) * (factor * pole.length() * weight / 6.0)
    @add_force(pole, along, force)
  }
}

fn Total.add_load(edit self, frame: Frame, load: Load, factor: F64) {
  match load {
    :point(at, force) => @add_force(frame.poles[at.pole], at.along, force * factor)
    :line(pole, from, to, per_meter) => {
      @add_force(frame.poles[pole], (from + to) / 2.0, per_meter * ((to - from) * factor))
    }
    // The forces that it causes are all among the reactions.
    :settlement(_, _) => {}
  }
}
