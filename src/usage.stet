// How much of its limits each part uses in a deflected frame.

import ./cuts { Stretch }
import ./deflected { Deflected }
import ./frame { Combination, Foot, Frame, Lashing, Pole, PoleLimits, Spot, Tie, up }
import ./ill_conditioned { IllConditioned }
import ./peak { Peak, higher, highest }
import ./response { Action }

// Demand over limit, so 1 is fully used.
pub type Ratio = F64 where it >= 0.0

// One of a part's limits, or for a pole, a check of the stresses at a distance from its butt.
pub type Check =
  | axial_and_bending(along: F64)
  | shear(along: F64)
  | force
  | push
  | pull
  | sideways
  | moment

pub Check is Shown {
  fn text(self) -> Text {
    match self {
      :axial_and_bending(along) => "axial and bending stress at {along.to_fixed(2)} m"
      :shear(along) => "shear stress at {along.to_fixed(2)} m"
      :force => "force"
      :push => "push"
      :pull => "pull"
      :sideways => "sideways force"
      :moment => "moment"
    }
  }
}

// A part's greatest usage, and the check that gives it.
pub data Usage { ratio: Ratio, check: Check }

// The furthest that any pole's center line moves, over the combination's limit, and where that is.
pub data MovementUsage { ratio: Ratio, at: Spot }

// Each list is in the order of the frame's own. What has no limits has no usage.
pub data Usages {
  poles: List<Usage?>,
  lashings: List<Usage?>,
  feet: List<Usage?>,
  ties: List<Usage?>,
  movement: MovementUsage?,
}

// There's a usage for just what has limits.
pub spec fn covers(usages: Usages, frame: Frame, combination: Combination) -> Bool {
  usages.poles.size == frame.poles.size
    and usages.lashings.size == frame.lashings.size
    and usages.feet.size == frame.feet.size
    and usages.ties.size == frame.ties.size
    and (every i, pole in frame.poles { (usages.poles[i] is none) == (pole.limits is none) })
    and (every i, lashing in frame.lashings {
      (usages.lashings[i] is none) == (lashing.limits is none)
    })
    and (every i, foot in frame.feet { (usages.feet[i] is none) == (foot.limits is none) })
    and (every i, tie in frame.ties { (usages.ties[i] is none) == (tie.limits is none) })
    and (usages.movement is none) == (combination.movement_limit is none)
}

// Fails if a demand is too large for a float to hold, and no usage can be given for it.
pub fn Usages.new(frame: Frame, combination: Combination, deflected: Deflected) -> Usages
    fails IllConditioned {
  claim if succeeds { covers(result, frame, combination) }

  poles = List.filled_by(frame.poles.size, i => of_pole(frame.poles[i], deflected.poles[i]))
  lashings =
    List.filled_by(frame.lashings.size, i => of_lashing(frame.lashings[i], deflected.lashings[i]))
  feet = List.filled_by(frame.feet.size, i => of_foot(frame.feet[i], deflected.feet[i]))
  ties = List.filled_by(frame.ties.size, i => of_tie(frame.ties[i], deflected.ties[i]))
  prove every i, pole in frame.poles { (poles[i] is none) == (pole.limits is none) }
  prove every i, lashing in frame.lashings { (lashings[i] is none) == (lashing.limits is none) }
  prove every i, foot in frame.feet { (feet[i] is none) == (foot.limits is none) }
  prove every i, tie in frame.ties { (ties[i] is none) == (tie.limits is none) }
  Usages { poles, lashings, feet, ties, movement: of_movement(combination, deflected.poles) }
}

fn of_pole(pole: Pole, stretches: [Stretch]) -> Usage? fails IllConditioned {
  claim if succeeds { (result is none) == (pole.limits is none) }

  limits = try pole.limits
  normal = highest_on(stretches, (stretch, along) => axial_and_bending_at(stretch, limits, along))
  shear = highest_on(stretches, shear_stress_at)
  greatest([
    (:axial_and_bending(normal.at), normal.value),
    (:shear(shear.at), shear.value / limits.shear),
  ])
}

fn axial_and_bending_at(stretch: Stretch, limits: PoleLimits, along: F64) -> F64 {
  (forces, section) = (stretch.forces_at(along), stretch.pole.section_at(along))
  strength = if forces.axial < 0.0 { limits.compression } else { limits.tension }
  bending = forces.bending.length() * section.diameter / 2.0 / section.inertia()
  forces.axial.abs() / section.area() / strength + bending / limits.bending
}

fn shear_stress_at(stretch: Stretch, along: F64) -> F64 {
  (forces, section) = (stretch.forces_at(along), stretch.pole.section_at(along))
  twisting = forces.torque.abs() * section.diameter / 2.0 / (2.0 * section.inertia())
  2.0 * forces.shear.length() / section.area() + twisting
}

fn of_lashing(lashing: Lashing, action: Action) -> Usage? fails IllConditioned {
  claim if succeeds { (result is none) == (lashing.limits is none) }

  limits = try lashing.limits
  greatest([
    (:force, action.force.length() / limits.force),
    (:moment, action.moment.length() / limits.moment),
  ])
}

fn of_foot(foot: Foot, action: Action) -> Usage? fails IllConditioned {
  claim if succeeds { (result is none) == (foot.limits is none) }

  limits = try foot.limits
  push = action.force.z

  // Any pull on a foot that isn't anchored is rounding error.
  pull = if foot.is_anchored { -push } else { 0.0 }
  greatest([
    (:push, max(push, 0.0) / limits.push),
    (:pull, max(pull, 0.0) / limits.pull),
    (:sideways, action.force.cross(up).length() / limits.sideways),
    (:moment, action.moment.length() / limits.moment),
  ])
}

fn of_tie(tie: Tie, action: Action) -> Usage? fails IllConditioned {
  claim if succeeds { (result is none) == (tie.limits is none) }

  limits = try tie.limits
  toward = tie.toward.normalize() else panic("a tie's direction was validated")
  pull = action.force.dot(toward)
  greatest([
    (:push, max(-pull, 0.0) / limits.push),
    (:pull, max(pull, 0.0) / limits.pull),
    (:sideways, action.force.cross(toward).length() / limits.sideways),
  ])
}

fn of_movement(combination: Combination, poles: [List<Stretch>]) -> MovementUsage?
    fails IllConditioned {
  claim if succeeds { (result is none) == (combination.movement_limit is none) }

  limit = try combination.movement_limit
  usages = List.filled_by(poles.size, pole => {
    furthest = highest_on(poles[pole], (stretch, along) => stretch.deflection_at(along).length())
    (ratio_of(furthest.value), Spot { pole, along: furthest.at })
  })

  (distance, at) = usages.max_by(each => each.0) else panic("a frame has a pole")
  MovementUsage { ratio: ratio_of(distance / limit), at }
}

fn highest_on(stretches: [Stretch], value_at: fn(Stretch, F64) -> F64) -> Peak {
  var best = Peak { at: 0.0, value: 0.0 }
  for stretch in stretches {
    best = higher(best, highest(stretch.from, stretch.to, along => value_at(stretch, along)))
  }

  best
}

// Of equals, the first is named.
fn greatest(checks: [(Check, F64)]) -> Usage fails IllConditioned {
  claim if succeeds {
    every (_, value) in checks { value <= result.ratio }
  }

  claim if succeeds {
    any (check, value) in checks { identical(check, result.check) and value == result.ratio }
  }

  usages = checks.map(((check, value)) => Usage { ratio: ratio_of(value), check })
  usages.max_by(usage => usage.ratio) else panic("a part has a limit")
}

fn ratio_of(value: F64) -> Ratio fails IllConditioned {
  Ratio.of(value) else fail IllConditioned {}
}
