// Finds what makes no sense in the designer's input, before anything is worked out from it.

import ./frame { Combination, Foot, Frame, Lashing, Load, Loading, Pole, Section, Spot, Tie }
import ./sense { is_combination, is_foot, is_lashing, is_load, is_pole, is_tie, makes_sense }

// A part of the input, by its position in its list.
pub type Part =
  | frame
  | loading
  | pole(Size)
  | lashing(Size)
  | foot(Size)
  | tie(Size)
  | load(case: Size, load: Size)
  | combination(Size)

pub table Mistake   | explanation: Str {
  no_poles          | "it has no poles"
  no_combinations   | "it has no combinations"
  bad_ends          | "its ends have to be two different, finite points"
  bad_section       | "a wall has to be above zero, and at most half of a finite diameter"
  bad_material      | "its moduli have to be above zero, its density at least zero, and all finite"
  bad_stiffness     | "a stiffness is negative or isn't finite, or its main one is zero"
  bad_direction     | "its direction has to be finite, and can't be zero"
  bad_range         | "`from` has to be less than `to`"
  not_finite        | "a force or a factor isn't finite"
  no_such_pole      | "it names a pole that isn't in the frame"
  no_such_case      | "it names a load case that isn't in the loading"
  off_the_pole      | "it's beyond an end of its pole"
  lashed_to_itself  | "both of its spots are on the same pole"
  poles_not_meeting | "its spots are more than twice the two poles' diameters apart"
  bad_limit         | "a limit has to be above zero"
  no_such_foot      | "it names a foot that isn't in the frame"
  bad_distance      | "its distance isn't finite"
}

pub data Flaw { part: Part, mistake: Mistake }

pub Flaw is Shown {
  fn text(self) -> Text {
    name = match @part {
      :frame => "the frame"
      :loading => "the loading"
      :pole(i) => "pole {i}"
      :lashing(i) => "lashing {i}"
      :foot(i) => "foot {i}"
      :tie(i) => "tie {i}"
      :load(case, load) => "load {load} of case {case}"
      :combination(i) => "combination {i}"
    }

    "{name}: {@mistake.explanation}"
  }
}

// A spot may be this share of its pole's length past an end, since the caller's sums round too.
const end_tolerance = 1e-6

// Fails with the first flaw that it finds.
pub fn validate(frame: Frame, loading: Loading) fails Flaw {
  claim succeeds == makes_sense(frame, loading)

  if frame.poles.is_empty() { refuse(:frame, :no_poles) }
  for i, pole in frame.poles { refuse(:pole(i), pole_mistake(pole)) }
  for i, lashing in frame.lashings { refuse(:lashing(i), lashing_mistake(frame, lashing)) }
  for i, foot in frame.feet { refuse(:foot(i), foot_mistake(frame, foot)) }
  for i, tie in frame.ties { refuse(:tie(i), tie_mistake(frame, tie)) }

  if loading.combinations.is_empty() { refuse(:loading, :no_combinations) }
  for i, case in loading.cases {
    for j, load in case.loads { refuse(:load(i, j), load_mistake(frame, load)) }
  }

  for i, combination in loading.combinations {
    refuse(:combination(i), combination_mistake(loading, combination))
  }
}

fn refuse(part: Part, found: Mistake?) fails Flaw {
  if found is some(mistake) { fail Flaw { part, mistake } }
}

fn is_positive(x: F64) -> Bool { x > 0.0 and x.is_finite() }

fn is_zero_or_more(x: F64) -> Bool { x >= 0.0 and x.is_finite() }

fn is_tube(section: Section) -> Bool {
  section.diameter.is_finite() and 0.0 < section.wall <= section.diameter / 2.0
}

fn pole_mistake(pole: Pole) -> Mistake? {
  claim (result is none) == is_pole(pole)

  if not is_positive(pole.length()) { return :bad_ends }
  if not (is_tube(pole.butt_section) and is_tube(pole.tip_section)) { return :bad_section }

  material = pole.material
  is_elastic = is_positive(material.elastic_modulus) and is_positive(material.shear_modulus)
  if not (is_elastic and is_zero_or_more(material.density)) { return :bad_material }

  limits = try pole.limits
  limit_mistake([limits.compression, limits.tension, limits.bending, limits.shear])
}

fn limit_mistake(limits: [F64]) -> Mistake? {
  if limits.all(limit => limit > 0.0) { none } else { :bad_limit }
}

fn spot_mistake(frame: Frame, spot: Spot) -> Mistake? {
  pole = frame.poles.get(spot.pole) else return :no_such_pole
  if -end_tolerance <= spot.along / pole.length() <= 1.0 + end_tolerance { return none }
  :off_the_pole
}

fn stiffness_mistake(main: F64, others: [F64]) -> Mistake? {
  if is_positive(main) and others.all(is_zero_or_more) { none } else { :bad_stiffness }
}

fn lashing_mistake(frame: Frame, lashing: Lashing) -> Mistake? {
  claim (result is none) == is_lashing(frame, lashing)

  (first, second) = (lashing.first, lashing.second)
  if (spot_mistake(frame, first) else spot_mistake(frame, second)) is some(found) { return found }
  if first.pole == second.pole { return :lashed_to_itself }

  // A mistyped spot would otherwise act as a rigid strut across the gap, and brace the frame.
  gap = (frame.point_at(first) - frame.point_at(second)).length()
  if not gap <= 2.0 * (diameter_at(frame, first) + diameter_at(frame, second)) {
    return :poles_not_meeting
  }

  if stiffness_mistake(lashing.slip, [lashing.scissor, lashing.roll]) is some(found) {
    return found
  }

  limits = try lashing.limits
  limit_mistake([limits.force, limits.moment])
}

fn diameter_at(frame: Frame, spot: Spot) -> F64 {
  frame.poles[spot.pole].section_at(spot.along).diameter
}

fn foot_mistake(frame: Frame, foot: Foot) -> Mistake? {
  claim (result is none) == is_foot(frame, foot)

  if spot_mistake(frame, foot.at) is some(found) { return found }
  if stiffness_mistake(foot.stiffness, [foot.rocking]) is some(found) { return found }

  limits = try foot.limits
  limit_mistake([limits.push, limits.pull, limits.sideways, limits.moment])
}

fn tie_mistake(frame: Frame, tie: Tie) -> Mistake? {
  claim (result is none) == is_tie(frame, tie)

  if tie.toward.normalize() is none { return :bad_direction }
  if spot_mistake(frame, tie.at) is some(found) { return found }
  if stiffness_mistake(tie.stiffness, [tie.sideways]) is some(found) { return found }

  limits = try tie.limits
  limit_mistake([limits.push, limits.pull, limits.sideways])
}

fn load_mistake(frame: Frame, load: Load) -> Mistake? {
  claim (result is none) == is_load(frame, load)

  match load {
    :point(at, force) => if force.is_finite() { spot_mistake(frame, at) } else { :not_finite }
    :line(pole, from, to, per_meter) => {
      if not per_meter.is_finite() { return :not_finite }
      if from >= to { return :bad_range }
      spot_mistake(frame, Spot { pole, along: from })
        else spot_mistake(frame, Spot { pole, along: to })
    }
    :settlement(foot, distance) => {
      if foot >= frame.feet.size { return :no_such_foot }
      if distance.is_finite() { none } else { :bad_distance }
    }
  }
}

fn combination_mistake(loading: Loading, combination: Combination) -> Mistake? {
  claim (result is none) == is_combination(loading, combination)

  if combination.terms.any(term => term.case >= loading.cases.size) { return :no_such_case }
  if combination.terms.any(term => not term.factor.is_finite()) { return :not_finite }
  if not combination.own_weight.is_finite() { return :not_finite }
  limit_mistake([try combination.movement_limit])
}
