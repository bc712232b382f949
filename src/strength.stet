// Judges whether the frame is strong enough, over every combination.

import ./contact { anchors_hold }
import ./deflected { deflect }
import ./frame { Combination, Frame }
import ./judgment { covers_all, has_no_limits, has_right_verdict, is_before, is_in, is_limited }
import ./judgment { is_most_used, is_ranking, lists_the_rest, usage_in }
import ./model { Model }
import ./outcome { Outcome }
import ./usage { Usage, Usages, covers }

// A part of the frame, by its position in its list.
pub type FramePart = pole(Size) | lashing(Size) | foot(Size) | tie(Size)

// A combination gives way if its frame margin is 1 or less, or its deflected frame is loose, is
// unstable or can't be solved.
pub type Bearing = stands(Usages) | gives_way

// A part's greatest usage, and the first combination that gives it.
pub data RankedPart { part: FramePart, combination: Size, usage: Usage }

pub type Verdict =
  // Every part has limits, and nothing buckles, gives way or passes a limit.
  | holds

  // Nothing was found to fail, but some part has no limits.
  | incomplete

  // A combination gives way, a usage is above 1, or a pole's margin is 1 or less.
  | fails

pub data Strength {
  // One for each combination, in order.
  bearings: List<Bearing>,

  // Each part that has limits, the most used first, over the combinations that stand. Of equals,
  // poles come first, then lashings, feet and ties, each in order.
  ranking: List<RankedPart>,

  // The combinations that give way, in order.
  giving_way: List<Size>,

  // The parts that have no limits: poles, and then lashings, feet and ties.
  without_limits: List<FramePart>,
  verdict: Verdict,
}

// Returns none if there are no limits anywhere.
pub fn judge(model: Model, outcomes: [Outcome]) -> Strength? {
  require outcomes.size == model.loading.combinations.size
  proved require every outcome in outcomes { anchors_hold(model.frame, outcome.contacts) }

  claim (result is none) == has_no_limits(model.frame, model.loading)
  claim if result is some(strength) {
    covers_all(strength.bearings, model.frame, model.loading, outcomes)
      and is_ranking(strength.ranking, strength.bearings)
      and lists_the_rest(strength, model.frame)
      and has_right_verdict(strength, outcomes)
  }

  // A combination's usages are those of its own deflected frame.
  claim if result is some(strength) {
    every i, combination in model.loading.combinations {
      if strength.bearings[i] is :stands(usages) {
        deflect(model, combination, outcomes[i]) is some(deflected)
          and identical(usages, Usages(model.frame, combination, deflected))
      }
    }
  }

  has_a_limit = parts_of(model.frame).any(part => has_limits(model.frame, part))
    or model.loading.combinations.any(combination => combination.movement_limit is not none)
  if not has_a_limit { return none }

  bearings = List.filled_by(outcomes.size, i => {
    bearing_of(model, model.loading.combinations[i], outcomes[i])
  })

  summarize(model.frame, outcomes, bearings)
}

fn bearing_of(model: Model, combination: Combination, outcome: Outcome) -> Bearing {
  proved require anchors_hold(model.frame, outcome.contacts)

  claim if result is :stands(usages) {
    outcome.frame_buckling.margin > 1.0
      and covers(usages, model.frame, combination)
      and deflect(model, combination, outcome) is some(deflected)
      and identical(usages, Usages(model.frame, combination, deflected))
  }

  deflected = deflect(model, combination, outcome) else return :gives_way
  :stands(Usages(model.frame, combination, deflected) catch _ { return :gives_way })
}

fn summarize(frame: Frame, outcomes: [Outcome], take bearings: List<Bearing>) -> Strength {
  proved require every part: FramePart {
    every bearing in bearings {
      if usage_in(bearing, part) is not none { is_in(frame, part) }
    }
  }

  claim identical(result.bearings, old bearings)
  claim is_ranking(result.ranking, result.bearings)
  claim lists_the_rest(result, frame)
  claim has_right_verdict(result, outcomes)

  parts = parts_of(frame)
  (ranking, giving_way) = (rank_parts(parts, bearings), those_giving_way(bearings))
  without_limits = parts.filter(part => not has_limits(frame, part))
  prove if giving_way.size > 0 { bearings[giving_way[0]] is :gives_way }
  is_failing = not giving_way.is_empty()
    or ranking.any(entry => entry.usage.ratio > 1.0)
    or bearings.any(moves_too_far)
    or outcomes.any(outcome => outcome.pole_buckling.any(pole => pole.margin <= 1.0))
  verdict: Verdict = if is_failing {
    :fails
  } else if without_limits.is_empty() {
    :holds
  } else {
    :incomplete
  }

  Strength { bearings, ranking, giving_way, without_limits, verdict }
}

fn rank_parts(parts: [FramePart], bearings: [Bearing]) -> List<RankedPart> {
  proved require every j in 0..parts.size {
    every i in 0..j { is_before(parts[i], parts[j]) }
  }

  proved require every part: FramePart {
    every bearing in bearings {
      if usage_in(bearing, part) is not none { parts.has(part) }
    }
  }

  claim is_ranking(result, bearings)

  var ranking = parts.filter_map(part => most_used(bearings, part))
  prove every j in 0..ranking.size {
    every i in 0..j { is_before(ranking[i].part, ranking[j].part) }
  }

  ranking.sort_by(entry => -entry.usage.ratio)
  ranking
}

fn those_giving_way(bearings: [Bearing]) -> List<Size> {
  claim every i in result { i < bearings.size }
  claim every i, bearing in bearings { result.has(i) == (bearing is :gives_way) }

  var found = List<Size>()
  for i, bearing in bearings {
    if bearing is :gives_way { found.push(i) }
  }

  found
}

fn moves_too_far(bearing: Bearing) -> Bool {
  bearing is :stands(usages) and usages.movement is some(movement) and movement.ratio > 1.0
}

// Returns none if the part has no limits, or no combination stands.
fn most_used(bearings: [Bearing], part: FramePart) -> RankedPart? {
  claim match result {
    some(entry) => entry.part == part and is_most_used(entry, bearings)
    none => every bearing in bearings { usage_in(bearing, part) is none }
  }

  var most: RankedPart? = none
  for combination, bearing in bearings {
    usage = usage_of(bearing, part) else continue
    if most is some(so_far) and usage.ratio <= so_far.usage.ratio { continue }
    most = RankedPart { part, combination, usage }
  }

  most
}

fn usage_of(bearing: Bearing, part: FramePart) -> Usage? {
  claim identical(result, usage_in(bearing, part))

  :stands(usages) = bearing else return none
  match part {
    :pole(i) => usages.poles[i]
    :lashing(i) => usages.lashings[i]
    :foot(i) => usages.feet[i]
    :tie(i) => usages.ties[i]
  }
}

fn parts_of(frame: Frame) -> List<FramePart> {
  claim every part: FramePart { result.has(part) == is_in(frame, part) }
  claim every j in 0..result.size {
    every i in 0..j { is_before(result[i], result[j]) }
  }

  List.filled_by(frame.poles.size, i => FramePart.pole(i))
    + List.filled_by(frame.lashings.size, i => FramePart.lashing(i))
    + List.filled_by(frame.feet.size, i => FramePart.foot(i))
    + List.filled_by(frame.ties.size, i => FramePart.tie(i))
}

fn has_limits(frame: Frame, part: FramePart) -> Bool {
  claim result == is_limited(frame, part)

  match part {
    :pole(i) => frame.poles[i].limits is not none
    :lashing(i) => frame.lashings[i].limits is not none
    :foot(i) => frame.feet[i].limits is not none
    :tie(i) => frame.ties[i].limits is not none
  }
}
