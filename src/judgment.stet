// What it takes for a report on strength to be true. Only claims use this. It repeats some of
// strength.stet on purpose, so that a slip there isn't also here.

import ./frame { Combination, Frame, Loading }
import ./outcome { Outcome }
import ./strength { Bearing, FramePart, RankedPart, Strength }
import ./usage { Usage, Usages, covers }

pub spec fn is_in(frame: Frame, part: FramePart) -> Bool {
  match part {
    :pole(i) => i < frame.poles.size
    :lashing(i) => i < frame.lashings.size
    :foot(i) => i < frame.feet.size
    :tie(i) => i < frame.ties.size
  }
}

pub spec fn is_limited(frame: Frame, part: FramePart) -> Bool {
  is_in(frame, part) and match part {
    :pole(i) => frame.poles[i].limits is not none
    :lashing(i) => frame.lashings[i].limits is not none
    :foot(i) => frame.feet[i].limits is not none
    :tie(i) => frame.ties[i].limits is not none
  }
}

pub spec fn has_no_limits(frame: Frame, loading: Loading) -> Bool {
  (every part: FramePart { not is_limited(frame, part) })
    and every combination in loading.combinations { combination.movement_limit is none }
}

// The usage that's reported for a part in one combination, if there is one.
pub spec fn usage_in(bearing: Bearing, part: FramePart) -> Usage? {
  :stands(usages) = bearing else return none
  match part {
    :pole(i) => if i < usages.poles.size { usages.poles[i] } else { none }
    :lashing(i) => if i < usages.lashings.size { usages.lashings[i] } else { none }
    :foot(i) => if i < usages.feet.size { usages.feet[i] } else { none }
    :tie(i) => if i < usages.ties.size { usages.ties[i] } else { none }
  }
}

// Each combination has a bearing. One that stands has a frame margin above 1, and a usage for just
// what has limits.
pub spec fn covers_all(
  bearings: [Bearing],
  frame: Frame,
  loading: Loading,
  outcomes: [Outcome],
) -> Bool {
  bearings.size == loading.combinations.size
    and outcomes.size == bearings.size
    and every i, bearing in bearings {
      if bearing is :stands(usages) {
        outcomes[i].frame_buckling.margin > 1.0 and covers(usages, frame, loading.combinations[i])
      }
    }
}

// The named combination gives the part this usage. None gives it more, and no earlier one as much.
pub spec fn is_most_used(entry: RankedPart, bearings: [Bearing]) -> Bool {
  entry.combination < bearings.size
    and usage_in(bearings[entry.combination], entry.part) is some(named)
    and identical(named, entry.usage)
    and every i, bearing in bearings {
      if usage_in(bearing, entry.part) is some(usage) {
        usage.ratio <= entry.usage.ratio
          and (i >= entry.combination or usage.ratio < entry.usage.ratio)
      }
    }
}

// Poles come first, then lashings, feet and ties, each in order.
pub spec fn is_before(a: FramePart, b: FramePart) -> Bool {
  match (a, b) {
    (:pole(i), :pole(j)) | (:lashing(i), :lashing(j)) | (:foot(i), :foot(j)) | (:tie(i), :tie(j)) =>
      i < j
    (:pole(_), _) | (:lashing(_), :foot(_)) | (_, :tie(_)) => true
    else => false
  }
}

// It has every part that has a usage, once, with its greatest, and the most used come first.
pub spec fn is_ranking(ranking: [RankedPart], bearings: [Bearing]) -> Bool {
  (every entry in ranking { is_most_used(entry, bearings) })
    and (every part: FramePart {
      every bearing in bearings {
        if usage_in(bearing, part) is not none {
          any entry in ranking { entry.part == part }
        }
      }
    })
    and every j in 0..ranking.size {
      every i in 0..j {
        (a, b) = (ranking[i], ranking[j])
        a.usage.ratio > b.usage.ratio
          or (a.usage.ratio == b.usage.ratio and is_before(a.part, b.part))
      }
    }
}

// No pole buckles, and every combination stands and is within all of its limits.
pub spec fn nothing_fails(bearings: [Bearing], outcomes: [Outcome]) -> Bool {
  (every outcome in outcomes {
    every pole in outcome.pole_buckling { pole.margin > 1.0 }
  })
    and (every bearing in bearings {
      bearing is :stands(usages) and if usages.movement is some(movement) { movement.ratio <= 1.0 }
    })
    and every part: FramePart {
      every bearing in bearings {
        if usage_in(bearing, part) is some(usage) { usage.ratio <= 1.0 }
      }
    }
}

// It lists just the combinations that give way, and just the parts that have no limits.
pub spec fn lists_the_rest(strength: Strength, frame: Frame) -> Bool {
  (every i in strength.giving_way { i < strength.bearings.size })
    and (every i, bearing in strength.bearings {
      strength.giving_way.has(i) == (bearing is :gives_way)
    })
    and every part: FramePart {
      strength.without_limits.has(part) == (is_in(frame, part) and not is_limited(frame, part))
    }
}

pub spec fn has_right_verdict(strength: Strength, outcomes: [Outcome]) -> Bool {
  match strength.verdict {
    :fails => not nothing_fails(strength.bearings, outcomes)
    :incomplete => nothing_fails(strength.bearings, outcomes) and strength.without_limits.size > 0
    :holds => nothing_fails(strength.bearings, outcomes) and strength.without_limits.size == 0
  }
}
