// Picks out what's closest to buckling, over every combination. Of equals, the first is named.

import ./margin { Margin }
import ./outcome { Outcome }

// A pole's least margin, and the combination that gives it.
pub data Governing { pole: Size, combination: Size, margin: Margin }

pub type Buckler = whole_frame | pole(Size)

// The least margin of all, the combination that gives it, and what buckles first.
pub data Worst { combination: Size, margin: Margin, buckles: Buckler }

pub spec fn covers_poles(outcomes: [Outcome], pole_count: Int) -> Bool {
  every outcome in outcomes { outcome.pole_buckling.size == pole_count }
}

// The named combination gives the pole this margin, and none gives it less.
pub spec fn governs(entry: Governing, outcomes: [Outcome]) -> Bool {
  entry.combination < outcomes.size
    and (every outcome in outcomes {
      entry.pole < outcome.pole_buckling.size
        and entry.margin <= outcome.pole_buckling[entry.pole].margin
    })
    and entry.margin == outcomes[entry.combination].pole_buckling[entry.pole].margin
}

// No pole has less than this margin, in any combination.
pub spec fn no_pole_under(margin: F64, outcomes: [Outcome]) -> Bool {
  every outcome in outcomes {
    every pole in outcome.pole_buckling { margin <= pole.margin }
  }
}

// What's named has this margin, and neither a pole nor the frame has less in any combination.
pub spec fn is_worst(worst: Worst, outcomes: [Outcome]) -> Bool {
  worst.combination < outcomes.size
    and no_pole_under(worst.margin, outcomes)
    and (every outcome in outcomes { worst.margin <= outcome.frame_buckling.margin })
    and has_margin(outcomes[worst.combination], worst.buckles, worst.margin)
}

spec fn has_margin(outcome: Outcome, buckler: Buckler, margin: F64) -> Bool {
  match buckler {
    :whole_frame => outcome.frame_buckling.margin == margin
    :pole(pole) =>
      pole < outcome.pole_buckling.size and outcome.pole_buckling[pole].margin == margin
  }
}

// Returns every pole with its governing combination, the weakest first.
pub fn rank_poles(outcomes: [Outcome], pole_count: Size) -> List<Governing> {
  proved require outcomes.size > 0, covers_poles(outcomes, pole_count)

  claim result.size == pole_count
  claim every pole in 0..pole_count { result.any(entry => entry.pole == pole) }
  claim every entry in result { governs(entry, outcomes) }
  claim every i in 1..result.size { result[i - 1].margin <= result[i].margin }
  claim every i in 1..result.size {
    if result[i - 1].margin == result[i].margin { result[i - 1].pole < result[i].pole }
  }

  claim if pole_count > 0 { no_pole_under(result[0].margin, outcomes) }

  var ranking = List.filled_by(pole_count, pole => governing(outcomes, pole))
  ranking.sort_by(entry => entry.margin)
  ranking
}

// Weighs the whole frame, in every combination, against the weakest pole.
pub fn worst_of(outcomes: [Outcome], weakest: Governing) -> Worst {
  proved require governs(weakest, outcomes), no_pole_under(weakest.margin, outcomes)

  claim is_worst(result, outcomes)

  // Of equal margins, the pole's is named.
  claim if result.buckles is :whole_frame { result.margin < weakest.margin }

  combination = outcomes.find_min_by(outcome => outcome.frame_buckling.margin)
    else panic("there's a combination")
  margin = outcomes[combination].frame_buckling.margin
  if margin < weakest.margin { return Worst { combination, margin, buckles: :whole_frame } }
  Worst { combination: weakest.combination, margin: weakest.margin, buckles: :pole(weakest.pole) }
}

fn governing(outcomes: [Outcome], pole: Size) -> Governing {
  proved require outcomes.size > 0, every outcome in outcomes { pole < outcome.pole_buckling.size }

  claim result.pole == pole and governs(result, outcomes)
  claim every earlier in outcomes[..result.combination] {
    earlier.pole_buckling[pole].margin > result.margin
  }

  combination = outcomes.find_min_by(outcome => outcome.pole_buckling[pole].margin)
    else panic("there's a combination")
  Governing { pole, combination, margin: outcomes[combination].pole_buckling[pole].margin }
}
