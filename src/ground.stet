// How far a combination's settlements sink the ground, in meters.

import ./frame { Combination, Frame, Loading }

pub data Ground {
  // The frame goes down by this much as a whole. That strains nothing, so it's kept out of the
  // equations, where it would only cost digits. It's zero if there are ties, as the wall stays put.
  shared_sink: F64,

  // How much further the ground sinks under each foot, in order.
  sinks: List<F64>,
}

// However far the ground moves, and however stiff the supports are, no more than this many newtons
// are put down to rounding.
const most_rounding = 1e-3

spec fn has_no_settlement(loading: Loading, combination: Combination) -> Bool {
  every term in combination.terms {
    term.case < loading.cases.size
      and every load in loading.cases[term.case].loads { load is not :settlement(_, _) }
  }
}

pub fn Ground.new(frame: Frame, loading: Loading, combination: Combination) -> Ground {
  claim if has_no_settlement(loading, combination) {
    result.is_even() and result.shared_sink == 0.0
  }

  totals = total_settlements(frame, loading, combination)
  if frame.ties.is_empty() and totals.min_by(total => total.abs()) is some(least) {
    return Ground { shared_sink: least, sinks: totals.map(total => total - least) }
  }

  Ground { shared_sink: 0.0, sinks: totals }
}

// Whether all of the frame's supports stay together, so that the ground strains nothing.
pub fn Ground.is_even(self) -> Bool { @sinks.all(sink => sink == 0.0) }

// The error that following this ground may leave in the reactions, in N. The loads are no guide to
// that, as there may be none. Nor are the reactions, which are all error if the frame only tilts.
pub fn Ground.rounding(self, frame: Frame) -> F64 {
  // The limit is written out, so that it can't be loosened unnoticed.
  claim 0.0 <= result <= 1e-3
  claim if @is_even() { result == 0.0 }

  if @is_even() { return 0.0 }

  stiffnesses =
    frame.feet.map(foot => foot.stiffness) + frame.ties.map(tie => max(tie.stiffness, tie.sideways))
  stiffest = stiffnesses.max() else panic("uneven ground has a foot on it")
  furthest = @sinks.map(sink => sink.abs()).max() else panic("uneven ground has a foot on it")
  error = 1e-12 * stiffest * furthest
  if 0.0 <= error < most_rounding { error } else { most_rounding }
}

fn total_settlements(frame: Frame, loading: Loading, combination: Combination) -> List<F64> {
  claim if has_no_settlement(loading, combination) {
    every total in result { total == 0.0 }
  }

  var totals = List.filled(frame.feet.size, 0.0)
  for term in combination.terms {
    for load in loading.cases[term.case].loads {
      if load is :settlement(foot, distance) { totals[foot] += distance * term.factor }
    }
  }

  totals
}
