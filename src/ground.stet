// How far a combination's settlements sink the ground, in meters.

import ./frame { Combination, Frame, Loading }

pub data Ground {
  // The frame goes down by this much as a whole. That strains nothing, so it's kept out of the
  // equations, where it would only cost digits. It's zero if there are ties, as the wall stays put.
  shared_sink: F64,

  // How much further the ground sinks under each foot, in order.
  sinks: List<F64>,
}

pub fn Ground.new(frame: Frame, loading: Loading, combination: Combination) -> Ground {
  totals = total_settlements(frame, loading, combination)
  if frame.ties.is_empty() and totals.min_by(total => total.abs()) is some(least) {
    return Ground { shared_sink: least, sinks: totals.map(total => total - least) }
  }

  Ground { shared_sink: 0.0, sinks: totals }
}

// Whether all of the frame's supports stay together, so that the ground strains nothing.
pub fn Ground.is_even(self) -> Bool { @sinks.all(sink => sink == 0.0) }

fn total_settlements(frame: Frame, loading: Loading, combination: Combination) -> List<F64> {
  var totals = List.filled(frame.feet.size, 0.0)
  for term in combination.terms {
    for load in loading.cases[term.case].loads {
      if load is :settlement(foot, distance) { totals[foot] += distance * term.factor }
    }
  }

  totals
}
