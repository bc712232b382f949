// Unpacks a combination into its loads, with their factors applied. The calculation takes all of
// its loads from here. Only balance.stet walks the terms again, since it checks the result.

import ./frame { Combination, Frame, Loading, Spot, Term, Vector }
import ./ground { Ground }

// A load that acts on a pole, as in a Load.
pub type PoleLoad =
  | point(at: Spot, force: Vector)
  | line(pole: Size, from: F64, to: F64, per_meter: Vector)

pub data FactoredLoads {
  // The factor on the poles' own weight.
  own_weight: F64,

  // In the order of the terms, and then of each case's loads.
  on_poles: List<PoleLoad>,
  ground: Ground,
}

spec fn has_no_settlement(loading: Loading, combination: Combination) -> Bool {
  every term in combination.terms {
    term.case < loading.cases.size
      and every load in loading.cases[term.case].loads { load is not :settlement(_, _) }
  }
}

pub fn FactoredLoads.new(
  frame: Frame,
  loading: Loading,
  combination: Combination,
) -> FactoredLoads {
  claim if has_no_settlement(loading, combination) {
    result.ground.is_even() and result.ground.shared_sink == 0.0
  }

  var on_poles = List<PoleLoad>(), settlements = List.filled(frame.feet.size, List<F64>())
  for Term { case, factor } in combination.terms {
    invariant if has_no_settlement(loading, combination) {
      settlements.all(each => each.is_empty())
    }

    for load in loading.cases[case].loads {
      match load {
        :point(at, force) => on_poles.push(:point(at, force * factor))
        :line(pole, from, to, per_meter) => on_poles.push(:line(pole, from, to, per_meter * factor))
        :settlement(foot, distance) => settlements[foot].push(distance * factor)
      }
    }
  }

  FactoredLoads { own_weight: combination.own_weight, on_poles, ground: Ground(frame, settlements) }
}
