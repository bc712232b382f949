// Ways to read a report, which several tests share.

import /bamboo { solve }
import ./deflected { Deflected, deflect }
import ./frame { Frame, Loading }
import ./model { Model }
import ./outcome { Outcome }
import ./samples { is_close }
import ./strength { Strength }
import ./usage { Check, Usage, Usages }

pub fn stations_of(outcome: Outcome) -> List<List<F64>> {
  outcome.response.poles.map(pole => pole.stations.map(station => station.along))
}

pub fn furthest_move(outcome: Outcome) -> F64 {
  outcome.response.poles.flat_map(pole => pole.stations.map(each => each.deflection.length())).max()
    else 0.0
}

pub fn expect_pushes(outcome: Outcome, pushes: [F64], share: F64 = 0.01) {
  for i, foot in outcome.response.feet { expect is_close(foot.force.z, pushes[i], share) }
}

pub fn height_at(outcome: Outcome, along: F64) -> F64 {
  station = outcome.response.poles[0].stations.first_where(each => each.along == along)
  station?.deflection.z else panic("there's a station there")
}

pub fn strength_of(frame: Frame, loading: Loading) -> Strength {
  solve(frame, loading).strength else panic("it has limits")
}

pub fn usages_in(frame: Frame, loading: Loading, combination: Size = 0) -> Usages {
  :stands(usages) = strength_of(frame, loading).bearings[combination] else panic("it gave way")
  usages
}

// Whether this check governs, with a ratio that's within a share of the one that's expected.
pub fn is_usage(found: Usage?, ratio: F64, check: Check, share: F64 = 1e-6) -> Bool {
  found is some(usage) and is_close(usage.ratio, ratio, share) and usage.check == check
}

// The first combination's outcome, and its deflected frame.
pub fn solve_deflected(frame: Frame, loading: Loading) -> (Outcome, Deflected?) {
  outcome = solve(frame, loading).outcomes[0]
  (outcome, deflect(Model(frame, loading), loading.combinations[0], outcome))
}
