// How far a combination's settlements sink the ground, in meters.

import math
import ./frame { Frame }

pub data Ground {
  // The frame goes down by this much as a whole. That strains nothing, so it's kept out of the
  // equations, where it would only cost digits. It's zero if there are ties, as the wall stays put.
  shared_sink: F64,

  // How much further the ground sinks under each foot, in order.
  sinks: List<F64>,
}

// How far one support goes down, and how much of that may be rounding.
type Sink { distance: F64, doubt: F64 }

// That of the wall, or of a foot with no settlement.
const unmoved = Sink { distance: 0.0, doubt: 0.0 }

// Huge parts that cancel mustn't hide a real difference of a thousandth of a millimeter.
const most_doubt = 2e-7

// Sunken ground drags a foot by its stiffness times the distance, and the frame's following cancels
// nearly all of that. A float holds such a drag to 2e-16 of its size, so this share of the largest
// leaves room for some thousands of roundings in the solution.
const drag_error = 1e-12

// However far the ground moves, and however stiff the supports are, no more than this many newtons
// are put down to rounding.
const most_rounding = 1e-3

// `settlements` has a list of distances for each foot, with their factors applied.
pub fn Ground.new(frame: Frame, settlements: [List<F64>]) -> Ground {
  require settlements.size == frame.feet.size

  claim if settlements.all(each => each.is_empty()) {
    result.is_even() and result.shared_sink == 0.0
  }

  totals = total_settlements(frame, settlements)
  if frame.ties.is_empty() and totals.min_by(total => total.abs()) is some(least) {
    return Ground { shared_sink: least, sinks: totals.map(total => total - least) }
  }

  Ground { shared_sink: 0.0, sinks: totals }
}

// Whether all of the frame's supports stay together, so that the ground strains nothing.
pub fn Ground.is_even(self) -> Bool { @sinks.all(sink => sink == 0.0) }

// The error that following this ground may leave in the reactions, in N. The loads are no guide to
// that, as there may be none. Nor are the reactions, which are all error if the frame only tilts.
pub fn Ground.rounding(self, frame: Frame) -> F64 {
  // The limit is written out, so that it can't be loosened unnoticed.
  claim 0.0 <= result <= 1e-3
  claim if @is_even() { result == 0.0 }

  if @is_even() { return 0.0 }

  stiffnesses =
    frame.feet.map(foot => foot.stiffness) + frame.ties.map(tie => max(tie.stiffness, tie.sideways))
  stiffest = stiffnesses.max() else panic("uneven ground has a foot on it")
  furthest = @sinks.map(sink => sink.abs()).max() else panic("uneven ground has a foot on it")
  error = drag_error * stiffest * furthest
  if 0.0 <= error < most_rounding { error } else { most_rounding }
}

// Totals that differ only by rounding are made the same, so later code can compare them exactly.
fn total_settlements(frame: Frame, settlements: [List<F64>]) -> List<F64> {
  require settlements.size == frame.feet.size

  claim if settlements.all(each => each.is_empty()) {
    every total in result { total == 0.0 }
  }

  var supports = settlements.map(of_foot => sum_of(of_foot))
  if not frame.ties.is_empty() { supports.push(unmoved) }
  supports[..frame.feet.size].map(foot => surest_equal(foot, supports).distance)
}

fn sum_of(parts: [F64]) -> Sink {
  claim if parts.is_empty() { result == unmoved }

  if parts.is_empty() { return unmoved }

  // A part is rounded with its distance and its factor, and so is each step of a caller's own sum.
  distance = math.exact_sum(parts)
  error = F64(parts.size + 2) * F64.epsilon() * math.sum_of(parts, part => part.abs())
  Sink { distance, doubt: min(error, most_doubt + 2.0 * F64.epsilon() * distance.abs()) }
}

// Of the sinks that differ from this one only by rounding, returns the one that's least in doubt.
fn surest_equal(own: Sink, all: [Sink]) -> Sink {
  claim if own == unmoved { result == unmoved }

  if own.doubt == 0.0 { return own }
  equals = all.filter(other => (other.distance - own.distance).abs() < other.doubt + own.doubt)
  equals.min_by(other => other.doubt) else own
}
