// Compares an outcome with the plain calculation. That's told which feet have let go, and then
// shows for itself that they should have.

import math { pi }
import /src/contact { Contact }
import /src/frame { Frame, Loading, Spot, Vector }
import /src/outcome { Outcome }
import /src/readings { furthest_move, stations_of }
import /src/samples { v }
import ./plain_frame { PlainFrame, axis_of, inertia_at }

// Beyond this, a margin may come from forces that the plain calculation loses in rounding.
const sure_margin = 1e5

// The frame is stable just under its margin, and so under any less, and it's not just above it.
pub fn expect_margin(plain: PlainFrame, margin: F64, share: F64) {
  expect plain.is_stable(min(margin, sure_margin) * (1.0 - share))
  if margin < sure_margin { expect not plain.is_stable(margin * (1.0 + share)) }
}

// Returns the stations at which a pole can't bow in any direction.
fn held_stations(frame: Frame, outcome: Outcome, plain: PlainFrame, pole: Size) -> List<Size> {
  var all_round = frame.lashings.flat_map(lashing => [lashing.first, lashing.second])
  var one_way = List<(Spot, Vector)>()
  for tie in frame.ties {
    if tie.sideways > 0.0 { all_round.push(tie.at) } else { one_way.push((tie.at, tie.toward)) }
  }

  for i, foot in frame.feet {
    match outcome.contacts[i] {
      :planted => all_round.push(foot.at)
      :sliding => one_way.push((foot.at, v(0, 0, 1)))
      :lifted => {}
    }
  }

  for (spot, a) in one_way {
    for (other, b) in one_way {
      is_together = spot.pole == other.pole and plain.station_of(spot) == plain.station_of(other)
      sine = a.cross(b).dot(axis_of(frame.poles[spot.pole])) / a.length() / b.length()
      if is_together and sine > 1e-3 { all_round.push(spot) }
    }
  }

  all_round.filter(spot => spot.pole == pole).map(spot => plain.station_of(spot))
}

// Weighs each element's compression against Euler's load for the span that it's in.
fn least_margin(frame: Frame, outcome: Outcome, plain: PlainFrame, pole: Size) -> F64 {
  (held, stations) = (held_stations(frame, outcome, plain, pole), stations_of(outcome)[pole])
  ei = frame.poles[pole].material.elastic_modulus * inertia_at(frame.poles[pole], 0.0)
  var least = F64.infinity()
  for i in 0..stations.size - 1 {
    (below, above) = (held.filter(each => each <= i).max(), held.filter(each => each > i).min())
    span = stations[above else (stations.size - 1)] - stations[below else 0]
    length = if below is none or above is none { 2.0 * span } else { span }
    (at_start, at_end) = plain.tensions(pole, i)
    compression = -min(at_start, at_end)
    if compression > 0.0 {
      least = min(least, pi * pi * ei / length.powi(2) / compression)
    }
  }

  least
}

// Whether no unanchored foot is held down, and none has sunk into the ground.
pub fn is_at_rest(frame: Frame, plain: PlainFrame, contacts: [Contact], slack: F64) -> Bool {
  for i, foot in frame.feet {
    rise = plain.deflection(foot.at.pole, plain.station_of(foot.at)).z + plain.sunk[i]
    expect rise.is_finite()
    if not foot.is_anchored and (if contacts[i] is :lifted { -rise } else { rise }) > slack {
      return false
    }
  }

  true
}

// With no taper and the same stations, the two differ only by rounding.
pub fn expect_the_same(frame: Frame, loading: Loading, outcomes: [Outcome]) {
  for c, outcome in outcomes {
    plain =
      PlainFrame(frame, stations_of(outcome), outcome.contacts, loading, loading.combinations[c])
    expect_margin(plain, outcome.frame_buckling.margin, 2e-4)

    for pole, found in outcome.pole_buckling {
      // Reciprocals are compared, since a margin may be infinite.
      least = least_margin(frame, outcome, plain, pole)
      expect (1.0 / found.margin - 1.0 / least).abs() <= 1e-5 + 1e-5 / least
    }

    move_error = 1e-5 * furthest_move(outcome)
    for pole, response in outcome.response.poles {
      for i, station in response.stations {
        expect (station.deflection - plain.deflection(pole, i)).length() <= move_error
        expect (station.rotation - plain.rotation(pole, i)).length() <= move_error
      }

      for i, segment in response.segments {
        (at_start, at_end) = plain.tensions(pole, i)
        expect (segment.start.axial - at_start).abs() <= 0.01 + 1e-5 * at_start.abs()
        expect (segment.end.axial - at_end).abs() <= 0.01 + 1e-5 * at_end.abs()
      }
    }

    expect is_at_rest(frame, plain, outcome.contacts, 1e-8)
  }
}
