// Compares reports on drawn frames with a plain calculation. That's told which feet have let go,
// and then shows for itself that they should have.

import math { pi }
import random
import /bamboo { solve }
import /src/frame { Frame, Loading, Spot, Tie, Vector }
import /src/outcome { Outcome }
import /src/readings { furthest_move, stations_of }
import /src/samples { at, v }
import ./crooked { any_loading, crooked_frame }
import ./lattice { lattice_frame }
import ./plain_frame { PlainFrame, axis_of, inertia_at }

// Beyond this, a margin may come from forces that the plain calculation loses in rounding.
const sure_margin = 1e5

// The frame is stable just under its margin, and so under any less, and it's not just above it.
fn expect_margin(plain: PlainFrame, margin: F64, share: F64) {
  expect plain.is_stable(min(margin, sure_margin) * (1.0 - share))
  if margin < sure_margin { expect not plain.is_stable(margin * (1.0 + share)) }
}

// Returns the stations at which a pole can't bow in any direction.
fn held_stations(frame: Frame, outcome: Outcome, plain: PlainFrame, pole: Size) -> List<Size> {
  var all_round = frame.lashings.flat_map(lashing => [lashing.first, lashing.second])
  var one_way = List<(Spot, Vector)>()
  for tie in frame.ties {
    if tie.sideways > 0.0 { all_round.push(tie.at) } else { one_way.push((tie.at, tie.toward)) }
  }

  for i, foot in frame.feet {
    match outcome.contacts[i] {
      :planted => all_round.push(foot.at)
      :sliding => one_way.push((foot.at, v(0, 0, 1)))
      :lifted => {}
    }
  }

  for (spot, a) in one_way {
    for (other, b) in one_way {
      is_together = spot.pole == other.pole and plain.station_of(spot) == plain.station_of(other)
      sine = a.cross(b).dot(axis_of(frame.poles[spot.pole])) / a.length() / b.length()
      if is_together and sine > 1e-3 { all_round.push(spot) }
    }
  }

  all_round.filter(spot => spot.pole == pole).map(spot => plain.station_of(spot))
}

// Weighs each element's compression against Euler's load for the span that it's in.
fn least_margin(frame: Frame, outcome: Outcome, plain: PlainFrame, pole: Size) -> F64 {
  (held, stations) = (held_stations(frame, outcome, plain, pole), stations_of(outcome)[pole])
  ei = frame.poles[pole].material.elastic_modulus * inertia_at(frame.poles[pole], 0.0)
  var least = F64.infinity()
  for i in 0..stations.size - 1 {
    (below, above) = (held.filter(each => each <= i).max(), held.filter(each => each > i).min())
    span = stations[above else (stations.size - 1)] - stations[below else 0]
    length = if below is none or above is none { 2.0 * span } else { span }
    (at_start, at_end) = plain.tensions(pole, i)
    compression = -min(at_start, at_end)
    if compression > 0.0 {
      least = min(least, pi * pi * ei / length.powi(2) / compression)
    }
  }

  least
}

// With no taper and the same stations, the two differ only by rounding.
pub fn expect_the_same(frame: Frame, loading: Loading, outcomes: [Outcome]) {
  for c, outcome in outcomes {
    plain =
      PlainFrame(frame, stations_of(outcome), outcome.contacts, loading, loading.combinations[c])
    expect_margin(plain, outcome.frame_buckling.margin, 2e-4)

    for pole, found in outcome.pole_buckling {
      // Reciprocals are compared, since a margin may be infinite.
      least = least_margin(frame, outcome, plain, pole)
      expect (1.0 / found.margin - 1.0 / least).abs() <= 1e-5 + 1e-5 / least
    }

    move_error = 1e-5 * furthest_move(outcome)
    for pole, response in outcome.response.poles {
      for i, station in response.stations {
        expect (station.deflection - plain.deflection(pole, i)).length() <= move_error
        expect (station.rotation - plain.rotation(pole, i)).length() <= move_error
      }

      for i, segment in response.segments {
        (at_start, at_end) = plain.tensions(pole, i)
        expect (segment.start.axial - at_start).abs() <= 0.01 + 1e-5 * at_start.abs()
        expect (segment.end.axial - at_end).abs() <= 0.01 + 1e-5 * at_end.abs()
      }
    }

    for i, foot in frame.feet {
      rise = plain.deflection(foot.at.pole, plain.station_of(foot.at)).z + plain.sunk[i]
      expect foot.is_anchored
        or if outcome.contacts[i] is :lifted { rise > -1e-8 } else { rise < 1e-8 }
    }
  }
}

// A crooked frame, on anchors or else on resting feet with enough ties to hold it if they lift.
pub fn tied_frame(edit rng: random.Rng) -> Frame {
  var frame = crooked_frame(edit rng)
  if rng.chance(0.5) { return frame }
  for edit foot in frame.feet { foot.is_anchored = false }
  for edit tie in frame.ties { tie.sideways = 1e4 }
  frame.ties.push(Tie { ..frame.ties[0], at: at(2, 2) })
  frame
}

test "a crooked frame bends and buckles as the plain one does" (seed: u32) {
  var rng = random.new(seed)
  var frame = tied_frame(edit rng)
  for edit pole in frame.poles { pole.tip_section = pole.butt_section }
  loading = any_loading(edit rng, frame)
  expect_the_same(frame, loading, solve(frame, loading).outcomes)
}

test "so does a lattice frame, with its hinges and laps" (seed: u32) {
  var rng = random.new(seed)
  for _ in 0..100 {
    frame = lattice_frame(edit rng)
    loading = any_loading(edit rng, frame)

    // swinging.tests checks those that are refused. The plain one can't solve the very softest.
    report = solve(frame, loading) catch _ { continue }
    if report.outcomes.any(outcome => furthest_move(outcome) > 100.0) { continue }
    expect_the_same(frame, loading, report.outcomes)
    return
  }

  panic("about one frame in five stands")
}

fn in_thirds(stations: [F64]) -> List<F64> {
  var finer: List<F64> = [0.0]
  for i in 1..stations.size {
    step = (stations[i] - stations[i - 1]) / 3.0
    finer.extend([stations[i - 1] + step, stations[i] - step, stations[i]])
  }

  finer
}

fn shares_a_station(frame: Frame, loading: Loading, stations: [List<F64>]) -> Bool {
  var spots =
    frame.ties.map(tie => tie.at) + frame.lashings.flat_map(each => [each.first, each.second])
  for load in loading.cases.flat_map(case => case.loads) {
    if load is :point(spot, _) { spots.push(spot) }
  }

  spots.any(spot => not stations[spot.pole].has(spot.along))
}

test "a tapered frame's margin is within 1% of one from three times the elements" (seed: u32) {
  var rng = random.new(seed)
  for _ in 0..100 {
    frame = tied_frame(edit rng)
    var loading = any_loading(edit rng, frame)
    loading.combinations.truncate(1)
    outcome = solve(frame, loading).outcomes[0]

    // A spot that shares a station would move to another, and that would be a different frame.
    if shares_a_station(frame, loading, stations_of(outcome)) { continue }
    finer = stations_of(outcome).map(each => in_thirds(each))
    plain = PlainFrame(frame, finer, outcome.contacts, loading, loading.combinations[0])
    expect_margin(plain, outcome.frame_buckling.margin, 0.01)
    return
  }

  panic("most frames have a station for every spot")
}
