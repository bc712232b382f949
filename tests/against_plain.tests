// Compares reports on drawn frames with a plain calculation.

import random
import /bamboo { solve }
import /src/frame { Frame, Loading }
import /src/readings { furthest_move, stations_of }
import ./helpers/comparisons { expect_margin, expect_the_same }
import ./helpers/drawn { any_loading, tied_frame }
import ./helpers/lattice { lattice_frame }
import ./helpers/plain_frame { PlainFrame }

test "a crooked frame bends and buckles as the plain one does" (seed: u32) {
  var rng = random.new(seed)
  var frame = tied_frame(edit rng)
  for edit pole in frame.poles { pole.tip_section = pole.butt_section }
  loading = any_loading(edit rng, frame)
  expect_the_same(frame, loading, solve(frame, loading).outcomes)
}

test "a lattice frame with hinges and laps bends and buckles as the plain one does" (seed: u32) {
  var rng = random.new(seed)
  for _ in 0..100 {
    frame = lattice_frame(edit rng)
    loading = any_loading(edit rng, frame)

    // swinging.tests checks those that are refused. The plain one can't solve the very softest.
    report = solve(frame, loading) catch _ { continue }
    if report.outcomes.any(outcome => furthest_move(outcome) > 100.0) { continue }
    expect_the_same(frame, loading, report.outcomes)
    return
  }

  panic("about one frame in five stands")
}

fn in_thirds(stations: [F64]) -> List<F64> {
  var finer: List<F64> = [0.0]
  for i in 1..stations.size {
    step = (stations[i] - stations[i - 1]) / 3.0
    finer.extend([stations[i - 1] + step, stations[i] - step, stations[i]])
  }

  finer
}

fn shares_a_station(frame: Frame, loading: Loading, stations: [List<F64>]) -> Bool {
  var spots =
    frame.ties.map(tie => tie.at) + frame.lashings.flat_map(each => [each.first, each.second])
  for load in loading.cases.flat_map(case => case.loads) {
    if load is :point(spot, _) { spots.push(spot) }
  }

  spots.any(spot => not stations[spot.pole].has(spot.along))
}

test "a tapered frame's margin is within 1% of one from three times the elements" (seed: u32) {
  var rng = random.new(seed)
  for _ in 0..100 {
    frame = tied_frame(edit rng)
    var loading = any_loading(edit rng, frame)
    loading.combinations.truncate(1)
    outcome = solve(frame, loading).outcomes[0]

    // A spot that shares a station would move to another, and that would be a different frame.
    if shares_a_station(frame, loading, stations_of(outcome)) { continue }
    finer = stations_of(outcome).map(each => in_thirds(each))
    plain = PlainFrame(frame, finer, outcome.contacts, loading, loading.combinations[0])
    expect_margin(plain, outcome.frame_buckling.margin, 0.01)
    return
  }

  panic("most frames have a station for every spot")
}
