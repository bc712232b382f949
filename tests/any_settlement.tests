// Settlements, tried on drawn frames.

import random
import /bamboo { solve }
import /src/frame { Combination, Load, Loading }
import /src/readings { furthest_move }
import /src/samples { lying_pole, v }
import ./helpers/comparisons { expect_the_same }
import ./helpers/drawn { add_limits, add_settlements, any_frame, any_loading, crooked_frame }
import ./helpers/drawn { in_every_combination }

test "on uneven ground, a frame bends, buckles and lifts as the plain one does" (seed: u32) {
  var rng = random.new(seed)
  for _ in 0..100 {
    var frame = any_frame(edit rng)
    for edit pole in frame.poles { pole.tip_section = pole.butt_section }
    var loading = any_loading(edit rng, frame)
    add_settlements(edit rng, frame, edit loading)
    loading.combinations.truncate(1)

    // The plain one can't solve the very softest.
    outcomes = solve(frame, loading).outcomes catch _ { continue }
    if furthest_move(outcomes[0]) > 100.0 { continue }
    expect_the_same(frame, loading, outcomes)
    return
  }

  panic("about one frame in three stands")
}

test "a settlement of zero, or times zero, changes no report and no refusal" (seed: u32) {
  var rng = random.new(seed)
  var frame = any_frame(edit rng)
  var loading = any_loading(edit rng, frame)
  add_limits(edit rng, edit frame, edit loading, 0.3)
  (distance, factor) = if rng.chance(0.5) { (0.0, -2.0) } else { (0.01, 0.0) }
  loads = List.filled_by(frame.feet.size, foot => Load.settlement(foot, distance * F64(foot + 1)))
  sunk = in_every_combination(loading, loads, factor)
  before = solve(frame, loading) catch problem {
    expect solve(frame, sunk) fails refusal and refusal == problem
    return
  }

  expect solve(frame, sunk) == before
}

test "a frame with no ties just goes down with ground that sinks equally" (seed: u32) {
  var rng = random.new(seed)
  var frame = any_frame(edit rng)
  frame.ties.clear()
  for edit foot in frame.feet { foot.is_anchored = rng.chance(0.7) }
  var loading = any_loading(edit rng, frame)
  loading.combinations.truncate(1)
  add_limits(edit rng, edit frame, edit loading, 1.0)

  // It's anything from millimeters to kilometers, down or up.
  distance = rng.normal() * 10.0.pow(6.0 * rng.float() - 3.0)
  loads = List.filled_by(frame.feet.size, foot => Load.settlement(foot, distance))
  sunk = in_every_combination(loading, loads, 1.0)
  before = solve(frame, loading) catch problem {
    expect solve(frame, sunk) fails refusal and refusal == problem
    return
  }

  var lowered = copy before.outcomes[0]
  for edit pole in lowered.response.poles {
    for edit station in pole.stations { station.deflection -= v(0, 0, distance) }
  }

  after = solve(frame, sunk)
  expect after.outcomes[0] == lowered

  (some(was), some(now)) = (before.strength, after.strength) else panic("it has limits")
  expect now.giving_way == was.giving_way
  for i, entry in was.ranking {
    expect now.ranking[i].usage.ratio.is_near(entry.usage.ratio, 1e-7 * (1.0 + entry.usage.ratio))
  }
}

// Sinks a foot by whole micrometers, in up to 30 parts with their own factors. Written as decimals,
// they add up exactly, though they may all but cancel.
fn sunk_in_parts(
  edit rng: random.Rng,
  take given: Loading,
  foot: Size,
  micrometers: Int,
) -> Loading {
  var loading = given, nanometers_left = 1000 * micrometers
  for _ in 0..rng.below(30) {
    (part, hundredths) = (rng.between(-9, 9) * 10.pow(rng.below(7)), rng.between(-300, 300))
    load = Load.settlement(foot, F64(part) / 1e6)
    loading = in_every_combination(loading, [load], F64(hundredths) / 100.0)
    nanometers_left -= 10 * part * hundredths
  }

  in_every_combination(loading, [:settlement(foot, F64(nanometers_left) / 1e8)], 0.1)
}

// Sinks each foot by its own distance, in micrometers, with no other load. Returns that given
// whole, and in parts.
fn whole_and_split(edit rng: random.Rng, sinks: [Int]) -> (Loading, Loading) {
  idle = Loading { cases: [], combinations: [Combination { own_weight: 0.0, terms: [] }] }
  loads = List.filled_by(sinks.size, foot => Load.settlement(foot, F64(sinks[foot]) / 1e6))
  var split = copy idle
  for foot, sink in sinks { split = sunk_in_parts(edit rng, split, foot, sink) }
  (in_every_combination(idle, loads, 1.0), split)
}

test "a weightless frame with no ties just goes down, however each distance is split" (seed: u32) {
  var rng = random.new(seed)
  var frame = crooked_frame(edit rng)
  frame.ties.clear()
  for edit foot in frame.feet { foot.is_anchored = rng.chance(0.3) }
  sink = rng.between(-9, 9) * 10.pow(rng.below(9))
  (_, split) = whole_and_split(edit rng, List.filled(frame.feet.size, sink))
  outcome = solve(frame, split).outcomes[0]
  expect outcome.contacts.all(contact => contact is :planted)
  expect outcome.response.feet.all(foot => foot.force == v(0, 0, 0))
  for station in outcome.response.poles.flat_map(pole => pole.stations) {
    expect (station.deflection - v(0, 0, -F64(sink) / 1e6)).length() < 1e-12
  }
}

test "just the feet that sink a micrometer further lift, however each distance is split" (
  seed: u32,
) {
  var rng = random.new(seed)
  frame = lying_pole(4, rng.between(3, 8))

  // The ends stay on the higher ground.
  level = rng.between(-9, 9) * 10.pow(rng.below(7))
  var sinks = List.filled(frame.feet.size, level)
  for edit sink in sinks[1..frame.feet.size - 1] { sink += rng.below(2) }
  (whole, split) = whole_and_split(edit rng, sinks)
  expect solve(frame, split).outcomes[0].contacts == solve(frame, whole).outcomes[0].contacts
}
