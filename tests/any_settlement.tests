// Settlements, tried on drawn frames.

import random
import /bamboo { solve }
import /src/frame { Load, LoadCase, Loading, Term }
import /src/samples { v }
import ./against_plain { expect_the_same, furthest_move }
import ./any_strength { add_limits, any_frame }
import ./crooked { add_settlements, any_loading }

fn in_every_combination(take given: Loading, take loads: List<Load>, factor: F64) -> Loading {
  var loading = given
  case = loading.cases.size
  loading.cases.push(LoadCase { loads })
  for edit combination in loading.combinations { combination.terms.push(Term { case, factor }) }
  loading
}

test "on uneven ground, a frame bends, buckles and lifts as the plain one does" (seed: u32) {
  var rng = random.new(seed)
  for _ in 0..100 {
    var frame = any_frame(edit rng)
    for edit pole in frame.poles { pole.tip_section = pole.butt_section }
    var loading = any_loading(edit rng, frame)
    add_settlements(edit rng, frame, edit loading)
    loading.combinations.truncate(1)

    // The plain one can't solve the very softest.
    outcomes = solve(frame, loading).outcomes catch _ { continue }
    if furthest_move(outcomes[0]) > 100.0 { continue }
    expect_the_same(frame, loading, outcomes)
    return
  }

  panic("about one frame in three stands")
}

test "a settlement of zero, or times zero, changes no report and no refusal" (seed: u32) {
  var rng = random.new(seed)
  var frame = any_frame(edit rng)
  var loading = any_loading(edit rng, frame)
  add_limits(edit rng, edit frame, edit loading, 0.3)
  (distance, factor) = if rng.chance(0.5) { (0.0, -2.0) } else { (0.01, 0.0) }
  loads = List.filled_by(frame.feet.size, foot => Load.settlement(foot, distance * F64(foot + 1)))
  sunk = in_every_combination(loading, loads, factor)
  before = solve(frame, loading) catch problem {
    expect solve(frame, sunk) fails refusal and refusal == problem
    return
  }

  expect solve(frame, sunk) == before
}

test "a frame with no ties just goes down with ground that sinks equally" (seed: u32) {
  var rng = random.new(seed)
  var frame = any_frame(edit rng)
  frame.ties.clear()
  for edit foot in frame.feet { foot.is_anchored = rng.chance(0.7) }
  var loading = any_loading(edit rng, frame)
  loading.combinations.truncate(1)
  add_limits(edit rng, edit frame, edit loading, 1.0)

  // It's anything from millimeters to kilometers, down or up.
  distance = rng.normal() * 10.0.pow(6.0 * rng.float() - 3.0)
  loads = List.filled_by(frame.feet.size, foot => Load.settlement(foot, distance))
  sunk = in_every_combination(loading, loads, 1.0)
  before = solve(frame, loading) catch problem {
    expect solve(frame, sunk) fails refusal and refusal == problem
    return
  }

  var lowered = copy before.outcomes[0]
  for edit pole in lowered.response.poles {
    for edit station in pole.stations { station.deflection -= v(0, 0, distance) }
  }

  after = solve(frame, sunk)
  expect after.outcomes[0] == lowered

  (some(was), some(now)) = (before.strength, after.strength) else panic("it has limits")
  expect now.giving_way == was.giving_way
  for i, entry in was.ranking {
    expect now.ranking[i].usage.ratio.is_near(entry.usage.ratio, 1e-7 * (1.0 + entry.usage.ratio))
  }
}
