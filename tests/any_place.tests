// Where a frame is on the map, tried on drawn frames.

import random
import /bamboo { solve }
import /src/frame { Frame, Load, Vector }
import /src/response { Action }
import /src/samples { v }
import ./helpers/drawn { add_limits, any_frame, any_loading, in_every_combination }

fn moved(take given: Frame, by: Vector) -> Frame {
  var frame = given
  for edit pole in frame.poles { (pole.butt, pole.tip) = (pole.butt + by, pole.tip + by) }
  frame
}

test "a frame gets the same answer anywhere on the map, however small its loads" (seed: u32) {
  var rng = random.new(seed)
  site = v(-1e5, 1e6, 100) * (1.0 + 9.0 * rng.float())
  var on_map = moved(any_frame(edit rng), site)
  var loading = any_loading(edit rng, on_map)
  loading.combinations.truncate(1)
  add_limits(edit rng, edit on_map, edit loading, 1.0)
  scale = if rng.chance(0.5) { 0.0 } else { 10.0.pow(-8.0 * rng.float()) }
  loading.combinations[0].own_weight *= scale
  for edit term in loading.combinations[0].terms { term.factor *= scale }
  sinks = List.filled_by(on_map.feet.size, foot => Load.settlement(foot, 0.01 * rng.normal()))
  loading = in_every_combination(loading, sinks, 1.0)

  // Moving it back rounds nothing, so both have just the same shape.
  at_origin = moved(on_map, -on_map.poles[0].butt)
  expected = solve(at_origin, loading) catch problem {
    expect solve(on_map, loading) fails refusal and refusal == problem
    return
  }

  // All that differs is where the actions are.
  var found = solve(on_map, loading)
  edit response = found.outcomes[0].response
  was = expected.outcomes[0].response
  response.lashings = moved_back(response.lashings, was.lashings, on_map.poles[0].butt)
  response.feet = moved_back(response.feet, was.feet, on_map.poles[0].butt)
  response.ties = moved_back(response.ties, was.ties, on_map.poles[0].butt)
  expect found == expected
}

fn moved_back(on_map: [Action], at_origin: [Action], site: Vector) -> List<Action> {
  List.filled_by(on_map.size, i => {
    expect (on_map[i].point - site - at_origin[i].point).length() < 1e-8
    Action { ..on_map[i], point: at_origin[i].point }
  })
}
