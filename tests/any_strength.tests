// The strength check, tried on drawn frames.

import random
import /bamboo { solve }
import /src/deflected { Deflected }
import /src/frame { Frame, Loading, Vector }
import /src/readings { furthest_move, solve_deflected, stations_of }
import ./helpers/comparisons { is_at_rest }
import ./helpers/drawn { add_limits, add_settlements, any_frame, any_loading }
import ./helpers/plain_frame { PlainFrame, area_at, axis_of, diameters_at, inertia_at }

test "limits change nothing else in a report, and no refusal" (seed: u32) {
  var rng = random.new(seed)
  bare = any_frame(edit rng)
  bare_loading = any_loading(edit rng, bare)
  var frame = copy bare, loading = copy bare_loading
  add_limits(edit rng, edit frame, edit loading, 0.8)
  before = solve(bare, bare_loading) catch problem {
    expect solve(frame, loading) fails refusal and refusal == problem
    return
  }

  var after = solve(frame, loading)
  after.strength = none
  expect after == before
}

// Draws a frame and one combination, which is scaled to a frame margin of 1.05 to 5 if it has one.
fn near_buckling(
  edit rng: random.Rng,
  is_tapered: Bool,
  is_sinking: Bool = false,
) -> (Frame, Loading) {
  for _ in 0..200 {
    var frame = any_frame(edit rng)
    if not is_tapered {
      for edit pole in frame.poles { pole.tip_section = pole.butt_section }
    }

    var loading = any_loading(edit rng, frame)
    if is_sinking { add_settlements(edit rng, frame, edit loading) }
    loading.combinations.truncate(1)
    outcome = solve(frame, loading).outcomes[0] catch _ { continue }
    scale = min(outcome.frame_buckling.margin, 100.0) / (1.05 + 4.0 * rng.float().powi(2))

    // The plain one can't solve the very softest.
    if furthest_move(outcome) > 100.0 { continue }
    loading.combinations[0].own_weight *= scale
    for edit term in loading.combinations[0].terms { term.factor *= scale }
    return (frame, loading)
  }

  panic("about one frame in three stands")
}

fn largest(vectors: [Vector]) -> F64 { vectors.map(each => each.length()).max() else 0.0 }

test "a frame sways as the plain one does, and stands if its feet have no cause to move" (
  seed: u32,
) {
  var rng = random.new(seed)
  (frame, loading) = near_buckling(edit rng, is_tapered: false)
  expect_same_sway(frame, loading)
}

test "a frame on ground that sinks and heaves sways as the plain one does" (seed: u32) {
  var rng = random.new(seed)
  (frame, loading) = near_buckling(edit rng, is_tapered: false, is_sinking: true)
  expect_same_sway(frame, loading)
}

fn expect_same_sway(frame: Frame, loading: Loading) {
  (outcome, found) = solve_deflected(frame, loading)
  stations = stations_of(outcome)
  unswayed = PlainFrame(frame, stations, outcome.contacts, loading, loading.combinations[0])
  on_same_feet = unswayed.swayed(outcome.contacts) else panic("its margin is above 1")
  if is_at_rest(frame, on_same_feet, outcome.contacts, 0.0) {
    expect found?.contacts == outcome.contacts
  }

  deflected = found else return
  plain = unswayed.swayed(deflected.contacts) else panic("it's unstable")
  expect is_at_rest(frame, plain, deflected.contacts, 1e-7)

  forces = deflected.lashings.flat_map(each => [each.force, -each.force])
    + (deflected.feet + deflected.ties).map(each => each.force)
  for i, force in plain.spring_forces() {
    expect (force - forces[i]).length() <= 1e-4 * largest(forces)
  }

  expect_same_poles(frame, stations, deflected, plain)
}

// The plain moments come from a cubic's curvature, which is best at Gauss's two points.
fn expect_same_poles(frame: Frame, stations: [List<F64>], deflected: Deflected, plain: PlainFrame) {
  var moments = List<(Vector, Vector)>(), moves = List<(Vector, Vector)>()
  for pole, stretches in deflected.poles {
    for stretch in stretches {
      // It's wrong where a load begins or a spot lies inside an element.
      index = stations[pole].find(stretch.from) else continue
      if stations[pole].get(index + 1) != stretch.to { continue }
      moves.push((stretch.deflection_at(stretch.from), plain.deflection(pole, index)))
      for share in [0.2113248654, 0.7886751346] {
        forces = stretch.forces_at(stretch.from + (stretch.to - stretch.from) * share)
        moment = forces.bending + axis_of(frame.poles[pole]) * forces.torque
        moments.push((moment, plain.moment_at(pole, index, share)))
      }
    }
  }

  (most, furthest) = (largest(moments.map(each => each.1)), largest(moves.map(each => each.1)))
  expect largest(moves.map(((found, expected)) => found - expected)) <= 1e-4 * furthest
  expect largest(moments.map(((found, expected)) => found - expected)) <= 0.01 * most + 1e-3
}

test "no cut is used more than its pole, and no point moves further than is said" (seed: u32) {
  var rng = random.new(seed)
  (bare, bare_loading) = near_buckling(edit rng, is_tapered: true)
  var frame = bare, loading = bare_loading
  add_limits(edit rng, edit frame, edit loading, 1.0)
  loading.combinations[0].movement_limit = 1.0
  some(:stands(usages)) = solve(frame, loading).strength?.bearings[0] else return
  deflected = solve_deflected(frame, loading).1 else panic("it stands")

  var furthest = 0.0
  for index, pole in frame.poles {
    limits = pole.limits else panic("it has limits")
    var worst = 0.0
    for stretch in deflected.poles[index] {
      for step in 0..=30 {
        along = stretch.from + (stretch.to - stretch.from) * F64(step) / 30.0
        (forces, area) = (stretch.forces_at(along), area_at(pole, along))
        modulus = inertia_at(pole, along) / (diameters_at(pole, along).0 / 2.0)
        axial = max(forces.axial / limits.tension, -forces.axial / limits.compression) / area
        shear = 2.0 * forces.shear.length() / area + forces.torque.abs() / (2.0 * modulus)
        worst = max(worst, axial + forces.bending.length() / modulus / limits.bending)
        worst = max(worst, shear / limits.shear)
        furthest = max(furthest, stretch.deflection_at(along).length())
      }
    }

    ratio = usages.poles[index]?.ratio else panic("it has limits")
    expect worst * (1.0 - 1e-5) - 1e-9 <= ratio <= worst * 1.002 + 1e-9
  }

  expect usages.movement is some(found)
    and furthest * (1.0 - 1e-5) <= found.ratio <= furthest * 1.002
}
