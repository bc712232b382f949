// The strength check, tried on drawn frames.

import random
import /bamboo { solve }
import /src/contact { Contact }
import /src/deflected { Deflected }
import /src/frame { FootLimits, Frame, LashingLimits, Loading, PoleLimits, TieLimits, Vector }
import /src/readings { furthest_move, solve_deflected, stations_of }
import ./against_plain { tied_frame }
import ./crooked { add_settlements, any_loading }
import ./lattice { lattice_frame }
import ./plain_frame { PlainFrame, area_at, axis_of, diameters_at, inertia_at }

fn any_limit(edit rng: random.Rng, usual: F64) -> F64 {
  if rng.chance(0.1) { F64.infinity() } else { usual * 10.0.pow(2.0 * rng.float() - 1.0) }
}

fn any_limits(edit rng: random.Rng, usual: [F64]) -> List<F64> {
  usual.map(each => any_limit(edit rng, each))
}

// Gives each part and each combination limits, by this chance.
pub fn add_limits(edit rng: random.Rng, edit frame: Frame, edit loading: Loading, chance: F64) {
  for edit pole in frame.poles {
    x = any_limits(edit rng, [2e7, 4e7, 3e7, 3e6])
    limits = PoleLimits { compression: x[0], tension: x[1], bending: x[2], shear: x[3] }
    if rng.chance(chance) { pole.limits = limits }
  }

  for edit lashing in frame.lashings {
    x = any_limits(edit rng, [5e3, 2e3])
    if rng.chance(chance) { lashing.limits = LashingLimits { force: x[0], moment: x[1] } }
  }

  for edit foot in frame.feet {
    x = any_limits(edit rng, [5e3; 4])
    limits = FootLimits { push: x[0], pull: x[1], sideways: x[2], moment: x[3] }
    if rng.chance(chance) { foot.limits = limits }
  }

  for edit tie in frame.ties {
    x = any_limits(edit rng, [5e3; 3])
    if rng.chance(chance) {
      tie.limits = TieLimits { push: x[0], pull: x[1], sideways: x[2] }
    }
  }

  for edit combination in loading.combinations {
    if rng.chance(chance) { combination.movement_limit = any_limit(edit rng, 2.0) }
  }
}

pub fn any_frame(edit rng: random.Rng) -> Frame {
  if rng.chance(0.3) { tied_frame(edit rng) } else { lattice_frame(edit rng) }
}

test "limits change nothing else in a report, and no refusal" (seed: u32) {
  var rng = random.new(seed)
  bare = any_frame(edit rng)
  bare_loading = any_loading(edit rng, bare)
  var frame = copy bare, loading = copy bare_loading
  add_limits(edit rng, edit frame, edit loading, 0.8)
  before = solve(bare, bare_loading) catch problem {
    expect solve(frame, loading) fails refusal and refusal == problem
    return
  }

  var after = solve(frame, loading)
  after.strength = none
  expect after == before
}

// Draws a frame and one combination, which is scaled to a frame margin of 1.05 to 5 if it has one.
fn near_buckling(
  edit rng: random.Rng,
  is_tapered: Bool,
  is_sinking: Bool = false,
) -> (Frame, Loading) {
  for _ in 0..200 {
    var frame = any_frame(edit rng)
    if not is_tapered {
      for edit pole in frame.poles { pole.tip_section = pole.butt_section }
    }

    var loading = any_loading(edit rng, frame)
    if is_sinking { add_settlements(edit rng, frame, edit loading) }
    loading.combinations.truncate(1)
    outcome = solve(frame, loading).outcomes[0] catch _ { continue }
    scale = min(outcome.frame_buckling.margin, 100.0) / (1.05 + 4.0 * rng.float().powi(2))

    // The plain one can't solve the very softest.
    if furthest_move(outcome) > 100.0 { continue }
    loading.combinations[0].own_weight *= scale
    for edit term in loading.combinations[0].terms { term.factor *= scale }
    return (frame, loading)
  }

  panic("about one frame in three stands")
}

fn largest(vectors: [Vector]) -> F64 { vectors.map(each => each.length()).max() else 0.0 }

// Whether no resting foot is held down, and none has sunk into the ground.
pub fn is_at_rest(frame: Frame, plain: PlainFrame, contacts: [Contact], slack: F64) -> Bool {
  for i, foot in frame.feet {
    rise = plain.deflection(foot.at.pole, plain.station_of(foot.at)).z + plain.sunk[i]
    if not foot.is_anchored and (if contacts[i] is :lifted { -rise } else { rise }) > slack {
      return false
    }
  }

  true
}

test "a frame sways as the plain one does, and stands if its feet have no cause to move" (
  seed: u32,
) {
  var rng = random.new(seed)
  (frame, loading) = near_buckling(edit rng, is_tapered: false)
  expect_same_sway(frame, loading)
}

test "so does one on ground that sinks and heaves" (seed: u32) {
  var rng = random.new(seed)
  (frame, loading) = near_buckling(edit rng, is_tapered: false, is_sinking: true)
  expect_same_sway(frame, loading)
}

fn expect_same_sway(frame: Frame, loading: Loading) {
  (outcome, found) = solve_deflected(frame, loading)
  stations = stations_of(outcome)
  unswayed = PlainFrame(frame, stations, outcome.contacts, loading, loading.combinations[0])
  on_same_feet = unswayed.swayed(outcome.contacts) else panic("its margin is above 1")
  if is_at_rest(frame, on_same_feet, outcome.contacts, 0.0) {
    expect found?.contacts == outcome.contacts
  }

  deflected = found else return
  plain = unswayed.swayed(deflected.contacts) else panic("it's unstable")
  expect is_at_rest(frame, plain, deflected.contacts, 1e-7)

  forces = deflected.lashings.flat_map(each => [each.force, -each.force])
    + (deflected.feet + deflected.ties).map(each => each.force)
  for i, force in plain.spring_forces() {
    expect (force - forces[i]).length() <= 1e-4 * largest(forces)
  }

  expect_same_poles(frame, stations, deflected, plain)
}

// The plain moments come from a cubic's curvature, which is best at Gauss's two points.
fn expect_same_poles(frame: Frame, stations: [List<F64>], deflected: Deflected, plain: PlainFrame) {
  var moments = List<(Vector, Vector)>(), moves = List<(Vector, Vector)>()
  for pole, stretches in deflected.poles {
    for stretch in stretches {
      // It's wrong where a load begins or a spot lies inside an element.
      index = stations[pole].find(stretch.from) else continue
      if stations[pole].get(index + 1) != stretch.to { continue }
      moves.push((stretch.deflection_at(stretch.from), plain.deflection(pole, index)))
      for share in [0.2113248654, 0.7886751346] {
        forces = stretch.forces_at(stretch.from + (stretch.to - stretch.from) * share)
        moment = forces.bending + axis_of(frame.poles[pole]) * forces.torque
        moments.push((moment, plain.moment_at(pole, index, share)))
      }
    }
  }

  (most, furthest) = (largest(moments.map(each => each.1)), largest(moves.map(each => each.1)))
  expect largest(moves.map(((found, expected)) => found - expected)) <= 1e-4 * furthest
  expect largest(moments.map(((found, expected)) => found - expected)) <= 0.01 * most + 1e-3
}

test "no cut is used more than its pole, and no point moves further than is said" (seed: u32) {
  var rng = random.new(seed)
  (bare, bare_loading) = near_buckling(edit rng, is_tapered: true)
  var frame = bare, loading = bare_loading
  add_limits(edit rng, edit frame, edit loading, 1.0)
  loading.combinations[0].movement_limit = 1.0
  some(:stands(usages)) = solve(frame, loading).strength?.bearings[0] else return
  deflected = solve_deflected(frame, loading).1 else panic("it stands")

  var furthest = 0.0
  for index, pole in frame.poles {
    limits = pole.limits else panic("it has limits")
    var worst = 0.0
    for stretch in deflected.poles[index] {
      for step in 0..=30 {
        along = stretch.from + (stretch.to - stretch.from) * F64(step) / 30.0
        (forces, area) = (stretch.forces_at(along), area_at(pole, along))
        modulus = inertia_at(pole, along) / (diameters_at(pole, along).0 / 2.0)
        axial = max(forces.axial / limits.tension, -forces.axial / limits.compression) / area
        shear = 2.0 * forces.shear.length() / area + forces.torque.abs() / (2.0 * modulus)
        worst = max(worst, axial + forces.bending.length() / modulus / limits.bending)
        worst = max(worst, shear / limits.shear)
        furthest = max(furthest, stretch.deflection_at(along).length())
      }
    }

    ratio = usages.poles[index]?.ratio else panic("it has limits")
    expect worst * (1.0 - 1e-5) - 1e-9 <= ratio <= worst * 1.002 + 1e-9
  }

  expect usages.movement is some(found)
    and furthest * (1.0 - 1e-5) <= found.ratio <= furthest * 1.002
}
