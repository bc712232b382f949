// Draws irregular frames, loads and limits from a seed. Some tests keep rare frames and loads by
// their seeds, so a change in what's drawn, or in its order, loses those.

import random
import /src/frame { Combination, Foot, FootLimits, Frame, Lashing, LashingLimits, Load, LoadCase }
import /src/frame { Loading, Material, Pole, PoleLimits, Section, Term, Tie, TieLimits, Vector }
import /src/samples { at, v }
import ./lattice { lattice_frame }

fn between(edit rng: random.Rng, low: F64, high: F64) -> F64 { low + (high - low) * rng.float() }

fn any_vector(edit rng: random.Rng, size: F64) -> Vector {
  v(rng.normal(), rng.normal(), rng.normal()) * size
}

fn any_pole(edit rng: random.Rng, butt: Vector, tip: Vector) -> Pole {
  Pole {
    butt,
    tip,
    butt_section: Section { diameter: between(edit rng, 0.07, 0.1), wall: 0.01 },
    tip_section: Section { diameter: between(edit rng, 0.04, 0.07), wall: 0.006 },
    material: Material {
      elastic_modulus: between(edit rng, 6e9, 15e9),
      shear_modulus: 8e8,
      density: 700.0,
    },
  }
}

// Three leaning posts on pins, with a rail that's lashed beside each two of them, and two ties.
pub fn crooked_frame(edit rng: random.Rng) -> Frame {
  var frame = Frame { poles: [], lashings: [], feet: [], ties: [] }
  for index, base in [v(0, 0, 0), v(2, 0, 0), v(1, 2, 0)] {
    tip = base + v(0, 0, 3.5) + any_vector(edit rng, 0.1)
    frame.poles.push(any_pole(edit rng, base, tip))
    frame.feet.push(Foot { at: at(index, 0), stiffness: 1e7, is_anchored: true })
  }

  for post in 0..3 {
    first = at(post, between(edit rng, 2.0, 2.6))
    second = at((post + 1) % 3, between(edit rng, 2.0, 2.6))
    butt = frame.point_at(first) + any_vector(edit rng, 0.03)
    tip = frame.point_at(second) + any_vector(edit rng, 0.03)
    rail = frame.poles.size
    frame.poles.push(any_pole(edit rng, butt, tip))
    for (spot, along) in [(first, 0.0), (second, frame.poles[rail].length())] {
      scissor = between(edit rng, 10.0, 2000.0)
      frame.lashings.push(Lashing {
        first: spot,
        second: at(rail, along),
        slip: 2e5,
        scissor,
        roll: 300.0,
      })
    }
  }

  for post in 0..2 {
    spot = at(post, between(edit rng, 1.0, 2.6))
    frame.ties.push(Tie { at: spot, toward: any_vector(edit rng, 1.0), stiffness: 1e6 })
  }

  frame
}

// A crooked frame on unanchored feet, with enough ties to hold it if they lift.
pub fn unanchored(take crooked: Frame) -> Frame {
  var frame = crooked
  for edit foot in frame.feet { foot.is_anchored = false }
  for edit tie in frame.ties { tie.sideways = 1e4 }
  frame.ties.push(Tie { ..frame.ties[0], at: at(2, 2) })
  frame
}

// A crooked frame, which is unanchored half of the time.
pub fn tied_frame(edit rng: random.Rng) -> Frame {
  frame = crooked_frame(edit rng)
  if rng.chance(0.5) { frame } else { unanchored(frame) }
}

pub fn any_frame(edit rng: random.Rng) -> Frame {
  if rng.chance(0.3) { tied_frame(edit rng) } else { lattice_frame(edit rng) }
}

// Three cases of loads in any direction, and three combinations that may reverse them.
pub fn any_loading(edit rng: random.Rng, frame: Frame) -> Loading {
  var loading = Loading { cases: [], combinations: [] }
  for _ in 0..3 {
    (loaded, covered) = (rng.below(frame.poles.size), rng.below(frame.poles.size))
    spot = at(loaded, rng.float() * frame.poles[loaded].length())
    from = between(edit rng, 0.0, 0.4) * frame.poles[covered].length()
    to = between(edit rng, 0.5, 1.0) * frame.poles[covered].length()
    point: Load = :point(spot, any_vector(edit rng, 300.0))
    line: Load = :line(covered, from, to, any_vector(edit rng, 100.0))
    loading.cases.push(LoadCase { loads: [point, line] })

    terms = List.filled_by(3, case => Term { case, factor: rng.normal() })
    loading.combinations.push(Combination { own_weight: between(edit rng, 0.0, 1.5), terms })
  }

  loading
}

// Has each case sink or heave the ground under about half of the feet, by up to some centimeters.
pub fn add_settlements(edit rng: random.Rng, frame: Frame, edit loading: Loading) {
  for edit case in loading.cases {
    for foot in 0..frame.feet.size {
      if rng.chance(0.5) {
        case.loads.push(:settlement(foot, 0.02 * rng.normal() * rng.float()))
      }
    }
  }
}

// Adds a load case, which every combination has with this factor.
pub fn in_every_combination(take given: Loading, take loads: List<Load>, factor: F64) -> Loading {
  var loading = given
  case = loading.cases.size
  loading.cases.push(LoadCase { loads })
  for edit combination in loading.combinations { combination.terms.push(Term { case, factor }) }
  loading
}

fn any_limit(edit rng: random.Rng, usual: F64) -> F64 {
  if rng.chance(0.1) { F64.infinity() } else { usual * 10.0.pow(2.0 * rng.float() - 1.0) }
}

fn any_limits(edit rng: random.Rng, usual: [F64]) -> List<F64> {
  usual.map(each => any_limit(edit rng, each))
}

// Gives each part and each combination limits, by this chance.
pub fn add_limits(edit rng: random.Rng, edit frame: Frame, edit loading: Loading, chance: F64) {
  for edit pole in frame.poles {
    x = any_limits(edit rng, [2e7, 4e7, 3e7, 3e6])
    limits = PoleLimits { compression: x[0], tension: x[1], bending: x[2], shear: x[3] }
    if rng.chance(chance) { pole.limits = limits }
  }

  for edit lashing in frame.lashings {
    x = any_limits(edit rng, [5e3, 2e3])
    if rng.chance(chance) { lashing.limits = LashingLimits { force: x[0], moment: x[1] } }
  }

  for edit foot in frame.feet {
    x = any_limits(edit rng, [5e3; 4])
    limits = FootLimits { push: x[0], pull: x[1], sideways: x[2], moment: x[3] }
    if rng.chance(chance) { foot.limits = limits }
  }

  for edit tie in frame.ties {
    x = any_limits(edit rng, [5e3; 3])
    if rng.chance(chance) {
      tie.limits = TieLimits { push: x[0], pull: x[1], sideways: x[2] }
    }
  }

  for edit combination in loading.combinations {
    if rng.chance(chance) { combination.movement_limit = any_limit(edit rng, 2.0) }
  }
}
