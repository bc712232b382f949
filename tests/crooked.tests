// Makes irregular frames and loads from a seed.

import random
import /src/frame { Combination, Foot, Frame, Lashing, Load, LoadCase, Loading, Material, Pole }
import /src/frame { Section, Term, Tie, Vector }
import /src/samples { at, v }

fn between(edit rng: random.Rng, low: F64, high: F64) -> F64 { low + (high - low) * rng.float() }

fn any_vector(edit rng: random.Rng, size: F64) -> Vector {
  v(rng.normal(), rng.normal(), rng.normal()) * size
}

fn any_pole(edit rng: random.Rng, butt: Vector, tip: Vector) -> Pole {
  Pole {
    butt,
    tip,
    butt_section: Section { diameter: between(edit rng, 0.07, 0.1), wall: 0.01 },
    tip_section: Section { diameter: between(edit rng, 0.04, 0.07), wall: 0.006 },
    material: Material {
      elastic_modulus: between(edit rng, 6e9, 15e9),
      shear_modulus: 8e8,
      density: 700.0,
    },
  }
}

// Three leaning posts on pins, with a rail that's lashed beside each two of them, and two ties.
pub fn crooked_frame(edit rng: random.Rng) -> Frame {
  var frame = Frame { poles: [], lashings: [], feet: [], ties: [] }
  for index, base in [v(0, 0, 0), v(2, 0, 0), v(1, 2, 0)] {
    tip = base + v(0, 0, 3.5) + any_vector(edit rng, 0.1)
    frame.poles.push(any_pole(edit rng, base, tip))
    frame.feet.push(Foot { at: at(index, 0), stiffness: 1e7, is_anchored: true })
  }

  for post in 0..3 {
    first = at(post, between(edit rng, 2.0, 2.6))
    second = at((post + 1) % 3, between(edit rng, 2.0, 2.6))
    butt = frame.point_at(first) + any_vector(edit rng, 0.03)
    tip = frame.point_at(second) + any_vector(edit rng, 0.03)
    rail = frame.poles.size
    frame.poles.push(any_pole(edit rng, butt, tip))
    for (spot, along) in [(first, 0.0), (second, frame.poles[rail].length())] {
      scissor = between(edit rng, 10.0, 2000.0)
      frame.lashings.push(Lashing {
        first: spot,
        second: at(rail, along),
        slip: 2e5,
        scissor,
        roll: 300.0,
      })
    }
  }

  for post in 0..2 {
    spot = at(post, between(edit rng, 1.0, 2.6))
    frame.ties.push(Tie { at: spot, toward: any_vector(edit rng, 1.0), stiffness: 1e6 })
  }

  frame
}

// Three cases of loads in any direction, and three combinations that may reverse them.
pub fn any_loading(edit rng: random.Rng, frame: Frame) -> Loading {
  var loading = Loading { cases: [], combinations: [] }
  for _ in 0..3 {
    (loaded, covered) = (rng.below(frame.poles.size), rng.below(frame.poles.size))
    spot = at(loaded, rng.float() * frame.poles[loaded].length())
    from = between(edit rng, 0.0, 0.4) * frame.poles[covered].length()
    to = between(edit rng, 0.5, 1.0) * frame.poles[covered].length()
    point: Load = :point(spot, any_vector(edit rng, 300.0))
    line: Load = :line(covered, from, to, any_vector(edit rng, 100.0))
    loading.cases.push(LoadCase { loads: [point, line] })

    terms = List.filled_by(3, case => Term { case, factor: rng.normal() })
    loading.combinations.push(Combination { own_weight: between(edit rng, 0.0, 1.5), terms })
  }

  loading
}

// Has each case sink or heave the ground under about half of the feet, by up to some centimeters.
pub fn add_settlements(edit rng: random.Rng, frame: Frame, edit loading: Loading) {
  for edit case in loading.cases {
    for foot in 0..frame.feet.size {
      if rng.chance(0.5) {
        case.loads.push(:settlement(foot, 0.02 * rng.normal() * rng.float()))
      }
    }
  }
}
