// Parts, frames and loads that several tests share. readings.tests has helpers for their reports.

import math { pi }
import ./frame { Combination, Foot, FootLimits, Frame, Lashing, LashingLimits, Load, LoadCase }
import ./frame { Loading, Material, Pole, PoleLimits, Section, Spot, Term, Tie, TieLimits, Vector }

// A stiffness, in N/m or N·m/rad, at which a spring's give is lost beside a pole's.
pub const rigid = 1e13

// The sample pole's stiffnesses and its weight for each meter, worked out by hand.
pub const ea = 1e10 * pi / 4.0 * (0.08.powi(2) - 0.064.powi(2))
pub const ei = 1e10 * pi / 64.0 * (0.08.powi(4) - 0.064.powi(4))
pub const gj = ei / 5.0
pub const weight_per_meter = 700.0 * 9.80665 * ea / 1e10

pub const strengths = PoleLimits { compression: 20e6, tension: 40e6, bending: 30e6, shear: 3e6 }

// Whether a value is within a share of the one that's expected.
pub fn is_close(actual: F64, expected: F64, share: F64 = 1e-6) -> Bool {
  (actual - expected).abs() <= share * expected.abs()
}

pub fn v(x: F64, y: F64, z: F64) -> Vector { Vector { x, y, z } }

pub fn at(pole: Size, along: F64) -> Spot { Spot { pole, along } }

// A pole of 80 mm, with a wall of 8 mm and no taper.
pub fn pole_between(butt: Vector, tip: Vector) -> Pole {
  section = Section { diameter: 0.08, wall: 0.008 }
  material = Material { elastic_modulus: 1e10, shear_modulus: 1e9, density: 700.0 }
  Pole { butt, tip, butt_section: section, tip_section: section, material }
}

pub fn pinned(spot: Spot) -> Foot { Foot { at: spot, stiffness: rigid, is_anchored: true } }

pub fn fixed(spot: Spot) -> Foot { Foot { ..pinned(spot), rocking: rigid } }

pub fn tie(spot: Spot, toward: Vector) -> Tie { Tie { at: spot, toward, stiffness: rigid } }

pub fn joint(first: Spot, second: Spot, scissor: F64) -> Lashing {
  Lashing { first, second, slip: 1e11, scissor, roll: 1e9 }
}

// One pole from the origin, which is fixed there.
pub fn cantilever(tip: Vector) -> Frame {
  Frame { poles: [pole_between(v(0, 0, 0), tip)], lashings: [], feet: [fixed(at(0, 0))], ties: [] }
}

// Two posts of 3 m on pins, 4 m apart along x, and a beam across their tops. Ties hold the tops in
// the plane y = 0.
pub fn portal(scissor: F64) -> Frame {
  Frame {
    poles: [
      pole_between(v(0, 0, 0), v(0, 0, 3)),
      pole_between(v(4, 0, 0), v(4, 0, 3)),
      pole_between(v(0, 0, 3), v(4, 0, 3)),
    ],
    lashings: [joint(at(0, 3), at(2, 0), scissor), joint(at(1, 3), at(2, 4), scissor)],
    feet: [pinned(at(0, 0)), pinned(at(1, 0))],
    ties: [tie(at(0, 3), v(0, 1, 0)), tie(at(1, 3), v(0, 1, 0))],
  }
}

// A post of 3 m that's lashed to a pole, which lies along x on unanchored feet at these
// distances from the post. A tie holds its top in the plane y = 0.
pub fn post_on_sill(feet: [F64]) -> Frame {
  (from, to) = (feet[0], feet[feet.size - 1])
  Frame {
    poles: [pole_between(v(0, 0, 0), v(0, 0, 3)), pole_between(v(from, 0, 0), v(to, 0, 0))],
    lashings: [
      Lashing { first: at(0, 0), second: at(1, -from), slip: 1e10, scissor: 1e10, roll: 1e10 },
    ],
    feet: feet.map(x => Foot { at: at(1, x - from), stiffness: 1e10 }),
    ties: [tie(at(0, 3), v(0, 1, 0))],
  }
}

// A level pole along x, on unanchored feet that are evenly spaced from end to end.
pub fn lying_pole(
  length: F64,
  foot_count: Size,
  stiffness: F64 = 1e10,
  rocking: F64 = 1.0,
) -> Frame {
  var frame = cantilever(v(length, 0, 0))
  frame.poles[0].material.shear_modulus = 8e8
  frame.poles[0].material.density = 750.0
  frame.feet = List.filled_by(foot_count, i => {
    Foot { at: at(0, length * F64(i) / F64(foot_count - 1)), stiffness, rocking }
  })

  frame
}

pub const endless = F64.infinity()
pub const any_foot = FootLimits { push: endless, pull: endless, sideways: endless, moment: endless }

// Gives a frame the material, strengths and stiffnesses of the owner's cases, and infinite limits.
pub fn standard(take given: Frame) -> Frame {
  var frame = given
  for edit pole in frame.poles {
    pole.material = Material { elastic_modulus: 1e10, shear_modulus: 8e8, density: 0.0 }
    pole.limits = strengths
  }

  for edit lashing in frame.lashings {
    lashing.limits = LashingLimits { force: endless, moment: endless }
  }

  for edit foot in frame.feet {
    foot = Foot { ..foot, stiffness: 1e10, rocking: min(foot.rocking, 1e10), limits: any_foot }
  }

  for edit each in frame.ties {
    each.stiffness = 1e10
    each.limits = TieLimits { push: endless, pull: endless, sideways: endless }
  }

  frame
}

// The owner's beam of 4 m, with a foot at each end and one in the middle.
pub fn beam(is_anchored: Bool = false) -> Frame {
  var frame = standard(lying_pole(4, 3))
  for edit foot in frame.feet { foot.is_anchored = is_anchored }
  frame
}

// An even load on all of that beam.
pub const deck = Load.line(0, 0.0, 4.0, v(0, 0, -500))

pub fn down(pole: Size, along: F64, force: F64) -> Load { :point(at(pole, along), v(0, 0, -force)) }

// One case, with a combination for each factor, and no own weight.
pub fn multiples_of(loads: [Load], factors: [F64]) -> Loading {
  Loading {
    cases: [LoadCase { loads }],
    combinations: factors.map(factor => {
      Combination { own_weight: 0.0, terms: [Term { case: 0, factor }] }
    }),
  }
}

pub fn only(loads: [Load]) -> Loading { multiples_of(loads, [1.0]) }

pub fn with_own_weight(loads: [Load]) -> Loading {
  var loading = only(loads)
  loading.combinations[0].own_weight = 1.0
  loading
}

// A load on the top of a post of 3 m, which is the first pole.
pub fn on_top(sideways: F64, weight: F64) -> Loading {
  only([:point(at(0, 3), v(sideways, 0, -weight))])
}
