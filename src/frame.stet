// What the designer describes: a frame, and the loads on it. Units are meters, newtons, pascals,
// kilograms and radians, and z points up. Parts refer to each other by position in their lists.
// A limit has to be above zero, and may be infinite.

import math { pi }
import vectors

pub type Vector = vectors.Vec3<F64>

pub const zero = Vector { x: 0.0, y: 0.0, z: 0.0 }
pub const up = Vector { x: 0.0, y: 0.0, z: 1.0 }

// Standard gravity, in m/s².
pub const gravity = 9.80665

// A hollow round section, in meters.
pub data Section {
  // The outside diameter.
  diameter: F64,

  // The wall's thickness, which is half the diameter for a solid pole.
  wall: F64,
}

pub data Material {
  // Young's modulus along the grain, in Pa.
  elastic_modulus: F64,

  // The modulus for twisting, in Pa.
  shear_modulus: F64,

  // The density of the wall, in kg/m³.
  density: F64,
}

// The stresses that a pole can bear, in Pa.
pub data PoleLimits { compression: F64, tension: F64, bending: F64, shear: F64 }

// The force and the moment that a lashing can bear in any direction, in N and N·m.
pub data LashingLimits { force: F64, moment: F64 }

// What a foot can bear, in N and N·m. Push and pull are vertical.
pub data FootLimits { push: F64, pull: F64, sideways: F64, moment: F64 }

// What a tie can bear, in N. Push and pull are along its direction.
pub data TieLimits { push: F64, pull: F64, sideways: F64 }

// One straight, unbroken pole, which tapers evenly from its butt to its tip.
pub data Pole {
  butt: Vector,
  tip: Vector,
  butt_section: Section,
  tip_section: Section,
  material: Material,
  limits: PoleLimits? = none,
}

// A point on a pole's center line.
pub data Spot {
  pole: Size,

  // The distance from the butt, in meters.
  along: F64,
}

// Springs that join two poles, halfway between a spot on each. The spots may coincide, or lie side
// by side as those of real poles do.
pub data Lashing {
  first: Spot,
  second: Spot,

  // The stiffness against sliding or parting, in N/m, which is the same in every direction.
  slip: F64,

  // The stiffness against a change in the angle between the poles, in N·m/rad. Zero is a hinge.
  scissor: F64,

  // The stiffness against either pole turning about its own length, in N·m/rad. It may be zero.
  roll: F64,
  limits: LashingLimits? = none,
}

// Where a pole stands on the ground.
pub data Foot {
  at: Spot,

  // The stiffness against sinking or sliding, in N/m.
  stiffness: F64,

  // The stiffness against turning about any axis, in N·m/rad. Zero is a pin.
  rocking: F64 = 0.0,

  // Whether the ground can hold it down. Otherwise it lifts when it's pulled, and then holds
  // nothing.
  is_anchored: Bool = false,
  limits: FootLimits? = none,
}

// A tie to the wall, which both pulls and pushes.
pub data Tie {
  at: Spot,

  // The direction from the pole to the wall. Its length doesn't matter.
  toward: Vector,

  // The stiffness in that direction, in N/m.
  stiffness: F64,

  // The stiffness both along the wall and up it, in N/m. It's zero for a wire and a strut.
  sideways: F64 = 0.0,
  limits: TieLimits? = none,
}

pub data Frame { poles: List<Pole>, lashings: List<Lashing>, feet: List<Foot>, ties: List<Tie> }

// A `point` load is in N. A `line` load is in N for each meter of pole between `from` and `to`,
// which are distances from the butt. A `settlement` sinks the ground under one of the frame's feet
// by a distance in meters, or heaves it if that's negative.
pub type Load =
  | point(at: Spot, force: Vector)
  | line(pole: Size, from: F64, to: F64, per_meter: Vector)
  | settlement(foot: Size, distance: F64)

// Loads that come and go together, such as a gang of workers, a stack of bricks or one wind.
pub data LoadCase { loads: List<Load> }

// A multiple of a load case. A negative factor reverses it.
pub data Term { case: Size, factor: F64 }

// Loads that act at the same time.
pub data Combination {
  // The factor on the poles' own weight.
  own_weight: F64,
  terms: List<Term>,

  // How far any point of any pole may move, in meters.
  movement_limit: F64? = none,
}

pub data Loading { cases: List<LoadCase>, combinations: List<Combination> }

pub fn Section.area(self) -> F64 { pi * @wall * (@diameter - @wall) }

// The second moment of area for bending. The one for twisting is twice this.
pub fn Section.inertia(self) -> F64 {
  bore = @diameter - 2.0 * @wall
  @area() * (@diameter * @diameter + bore * bore) / 16.0
}

pub fn Pole.length(self) -> F64 { (@tip - @butt).length() }

// The unit vector from the butt toward the tip.
pub fn Pole.axis(self) -> Vector { (@tip - @butt) / @length() }

pub fn Pole.point_at(self, along: F64) -> Vector { @butt + @axis() * along }

pub fn Pole.section_at(self, along: F64) -> Section {
  share = along / @length()
  Section {
    diameter: @butt_section.diameter + (@tip_section.diameter - @butt_section.diameter) * share,
    wall: @butt_section.wall + (@tip_section.wall - @butt_section.wall) * share,
  }
}

// The pole's own weight for each meter of its length, in N/m.
pub fn Pole.weight_at(self, along: F64) -> Vector {
  up * (-gravity * @material.density * @section_at(along).area())
}

pub fn Frame.point_at(self, spot: Spot) -> Vector { @poles[spot.pole].point_at(spot.along) }
