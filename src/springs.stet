// Every stiffness in the frame is a sum of plain springs, each of which resists one way of
// deforming. A motion has six numbers for each node: its shift, and then its rotation.

import ./frame { Vector }
import ./sparse { Matrix, Six, add_scaled, dot, part_at }

// Measures one deformation, such as a stretch or a twist, from the motion of two nodes. For a
// spring to the ground, b is a, and `on_b` is zero.
pub data Gauge { a: Int, on_a: Six, b: Int, on_b: Six }

pub data Spring { gauge: Gauge, stiffness: F64 }

pub fn six(linear: Vector, angular: Vector) -> Six {
  [linear.x, linear.y, linear.z, angular.x, angular.y, angular.z]
}

pub fn linear(part: Six) -> Vector { Vector { x: part[0], y: part[1], z: part[2] } }

pub fn angular(part: Six) -> Vector { Vector { x: part[3], y: part[4], z: part[5] } }

pub fn add_at(edit vector: [F64], node: Int, part: Six, scale: F64) {
  add_scaled(edit vector[6 * node..6 * node + 6], part, scale)
}

// Returns two unit vectors that are square to a unit vector, and to each other.
pub fn square_to(axis: Vector) -> [Vector; 2] {
  first = axis.unit_perpendicular() else panic("an axis has a length of 1")
  [first, axis.cross(first)]
}

pub fn Gauge.reading(self, motion: [F64]) -> F64 {
  dot(@on_a, part_at(motion, @a)) + dot(@on_b, part_at(motion, @b))
}

pub fn Spring.tension(self, motion: [F64]) -> F64 { @stiffness * @gauge.reading(motion) }

// Adds a multiple of the springs' stiffness to a matrix.
pub fn assemble(edit matrix: Matrix, springs: [Spring], scale: F64) {
  for Spring { gauge, stiffness } in springs {
    matrix.add_square(gauge.a, gauge.on_a, stiffness * scale)
    matrix.add_square(gauge.b, gauge.on_b, stiffness * scale)
    matrix.add_coupling(gauge.a, gauge.on_a, gauge.b, gauge.on_b, stiffness * scale)
  }
}

// Returns the loads that would hold the springs in this position. That's their matrix times the
// motion, but without the digits that a soft spring loses there when it's added to a stiff one.
pub fn holding_loads(springs: [Spring], motion: [F64]) -> List<F64> {
  var loads = List.filled(motion.size, 0.0)
  for spring in springs {
    add_holding(edit loads, spring.gauge, spring.tension(motion))
  }

  loads
}

// Adds the loads that would hold one spring at this tension.
pub inline fn add_holding(edit loads: [F64], gauge: Gauge, tension: F64) {
  add_at(edit loads, gauge.a, gauge.on_a, tension)
  add_at(edit loads, gauge.b, gauge.on_b, tension)
}
