// A straight Euler-Bernoulli beam element, whose deflection is a cubic. A `share` is a position in
// the element, from 0 at its first node to 1 at its second.

import ./frame { Pole, Vector, zero }
import ./mesh { Element }
import ./sparse { Six, add_scaled }
import ./springs { Gauge, Spring, angular, linear, six, square_to }

// A force and a moment at each of an element's two nodes.
pub data EndLoads { start: Six = [0.0; 6], end: Six = [0.0; 6] }

// The tension at one position in an element, in N.
pub data Tension { share: F64, force: F64 }

// Gauss's rules on 0..1, as (share, weight). They're exact up to degrees 3 and 5.
const two_points = [(0.21132486540518713, 0.5), (0.7886751345948129, 0.5)]

pub const three_points = [
  (0.1127016653792583, 5.0 / 18.0),
  (0.5, 8.0 / 18.0),
  (0.8872983346207417, 5.0 / 18.0),
]

// Returns springs for the element's stretch, its twist, and its curvature at two points each way.
pub fn elastic_springs(pole: Pole, element: Element) -> List<Spring> {
  (axis, length, material) = (pole.axis(), element.length(), pole.material)
  middle = pole.section_at(element.from + length / 2.0)
  var springs: List<Spring> = [
    Spring {
      gauge: between_ends(element, six(-axis, zero), six(axis, zero)),
      stiffness: material.elastic_modulus * middle.area() / length,
    },
    Spring {
      gauge: between_ends(element, six(zero, -axis), six(zero, axis)),
      stiffness: material.shear_modulus * 2.0 * middle.inertia() / length,
    },
  ]

  for side in square_to(axis) {
    for (share, weight) in two_points {
      inertia = pole.section_at(element.from + length * share).inertia()
      springs.push(Spring {
        gauge: sideways(element, axis, side, curvatures(share, length)),
        stiffness: material.elastic_modulus * inertia * weight * length,
      })
    }
  }

  springs
}

// Returns springs against the element's slope, for the stiffness that its tension gives it. They're
// negative under compression. The tension changes evenly from `start` to `end`.
pub fn load_springs(pole: Pole, element: Element, start: Tension, end: Tension) -> List<Spring> {
  (axis, length, part) = (pole.axis(), element.length(), end.share - start.share)
  var springs = List<Spring>()
  for side in square_to(axis) {
    for (point, weight) in three_points {
      springs.push(Spring {
        gauge: sideways(element, axis, side, slopes(start.share + part * point, length)),
        stiffness: (start.force + (end.force - start.force) * point) * weight * part * length,
      })
    }
  }

  springs
}

// Adds the loads at the nodes that stand for a load that's spread between two distances from the
// pole's butt. They have the same total force and moment.
pub fn EndLoads.add_spread(
  edit self,
  pole: Pole,
  element: Element,
  from: F64,
  to: F64,
  per_meter_at: fn(F64) -> Vector,
) {
  axis = pole.axis()
  for (point, weight) in three_points {
    along = from + (to - from) * point
    share = (along - element.from) / element.length()
    force = per_meter_at(along)
    lengthwise = axis * force.dot(axis)
    (across, turning) = (force - lengthwise, axis.cross(force))

    shape = deflections(share, element.length())
    at_start = six(lengthwise * (1.0 - share) + across * shape[0], turning * shape[1])
    at_end = six(lengthwise * share + across * shape[2], turning * shape[3])
    add_scaled(edit @start, at_start, weight * (to - from))
    add_scaled(edit @end, at_end, weight * (to - from))
  }
}

// Returns how far a point in an element moves, from the motion of the element's two nodes.
pub fn deflection_at(axis: Vector, length: F64, start: Six, end: Six, share: F64) -> Vector {
  shape = deflections(share, length)
  cubic = linear(start) * shape[0]
    + linear(end) * shape[2]
    + (angular(start) * shape[1] + angular(end) * shape[3]).cross(axis)

  // Only the part across the element is a cubic, since it stretches evenly.
  cubic + axis * (linear(start).mix(linear(end), share) - cubic).dot(axis)
}

// What a point's deflection gets from the deflection and the slope at the start, and then from
// those at the end. These are Hermite's cubics.
fn deflections(share: F64, length: F64) -> [F64; 4] {
  rest = 1.0 - share
  [
    rest * rest * (1.0 + 2.0 * share),
    length * share * rest * rest,
    share * share * (1.0 + 2.0 * rest),
    -length * share * share * rest,
  ]
}

fn slopes(share: F64, length: F64) -> [F64; 4] {
  rest = 1.0 - share
  from_ends = 6.0 * share * rest / length
  [-from_ends, rest * (1.0 - 3.0 * share), from_ends, share * (1.0 - 3.0 * rest)]
}

fn curvatures(share: F64, length: F64) -> [F64; 4] {
  from_ends = (12.0 * share - 6.0) / (length * length)
  [from_ends, (6.0 * share - 4.0) / length, -from_ends, (6.0 * share - 2.0) / length]
}

// Measures a mix of the ends' deflections and slopes toward one side.
fn sideways(element: Element, axis: Vector, side: Vector, mix: [F64; 4]) -> Gauge {
  tilt = axis.cross(side)
  between_ends(element, six(side * mix[0], tilt * mix[1]), six(side * mix[2], tilt * mix[3]))
}

fn between_ends(element: Element, on_a: Six, on_b: Six) -> Gauge {
  Gauge { a: element.node, on_a, b: element.node + 1, on_b }
}
