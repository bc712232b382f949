// How close each pole is to buckling by itself, if the points where it's held stay put. Each span
// is an Euler strut, with the span's thinnest section and its greatest compression.

import math { pi }
import ./connectors { Connector }
import ./frame { Frame, Pole, Vector }
import ./margin { Margin }
import ./mesh { Mesh }
import ./response { PoleResponse, Segment }

// The span of a pole that's closest to buckling, between two distances from the butt.
pub data PoleBuckling {
  from: F64,
  to: F64,

  // The greatest compression in the span, in N, or zero if there's none.
  compression: F64,

  // The compression at which the span buckles, in N.
  capacity: F64,

  // The capacity over the compression.
  margin: Margin,
}

// Two directions that cross a pole at less than this sine to each other hold it only one way.
const least_sine = 1e-3

// Returns the weakest span of each pole.
pub fn of_poles(
  frame: Frame,
  mesh: Mesh,
  connectors: [Connector],
  responses: [PoleResponse],
) -> List<PoleBuckling> {
  claim if succeeds { result.size == frame.poles.size }

  held_along = held_directions(frame, mesh, connectors)
  List.filled_by(frame.poles.size, index => {
    pole = frame.poles[index]
    segments = responses[index].segments
    nodes = held_along[mesh.first_node[index]..][..segments.size + 1]
    weakest_span(pole, segments, nodes.map(directions => holds_all_round(pole, directions)))
  })
}

// Returns the directions in which something holds each node.
fn held_directions(frame: Frame, mesh: Mesh, connectors: [Connector]) -> List<List<Vector>> {
  var held_along = List.filled(mesh.node_count, List<Vector>())
  for connector in connectors {
    shifts = connector.restraints.filter(each => each.movement is :shift and each.stiffness > 0.0)
    axes = shifts.map(each => each.axis)
    held_along[mesh.node_of(frame, connector.first).index].extend(axes)
    if connector.second is some(spot) { held_along[mesh.node_of(frame, spot).index].extend(axes) }
  }

  held_along
}

// One tie alone doesn't end a span, since the pole can still bow along the wall.
fn holds_all_round(pole: Pole, directions: [Vector]) -> Bool {
  directions.any(a => directions.any(b => a.cross(b).dot(pole.axis()).abs() > least_sine))
}

fn weakest_span(pole: Pole, segments: [Segment], is_held: [Bool]) -> PoleBuckling {
  var spans = List<PoleBuckling>(), start = 0
  for end in 1..=segments.size {
    if is_held[end] or end == segments.size {
      spans.push(span_buckling(pole, segments[start..end], is_held[start] and is_held[end]))
      start = end
    }
  }

  spans.min_by(span => span.margin) else panic("a pole has a segment")
}

// A span with a free end buckles as one of twice its length.
fn span_buckling(pole: Pole, segments: [Segment], is_held_at_both_ends: Bool) -> PoleBuckling {
  var compression = 0.0, inertia = F64.infinity()
  for segment in segments {
    compression = max(compression, -min(segment.start.axial, segment.end.axial))
    for along in [segment.from, segment.to] {
      inertia = min(inertia, pole.section_at(along).inertia())
    }
  }

  (from, to) = (segments[0].from, segments[segments.size - 1].to)
  length = if is_held_at_both_ends { to - from } else { 2.0 * (to - from) }
  capacity = pi * pi * pole.material.elastic_modulus * inertia / (length * length)
  ratio = if compression == 0.0 { F64.infinity() } else { capacity / compression }
  PoleBuckling { from, to, compression, capacity, margin: margin.from_ratio(ratio) }
}
