// How close each pole is to buckling by itself, if the points where it's held stay put. Each span
// is an Euler strut, with the span's thinnest section and its greatest compression.

import math { pi }
import ./connectors { Connector }
import ./frame { Frame, Pole, Vector }
import ./margin { Margin }
import ./mesh { Mesh }
import ./response { PoleResponse, Segment }
import ./spans { ends_span, euler_load, greatest_compression, is_a_span, is_weakest_span }
import ./spans { least_inertia, margin_of, margin_under, start_of }

// The span of a pole that's closest to buckling, between two distances from the butt.
pub data PoleBuckling {
  from: F64,
  to: F64,

  // The greatest compression in the span, in N, or zero if there's none.
  compression: F64,

  // The compression at which the span buckles, in N.
  capacity: F64,

  // The capacity over the compression.
  margin: Margin,
}

// Two directions that cross a pole at less than this sine to each other hold it only one way.
const least_sine = 1e-3

// Returns the weakest span of each pole. `is_held` comes from `held_stations`.
pub fn of_poles(
  frame: Frame,
  is_held: [List<Bool>],
  responses: [PoleResponse],
) -> List<PoleBuckling> {
  require is_held.size == frame.poles.size, responses.size == frame.poles.size

  claim if succeeds { result.size == frame.poles.size }
  claim if succeeds {
    every i, pole in frame.poles {
      is_weakest_span(result[i], pole, responses[i].segments, is_held[i])
    }
  }

  List.filled_by(
    frame.poles.size,
    i => weakest_span(frame.poles[i], responses[i].segments, is_held[i]),
  )
}

// Returns whether each station of each pole is held against bowing in every direction.
pub fn held_stations(frame: Frame, mesh: Mesh, connectors: [Connector]) -> List<List<Bool>> {
  held_along = held_directions(frame, mesh, connectors)
  List.filled_by(frame.poles.size, index => {
    nodes = held_along[mesh.first_node[index]..][..mesh.stations[index].size]
    nodes.map(directions => holds_all_round(frame.poles[index], directions))
  })
}

// Returns the directions in which something holds each node.
fn held_directions(frame: Frame, mesh: Mesh, connectors: [Connector]) -> List<List<Vector>> {
  var held_along = List.filled(mesh.node_count, List<Vector>())
  for connector in connectors {
    shifts = connector.restraints.filter(each => each.movement is :shift and each.stiffness > 0.0)
    axes = shifts.map(each => each.axis)
    held_along[mesh.node_of(frame, connector.first).index].extend(axes)
    if connector.second is some(spot) { held_along[mesh.node_of(frame, spot).index].extend(axes) }
  }

  held_along
}

// One tie alone doesn't end a span, since the pole can still bow along the wall.
fn holds_all_round(pole: Pole, directions: [Vector]) -> Bool {
  directions.any(a => directions.any(b => a.cross(b).dot(pole.axis()).abs() > least_sine))
}

fn weakest_span(pole: Pole, segments: [Segment], is_held: [Bool]) -> PoleBuckling {
  require is_held.size == segments.size + 1

  claim if succeeds { is_weakest_span(result, pole, segments, is_held) }

  var spans = List<PoleBuckling>(), start = 0
  for end in 1..is_held.size {
    invariant if end < is_held.size { start == start_of(is_held, end) }
    invariant every span in spans { is_a_span(span, pole, segments, is_held) }
    invariant every done in 1..end {
      if ends_span(is_held, done) {
        any span in spans { span.margin == margin_of(pole, segments, is_held, done) }
      }
    }

    if is_held[end] or end == segments.size {
      spans.push(span_buckling(pole, segments[start..end], is_held[start] and is_held[end]))
      start = end
    }
  }

  spans.min_by(span => span.margin) else panic("a pole has a segment")
}

// A span with a free end buckles as one of twice its length.
fn span_buckling(pole: Pole, segments: [Segment], is_held_at_both_ends: Bool) -> PoleBuckling {
  require segments.size > 0

  claim if succeeds {
    identical(result.from, segments[0].from)
      and identical(result.to, segments[segments.size - 1].to)
      and identical(result.compression, greatest_compression(segments))
      and identical(result.capacity, euler_load(pole, segments, is_held_at_both_ends))
      and result.margin == margin_under(result.compression, result.capacity)
  }

  var compression = 0.0, inertia = F64.infinity()
  for i, segment in segments {
    // Both are of the segments so far.
    invariant identical(compression, greatest_compression(segments[..i]))
    invariant identical(inertia, least_inertia(pole, segments[..i]))

    compression = max(compression, -min(segment.start.axial, segment.end.axial))
    inertia = min(inertia, pole.section_at(segment.from).inertia())
    inertia = min(inertia, pole.section_at(segment.to).inertia())
  }

  (from, to) = (segments[0].from, segments[segments.size - 1].to)
  length = if is_held_at_both_ends { to - from } else { 2.0 * (to - from) }
  capacity = pi * pi * pole.material.elastic_modulus * inertia / (length * length)
  ratio = if compression == 0.0 { F64.infinity() } else { capacity / compression }
  PoleBuckling { from, to, compression, capacity, margin: margin.from_ratio(ratio) }
}
