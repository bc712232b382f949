// What a pole's margin has to be, given the forces in it and where it's held. Only claims use this.
// It repeats the formulas in pole_buckling.stet on purpose, so that a slip there isn't also here.
//
// `is_held` has an entry for each of a pole's stations, and segment i joins stations i and i + 1.

import math { pi }
import ./frame { Pole }
import ./pole_buckling { PoleBuckling }
import ./response { Segment }

// What's found is one of the pole's spans under these forces, and no span has a lower margin.
pub spec fn is_weakest_span(
  found: PoleBuckling,
  pole: Pole,
  segments: [Segment],
  is_held: [Bool],
) -> Bool {
  is_held.size == segments.size + 1
    and is_a_span(found, pole, segments, is_held)
    and every end in 1..is_held.size {
      if ends_span(is_held, end) { found.margin <= margin_of(pole, segments, is_held, end) }
    }
}

pub spec fn is_a_span(
  found: PoleBuckling,
  pole: Pole,
  segments: [Segment],
  is_held: [Bool],
) -> Bool {
  require is_held.size == segments.size + 1

  any end in 1..is_held.size {
    ends_span(is_held, end) and describes(found, pole, segments, is_held, end)
  }
}

// A span runs back from a station that's held, or from the tip, to the last that's held before it.
pub spec fn ends_span(is_held: [Bool], end: Int) -> Bool {
  0 < end < is_held.size and (is_held[end] or end == is_held.size - 1)
}

pub spec fn start_of(is_held: [Bool], end: Int) -> Int {
  require 0 < end <= is_held.size

  claim 0 <= result < end and (result == 0 or is_held[result])
  claim every station in result + 1..end { not is_held[station] }

  if end == 1 or is_held[end - 1] { end - 1 } else { start_of(is_held, end - 1) }
}

pub spec fn describes(
  found: PoleBuckling,
  pole: Pole,
  segments: [Segment],
  is_held: [Bool],
  end: Int,
) -> Bool {
  require 0 < end <= segments.size, is_held.size == segments.size + 1

  start = start_of(is_held, end)
  identical(found.from, segments[start].from)
    and identical(found.to, segments[end - 1].to)
    and identical(found.compression, greatest_compression(segments[start..end]))
    and identical(
      found.capacity,
      euler_load(pole, segments[start..end], is_held[start] and is_held[end]),
    )
    and found.margin == margin_of(pole, segments, is_held, end)
}

pub spec fn margin_of(pole: Pole, segments: [Segment], is_held: [Bool], end: Int) -> F64 {
  require 0 < end <= segments.size, is_held.size == segments.size + 1

  start = start_of(is_held, end)
  margin_under(
    greatest_compression(segments[start..end]),
    euler_load(pole, segments[start..end], is_held[start] and is_held[end]),
  )
}

// It's infinite only if there's no compression, or it's at most a billionth of the capacity.
pub spec fn margin_under(compression: F64, capacity: F64) -> F64 {
  if compression == 0.0 or capacity / compression >= 1e9 {
    F64.infinity()
  } else {
    capacity / compression
  }
}

pub spec fn euler_load(pole: Pole, span: [Segment], is_held_at_both_ends: Bool) -> F64 {
  require span.size > 0

  actual = span[span.size - 1].to - span[0].from
  length = if is_held_at_both_ends { actual } else { 2.0 * actual }
  pi * pi * pole.material.elastic_modulus * least_inertia(pole, span) / (length * length)
}

pub spec fn greatest_compression(span: [Segment]) -> F64 {
  claim result.is_nan()
    or every each in span { -each.start.axial <= result and -each.end.axial <= result }

  last = span.last() else return 0.0
  max(greatest_compression(span[..span.size - 1]), -min(last.start.axial, last.end.axial))
}

pub spec fn least_inertia(pole: Pole, span: [Segment]) -> F64 {
  last = span.last() else return F64.infinity()
  before = least_inertia(pole, span[..span.size - 1])
  min(min(before, pole.section_at(last.from).inertia()), pole.section_at(last.to).inertia())
}
