// Divides each pole into beam elements, with a node wherever something is fastened or loaded.

import ./connectors { Node }
import ./frame { Frame, Loading, Pole, Spot }
import ./offset { Offset }

// Each stretch between two marks is divided into this many elements. With four, the buckling load
// of a span is within 0.06% if it's pinned, and 0.8% if it's clamped.
const elements_per_stretch = 4

// To follow a taper, a pole has about this many elements at least.
const elements_per_pole = 8

// The part of a pole between two distances from its butt. It joins `node` to `node + 1`.
pub data Element { pole: Size, node: Int, from: F64, to: F64 }

pub type Mesh {
  // For each pole, the distances of its nodes from its butt, in order.
  pub readonly stations: List<List<F64>>,
  pub readonly first_node: List<Int>,
  pub readonly node_count: Size,
}

pub fn Mesh.new(frame: Frame, loading: Loading) -> Mesh {
  var marks = frame.poles.map(pole => ends_of(pole))
  var fastened = List.filled(frame.poles.size, List<F64>())
  for spot in fastened_spots(frame) {
    add_mark(edit marks[spot.pole], frame.poles[spot.pole], spot.along)
    fastened[spot.pole].push(spot.along)
  }

  // A load mustn't draw a fastening away from the mark that it shares, which would change a span.
  for Spot { pole, along } in loaded_spots(loading) {
    if fastened[pole].all(each => gap_to(marks[pole], each) < (each - along).abs()) {
      add_mark(edit marks[pole], frame.poles[pole], along)
    }
  }

  var stations = List<List<F64>>(), first_node = List<Int>(), node_count = 0
  for index, pole in frame.poles {
    stations.push(subdivide(pole, marks[index]))
    first_node.push(node_count)
    node_count += stations[index].size
  }

  Mesh { stations, first_node, node_count }
}

// Returns the node that's nearest to a spot.
pub fn Mesh.node_of(self, frame: Frame, spot: Spot) -> Node {
  stations = @stations[spot.pole]
  station = nearest(stations, spot.along)
  offset = Offset.of_spot(frame, Spot { ..spot, along: stations[station] })
  Node { index: @first_node[spot.pole] + station, offset }
}

// Returns a pole's elements, from its butt to its tip.
pub fn Mesh.elements(self, pole: Size) -> List<Element> {
  stations = @stations[pole]
  List.filled_by(stations.size - 1, i => {
    Element { pole, node: @first_node[pole] + i, from: stations[i], to: stations[i + 1] }
  })
}

pub fn Element.length(self) -> F64 { @to - @from }

fn ends_of(pole: Pole) -> List<F64> { [0.0, pole.length()] }

fn fastened_spots(frame: Frame) -> List<Spot> {
  frame.feet.map(foot => foot.at)
    + frame.lashings.flat_map(lashing => [lashing.first, lashing.second])
    + frame.ties.map(tie => tie.at)
}

fn loaded_spots(loading: Loading) -> List<Spot> {
  var spots = List<Spot>()
  for case in loading.cases {
    for load in case.loads {
      match load {
        :point(at, _) => spots.push(at)
        :line(pole, from, to, _) => {
          spots.extend([Spot { pole, along: from }, Spot { pole, along: to }])
        }
        :settlement(_, _) => {}
      }
    }
  }

  spots
}

// A sliver of an element would be stiff enough to swamp the others. So a spot that's within the
// pole's radius of a mark gets none of its own, and hangs on that one by a rigid arm.
fn add_mark(edit marks: List<F64>, pole: Pole, along: F64) {
  if 0.0 < along < pole.length() and gap_to(marks, along) >= pole.section_at(along).diameter / 2.0 {
    marks.insert(marks.partition_point(mark => mark < along), along)
  }
}

fn gap_to(marks: [F64], along: F64) -> F64 { (marks[nearest(marks, along)] - along).abs() }

fn nearest(sorted: [F64], along: F64) -> Int {
  after = sorted.partition_point(each => each < along)
  if after == 0 { return 0 }
  if after == sorted.size or along - sorted[after - 1] <= sorted[after] - along { return after - 1 }
  after
}

fn subdivide(pole: Pole, marks: [F64]) -> List<F64> {
  var stations: List<F64> = [0.0]
  for i in 1..marks.size {
    (from, to) = (marks[i - 1], marks[i])
    pieces = piece_count(pole, from, to)
    for piece in 1..pieces { stations.push(from + (to - from) * F64(piece) / F64(pieces)) }
    stations.push(to)
  }

  stations
}

// A stretch isn't cut into pieces that are shorter than they're wide, so a spot that shares a mark
// is never nearer to one of the cuts.
fn piece_count(pole: Pole, from: F64, to: F64) -> Int {
  for_taper = ((to - from) / pole.length() * F64(elements_per_pole)).round()
  wanted = max(F64(elements_per_stretch), for_taper)
  room = (to - from) / max(pole.section_at(from).diameter, pole.section_at(to).diameter)

  var pieces = 1
  while F64(pieces + 1) <= min(wanted, room) { pieces += 1 }
  pieces
}
