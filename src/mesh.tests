import ./frame { Load }
import ./samples { at, cantilever, only, portal, tie, v }

type Millimeters = Int where 0 <= it <= 4000

test "each stretch between fastenings and loads has at least four elements" {
  mesh = Mesh(portal(1.0), only([:point(at(2, 1), v(0, 0, -1))]))
  expect mesh.stations[0] == [0.0, 0.375, 0.75, 1.125, 1.5, 1.875, 2.25, 2.625, 3.0]
  expect mesh.stations[2] == [0.0, 0.25, 0.5, 0.75, 1.0, 1.5, 2.0, 2.5, 3.0, 3.5, 4.0]
  expect mesh.node_count == 9 + 9 + 11
  expect mesh.elements(2)[4] == Element { pole: 2, node: 22, from: 1.0, to: 1.5 }
}

test "a tie keeps its node when a load is right beside it" {
  frame = Frame { ..cantilever(v(0, 0, 4)), ties: [tie(at(0, 1.3), v(1, 0, 0))] }
  mesh = Mesh(frame, only([:point(at(0, 1.31), v(0, 0, -1))]))
  expect mesh.node_of(frame, at(0, 1.31)).offset.from_first_butt == v(0, 0, 1.3)
}

test "no element is a sliver, and no spot is far from its node" (spots: List<Millimeters>) {
  ties = spots.map(spot => tie(at(0, F64(spot) / 1000.0), v(1, 0, 0)))
  frame = Frame { ..cantilever(v(0, 0, 4)), ties }
  mesh = Mesh(frame, only([]))
  expect mesh.elements(0).all(element => 0.039 < element.length() < 0.6)
  for each in ties {
    expect mesh.node_of(frame, each.at).offset.from_first_butt.z.is_near(each.at.along, 0.04)
  }
}

// Close enough together that many share a station.
type Bunched = Int where 1900 <= it <= 2200

test "loads never change where a pole is held" (tied: List<Bunched>, loaded: List<Bunched>) {
  ties = tied.map(spot => tie(at(0, F64(spot) / 1000.0), v(1, 0, 0)))
  var frame = Frame { ..cantilever(v(0, 0, 4)), ties }
  frame.poles[0].tip_section.diameter = each(0.03, 0.08, 0.2)
  loads = loaded.map(spot => Load.point(at(0, F64(spot) / 1000.0), v(0, 0, -1)))
  (bare, mesh) = (Mesh(frame, only([])), Mesh(frame, only(loads)))
  for each in ties {
    expect mesh.node_of(frame, each.at).offset == bare.node_of(frame, each.at).offset
  }
}
