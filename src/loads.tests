import ./frame { Combination, Loading, gravity, zero }
import ./samples { at, cantilever, multiples_of, only, v }
import ./sparse { part_at }
import ./springs { angular, linear }

// Whether the loads on a pole of 4 m along x add up to this force, and this moment about its butt.
fn adds_up(loading: Loading, force: Vector, moment: Vector) -> Bool {
  frame = cantilever(v(4, 0, 0))
  mesh = Mesh(frame, loading)
  loads = MeshLoads(frame, mesh, FactoredLoads(frame, loading, loading.combinations[0]))
  var total_force = zero, total_moment = zero
  for node, along in mesh.stations[0] {
    part = part_at(loads.at_nodes, node)
    total_force += linear(part)
    total_moment += angular(part) + v(along, 0, 0).cross(linear(part))
  }

  (total_force - force).length() < 1e-9 and (total_moment - moment).length() < 1e-9
}

test "a point load keeps its moment, even if it has no node of its own" {
  expect adds_up(
    multiples_of([:point(at(0, 3.99), v(0, 10, 0))], [-2.0]),
    v(0, -20, 0),
    v(0, 0, -79.8),
  )
}

test "a line load keeps its ends" {
  expect adds_up(only([:line(0, 0.01, 2.01, v(0, 10, 0))]), v(0, 20, 0), v(0, 0, 20.2))
  expect adds_up(only([:line(0, -1e-6, 4.000001, v(1, 0, 0))]), v(4.000002, 0, 0), zero)
}

test "a pole's own weight acts at its middle" {
  weight = 1.4 * 700.0 * gravity * 4.0 * cantilever(v(4, 0, 0)).poles[0].butt_section.area()
  loading = Loading { cases: [], combinations: [Combination { own_weight: 1.4, terms: [] }] }
  expect adds_up(loading, v(0, 0, -weight), v(0, 2.0 * weight, 0))
}
