import ./samples { pole_between, v }
import ./springs { angular, holding_loads, linear }

const pole = pole_between(v(0, 0, 0), v(2, 0, 0))
const element = Element { pole: 0, node: 0, from: 0.0, to: 2.0 }

// The textbook's matrix for a beam of length 2 along x. Its freedoms are x, y, z and the turns
// about them, at one end and then the other.
fn textbook() -> [[F64; 12]; 12] {
  section = pole.butt_section
  (ea, ei, gj) = (1e10 * section.area(), 1e10 * section.inertia(), 1e9 * 2.0 * section.inertia())
  l = 2.0
  bending = [
    [12.0, 6.0 * l, -12.0, 6.0 * l],
    [6.0 * l, 4.0 * l * l, -6.0 * l, 2.0 * l * l],
    [-12.0, -6.0 * l, 12.0, -6.0 * l],
    [6.0 * l, 2.0 * l * l, -6.0 * l, 4.0 * l * l],
  ]

  var k = [[0.0; 12]; 12]
  for (i, j, sign) in [(0, 0, 1.0), (0, 6, -1.0), (6, 0, -1.0), (6, 6, 1.0)] {
    k[i][j] = sign * ea / l
    k[i + 3][j + 3] = sign * gj / l
  }

  (in_y, in_z, signs) = ([1, 5, 7, 11], [2, 4, 8, 10], [1.0, -1.0, 1.0, -1.0])
  for i in 0..4 {
    for j in 0..4 {
      k[in_y[i]][in_y[j]] = bending[i][j] * ei / l.powi(3)
      k[in_z[i]][in_z[j]] = bending[i][j] * ei / l.powi(3) * signs[i] * signs[j]
    }
  }

  k
}

test "the springs add up to the textbook's matrix" {
  for column, expected in textbook() {
    motion = List.filled_by(12, i => if i == column { 1.0 } else { 0.0 })
    loads = holding_loads(elastic_springs(pole, element), motion)
    for row in 0..12 { expect loads[row].is_near(expected[row], 1e-6) }
  }
}

test "an even load gives each end wL/2 and wL²/12" {
  var loads = EndLoads {}
  loads.add_spread(pole, element, 0.0, 2.0, _ => v(5, 30, 0))
  expect (linear(loads.start) - v(5, 30, 0)).length() < 1e-12
  expect (linear(loads.end) - v(5, 30, 0)).length() < 1e-12
  expect (angular(loads.start) - v(0, 0, 10)).length() < 1e-12
  expect (angular(loads.end) - v(0, 0, -10)).length() < 1e-12
}

test "a load on part of the element keeps its force and its moment" {
  var loads = EndLoads {}
  loads.add_spread(pole, element, 0.5, 1.0, _ => v(0, 40, 0))
  expect (loads.start[1] + loads.end[1]).is_near(20.0, 1e-12)
  expect (loads.start[5] + loads.end[5] + 2.0 * loads.end[1]).is_near(20.0 * 0.75, 1e-12)
}
