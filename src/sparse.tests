import random

const node_count = 7
const size = 6 * node_count

type Node = Int where 0 <= it < node_count

fn unit_part(at: Int) -> Six {
  var part = [0.0; 6]
  part[at] = 1.0
  part
}

fn identity(links: [(Int, Int)]) -> Matrix {
  var matrix = Matrix(node_count, links)
  for i in 0..size { matrix.add_square(i / 6, unit_part(i % 6), 1.0) }
  matrix
}

test "a solution satisfies the same equations written out in full" (
  links: List<(Node, Node)>,
  seed: u32,
) {
  var rng = random.new(seed)
  var matrix = identity(links.map(((a, b)) => (Int(a), Int(b))))
  var dense = List.filled_by(size, r => List.filled_by(size, c => if r == c { 1.0 } else { 0.0 }))
  for (a, b) in links {
    parts = List.filled_by(12, _ => rng.normal())
    matrix.add_square(a, part_at(parts, 0), 3.0)
    matrix.add_square(b, part_at(parts, 1), 3.0)
    matrix.add_coupling(a, part_at(parts, 0), b, part_at(parts, 1), 3.0)

    places = List.filled_by(12, i => if i < 6 { 6 * a + i } else { 6 * b + i - 6 })
    for i, r in places {
      for j, c in places { dense[r][c] += 3.0 * parts[i] * parts[j] }
    }
  }

  wanted = List.filled_by(size, _ => rng.normal())
  factor = matrix.factor() else panic("a sum of squares and the identity is positive definite")
  x = factor.solve(wanted)
  for r in 0..size {
    var sum = 0.0
    for c in 0..size { sum += dense[r][c] * x[c] }
    expect sum.is_near(wanted[r], 1e-10)
  }
}

test "there's a factor only if the matrix is positive definite" {
  // The eigenvalues of [1 c; c 1] are 1 + c and 1 - c.
  coupling = each(0.999, -0.999, 1.0, 1.001, -1.001, F64.nan(), F64.infinity())
  var matrix = identity([(2, 5)])
  matrix.add_coupling(2, unit_part(1), 5, unit_part(4), coupling)
  expect (matrix.factor() is not none) == (coupling.abs() < 1.0)
}
