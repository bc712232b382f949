// A full square matrix, and Gaussian elimination.

pub type Dense = List<List<F64>>

pub fn zeros(size: Size) -> Dense { List.filled(size, List.filled(size, 0.0)) }

// Returns the upper triangle that elimination leaves of a symmetric matrix, or none if the matrix
// isn't positive definite.
pub fn eliminated(take matrix: Dense) -> Dense? {
  var rows = matrix, filled = List<(Int, F64)>()
  for i in 0..rows.size {
    pivot = rows[i][i]
    if not pivot > 0.0 { return none }

    // Skipping the zeros only saves time.
    filled.clear()
    for j in i + 1..rows.size {
      if rows[i][j] != 0.0 { filled.push((j, rows[i][j])) }
    }

    for at, (j, above) in filled {
      for (k, entry) in filled[at..] { rows[j][k] -= above / pivot * entry }
    }
  }

  rows
}

pub fn solved(matrix: Dense, right_side: [F64]) -> List<F64> {
  upper = eliminated(matrix) else panic("it's positive definite")
  var x = copy right_side
  for i in 0..x.size {
    for j in i + 1..x.size { x[j] -= upper[i][j] / upper[i][i] * x[i] }
  }

  for i in reverse 0..x.size {
    for j in i + 1..x.size { x[i] -= upper[i][j] * x[j] }
    x[i] /= upper[i][i]
  }

  x
}

expect solved([[4.0, 2.0], [2.0, 3.0]], [8.0, 8.0]) == [1.0, 2.0]
expect eliminated([[1.0, 2.0], [2.0, 1.0]]) is none
