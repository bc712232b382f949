// Estimates the eigenvector of a symmetric matrix's greatest eigenvalue, by Lanczos's method.
// That's the most positive one, even if a negative one is larger in size.

import math
import random
import ./sparse { add_scaled }

const max_steps = 60

// The search stops once the estimate's residual is this share of its eigenvalue.
const tolerance = 1e-4

// The matrix as the basis sees it. `beside[i]` is next to both `diagonal[i]` and `diagonal[i + 1]`,
// and is above zero.
type Tridiagonal { diagonal: List<F64> = [], beside: List<F64> = [] }

// `times` multiplies a vector by the matrix. The estimate is poor if the steps run out, so the
// caller has to check it.
pub fn top_eigenvector(size: Size, times: fn([F64]) -> List<F64>) -> List<F64> {
  var rng = random.new(1)
  var basis: List<List<F64>> = [unit(List.filled_by(size, _ => rng.normal()))]
  var small = Tridiagonal {}
  loop {
    step = basis.size - 1
    var next = times(basis[step])
    if step > 0 {
      add_scaled(edit next, basis[step - 1], -small.beside[step - 1])
    }

    small.diagonal.push(math.dot(next, basis[step]))
    add_scaled(edit next, basis[step], -small.diagonal[step])

    length = math.dot(next, next).sqrt()
    (value, weights) = small.top_eigenpair()
    is_improving = length * weights[step] > tolerance * value.abs()
    if not is_improving or basis.size == min(max_steps, size) { return mix(basis, weights) }

    small.beside.push(length)
    basis.push(unit(next))
  }
}

fn unit(vector: [F64]) -> List<F64> {
  scale = 1.0 / math.dot(vector, vector).sqrt()
  vector.map(x => x * scale)
}

fn mix(basis: [List<F64>], weights: [F64]) -> List<F64> {
  var sum = List.filled(basis[0].size, 0.0)
  for i, vector in basis { add_scaled(edit sum, vector, weights[i]) }
  sum
}

// Finds the eigenvalue by bisection, and then its vector by inverse iteration.
fn Tridiagonal.top_eigenpair(self) -> (F64, List<F64>) {
  if @diagonal.size == 1 { return (@diagonal[0], [1.0]) }

  bound = math.sum_of(@diagonal, x => x.abs()) + 2.0 * math.sum(@beside)
  var below = -bound, above = bound
  for _ in 0..60 {
    middle = (below + above) / 2.0
    if @pivots(middle).all(pivot => pivot > 0.0) { above = middle } else { below = middle }
  }

  // Every entry of this eigenvector is positive, so a start of all ones can't miss it.
  pivots = @pivots(above + bound * 1e-15)
  var vector = List.filled(@diagonal.size, 1.0)
  for _ in 0..3 {
    for i in 1..vector.size { vector[i] += @beside[i - 1] * vector[i - 1] / pivots[i - 1] }
    for i in reverse 0..vector.size {
      if i + 1 < vector.size { vector[i] += @beside[i] * vector[i + 1] }
      vector[i] /= pivots[i]
    }

    vector = unit(vector)
  }

  (above, vector)
}

// The pivots of `shift` times the identity, minus this matrix. They're all positive just when the
// shift is above every eigenvalue.
fn Tridiagonal.pivots(self, shift: F64) -> List<F64> {
  var pivots = @diagonal.map(x => shift - x)
  for i in 1..pivots.size { pivots[i] -= @beside[i - 1] * @beside[i - 1] / pivots[i - 1] }
  pivots
}
