type Eigenvalue = Int where -20 <= it <= 20
type Spectrum = List<Eigenvalue> where 1 <= it.size <= 30

fn top_of_diagonal(values: [F64]) -> F64 {
  vector = top_eigenvector(values.size, x => List.filled_by(x.size, i => x[i] * values[i]))
  math.sum_of_pairs(vector, values, (x, value) => x * x * value) / math.dot(vector, vector)
}

test "the search for an eigenvalue finds the greatest of a diagonal matrix's entries" (
  spectrum: Spectrum,
) {
  values = spectrum.map(value => F64(value))
  expect top_of_diagonal(values).is_near(values.max() else 0.0, 1e-3)
}

test "a much larger negative eigenvalue doesn't hide a positive one" {
  values = List.filled_by(500, i => if i == 77 { 1.0 } else { -100.0 / F64(i + 1) })
  expect top_of_diagonal(values).is_near(1.0, 1e-6)
}

test "the loosest mode of a chain of springs is half a sine wave" {
  vector = top_eigenvector(25, x => {
    List.filled_by(25, i => (x.get(i - 1) else 0.0) + (x.get(i + 1) else 0.0))
  })

  for i, x in vector {
    expect (x / vector[12]).is_near((math.pi * F64(i + 1) / 26.0).sin(), 1e-2)
  }
}
