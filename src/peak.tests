test "a peak is found between two steps, or at an end" {
  top = each(0.0, 0.01, 0.3, 0.5, 0.93, 0.999, 1.0)
  found = highest(0.0, 1.0, x => 1.0 - (x - top).powi(2))
  expect (found.at - top).abs() < 1e-3 and found.value > 1.0 - 1e-7
}

test "the higher of two peaks is found, even if the steps show the other as higher" {
  found = highest(0.0, 8.0, x => max(1.0 - (x - 2.0).powi(2), 1.1 - (x - 5.5).powi(2)))
  expect (found.at - 5.5).abs() < 1e-2
}

expect highest(2.0, 3.0, _ => 0.0) == Peak { at: 2.0, value: 0.0 }
expect highest(0.0, 1.0, x => (x - 0.5).sqrt()).value.is_nan()
