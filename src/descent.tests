test "the foot that's stretched most lifts, and the first to reach the ground lands" {
  var descent = Descent(3)
  expect descent.step([0, 2], [:planted, :planted, :planted], [1e-6, -1e-6, 2e-6]) == 2
  expect descent.step([1], [:lifted, :planted, :lifted], [0.1, 1e-6, 0.001]) == 1

  // Foot 0 would sink further, but foot 2 is far nearer to the ground.
  expect descent.step([0, 2], [:lifted, :lifted, :lifted], [-0.1, 0.2, -0.009]) == 2
  expect descent.gaps[0].is_near(0.08, 1e-12) and descent.gaps[1].is_near(0.02, 1e-12)
}
