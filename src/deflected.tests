import ./readings { solve_deflected }
import ./samples { cantilever, ei, is_close, on_top, post_on_sill, v }

test "a post's foot takes H tan(kL) / k in compression, and H tanh(kL) / k in tension" {
  down = each(1500.0, 3000.0, -1500.0)
  (outcome, some(deflected)) =
    solve_deflected(cantilever(v(0, 0, 3)), on_top(100, down)) else panic("it stands")
  k = (down.abs() / ei).sqrt()
  lever = if down > 0.0 { (3.0 * k).tan() / k } else { (3.0 * k).tanh() / k }
  expect is_close(outcome.response.feet[0].moment.y, -300.0)
  expect is_close(deflected.feet[0].moment.y, -100.0 * lever, 1e-4)
  expect (deflected.feet[0].force - v(-100, 0, down)).length() < 1e-6
}

test "a post past its margin gives way, even with nothing to push it aside" {
  expect solve_deflected(cantilever(v(0, 0, 3)), on_top(each(0.0, 100.0), 3260)).1 is none
}

test "sway moves load from one foot to the other, and tips a narrower frame over" {
  deflected =
    solve_deflected(post_on_sill([-0.4, 0.4]), on_top(100, 1500)).1 else panic("it stands")
  expect is_close(deflected.feet[0].force.z, 85.0, 0.01)
  expect is_close(deflected.feet[1].force.z, 1415.0, 0.01)

  (outcome, narrow) = solve_deflected(post_on_sill([-0.3, 0.3]), on_top(100, 1500))
  expect outcome.contacts == [:planted, :planted] and narrow is none
}

test "sway lifts one foot, and lands another that was lifted" {
  // The outer foot clears the ground while the sill sags between the other two.
  (outcome, some(deflected)) =
    solve_deflected(post_on_sill([-0.3, 0.3, 0.9]), on_top(100, 1500)) else panic("it stands")
  expect outcome.contacts == [:planted, :planted, :lifted]
  expect deflected.contacts == [:lifted, :planted, :planted]
}

test "a frame gives way if it isn't loose on the foot that's left, but buckles there" {
  var frame = post_on_sill([-0.3, 0.3])
  frame.feet[1].rocking = 1000.0
  (outcome, deflected) = solve_deflected(frame, on_top(100, 1500))
  expect outcome.frame_buckling.margin > 2.0 and deflected is none

  frame.feet[1].rocking = 2e4
  expect solve_deflected(frame, on_top(110, 1500)).1?.contacts == [:lifted, :planted]
}
