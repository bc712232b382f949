import math { pi }
import ./frame { Load, Loading }
import ./readings { solve_deflected }
import ./samples { at, cantilever, ei, fixed, is_close, only, tie, v, weight_per_meter }

fn first_pole(frame: Frame, loading: Loading) -> List<Stretch> {
  deflected = solve_deflected(frame, loading).1 else panic("it stands")
  deflected.poles[0]
}

fn forces_at(stretches: [Stretch], along: F64) -> Forces {
  stretch = stretches.first_where(each => along <= each.to) else panic("it's on the pole")
  stretch.forces_at(along)
}

test "a swaying post bends as a sine, and its shear is that of the post as it was drawn" {
  stretches = first_pole(cantilever(v(0, 0, 3)), only([:point(at(0, 3), v(100, 0, -1500))]))
  (along, k) = (each(0.0, 0.5, 1.3, 2.9), (1500.0 / ei).sqrt())
  forces = forces_at(stretches, along)
  expect is_close(forces.bending.y, 100.0 * (k * (3.0 - along)).sin() / k / (3.0 * k).cos(), 1e-4)
  expect is_close(forces.axial, -1500.0) and is_close(forces.shear.x, 100.0)
}

test "a pinned strut in the wind has the textbook's moment at every height" {
  var frame = cantilever(v(0, 0, 3))
  frame.feet[0].rocking = 1e-3
  frame.ties = [tie(at(0, 3), v(1, 0, 0)), tie(at(0, 3), v(0, 1, 0))]
  down = 0.7 * pi * pi * ei / 9.0
  loads: List<Load> = [:point(at(0, 3), v(0, 0, -down)), :line(0, 0.0, 3.0, v(200, 0, 0))]
  (along, k) = (each(0.2, 1.0, 1.5, 2.2), (down / ei).sqrt())
  expected = 200.0 / (k * k) * ((k * (along - 1.5)).cos() / (k * 1.5).cos() - 1.0)
  expect is_close(forces_at(first_pole(frame, only(loads)), along).bending.length(), expected, 1e-3)
}

test "a level pole carries its own weight between stations" {
  var loading = only([])
  loading.combinations[0].own_weight = 1.2
  forces = forces_at(first_pole(cantilever(v(3, 0, 0)), loading), 1.1)
  expect is_close(forces.shear.z, -1.2 * weight_per_meter * 1.9)
  expect is_close(forces.bending.y, 1.2 * weight_per_meter * 1.9 * 1.9 / 2.0)
}

test "a foot and a load that share stations act at their own spots" {
  frame = Frame { ..cantilever(v(0.3, 0, 0)), feet: [fixed(at(0, 0.03))] }
  stretches = first_pole(frame, only([:point(at(0, 0.27), v(0, 0, -100))]))
  expect forces_at(stretches, each(0.01, 0.29)).bending.length() < 1e-6
  expect is_close(forces_at(stretches, 0.04).bending.y, 23.0)
}

test "a load on a foot's own spot crosses no cut, even if it's rounded" {
  frame = Frame { ..cantilever(v(3, 0, 0)), feet: [fixed(at(0, 0.3))] }
  for stretch in first_pole(frame, only([:point(at(0, 0.1 + 0.2), v(0, 0, -100))])) {
    expect stretch.forces_at(stretch.from).shear.length() < 1e-6
  }
}
