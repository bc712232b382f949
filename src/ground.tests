import ./frame { Load }
import ./samples { multiples_of, portal }

fn ground_under(frame: Frame, loads: [Load], factor: F64) -> Ground {
  loading = multiples_of(loads, [factor])
  Ground(frame, loading, loading.combinations[0])
}

test "a foot's settlements add up, and the factor multiplies them" {
  ground = ground_under(portal(100.0), [:settlement(1, 0.25), :settlement(1, 0.5)], -2.0)
  expect ground == Ground { shared_sink: 0.0, sinks: [0.0, -1.5] }
}

test "ground that sinks equally is even, unless the frame is tied to the wall" {
  loads: List<Load> = [:settlement(0, 0.25), :settlement(1, 0.25)]
  untied = ground_under(Frame { ..portal(100.0), ties: [] }, loads, 1.0)
  expect untied.is_even() and untied.shared_sink == 0.25
  expect not ground_under(portal(100.0), loads, 1.0).is_even()
}
