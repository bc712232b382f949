import ./factored { FactoredLoads }
import ./frame { Load }
import ./samples { multiples_of, portal }

fn ground_under(frame: Frame, loads: [Load], factor: F64) -> Ground {
  loading = multiples_of(loads, [factor])
  FactoredLoads(frame, loading, loading.combinations[0]).ground
}

test "a foot's settlements add up, and the factor multiplies them" {
  ground = ground_under(portal(100.0), [:settlement(1, 0.25), :settlement(1, 0.5)], -2.0)
  expect ground == Ground { shared_sink: 0.0, sinks: [0.0, -1.5] }
}

test "ground that sinks equally is even, unless the frame is tied to the wall" {
  loads: List<Load> = [:settlement(0, 0.25), :settlement(1, 0.25)]
  untied = ground_under(Frame { ..portal(100.0), ties: [] }, loads, 1.0)
  expect untied.is_even() and untied.shared_sink == 0.25
  expect not ground_under(portal(100.0), loads, 1.0).is_even()
}

test "parts that cancel but for rounding leave a foot level with the wall" {
  loads = [0.001, 0.009, -0.01].flat_map(part => [0, 1].map(foot => Load.settlement(foot, part)))
  expect ground_under(portal(100.0), loads, 1.5).is_even()
}

test "neither many parts nor huge ones make equal distances differ, or hide a micrometer" {
  huge = each(1e3, 1e12, 1e308)
  parts: List<F64> = each(List.filled(100_000, 1e-7), [huge, 0.01, -huge])
  loads = parts.map(part => Load.settlement(0, part))
  untied = Frame { ..portal(100.0), ties: [] }
  expect ground_under(untied, loads + [:settlement(1, 0.01)], 1.0).is_even()
  expect not ground_under(untied, loads + [:settlement(1, 0.010001)], 1.0).is_even()
}

test "distances of any size are equal if they differ by a float's last digit" {
  distance = each(1e-200, 0.01, 1e12, -1e200)
  loads: List<Load> = [:settlement(0, distance), :settlement(1, distance * (1.0 + F64.epsilon()))]
  expect ground_under(Frame { ..portal(100.0), ties: [] }, loads, 1.0).is_even()
}
