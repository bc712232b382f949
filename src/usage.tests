import ./frame { FootLimits, LashingLimits, Load, Section, TieLimits }
import ./readings { is_usage, usages_in }
import ./samples { at, cantilever, ei, fixed, is_close, joint, only, pinned, pole_between }
import ./samples { strengths, v }

fn first_pole(take frame: Frame, loads: [Load]) -> Usage {
  var limited = frame
  limited.poles[0].limits = strengths
  usages_in(limited, only(loads)).poles[0] else panic("it has limits")
}

// The sample pole's area, and its second moment over its radius.
const area = 1.8095574e-3
const modulus = 2.9676741e-5

test "a pole is judged by its strength in compression or in tension, whichever it's in" {
  (force, strength) = each((-1000.0, 20e6), (1000.0, 40e6))
  usage = first_pole(cantilever(v(0, 0, 3)), [:point(at(0, 3), v(0, 0, force))])
  expect is_close(usage.ratio, 1000.0 / area / strength) and usage.check is :axial_and_bending(_)
}

test "bending counts by its whole size, and a stub shears first" {
  long = first_pole(cantilever(v(0, 0, 3)), [:point(at(0, 3), v(30, -40, 0))])
  expect is_usage(long, 150.0 / modulus / 30e6, :axial_and_bending(0.0))

  stub = first_pole(cantilever(v(0, 0, 0.1)), [:point(at(0, 0.1), v(30, -40, 0))])
  expect is_close(stub.ratio, 100.0 / area / 3e6) and stub.check is :shear(_)
}

test "a cone's worst cut is where it's half as wide again as at its loaded tip" {
  var frame = cantilever(v(3, 0, 0))
  tip = each(0.04, 0.01, 0.002)
  frame.poles[0].tip_section = Section { diameter: tip, wall: tip / 10.0 }
  frame.poles[0].limits = PoleLimits { ..strengths, shear: F64.infinity() }
  usage =
    usages_in(frame, only([:point(at(0, 3), v(0, 0, -1))])).poles[0] else panic("it has limits")

  lever = 3.0 * 0.5 * tip / (0.08 - tip)
  expect is_close(usage.ratio, lever / (modulus * (1.5 * tip / 0.08).powi(3)) / 30e6, 1e-5)
  expect usage.check is :axial_and_bending(along) and (along - (3.0 - lever)).abs() < 1e-3
}

test "each of a foot's limits can govern" {
  (height, force, ratio, check) = each(
    (0.0, v(3, 4, -900), 0.9, Check.push),
    (0.0, v(3, 4, 90), 0.45, Check.pull),
    (0.0, v(30, -40, -100), 0.5, Check.sideways),
    (3.0, v(-3, 4, 0), 1.5, Check.moment),
  )

  var frame = cantilever(v(0, 0, 3))
  frame.feet[0].limits = FootLimits { push: 1000.0, pull: 200.0, sideways: 100.0, moment: 10.0 }
  expect is_usage(usages_in(frame, only([:point(at(0, height), force)])).feet[0], ratio, check)
}

test "a tie's push and pull are along its own direction" {
  (force, ratio, check) = each(
    (v(0, 300, 400), 0.5, Check.push),
    (v(0, -30, -40), 0.25, Check.pull),
    (v(120, 40, -30), 1.3, Check.sideways),
  )

  var frame = cantilever(v(0, 0, 3))
  limits = TieLimits { push: 1000.0, pull: 200.0, sideways: 100.0 }
  frame.ties = [Tie { at: at(0, 3), toward: v(0, 6, 8), stiffness: 1e14, sideways: 1e14, limits }]
  expect is_usage(usages_in(frame, only([:point(at(0, 3), force)])).ties[0], ratio, check)
}

test "a lashing is judged by its force or its moment" {
  (along, ratio, check) = each((0.1, 0.5, Check.force), (1.0, 2.5, Check.moment))
  var frame = cantilever(v(1, 0, 0))
  frame.poles.push(pole_between(v(1, 0, 0), v(1, 1, 0)))
  limits = LashingLimits { force: 10.0, moment: 2.0 }
  frame.lashings = [Lashing { ..joint(at(0, 1), at(1, 0), 1e6), slip: 1e8, limits }]
  usages = usages_in(frame, only([:point(at(1, along), v(0, 0, -5))]))
  expect is_usage(usages.lashings[0], ratio, check)
  expect usages.poles == [none, none] and usages.feet == [none] and usages.movement is none
}

test "a propped cantilever moves furthest between two stations" {
  var frame = Frame { ..cantilever(v(3, 0, 0)), feet: [fixed(at(0, 0)), pinned(at(0, 3))] }
  var loading = only([:line(0, 0.0, 3.0, v(0, 0, -200))])
  loading.combinations[0].movement_limit = 0.01
  movement = usages_in(frame, loading).movement else panic("it's limited")
  expect is_close(movement.ratio, 0.00541612 * 200.0 * 81.0 / ei / 0.01, 2e-4)
  expect (movement.at.along - 0.5785 * 3.0).abs() < 0.01
}
