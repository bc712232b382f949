// Feet that leave the ground or land on it where it has moved, and settlements at their extremes.

import /bamboo { solve }
import /src/frame { Frame, Load }
import /src/readings { expect_pushes, height_at }
import /src/samples { at, beam, deck, ei, is_close, multiples_of, only, post_on_sill, standard }
import /src/samples { tie, v }

// The force for each meter that the beam's middle is moved, which is 48EI/L³.
const middle_stiffness = 48.0 * ei / 64.0

test "an unanchored foot lets go as soon as the ground would pull it, however stiff it is" {
  var frame = beam()
  stiffness = each(1e13, 1e20)
  for edit foot in frame.feet { (foot.stiffness, foot.rocking) = (stiffness, 1e-6) }
  sag = 1250.0 / middle_stiffness
  touching = solve(frame, only([deck, :settlement(1, sag - 1e-6)])).outcomes[0]
  expect is_close(touching.response.feet[1].force.z, middle_stiffness * 1e-6, 1e-3)

  clear = solve(frame, only([deck, :settlement(1, each(sag + 1e-6, 1.0, 1e30))])).outcomes[0]
  expect clear.contacts == [:planted, :lifted, :planted]
  expect_pushes(clear, [1000.0, 0.0, 1000.0], 1e-9)
}

test "the ground sinks away from a weightless beam, and leaves it where it was" {
  outcome = solve(beam(), only([:settlement(1, each(1e-12, 0.01, 1e12))])).outcomes[0]
  expect outcome.contacts == [:planted, :lifted, :planted] and height_at(outcome, 2.0) == 0.0
}

test "only the sunken foot lets go of a weightless frame, though it levers another up at first" {
  sunken = each(0, 2)
  frame = standard(post_on_sill([-0.4, 0.0, 0.4]))
  for foot, contact in solve(frame, only([:settlement(sunken, 0.01)])).outcomes[0].contacts {
    expect contact == if foot == sunken { :lifted } else { :planted }
  }
}

test "ground that heaves far enough carries the whole beam on one foot" {
  outcome = solve(beam(), only([deck, :settlement(1, -0.2)])).outcomes[0]
  expect outcome.contacts == [:lifted, :planted, :lifted]
  expect_pushes(outcome, [0.0, 2000.0, 0.0], 1e-9)
}

test "a frame that heave leaves on one pin is loose, unless its load tips it onto another foot" {
  frame = standard(post_on_sill([-0.4, 0.0, 0.4]))
  sideways = each(0.0, 0.01, -0.01)
  loading = only([
    :point(at(0, 3), v(sideways, 0, -500)),
    :line(1, 0.0, 0.8, v(0, 0, -500)),
    :settlement(1, -0.02),
  ])

  if sideways == 0.0 {
    expect solve(frame, loading) fails :lifts_off(0, told) and told.feet == [0, 2]
  } else {
    landed = solve(frame, loading).outcomes[0].response.feet[if sideways > 0.0 { 2 } else { 0 }]
    expect is_close(landed.force.z, 0.01 * 3.0 / 0.4, 1e-4)
  }
}

test "the ground takes a foot down through its own stiffness, whether that's soft or rigid" {
  var frame = Frame { ..beam(is_anchored: true), ties: [tie(at(0, 2), v(0, 1, 0))] }
  stiffness = each(1e3, 1e10, 1e16, 1e22)
  for edit foot in frame.feet { (foot.stiffness, foot.rocking) = (stiffness, 1e-3) }
  loading = only([:settlement(0, 0.03), :settlement(1, 0.04), :settlement(2, 0.03)])
  pull = 0.01 / (1.0 / middle_stiffness + 1.5 / stiffness)
  expect_pushes(solve(frame, loading).outcomes[0], [pull / 2.0, -pull, pull / 2.0], 1e-6)
}

test "a weightless frame that can tilt with the ground stays on its feet, and bears nothing" {
  distance = each(1e-9, 0.008, -0.008, 0.1)
  report = solve(standard(post_on_sill([-0.4, 0.4])), only([:settlement(1, distance)]))
  outcome = report.outcomes[0]
  expect outcome.contacts == [:planted, :planted] and report.strength?.verdict == :holds
  expect outcome.response.feet.all(foot => foot.force.length() < 1e-9)
  expect is_close(height_at(outcome, 3.0), -distance / 2.0) and report.worst is none
}

test "a settlement that's too large for a float gets an error" {
  frame = beam(is_anchored: each(true, false))
  loads = List.filled_by(each(1, 3), foot => Load.settlement(foot, F64.max_value()))
  expect solve(frame, multiples_of(loads + [deck], [each(2.0, -2.0)])) fails :ill_conditioned
}
