// Feet that aren't anchored, which the ground can't hold down.

import math { pi }
import /bamboo { Problem, solve }
import /src/frame { Foot, Frame, Lashing, Load, Tie }
import /src/samples { at, cantilever, ei, is_close, lying_pole, multiples_of, only, pinned }
import /src/samples { pole_between, portal, rigid, v }

fn unanchored(foot: Foot) -> Foot { Foot { ..foot, is_anchored: false } }

// These feet are rigid, and have just enough rocking stiffness to keep their pole from rolling.
const two_spans = lying_pole(4, 3, stiffness: rigid, rocking: 1e-4)

test "a load on one of two spans lifts the far foot, which would otherwise pull by 3P/32" {
  var frame = two_spans
  loading = only([:point(at(0, 1), v(0, 0, -320))])
  outcome = solve(frame, loading).outcomes[0]
  expect outcome.contacts == [:planted, :planted, :lifted]
  expect is_close(outcome.response.feet[0].force.z, 160.0)
  expect outcome.response.feet[2].force == v(0, 0, 0)

  // The span's end turns by PL²/16EI, and the rest stays straight.
  tip = outcome.response.poles[0].stations.last()?.deflection.z else 0.0
  expect is_close(tip, 320.0 * 4.0 / (16.0 * ei) * 2.0)

  frame.feet[2].is_anchored = true
  expect is_close(solve(frame, loading).outcomes[0].response.feet[2].force.z, -30.0)
}

test "a portal blows over once the wind's moment passes that of its load" {
  var frame = portal(5000.0)
  frame.feet = frame.feet.map(unanchored)
  weight: Load = :point(at(2, 2), v(0, 0, -300))
  stands = solve(frame, only([weight, :point(at(2, 0), v(199, 0, 0))]))
  expect is_close(stands.outcomes[0].response.feet[0].force.z, 0.75, 1e-4)
  expect solve(frame, only([weight, :point(at(2, 0), v(201, 0, 0))])) fails :lifts_off(0, _)
}

test "the first combination that lifts a frame loose is named, with its feet and poles" {
  var frame = cantilever(v(0, 0, 3))
  frame.feet[0].is_anchored = false
  _ = solve(
    frame,
    multiples_of([:point(at(0, 3), v(0, 0, -10))], [1.0, 2.0, -0.1, -3.0]),
  ) catch problem {
    :lifts_off(combination, lift_off) = problem else panic("{problem}")
    expect combination == 2 and lift_off.feet == [0] and lift_off.looseness.poles.size == 1
    return
  }

  panic("it had margins")
}

test "a lifted foot hands its load to a fixing above, and no longer steadies its post" {
  var frame = cantilever(v(0, 0, 4))
  frame.feet[0] = unanchored(pinned(at(0, 0)))
  frame.feet.push(Foot { ..pinned(at(0, 4)), rocking: rigid })
  outcome = solve(frame, only([:point(at(0, 0), v(0, 0, 100))])).outcomes[0]
  expect outcome.contacts == [:lifted, :planted]
  expect is_close(outcome.response.feet[1].force.z, -100.0)
  expect is_close(outcome.pole_buckling[0].margin, pi * pi * ei / 64.0 / 100.0)
  expect is_close(outcome.frame_buckling.margin, pi * pi * ei / 64.0 / 100.0, 2e-4)
}

test "a seesaw whose ends are both pulled at first comes to rest on one of them" {
  var frame = two_spans
  frame.feet[1].rocking = 0.0
  loads: List<Load> = [
    :point(at(0, 1), v(0, 0, 100)),
    :point(at(0, 2), v(0, 0, -1000)),
    :point(at(0, 3), v(0, 0, 60)),
  ]

  outcome = solve(frame, only(loads)).outcomes[0]
  expect outcome.contacts == [:lifted, :planted, :planted]
  expect is_close(outcome.response.feet[2].force.z, (100.0 - 60.0) / 2.0)
}

// Gripping, the foot is pulled up by way of the slanting tie. Let go, it sinks again.
fn post_that_slides() -> Frame {
  var frame = cantilever(v(0, 0, 3))
  frame.poles[0].material.shear_modulus = 8e8
  frame.feet = [Foot { at: at(0, 0), stiffness: 1e6, rocking: 1e4 }]
  frame.ties = [Tie { at: at(0, 1.5), toward: v(1, 0, -1), stiffness: 1e5 }]
  frame
}

fn problem_with(frame: Frame, loads: [Load]) -> Problem {
  _ = solve(frame, only(loads)) catch problem { return problem }
  panic("it had margins")
}

test "a foot that sets the frame loose by sliding is named" {
  problem = problem_with(post_that_slides(), [:point(at(0, 3), v(300, 0, -500))])
  :lifts_off(0, lift_off) = problem else panic("{problem}")
  expect lift_off.feet == [0] and lift_off.contacts == [:sliding]
  expect "{problem}"
    == "in combination 0, foot 0 is sliding, and the frame can swing freely: "
      + "poles [0] move, and lashings [] turn"
}

test "a frame that tips over about its two ties is said to lift off, and not to be unsettled" {
  leg = pole_between(v(0, -0.1, -0.1), v(0, 3.9, 1.9))
  arm = pole_between(v(0.1, 4, 1.9), v(0.1, 2, 3.9))
  frame = Frame {
    poles: [leg, arm],
    lashings: [
      Lashing {
        first: at(1, 0),
        second: at(0, leg.length()),
        slip: 2e5,
        scissor: 3000.0,
        roll: 150.0,
      },
    ],
    feet: [Foot { at: at(0, 0), stiffness: 1e6 }],
    ties: [0.0, arm.length()].map(along => Tie {
      at: at(1, along),
      toward: v(1, 0, 0),
      stiffness: 5e4,
      sideways: 5e4,
    }),
  }

  problem = problem_with(frame, [:point(at(0, leg.length() / 2.0), v(0, 100, 0))])
  :lifts_off(0, lift_off) = problem else panic("{problem}")
  expect lift_off.contacts == [:lifted] and lift_off.looseness.poles.size == 2
}
