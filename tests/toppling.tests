// A stiff frame that stands on one soft foot topples as one body. Its margin then depends only on
// where the forces act, and not on the poles, lashings and stations that carry them to the foot.

import random
import /bamboo { solve }
import /src/frame { Foot, Frame, Lashing, Load, Spot, Tie, Vector }
import /src/samples { at, only, pole_between, v }

// In N·m/rad. A pole is a million times stiffer, so its own bending counts for about a thousandth
// even where the forces all but cancel.
const rocking = 0.01

fn in_plane(angle: F64, length: F64) -> Vector { v(angle.sin(), 0, angle.cos()) * length }

fn any_in_plane(edit rng: random.Rng, most: F64) -> Vector {
  in_plane(6.3 * rng.float(), most * rng.float())
}

// The spots bunch at the ends and the middle, so that many of them share a station.
fn any_spot(edit rng: random.Rng, frame: Frame, pole: Size) -> Spot {
  length = frame.poles[pole].length()
  along = length * F64(rng.below(3)) / 2.0 + 0.1 * (rng.float() - 0.5)
  at(pole, along.clamp(0.0, length))
}

// A post, and up to three poles that branch from it across gaps, all held in the plane y = 0. One
// more tie points at the foot, so that it carries load and does nothing to stop the toppling.
fn tree(edit rng: random.Rng) -> Frame {
  foot = Foot { at: at(0, 0.05 * rng.float()), stiffness: 1e8, rocking, is_anchored: true }
  post = pole_between(v(0, 0, 0), v(0, 0, 1))
  var frame = Frame { poles: [post], lashings: [], feet: [foot], ties: [] }
  for index in 1..=rng.between(1, 3) {
    first = any_spot(edit rng, frame, rng.below(index))
    butt = frame.point_at(first) + any_in_plane(edit rng, 0.3)
    frame.poles.push(pole_between(butt, butt + in_plane(0.5 + 2.0 * rng.float(), 1.0)))
    second = at(index, 0.01 * rng.float())
    frame.lashings.push(Lashing { first, second, slip: 1e8, scissor: 1e6, roll: 1e6 })
  }

  for index in 0..frame.poles.size {
    for along in [0.0, 1.0] {
      frame.ties.push(Tie { at: at(index, along), toward: v(0, 1, 0), stiffness: 1e8 })
    }
  }

  tied = at(0, 0.97 + 0.03 * rng.float())
  frame.ties.push(Tie { at: tied, toward: v(0, 0, -1), stiffness: 1e8 })
  frame
}

fn any_load(edit rng: random.Rng, frame: Frame) -> Load {
  pole = rng.below(frame.poles.size)
  (a, b) = (any_spot(edit rng, frame, pole), any_spot(edit rng, frame, pole))
  force = v(0, 0, -1) + any_in_plane(edit rng, 2.0)
  if a == b or rng.chance(0.5) { return :point(a, force) }
  :line(pole, min(a.along, b.along), max(a.along, b.along), force / (a.along - b.along).abs())
}

test "a stiff frame topples about a soft foot just when its forces outdo the foot" (seed: u32) {
  var rng = random.new(seed)
  frame = tree(edit rng)
  loads = List.filled_by(3, _ => any_load(edit rng, frame))
  outcome = solve(frame, only(loads)).outcomes[0]

  forces = outcome.response.ties.map(tie => (tie.point, tie.force)) + loads.map(load => match load {
    :point(spot, force) => (frame.point_at(spot), force)
    :line(pole, from, to, per_meter) => {
      (frame.point_at(at(pole, (from + to) / 2.0)), per_meter * (to - from))
    }
    :settlement(_, _) => panic("only forces are drawn")
  })

  // Each radian of tilt gives a force this much more moment about the foot.
  var overturning = 0.0, total = 0.0
  for (point, force) in forces {
    overturning -= force.dot(point - frame.point_at(frame.feet[0].at))
    total += force.length()
  }

  // Reciprocals are compared, since the margin may be infinite.
  expect (rocking / outcome.frame_buckling.margin).is_near(max(overturning, 0.0), 2e-3 * total)
}
