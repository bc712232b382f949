// Makes frames on a lattice from a seed. Their poles often line up, lie in one plane or turn about
// a shared axis, which is what makes a frame loose when a count of its lashings says that it's not.
// swinging.tests keeps some rare frames by their seeds, so a change here loses those.

import random
import /src/frame { Foot, Frame, Lashing, Spot, Tie, Vector, zero }
import /src/samples { at, pole_between, v }

// A point that's 0, 2 or 4 m along each axis, and isn't the one that's given.
fn other_point(edit rng: random.Rng, taken: Vector) -> Vector {
  loop {
    point = v(F64(rng.below(3)), F64(rng.below(3)), F64(rng.below(3))) * 2.0
    if point != taken { return point }
  }
}

fn any_step(edit rng: random.Rng) -> Vector { other_point(edit rng, v(2, 2, 2)) / 2.0 - v(1, 1, 1) }

fn or_zero(edit rng: random.Rng, chance_of_zero: F64, stiffness: F64) -> F64 {
  if rng.chance(chance_of_zero) { 0.0 } else { stiffness * 10.0.pow(2.0 * rng.float() - 1.0) }
}

// Up to six poles, with lashings, feet that may be anchored, and ties at their ends and middles.
// Some poles are moved 10 cm aside, so every spot is at whole decimeters.
pub fn lattice_frame(edit rng: random.Rng) -> Frame {
  var frame = Frame { poles: [], lashings: [], feet: [], ties: [] }
  var ends: List<Vector> = [zero], spots = List<Spot>()
  for index in 0..rng.between(1, 6) {
    butt = ends[rng.below(ends.size)]
    tip = other_point(edit rng, butt)
    ends.extend([tip, v(tip.x, tip.y, 0)])
    aside = if rng.chance(0.2) { any_step(edit rng) * 0.1 } else { zero }
    pole = pole_between(butt + aside, tip + aside)
    frame.poles.push(pole)
    for share in [0.0, 0.5, 1.0] { spots.push(at(index, share * pole.length())) }
  }

  hinged = rng.float() * 0.8
  for i, spot in spots {
    point = frame.point_at(spot)
    for other in spots[..i] {
      if (frame.point_at(other) - point).length() < 0.3 and rng.chance(0.9) {
        (scissor, roll) = (or_zero(edit rng, hinged, 500.0), or_zero(edit rng, hinged, 500.0))
        frame.lashings.push(Lashing { first: spot, second: other, slip: 2e5, scissor, roll })
      }
    }

    if point.z < 0.2 and rng.chance(0.8) {
      rocking = or_zero(edit rng, hinged, 1e4)
      frame.feet.push(Foot { at: spot, stiffness: 1e6, rocking, is_anchored: rng.chance(0.2) })
    } else if rng.chance(0.3) {
      sideways = or_zero(edit rng, 0.7, 1e4)
      frame.ties.push(Tie { at: spot, toward: any_step(edit rng), stiffness: 1e5, sideways })
    }
  }

  frame
}
