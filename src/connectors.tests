import ./frame { Pole }
import ./samples { at, pole_between, v }
import ./springs { holding_loads }

const lashing = Lashing { first: at(0, 1), second: at(1, 1), slip: 1e5, scissor: 30.0, roll: 70.0 }
const ledger = pole_between(v(-1, 0.08, 1), v(1, 0.08, 1))
const lapped = pole_between(v(0, 0.08, 0), v(0, 0.08, 2))

// Returns the loads that move a post and the other pole so. Each one's node is at its butt.
fn loads_to_move(other: Pole, post_motion: Six, other_motion: Six) -> List<F64> {
  post = pole_between(v(0, 0, 0), v(0, 0, 2))
  frame = Frame { poles: [post, other], lashings: [lashing], feet: [], ties: [] }
  springs = of_lashing(frame, lashing).springs(spot => {
    Node { index: spot.pole, offset: Offset.of_spot(frame, at(spot.pole, 0)) }
  })

  holding_loads(springs, [post_motion, other_motion].flat_map(part => part.map(x => x)))
}

// The moment that it takes to turn the other pole by a radian about an axis through the lashing.
fn turning_stiffness(other: Pole, axis: Vector) -> F64 {
  motion = six(axis.cross(other.butt - v(0, 0.04, 1)), axis)
  loads = loads_to_move(other, [0.0; 6], motion)
  v(loads[9], loads[10], loads[11]).dot(axis).round_to(6)
}

test "a lashing doesn't resist its poles moving as one body" {
  (shift, turn) = (v(1, -2, 3), v(0.3, 0.5, -0.7))
  loads = loads_to_move(ledger, six(shift, turn), six(shift + turn.cross(ledger.butt), turn))
  expect loads.all(load => load.abs() < 1e-9)
}

test "crossed poles scissor about the line between them" {
  expect turning_stiffness(ledger, v(0, 1, 0)) == 30.0
  expect turning_stiffness(ledger, each(v(1, 0, 0), v(0, 0, 1))) == 70.0
}

test "lapped poles roll only about their own length" {
  expect turning_stiffness(lapped, v(0, 0, 1)) == 70.0
  expect turning_stiffness(lapped, each(v(1, 0, 0), v(0, 1, 0))) == 30.0
}

test "poles that meet at 5° are lapped, and at 7° they cross" {
  (degrees, stiffness) = each((5.0, 30.0), (7.0, 70.0))
  axis = v(degrees.to_radians().sin(), 0, degrees.to_radians().cos())
  leaning = pole_between(v(0, 0.08, 1) - axis, v(0, 0.08, 1) + axis)
  apart = axis - v(0, 0, 1)
  expect turning_stiffness(leaning, apart / apart.length()) == stiffness
}
