// Finds a lattice frame's loose poles the slow way, with none of the library's code and no
// tolerance. Each pole is a rigid body, each spring is an equation in whole numbers that its motion
// has to keep, and elimination shows what those leave free.

import math
import /src/contact { Contact }
import /src/frame { Frame, Spot, Vector, zero }
import /src/samples { v }

// Six factors for each pole: on the shift of a point of it that's at the origin, and on its turn.
pub type Equation = List<F64>

// Lengths are in these units, in which a point halfway between two spots is whole.
pub const units_per_meter = 20.0

// Elimination is exact modulo this prime.
const prime = 2_147_483_647

const axes = [v(1, 0, 0), v(0, 1, 0), v(0, 0, 1)]

fn whole(point: Vector) -> Vector { (point * units_per_meter).map(x => x.round()) }

fn place_of(frame: Frame, spot: Spot) -> Vector {
  pole = frame.poles[spot.pole]
  pole.butt + (pole.tip - pole.butt) * (spot.along / (pole.tip - pole.butt).length())
}

fn direction_of(frame: Frame, pole: Size) -> Vector {
  whole(frame.poles[pole].tip - frame.poles[pole].butt)
}

// Says that a pole moves as another does, or else as the ground does.
fn equation(frame: Frame, pole: Size, other: Size?, on_shift: Vector, on_turn: Vector) -> Equation {
  var factors = List.filled(6 * frame.poles.size, 0.0)
  for i, factor in [on_shift.x, on_shift.y, on_shift.z, on_turn.x, on_turn.y, on_turn.z] {
    factors[6 * pole + i] = factor
    if other is some(second) { factors[6 * second + i] = -factor }
  }

  factors
}

fn no_shift(
  frame: Frame,
  pole: Size,
  other: Size?,
  point: Vector,
  along: [Vector],
) -> List<Equation> {
  along.map(axis => equation(frame, pole, other, axis, whole(point).cross(axis)))
}

fn no_turn(frame: Frame, pole: Size, other: Size?, about: [Vector]) -> List<Equation> {
  about.map(axis => equation(frame, pole, other, zero, axis))
}

pub fn equations_of(frame: Frame, contacts: [Contact]) -> List<Equation> {
  var all = List<Equation>()
  for lashing in frame.lashings {
    (pole, other) = (lashing.first.pole, lashing.second.pole)
    point = (place_of(frame, lashing.first) + place_of(frame, lashing.second)) / 2.0
    all.append(no_shift(frame, pole, other, point, axes))

    (a, b) = (direction_of(frame, pole), direction_of(frame, other))
    scissors: List<Vector> = if a.cross(b) == zero {
      axes.map(axis => axis.cross(a))
    } else {
      [a.cross(b)]
    }

    if lashing.scissor > 0.0 { all.append(no_turn(frame, pole, other, scissors)) }
    if lashing.roll > 0.0 { all.append(no_turn(frame, pole, other, [a, b])) }
  }

  for i, foot in frame.feet {
    (pole, point) = (foot.at.pole, place_of(frame, foot.at))
    match contacts[i] {
      :planted => {
        all.append(no_shift(frame, pole, none, point, axes))
        if foot.rocking > 0.0 { all.append(no_turn(frame, pole, none, axes)) }
      }
      :sliding => all.append(no_shift(frame, pole, none, point, [v(0, 0, 1)]))
      :lifted => {}
    }
  }

  for tie in frame.ties {
    held: List<Vector> = if tie.sideways > 0.0 { copy axes[..] } else { [whole(tie.toward)] }
    all.append(no_shift(frame, tie.at.pole, none, place_of(frame, tie.at), held))
  }

  all
}

// How far a motion is from keeping an equation, in meters or radians.
pub fn error_in(factors: Equation, motion: [F64]) -> F64 {
  part = factors.chunks(6).first_where(part => part.any(x => x != 0.0)) else return 0.0
  (on_shift, on_turn) = (v(part[0], part[1], part[2]), v(part[3], part[4], part[5]))
  scale = if on_shift == zero { on_turn.length() } else { on_shift.length() * units_per_meter }
  math.dot(factors, motion).abs() / scale
}

// Subtracts multiples of the rows, each of which clears the column of its own first entry.
fn reduced(factors: Equation, rows: [List<Int>]) -> List<Int> {
  var left = factors.map(x => (x.to_int() else panic("it's whole")).floor_mod(prime))
  for row in rows {
    column = row.find_where(x => x != 0) else panic("no row is empty")
    (keep, drop) = (row[column], left[column])
    for i in 0..left.size { left[i] = (left[i] * keep - row[i] * drop).floor_mod(prime) }
  }

  left
}

// Returns the poles that can move, and the lashings whose poles can turn against each other.
pub fn plain_swing(frame: Frame, contacts: [Contact]) -> (List<Size>, List<Size>) {
  var rows = List<List<Int>>()
  for each in equations_of(frame, contacts) {
    row = reduced(each, rows)
    if row.any(x => x != 0) { rows.push(row) }
  }

  var poles = List<Size>(), hinges = List<Size>()
  for pole in 0..frame.poles.size {
    stays = no_shift(frame, pole, none, zero, axes) + no_turn(frame, pole, none, axes)
    if not follow_from(stays, rows) { poles.push(pole) }
  }

  for i, lashing in frame.lashings {
    if not follow_from(no_turn(frame, lashing.first.pole, lashing.second.pole, axes), rows) {
      hinges.push(i)
    }
  }

  (poles, hinges)
}

fn follow_from(wanted: [Equation], rows: [List<Int>]) -> Bool {
  wanted.all(each => reduced(each, rows).all(x => x == 0))
}
