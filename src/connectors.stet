// The model of lashings, feet and ties. Each is a few springs that meet at one point, and a rigid
// arm joins that point to each pole. The arms are what keep moments in balance where poles cross
// side by side.

import ./frame { Foot, Frame, Lashing, Spot, Tie, Vector, up, zero }
import ./offset { Offset }
import ./sparse { Six }
import ./springs { Gauge, Spring, six, square_to }

pub type Movement = shift | turn

// Resists a shift along a unit vector, or a turn about it.
pub data Restraint { movement: Movement, axis: Vector, stiffness: F64 }

// Joins the first spot to the second, or else to the ground. A restraint's stiffness may be zero.
// Its springs meet at `offset`, and `point` is that place on the map, which is only reported.
pub data Connector {
  point: Vector,
  offset: Offset,
  first: Spot,
  second: Spot?,
  restraints: List<Restraint>,
}

// A foot, in the two parts that it can lose separately.
pub data FootConnector {
  // The stiffness of the vertical spring that holds it up, or none if it has lifted.
  prop: F64?,

  // Its restraints against sliding and rocking.
  grip: Connector,
}

// A frame's connectors, in the order of its own lists.
pub data Connectors { lashings: List<Connector>, feet: List<FootConnector>, ties: List<Connector> }

// The node whose motion a spot follows.
pub data Node { index: Int, offset: Offset }

// Poles that meet at less than this sine, which is about 6°, are lapped and not crossed.
const lap_sine = 0.1

// Poles that are within this sine of the line between them are parallel but for rounding.
const parallel_sine = 1e-6

fn of_lashing(frame: Frame, lashing: Lashing) -> Connector {
  (axis, other) = (frame.poles[lashing.first.pole].axis(), frame.poles[lashing.second.pole].axis())
  across = axis.cross(other)

  // Crossed poles scissor about one axis and roll about two. Lapped poles do the opposite.
  turns = if across.length() < lap_sine {
    lap_turns(lashing, axis, if axis.dot(other) < 0.0 { -other } else { other })
  } else {
    about(:turn, across / across.length(), lashing.scissor, lashing.roll)
  }

  Connector {
    point: frame.point_at(lashing.first).mix(frame.point_at(lashing.second), 0.5),
    offset: Offset.of_lashing(frame, lashing),
    first: lashing.first,
    second: lashing.second,
    restraints: about(:shift, up, lashing.slip, lashing.slip) + turns,
  }
}

// The poles' axes, a and b, point the same way. They roll about the line between them.
fn lap_turns(lashing: Lashing, a: Vector, b: Vector) -> List<Restraint> {
  (middle, sine) = ((a + b) / (a + b).length(), (a - b).length() / 2.0)
  if sine < parallel_sine { return about(:turn, middle, lashing.roll, lashing.scissor) }

  // A pole that spins also turns by that sine about `apart`, which mustn't outweigh the roll.
  apart = (a - b) / (a - b).length()
  limited = min(lashing.scissor, lashing.roll / (sine * sine))
  [
    Restraint { movement: :turn, axis: middle, stiffness: lashing.roll },
    Restraint { movement: :turn, axis: apart, stiffness: limited },
    Restraint { movement: :turn, axis: middle.cross(apart), stiffness: lashing.scissor },
  ]
}

fn of_foot(frame: Frame, foot: Foot) -> FootConnector {
  grip = off_axis(:shift, up, foot.stiffness) + about(:turn, up, foot.rocking, foot.rocking)
  FootConnector { prop: foot.stiffness, grip: to_ground(frame, foot.at, grip) }
}

fn of_tie(frame: Frame, tie: Tie) -> Connector {
  toward = tie.toward.normalize() else panic("a tie's direction was validated")
  to_ground(frame, tie.at, about(:shift, toward, tie.stiffness, tie.sideways))
}

pub fn Connectors.new(frame: Frame) -> Connectors {
  claim result.feet.size == frame.feet.size

  Connectors {
    lashings: frame.lashings.map(lashing => of_lashing(frame, lashing)),
    feet: frame.feet.map(foot => of_foot(frame, foot)),
    ties: frame.ties.map(tie => of_tie(frame, tie)),
  }
}

pub fn Connectors.all(self) -> List<Connector> {
  @lashings + @feet.map(foot => foot.whole()) + @ties
}

// The prop and the grip as one connector.
fn FootConnector.whole(self) -> Connector {
  stiffness = @prop else return @grip
  prop = Restraint { movement: :shift, axis: up, stiffness }
  Connector { ..@grip, restraints: [prop] + @grip.restraints }
}

// Returns a spring for each restraint, in order.
pub fn Connector.springs(self, node_of: fn(Spot) -> Node) -> List<Spring> {
  first = node_of(@first)
  second = @second.map(spot => node_of(spot))
  @restraints.map(restraint => {
    on_a = lever(restraint.movement, restraint.axis, first.offset.arm_to(@offset))
    var gauge = Gauge { a: first.index, on_a, b: first.index, on_b: [0.0; 6] }
    if second is some(node) {
      gauge.b = node.index
      gauge.on_b = lever(restraint.movement, -restraint.axis, node.offset.arm_to(@offset))
    }

    Spring { gauge, stiffness: restraint.stiffness }
  })
}

// Measures how far the foot goes up, which is the stretch of its prop. `node` is its spot's.
pub fn FootConnector.height_gauge(self, node: Node) -> Gauge {
  on_a = lever(:shift, up, node.offset.arm_to(@grip.offset))
  Gauge { a: node.index, on_a, b: node.index, on_b: [0.0; 6] }
}

// Measures the movement along an axis, or about it, at the end of a rigid arm from a node.
fn lever(movement: Movement, axis: Vector, arm: Vector) -> Six {
  match movement {
    :shift => six(axis, arm.cross(axis))
    :turn => six(zero, axis)
  }
}

fn to_ground(frame: Frame, spot: Spot, take restraints: List<Restraint>) -> Connector {
  Connector {
    point: frame.point_at(spot),
    offset: Offset.of_spot(frame, spot),
    first: spot,
    second: none,
    restraints,
  }
}

// Returns a restraint on the axis, and two that are square to it.
fn about(movement: Movement, axis: Vector, on: F64, off: F64) -> List<Restraint> {
  [Restraint { movement, axis, stiffness: on }] + off_axis(movement, axis, off)
}

// Returns two restraints that are square to the axis, and to each other.
fn off_axis(movement: Movement, axis: Vector, stiffness: F64) -> List<Restraint> {
  square_to(axis).map(side => Restraint { movement, axis: side, stiffness })
}
