// Reads deflections and forces out of a solved structure. Vectors are in the frame's own axes.

import ./beam
import ./connectors { Connector, FootConnector }
import ./frame { Frame, Pole, Vector, up, zero }
import ./loads { MeshLoads }
import ./mesh { Element, Mesh }
import ./sparse { Six, add_scaled, part_at }
import ./springs { angular, linear }
import ./structure { Motion, Structure, springs_of }

// How one point of a pole has moved, in meters and radians.
pub data Station { along: F64, deflection: Vector, rotation: Vector }

// What the part of a pole beyond a cut does to the part on the butt's side, in N and N·m.
pub data Forces {
  // Tension is positive, and compression negative.
  axial: F64,
  shear: Vector,
  torque: F64,
  bending: Vector,
}

// A short length of a pole, and the forces just inside each of its ends.
pub data Segment { from: F64, to: F64, start: Forces, end: Forces }

// Both lists run from the butt to the tip, and a segment lies between each two stations.
pub data PoleResponse { stations: List<Station>, segments: List<Segment> }

// A force at a point, in N, and a moment about that point, in N·m.
pub data Action { point: Vector, force: Vector, moment: Vector }

// What one combination does to the frame. Each list is in the order of the frame's own.
pub data Response {
  poles: List<PoleResponse>,

  // What each lashing does to its first pole. Its second pole gets the opposite.
  lashings: List<Action>,

  // What the ground and the wall do to the frame.
  feet: List<Action>,
  ties: List<Action>,
}

// A foot with no grip has only a vertical force, and none at all if it has no prop either.
pub spec fn can_exert(foot: FootConnector, action: Action) -> Bool {
  if foot.grip.restraints.size == 0 {
    (if action.force.is_finite() { is_only_vertical(action) })
      and (if foot.prop is none { is_nothing(action) })
  }
}

pub spec fn is_nothing(action: Action) -> Bool { action.force == zero and action.moment == zero }

pub spec fn is_only_vertical(action: Action) -> Bool {
  action.force.x == 0.0 and action.force.y == 0.0 and action.moment == zero
}

pub spec fn has_finite_forces(actions: [Action]) -> Bool {
  every action in actions { action.force.is_finite() }
}

pub fn Response.new(
  frame: Frame,
  mesh: Mesh,
  structure: Structure,
  loads: MeshLoads,
  motion: Motion,
) -> Response {
  claim result.poles.size == frame.poles.size
  claim result.feet.size == structure.connectors.feet.size
  claim every i, foot in structure.connectors.feet { can_exert(foot, result.feet[i]) }

  connectors = structure.connectors
  of_nodes = motion.of_nodes
  Response {
    poles: List.filled_by(
      frame.poles.size,
      pole => pole_response(frame, mesh, pole, loads, of_nodes),
    ),
    lashings: connectors.lashings.map(each => action_of(frame, mesh, each, of_nodes)),
    feet: List.filled_by(connectors.feet.size, i => {
      foot_action(frame, mesh, connectors.feet[i], of_nodes, motion.clearances[i])
    }),
    ties: connectors.ties.map(each => action_of(frame, mesh, each, of_nodes)),
  }
}

// The clearance is the stretch of the foot's prop.
fn foot_action(
  frame: Frame,
  mesh: Mesh,
  foot: FootConnector,
  motion: [F64],
  clearance: F64,
) -> Action {
  claim can_exert(foot, result)

  var action = action_of(frame, mesh, foot.grip, motion)
  if foot.prop is some(stiffness) { action.force -= up * (stiffness * clearance) }
  action
}

fn action_of(frame: Frame, mesh: Mesh, connector: Connector, motion: [F64]) -> Action {
  claim if connector.restraints.size == 0 { is_nothing(result) }

  var action = Action { point: connector.point, force: zero, moment: zero }
  for i, spring in springs_of(frame, mesh, connector) {
    (restraint, tension) = (connector.restraints[i], spring.tension(motion))
    match restraint.movement {
      :shift => action.force -= restraint.axis * tension
      :turn => action.moment -= restraint.axis * tension
    }
  }

  action
}

fn pole_response(
  frame: Frame,
  mesh: Mesh,
  pole: Size,
  loads: MeshLoads,
  motion: [F64],
) -> PoleResponse {
  var stations = List<Station>()
  for i, along in mesh.stations[pole] {
    part = part_at(motion, mesh.first_node[pole] + i)
    deflection = linear(part) - up * loads.ground.shared_sink
    stations.push(Station { along, deflection, rotation: angular(part) })
  }

  segments = mesh.elements(pole).map(each => segment_of(frame.poles[pole], each, loads, motion))
  PoleResponse { stations, segments }
}

fn segment_of(pole: Pole, element: Element, loads: MeshLoads, motion: [F64]) -> Segment {
  // These are what the element does to its first node, and what its second node does to it.
  spread = loads.on_elements[element.node]
  var start = spread.start, end = [0.0; 6]
  add_scaled(edit end, spread.end, -1.0)
  for spring in beam.elastic_springs(pole, element) {
    tension = spring.tension(motion)
    add_scaled(edit start, spring.gauge.on_a, -tension)
    add_scaled(edit end, spring.gauge.on_b, tension)
  }

  axis = pole.axis()
  Segment { from: element.from, to: element.to, start: split(start, axis), end: split(end, axis) }
}

pub fn split(part: Six, axis: Vector) -> Forces {
  (axial, torque) = (linear(part).dot(axis), angular(part).dot(axis))
  Forces {
    axial,
    shear: linear(part) - axis * axial,
    torque,
    bending: angular(part) - axis * torque,
  }
}
