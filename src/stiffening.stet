// The stiffness that a frame gains from tension, and loses from compression. Every length that
// carries a force has to be counted, or the frame's margin would be that of a shorter frame.

import ./beam { Tension }
import ./factored { FactoredLoads }
import ./frame { Frame, Spot, Vector, zero }
import ./mesh { Mesh }
import ./offset { Offset }
import ./pole_actions { PoleAction, connector_actions }
import ./response { Response }
import ./springs { Gauge, Spring, six, square_to }

// `response` is what the loads do to the frame.
pub fn load_springs(
  frame: Frame,
  mesh: Mesh,
  factored: FactoredLoads,
  response: Response,
) -> List<Spring> {
  var springs = List<Spring>()
  for index, pole in frame.poles {
    for i, element in mesh.elements(index) {
      segment = response.poles[index].segments[i]
      start = Tension { share: 0.0, force: segment.start.axial }
      end = Tension { share: 1.0, force: segment.end.axial }
      springs.append(beam.load_springs(pole, element, start, end))
    }
  }

  for PoleAction { spot, arm, action } in connector_actions(frame, response) {
    springs.append(of_arms(frame, mesh, spot, arm, action.force))
  }

  for load in factored.on_poles {
    springs.append(match load {
      :point(at, force) => of_arms(frame, mesh, at, zero, force)
      :line(pole, from, to, per_meter) => of_line_ends(frame, mesh, pole, from, to, per_meter)
    })
  }

  // Most arms have no length, and most loads none along their pole.
  springs.retain(spring => spring.stiffness != 0.0)
  springs
}

// A force reaches its node by two rigid arms: the `outer` one from its spot to where it acts, and
// one along the pole. Like a pole, each resists tilting by its tension times its length.
fn of_arms(frame: Frame, mesh: Mesh, spot: Spot, outer: Vector, force: Vector) -> List<Spring> {
  node = mesh.node_of(frame, spot)
  var springs = List<Spring>()
  for arm in [outer, node.offset.arm_to(Offset.of_spot(frame, spot))] {
    axis = arm.normalize() else continue
    for side in square_to(axis) {
      gauge = Gauge { a: node.index, on_a: six(zero, side), b: node.index, on_b: [0.0; 6] }
      springs.push(Spring { gauge, stiffness: force.dot(arm) })
    }
  }

  springs
}

// Where a line load ends inside an element, the tension doesn't change evenly along it. Returns
// springs for the difference.
fn of_line_ends(
  frame: Frame,
  mesh: Mesh,
  index: Size,
  from: F64,
  to: F64,
  per_meter: Vector,
) -> List<Spring> {
  pole = frame.poles[index]
  var springs = List<Spring>()
  for element in mesh.elements(index) {
    start = max((from - element.from) / element.length(), 0.0)
    end = min((to - element.from) / element.length(), 1.0)
    if start >= end or (start, end) == (0.0, 1.0) { continue }

    pull = per_meter.dot(pole.axis()) * (end - start) * element.length()
    corners = [
      Tension { share: 0.0, force: 0.0 },
      Tension { share: start, force: pull * start },
      Tension { share: end, force: pull * (end - 1.0) },
      Tension { share: 1.0, force: 0.0 },
    ]

    for i in 1..corners.size {
      springs.append(beam.load_springs(pole, element, corners[i - 1], corners[i]))
    }
  }

  springs
}
