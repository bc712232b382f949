// Puts a combination's loads on a mesh.

import math
import ./beam { EndLoads }
import ./factored { FactoredLoads }
import ./frame { Frame, Spot, Vector }
import ./ground { Ground }
import ./mesh { Mesh }
import ./offset { Offset }
import ./sparse { part_at }
import ./springs { add_at, linear, six }

pub data MeshLoads {
  // All of the load, as a force and a moment at each node.
  at_nodes: List<F64>,

  // The sizes of those forces, added up.
  total_force: F64 = 0.0,

  // The part of the load that's spread along each element, by the element's first node.
  on_elements: List<EndLoads>,

  // Settlements move the ground, and aren't among the loads at the nodes.
  ground: Ground,
}

pub fn MeshLoads.new(frame: Frame, mesh: Mesh, factored: FactoredLoads) -> MeshLoads {
  var loads = MeshLoads {
    at_nodes: List.filled(6 * mesh.node_count, 0.0),
    on_elements: List.filled(mesh.node_count, EndLoads {}),
    ground: factored.ground,
  }

  for index, pole in frame.poles {
    loads.add_line(frame, mesh, index, 0.0, pole.length(), along => {
      pole.weight_at(along) * factored.own_weight
    })
  }

  for load in factored.on_poles {
    match load {
      :point(at, force) => loads.add_point(frame, mesh, at, force)
      :line(pole, from, to, per_meter) =>
        loads.add_line(frame, mesh, pole, from, to, _ => per_meter)
    }
  }

  for node in 0..mesh.node_count - 1 {
    add_at(edit loads.at_nodes, node, loads.on_elements[node].start, 1.0)
    add_at(edit loads.at_nodes, node + 1, loads.on_elements[node].end, 1.0)
  }

  sizes = List.filled_by(mesh.node_count, node => linear(part_at(loads.at_nodes, node)).length())
  loads.total_force = math.sum(sizes)
  loads
}

fn MeshLoads.add_point(edit self, frame: Frame, mesh: Mesh, at: Spot, force: Vector) {
  node = mesh.node_of(frame, at)
  arm = node.offset.arm_to(Offset.of_spot(frame, at))
  add_at(edit @at_nodes, node.index, six(force, arm.cross(force)), 1.0)
}

fn MeshLoads.add_line(
  edit self,
  frame: Frame,
  mesh: Mesh,
  pole: Size,
  from: F64,
  to: F64,
  per_meter_at: fn(F64) -> Vector,
) {
  elements = mesh.elements(pole)
  for i, element in elements {
    // The outer elements also take what rounding has left past the pole's ends.
    start = if i == 0 { from } else { max(from, element.from) }
    end = if i == elements.size - 1 { to } else { min(to, element.to) }
    if start < end {
      @on_elements[element.node].add_spread(frame.poles[pole], element, start, end, per_meter_at)
    }
  }
}
