// Works out all that one combination does to a frame.

import ./frame { Combination, Frame, Loading }
import ./frame_buckling { FrameBuckling }
import ./loads { MeshLoads }
import ./mesh { Mesh }
import ./pole_buckling { PoleBuckling }
import ./response { Response }
import ./structure { Structure }

// What one combination does to the frame, and how close it brings it to buckling.
pub data Outcome {
  response: Response,

  // One for each pole, in order.
  pole_buckling: List<PoleBuckling>,
  frame_buckling: FrameBuckling,
}

pub fn Outcome.new(
  frame: Frame,
  mesh: Mesh,
  structure: Structure,
  loading: Loading,
  combination: Combination,
) -> Outcome {
  claim if succeeds { result.pole_buckling.size == frame.poles.size }

  loads = MeshLoads(frame, mesh, loading, combination)
  response = Response(frame, mesh, structure, loads, structure.motion_under(loads.at_nodes))
  Outcome {
    pole_buckling: pole_buckling.of_poles(frame, mesh, structure.connectors.all(), response.poles),
    frame_buckling: frame_buckling.of_frame(frame, mesh, structure, response.poles),
    response,
  }
}
