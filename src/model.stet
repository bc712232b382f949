// All that's worked out once for a frame, and then shared by its combinations.

import ./connectors { Connectors }
import ./factored { FactoredLoads }
import ./frame { Combination, Frame, Loading }
import ./ill_conditioned { IllConditioned }
import ./loads { MeshLoads }
import ./looseness { Looseness }
import ./mesh { Mesh }
import ./structure { Structure, is_built }

// A frame in which no swing was found, ready to be solved under any of its combinations.
pub type Model {
  pub readonly frame: read Frame,
  pub readonly loading: read Loading,
  pub readonly mesh: Mesh,

  // The frame with every foot planted.
  pub readonly planted: Frozen<Structure>,
}
  claim @planted.connectors.feet.size == @frame.feet.size
  claim is_built(@frame, @mesh, [], @planted)
  claim looseness.find(@frame, @planted.connectors.all()) returns none

// The model has just this input, with its mesh and its connectors.
pub spec fn Model.is_of(self, frame: Frame, loading: Loading) -> Bool {
  identical(@frame, frame)
    and identical(@loading, loading)
    and identical(@mesh, Mesh(frame, loading))
    and identical(@planted.connectors, Connectors(frame))
}

// The input has to be valid. This fails with the swing if the frame is loose.
pub fn Model.new(frame: Frame, loading: Loading) -> Model fails Looseness | IllConditioned {
  claim if succeeds { result.is_of(frame, loading) }

  connectors = Connectors(frame)
  if looseness.find(frame, connectors.all()) is some(swing) { fail swing }

  mesh = Mesh(frame, loading)
  planted = Frozen.of(Structure(frame, mesh, connectors, []))
  Model { frame, loading, mesh, planted }
}

pub fn Model.factored(self, combination: Combination) -> FactoredLoads {
  FactoredLoads(@frame, @loading, combination)
}

pub fn Model.mesh_loads(self, factored: FactoredLoads) -> MeshLoads {
  MeshLoads(@frame, @mesh, factored)
}
