// Shows how a bamboo scaffold bends, which poles are closest to buckling, and under which loads.

import ./src/balance { is_balanced }
import ./src/connectors { Connectors }
import ./src/flaws { Flaw, validate }
import ./src/frame { Frame, Loading }
import ./src/loads { MeshLoads }
import ./src/looseness { IllConditioned, Looseness }
import ./src/mesh { Mesh }
import ./src/response { Response }
import ./src/structure { Structure }

// Why there's no report.
pub type Problem = invalid(Flaw) | loose(Looseness) | ill_conditioned

pub Problem is Shown {
  fn text(self) -> Text {
    match self {
      :invalid(flaw) => "{flaw}"
      :loose(looseness) => "the frame can swing freely: {looseness}"
      :ill_conditioned => "the frame's sizes, stiffnesses or loads are too extreme to solve"
    }
  }
}

pub data Report {
  // One for each combination, in order.
  responses: List<Response>,
}

// Solves the frame under every combination.
export fn solve(frame: Frame, loading: Loading) -> Report fails Problem {
  // Every combination has a response, in which the supports balance the loads.
  claim if succeeds { result.responses.size == loading.combinations.size }
  claim if succeeds {
    every i, combination in loading.combinations {
      is_balanced(frame, loading, combination, result.responses[i])
    }
  }

  validate(frame, loading) catch flaw { fail :invalid(flaw) }
  responses = respond(frame, loading) catch e {
    match e {
      Looseness(found) => fail :loose(found)
      IllConditioned(_) => fail :ill_conditioned
    }
  }

  for i, combination in loading.combinations {
    if not is_balanced(frame, loading, combination, responses[i]) { fail :ill_conditioned }
  }

  Report { responses }
}

fn respond(frame: Frame, loading: Loading) -> List<Response> {
  connectors = Connectors(frame)
  if looseness.find(frame, connectors.all()) is some(found) { fail found }

  mesh = Mesh(frame, loading)
  structure = Structure(frame, mesh, connectors)
  loading.combinations.map(combination => {
    loads = MeshLoads(frame, mesh, loading, combination)
    Response(frame, mesh, structure, loads, structure.motion_under(loads.at_nodes))
  })
}
