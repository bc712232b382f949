// Shows how a bamboo scaffold bends, which poles are closest to buckling, and under which loads.

import ./src/balance { is_balanced }
import ./src/connectors { Connectors }
import ./src/flaws { Flaw, validate }
import ./src/frame { Frame, Loading }
import ./src/looseness { IllConditioned, Looseness }
import ./src/mesh { Mesh }
import ./src/outcome { Outcome }
import ./src/structure { Structure }

// Why there's no report.
pub type Problem = invalid(Flaw) | loose(Looseness) | ill_conditioned

pub Problem is Shown {
  fn text(self) -> Text {
    match self {
      :invalid(flaw) => "{flaw}"
      :loose(looseness) => "the frame can swing freely: {looseness}"
      :ill_conditioned => "the frame's sizes, stiffnesses or loads are too extreme to solve"
    }
  }
}

pub data Report {
  // One for each combination, in order.
  outcomes: List<Outcome>,
}

// Solves the frame under every combination.
export fn solve(frame: Frame, loading: Loading) -> Report fails Problem {
  // Every combination has an outcome, in which the supports balance the loads.
  claim if succeeds { result.outcomes.size == loading.combinations.size }
  claim if succeeds {
    every i, combination in loading.combinations {
      is_balanced(frame, loading, combination, result.outcomes[i].response)
    }
  }

  validate(frame, loading) catch flaw { fail :invalid(flaw) }
  outcomes = outcomes_of(frame, loading) catch e {
    match e {
      Looseness(found) => fail :loose(found)
      IllConditioned(_) => fail :ill_conditioned
    }
  }

  for i, combination in loading.combinations {
    if not is_balanced(frame, loading, combination, outcomes[i].response) { fail :ill_conditioned }
  }

  Report { outcomes }
}

fn outcomes_of(frame: Frame, loading: Loading) -> List<Outcome> {
  connectors = Connectors(frame)
  if looseness.find(frame, connectors.all()) is some(found) { fail found }

  mesh = Mesh(frame, loading)
  structure = Structure(frame, mesh, connectors)
  loading.combinations.map(each => Outcome(frame, mesh, structure, loading, each))
}
