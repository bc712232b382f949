// Shows how a bamboo scaffold bends, which poles are closest to buckling, and under which loads.

import ./src/balance { is_balanced }
import ./src/connectors { Connectors }
import ./src/flaws { Flaw, validate }
import ./src/frame { Frame, Loading }
import ./src/looseness { IllConditioned, Looseness }
import ./src/mesh { Mesh }
import ./src/outcome { Outcome }
import ./src/ranking { Governing, covers_poles, governs, no_pole_under, rank_poles }
import ./src/structure { Structure }

// Why there's no report.
pub type Problem = invalid(Flaw) | loose(Looseness) | ill_conditioned

pub Problem is Shown {
  fn text(self) -> Text {
    match self {
      :invalid(flaw) => "{flaw}"
      :loose(looseness) => "the frame can swing freely: {looseness}"
      :ill_conditioned => "the frame's sizes, stiffnesses or loads are too extreme to solve"
    }
  }
}

pub data Report {
  // One for each combination, in order.
  outcomes: List<Outcome>,

  // Every pole with the combination that governs it, the closest to buckling first.
  ranking: List<Governing>,

  // The first of the ranking, or none if no combination can buckle any pole.
  weakest_pole: Governing?,
}

// Solves the frame under every combination.
export fn solve(frame: Frame, loading: Loading) -> Report fails Problem {
  // Every combination has an outcome, in which the supports balance the loads.
  claim if succeeds { result.outcomes.size == loading.combinations.size }
  claim if succeeds {
    every i, combination in loading.combinations {
      is_balanced(frame, loading, combination, result.outcomes[i].response)
    }
  }

  // Each pole is ranked by its worst combination, and nothing is weaker than the one that's named.
  claim if succeeds { covers_poles(result.outcomes, frame.poles.size) }
  claim if succeeds {
    ranking = result.ranking
    ranking.size == frame.poles.size
      and (every pole in 0..frame.poles.size { ranking.any(entry => entry.pole == pole) })
      and (every entry in ranking { governs(entry, result.outcomes) })
      and (every i in 1..ranking.size { ranking[i - 1].margin <= ranking[i].margin })
  }

  claim if succeeds {
    match result.weakest_pole {
      some(named) => governs(named, result.outcomes)
        and no_pole_under(named.margin, result.outcomes)
        and named.margin < F64.infinity()
      none => no_pole_under(F64.infinity(), result.outcomes)
    }
  }

  validate(frame, loading) catch flaw { fail :invalid(flaw) }
  outcomes = outcomes_of(frame, loading) catch e {
    match e {
      Looseness(found) => fail :loose(found)
      IllConditioned(_) => fail :ill_conditioned
    }
  }

  for i, combination in loading.combinations {
    if not is_balanced(frame, loading, combination, outcomes[i].response) { fail :ill_conditioned }
  }

  ranking = rank_poles(outcomes, frame.poles.size)
  weakest_pole = if ranking[0].margin.is_finite() { some(ranking[0]) } else { none }
  Report { outcomes, ranking, weakest_pole }
}

fn outcomes_of(frame: Frame, loading: Loading) -> List<Outcome> {
  claim if succeeds { result.size == loading.combinations.size }
  claim if succeeds { covers_poles(result, frame.poles.size) }

  connectors = Connectors(frame)
  if looseness.find(frame, connectors.all()) is some(found) { fail found }

  mesh = Mesh(frame, loading)
  structure = Structure(frame, mesh, connectors)
  loading.combinations.map(each => Outcome(frame, mesh, structure, loading, each))
}
