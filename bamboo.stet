// Shows how a bamboo scaffold bends, which poles are closest to buckling, under which loads, and
// whether it's strong enough.

import ./src/connectors { Connectors }
import ./src/contact { LiftOff }
import ./src/flaws { Flaw, validate }
import ./src/frame { Frame, Loading }
import ./src/ill_conditioned { IllConditioned }
import ./src/judgment { covers_all, has_no_limits, has_right_verdict, is_in, is_limited }
import ./src/judgment { is_ranking, lists_the_rest, usage_in }
import ./src/looseness { Looseness }
import ./src/model { Model }
import ./src/outcome { Outcome, is_true_lift_off, is_true_outcome }
import ./src/ranking { Governing, Worst, covers_poles, governs, is_worst, no_pole_under }
import ./src/ranking { rank_poles, worst_of }
import ./src/search { OutOfRounds }
import ./src/sense { makes_sense }
import ./src/strength { FramePart, Strength, judge }

// Why there's no report.
pub type Problem =
  // The input makes no sense.
  | invalid(Flaw)

  // The frame can swing freely, even with every foot on the ground.
  | loose(Looseness)

  // The frame can swing freely once this combination has lifted some of its feet, or set them
  // sliding.
  | lifts_off(combination: Size, lift_off: LiftOff)

  // It couldn't be found which feet this combination lifts.
  | unsettled(combination: Size)

  // The numbers are too extreme for an answer that can be trusted.
  | ill_conditioned

pub Problem is Shown {
  fn text(self) -> Text {
    match self {
      :invalid(flaw) => "{flaw}"
      :loose(looseness) => "the frame can swing freely: {looseness}"
      :lifts_off(combination, LiftOff { feet, contacts, looseness }) => {
        let_go = feet.map(foot => "foot {foot} is {contacts[foot].name}").join(", ")
        "in combination {combination}, {let_go}, and the frame can swing freely: {looseness}"
      }
      :unsettled(combination) => "it's unclear which feet combination {combination} lifts"
      :ill_conditioned => "the frame's sizes, stiffnesses or loads are too extreme to solve"
    }
  }
}

pub data Report {
  // One for each combination, in order.
  outcomes: List<Outcome>,

  // Every pole with the combination that governs it, the closest to buckling first.
  ranking: List<Governing>,

  // The first of the ranking, or none if no combination can buckle any pole.
  weakest_pole: Governing?,

  // The combination that's closest to buckling a pole or the whole frame, or none if none can.
  worst: Worst?,

  // Whether the frame is strong enough as it has deflected, or none if nothing has a limit.
  strength: Strength?,
}

// Solves the frame under every combination.
export fn solve(frame: Frame, loading: Loading) -> Report fails Problem {
  // Input is refused as invalid just when it makes no sense.
  claim (fails :invalid(_)) == not makes_sense(frame, loading)

  // There's no report unless a search finds no free swing, and the caller is told of one it finds.
  claim if succeeds { looseness.find(frame, Connectors(frame).all()) is none }
  claim if validate(frame, loading) succeeds {
    if looseness.find(frame, Connectors(frame).all()) returns some(found) {
      fails :loose(told) and identical(told, found)
    }
  }

  // Nor is a frame called loose for any other reason.
  claim if fails :loose(_) {
    looseness.find(frame, Connectors(frame).all()) returns some(_)
  }

  // All that follows is worked out on a model of the caller's own input.
  claim if succeeds or fails :lifts_off(_, _) {
    Model(frame, loading) returns built and built.is_of(frame, loading)
  }

  // Every combination has an outcome.
  claim if succeeds { result.outcomes.size == loading.combinations.size }

  // In each, the supports balance the loads, and the ground holds down only what is anchored. No
  // swing is found on the feet that are left, and none of them slides if all could be planted. The
  // reactions fit the contacts, and the margins fit that outcome's own forces.
  claim if succeeds {
    every i, combination in loading.combinations {
      is_true_outcome(result.outcomes[i], Model(frame, loading), combination)
    }
  }

  // If a combination's feet let go and leave a swing, the caller is told which feet, and where.
  claim if fails :lifts_off(i, told) {
    i < loading.combinations.size
      and is_true_lift_off(told, Model(frame, loading), loading.combinations[i])
  }

  // Each pole is ranked by its worst combination, and nothing is weaker than the one that's named.
  claim if succeeds { covers_poles(result.outcomes, frame.poles.size) }
  claim if succeeds {
    ranking = result.ranking
    ranking.size == frame.poles.size
      and (every pole in 0..frame.poles.size { ranking.any(entry => entry.pole == pole) })
      and (every entry in ranking { governs(entry, result.outcomes) })
      and (every i in 1..ranking.size { ranking[i - 1].margin <= ranking[i].margin })
  }

  claim if succeeds {
    match result.weakest_pole {
      some(named) => governs(named, result.outcomes)
        and no_pole_under(named.margin, result.outcomes)
        and named.margin < F64.infinity()
      none => no_pole_under(F64.infinity(), result.outcomes)
    }
  }

  // No mix of loads is worse, for a pole or for the whole frame, than the one that's named.
  claim if succeeds {
    match result.worst {
      some(named) => is_worst(named, result.outcomes) and named.margin < F64.infinity()
      none => result.weakest_pole is none
        and every outcome in result.outcomes { outcome.frame_buckling.margin == F64.infinity() }
    }
  }

  // Strength is judged just when something has a limit, and then in every combination. The ranking,
  // the lists and the verdict all follow from the usages and the margins.
  claim if succeeds { (result.strength is none) == has_no_limits(frame, loading) }
  claim if succeeds and result.strength is some(strength) {
    covers_all(strength.bearings, frame, loading, result.outcomes)
      and is_ranking(strength.ranking, strength.bearings)
      and lists_the_rest(strength, frame)
      and has_right_verdict(strength, result.outcomes)
  }

  // It's the judgment of these very outcomes, so by the claims of `judge`, each combination's
  // usages come from its own deflected frame.
  claim if succeeds {
    identical(result.strength, judge(Model(frame, loading), result.outcomes))
  }

  // A frame that's said to hold has no part that went unchecked, or that buckles or passes a limit.
  claim if succeeds and result.strength is some(strength) and strength.verdict is :holds {
    every i, outcome in result.outcomes {
      outcome.frame_buckling.margin > 1.0
        and (every pole in outcome.pole_buckling { pole.margin > 1.0 })
        and strength.bearings[i] is :stands(usages)
        and (loading.combinations[i].movement_limit is none
          or (usages.movement is some(movement) and movement.ratio <= 1.0))
        and every part: FramePart {
          if is_in(frame, part) {
            is_limited(frame, part)
              and usage_in(strength.bearings[i], part) is some(usage)
              and usage.ratio <= 1.0
          }
        }
    }
  }

  validate(frame, loading) catch flaw { fail :invalid(flaw) }
  model = Model(frame, loading) catch e {
    match e {
      Looseness(swing) => fail :loose(swing)
      IllConditioned(_) => fail :ill_conditioned
    }
  }

  outcomes = List.filled_by(loading.combinations.size, i => {
    Outcome(model, loading.combinations[i]) catch e {
      match e {
        LiftOff(lift_off) => fail Problem.lifts_off(i, lift_off)
        OutOfRounds(_) => fail Problem.unsettled(i)
        IllConditioned(_) => fail Problem.ill_conditioned
      }
    }
  })

  ranking = rank_poles(outcomes, frame.poles.size)
  least = worst_of(outcomes, ranking[0])
  weakest_pole = if ranking[0].margin.is_finite() { some(ranking[0]) } else { none }
  worst = if least.margin.is_finite() { some(least) } else { none }
  strength = judge(model, outcomes)
  Report { outcomes, ranking, weakest_pole, worst, strength }
}
