// Judges whether the frame is strong enough, over every combination.

import ./deflected { deflect }
import ./frame { Combination, Frame, Loading }
import ./mesh { Mesh }
import ./outcome { Outcome }
import ./structure { Structure }
import ./usage { Usage, Usages }

// A part of the frame, by its position in its list.
pub type FramePart = pole(Size) | lashing(Size) | foot(Size) | tie(Size)

// A combination gives way if its frame margin is 1 or less, or its deflected frame is loose, is
// unstable or can't be solved.
pub type Bearing = stands(Usages) | gives_way

// A part's greatest usage, and the first combination that gives it.
pub data RankedPart { part: FramePart, combination: Size, usage: Usage }

pub type Verdict =
  // Every part has limits, and nothing buckles, gives way or passes a limit.
  | holds

  // Nothing was found to fail, but some part has no limits.
  | incomplete

  // A combination gives way, a usage is above 1, or a pole's margin is 1 or less.
  | fails

pub data Strength {
  // One for each combination, in order.
  bearings: List<Bearing>,

  // Each part that has limits, the most used first, over the combinations that stand. Of equals,
  // poles come first, then lashings, feet and ties, each in order.
  ranking: List<RankedPart>,

  // The combinations that give way, in order.
  giving_way: List<Size>,

  // The parts that have no limits: poles, and then lashings, feet and ties.
  without_limits: List<FramePart>,
  verdict: Verdict,
}

// Returns none if there are no limits anywhere. `standing` is the frame with every foot planted.
pub fn judge(
  frame: Frame,
  mesh: Mesh,
  standing: Frozen<Structure>,
  loading: Loading,
  outcomes: [Outcome],
) -> Strength? {
  is_limited = parts_of(frame).any(part => has_limits(frame, part))
    or loading.combinations.any(combination => combination.movement_limit is not none)
  if not is_limited { return none }

  bearings = List.filled_by(outcomes.size, i => {
    bearing_of(frame, mesh, standing, loading, loading.combinations[i], outcomes[i])
  })

  summarize(frame, outcomes, bearings)
}

fn bearing_of(
  frame: Frame,
  mesh: Mesh,
  standing: Frozen<Structure>,
  loading: Loading,
  combination: Combination,
  outcome: Outcome,
) -> Bearing {
  deflected = deflect(frame, mesh, standing, loading, combination, outcome) else return :gives_way
  :stands(Usages(frame, combination, deflected) catch _ { return :gives_way })
}

fn summarize(frame: Frame, outcomes: [Outcome], take bearings: List<Bearing>) -> Strength {
  parts = parts_of(frame)
  var ranking = parts.filter_map(part => most_used(bearings, part))
  ranking.sort_by(entry => -entry.usage.ratio)

  var giving_way = List<Size>()
  for i, bearing in bearings {
    if bearing is :gives_way { giving_way.push(i) }
  }

  without_limits = parts.filter(part => not has_limits(frame, part))
  is_failing = not giving_way.is_empty()
    or ranking.any(entry => entry.usage.ratio > 1.0)
    or bearings.any(moves_too_far)
    or outcomes.any(outcome => outcome.pole_buckling.any(pole => pole.margin <= 1.0))
  verdict: Verdict = if is_failing {
    :fails
  } else if without_limits.is_empty() {
    :holds
  } else {
    :incomplete
  }

  Strength { bearings, ranking, giving_way, without_limits, verdict }
}

fn moves_too_far(bearing: Bearing) -> Bool {
  bearing is :stands(usages) and usages.movement is some(movement) and movement.ratio > 1.0
}

// Returns none if the part has no limits, or no combination stands.
fn most_used(bearings: [Bearing], part: FramePart) -> RankedPart? {
  var most: RankedPart? = none
  for combination, bearing in bearings {
    usage = usage_of(bearing, part) else continue
    if most is some(so_far) and usage.ratio <= so_far.usage.ratio { continue }
    most = RankedPart { part, combination, usage }
  }

  most
}

fn usage_of(bearing: Bearing, part: FramePart) -> Usage? {
  :stands(usages) = bearing else return none
  match part {
    :pole(i) => usages.poles[i]
    :lashing(i) => usages.lashings[i]
    :foot(i) => usages.feet[i]
    :tie(i) => usages.ties[i]
  }
}

fn parts_of(frame: Frame) -> List<FramePart> {
  List.filled_by(frame.poles.size, i => FramePart.pole(i))
    + List.filled_by(frame.lashings.size, i => FramePart.lashing(i))
    + List.filled_by(frame.feet.size, i => FramePart.foot(i))
    + List.filled_by(frame.ties.size, i => FramePart.tie(i))
}

fn has_limits(frame: Frame, part: FramePart) -> Bool {
  match part {
    :pole(i) => frame.poles[i].limits is not none
    :lashing(i) => frame.lashings[i].limits is not none
    :foot(i) => frame.feet[i].limits is not none
    :tie(i) => frame.ties[i].limits is not none
  }
}
