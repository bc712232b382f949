import ./frame { FootLimits, LashingLimits, PoleLimits, TieLimits }
import ./samples { at, only, portal, v }

fn flaw_after(change: fn(edit Frame, edit Loading)) -> (Part, Mistake)? {
  var frame = portal(100.0)
  var loading = only([:point(at(2, 2), v(0, 0, -1)), :line(2, 0.0, 4.0, v(0, 0, -1))])
  change(edit frame, edit loading)
  validate(frame, loading) catch flaw { return (flaw.part, flaw.mistake) }
  none
}

fn frame_flaw(change: fn(edit Frame)) -> (Part, Mistake)? {
  flaw_after((edit frame, edit _loading) => change(edit frame))
}

fn load_flaw(load: Load) -> (Part, Mistake)? {
  flaw_after((edit _frame, edit loading) => { loading.cases[0].loads[1] = load })
}

test "hinges, solid poles, weightless poles and rounded ends are allowed" {
  expect frame_flaw((edit f) => {
    f.lashings[0].scissor = 0.0
    f.lashings[1].second.along = 4.0000001
    f.poles[0].tip_section.wall = 0.04
    f.poles[1].material.density = 0.0
  }) is none
}

test "a bad number is traced to its part" {
  bad = each(-1.0, F64.nan(), F64.infinity())
  expect frame_flaw((edit f) => { f.poles[1].tip_section.wall = bad }) == (:pole(1), :bad_section)
  expect frame_flaw((edit f) => { f.poles[2].material.density = bad }) == (:pole(2), :bad_material)
  expect frame_flaw((edit f) => { f.lashings[1].roll = bad }) == (:lashing(1), :bad_stiffness)
  expect frame_flaw((edit f) => { f.feet[1].stiffness = bad }) == (:foot(1), :bad_stiffness)
  expect frame_flaw((edit f) => { f.ties[0].sideways = bad }) == (:tie(0), :bad_stiffness)
  expect frame_flaw((edit f) => { f.ties[1].at.along = bad }) == (:tie(1), :off_the_pole)
}

test "parts have to fit together" {
  expect frame_flaw((edit f) => f.poles.clear()) == (:frame, :no_poles)
  expect frame_flaw((edit f) => { f.poles[0].tip = v(0, 0, 0) }) == (:pole(0), :bad_ends)
  expect frame_flaw((edit f) => { f.feet[0].at.pole = 3 }) == (:foot(0), :no_such_pole)
  expect frame_flaw((edit f) => { f.ties[0].toward = v(0, 0, 0) }) == (:tie(0), :bad_direction)
  expect frame_flaw((edit f) => { f.lashings[0].second = at(0, 3) })
    == (:lashing(0), :lashed_to_itself)
  expect frame_flaw((edit f) => { f.lashings[0].second = at(2, 1) })
    == (:lashing(0), :poles_not_meeting)
}

test "loads have to be finite, and on their poles" {
  expect load_flaw(:point(at(0, 3.1), v(1, 0, 0))) == (:load(0, 1), :off_the_pole)
  expect load_flaw(:point(at(0, 1), v(F64.nan(), 0, 0))) == (:load(0, 1), :not_finite)
  expect load_flaw(:line(0, 2.0, 1.0, v(1, 0, 0))) == (:load(0, 1), :bad_range)
  expect load_flaw(:line(0, 2.0, F64.nan(), v(1, 0, 0))) == (:load(0, 1), :off_the_pole)
  expect load_flaw(:line(9, 0.0, 1.0, v(1, 0, 0))) == (:load(0, 1), :no_such_pole)
}

test "a settlement has to be finite, and of a foot that's in the frame" {
  expect load_flaw(:settlement(1, each(0.0, 0.01, -0.01, F64.max_value()))) is none
  expect load_flaw(:settlement(2, 0.0)) == (:load(0, 1), :no_such_foot)
  for bad in [F64.nan(), F64.infinity(), -F64.infinity()] {
    expect load_flaw(:settlement(1, bad)) == (:load(0, 1), :bad_distance)
  }
}

test "there has to be a combination, of cases that exist" {
  expect flaw_after((edit _f, edit l) => l.combinations.clear()) == (:loading, :no_combinations)
  expect flaw_after((edit _f, edit l) => l.cases.clear()) == (:combination(0), :no_such_case)
  expect flaw_after((edit _f, edit l) => { l.combinations[0].own_weight = F64.nan() })
    == (:combination(0), :not_finite)
}

// Gives a part of each kind its limits, and the combination one too.
fn limits_flaw(x: [F64]) -> (Part, Mistake)? {
  flaw_after((edit f, edit l) => {
    f.poles[2].limits = PoleLimits { compression: x[0], tension: x[1], bending: x[2], shear: x[3] }
    f.lashings[1].limits = LashingLimits { force: x[4], moment: x[5] }
    f.feet[1].limits = FootLimits { push: x[6], pull: x[7], sideways: x[8], moment: x[9] }
    f.ties[0].limits = TieLimits { push: x[10], pull: x[11], sideways: x[12] }
    l.combinations[0].movement_limit = x[13]
  })
}

test "a limit may be anything above zero, and any other is traced to its part" {
  var limits = List.filled(14, each(5e-324, 100.0, F64.infinity()))
  expect limits_flaw(limits) is none

  which = each(0..14)
  limits[which] = each(0.0, -1.0, F64.nan(), -F64.infinity())
  part: Part = match which {
    0..=3 => :pole(2)
    4..=5 => :lashing(1)
    6..=9 => :foot(1)
    10..=12 => :tie(0)
    else => :combination(0)
  }

  expect limits_flaw(limits) == (part, :bad_limit)
}

expect "{Flaw { part: :tie(3), mistake: :off_the_pole }}" == "tie 3: it's beyond an end of its pole"
