// Rules that hold for every frame, tried on irregular ones.

import random
import /bamboo { solve }
import /src/frame { Combination, Frame, Load, Spot, Term, Vector, zero }
import /src/response { Action }
import /src/samples { at, is_close, v }
import ./helpers/drawn { any_loading, crooked_frame, unanchored }

// The force of some actions, and their moment about the origin.
fn total(actions: [Action]) -> (Vector, Vector) {
  var force = zero, moment = zero
  for action in actions {
    force += action.force
    moment += action.moment + action.point.cross(action.force)
  }

  (force, moment)
}

fn opposite(action: Action) -> Action {
  Action { ..action, force: -action.force, moment: -action.moment }
}

// A tapered pole's weight, as a thousand slices.
fn weight_of(frame: Frame, index: Size, factor: F64) -> List<Action> {
  pole = frame.poles[index]
  slice = pole.length() / 1000.0
  List.filled_by(1000, i => {
    along = (F64(i) + 0.5) * slice
    section = pole.section_at(along)
    area = 3.141592653589793 * section.wall * (section.diameter - section.wall)
    force = v(0, 0, -9.80665 * pole.material.density * area * slice * factor)
    Action { point: pole.point_at(along), force, moment: zero }
  })
}

test "each pole by itself is in balance with its loads, lashings and supports" (seed: u32) {
  var rng = random.new(seed)
  frame = crooked_frame(edit rng)
  loading = any_loading(edit rng, frame)
  for c, outcome in solve(frame, loading).outcomes {
    (combination, response) = (loading.combinations[c], outcome.response)
    var on_pole = List.filled_by(frame.poles.size, i => weight_of(frame, i, combination.own_weight))
    for i, foot in frame.feet { on_pole[foot.at.pole].push(response.feet[i]) }
    for i, tie in frame.ties { on_pole[tie.at.pole].push(response.ties[i]) }
    for i, lashing in frame.lashings {
      on_pole[lashing.first.pole].push(response.lashings[i])
      on_pole[lashing.second.pole].push(opposite(response.lashings[i]))
    }

    for term in combination.terms {
      for load in loading.cases[term.case].loads {
        (pole, along, force) = match load {
          :point(at, whole) => (at.pole, at.along, whole)
          :line(index, from, to, per_meter) => (index, (from + to) / 2.0, per_meter * (to - from))
          :settlement(_, _) => continue
        }

        point = frame.poles[pole].point_at(along)
        on_pole[pole].push(Action { point, force: force * term.factor, moment: zero })
      }
    }

    for actions in on_pole {
      (force, moment) = total(actions)
      expect force.length() < 1e-4 and moment.length() < 1e-4
    }
  }
}

test "the forces at a cut carry all that acts on the pole beyond it" (seed: u32) {
  var rng = random.new(seed)
  frame = crooked_frame(edit rng)
  var loading = any_loading(edit rng, frame)
  loading.combinations = [Combination { own_weight: 0.0, terms: [Term { case: 0, factor: 1.0 }] }]
  response = solve(frame, loading).outcomes[0].response
  [:point(loaded, load), :line(covered, from, to, per_meter)] =
    loading.cases[0].loads else panic("a case has one of each")

  var actions: List<(Spot, Action)> = [
    (loaded, Action { point: frame.point_at(loaded), force: load, moment: zero }),
  ]
  for i, foot in frame.feet { actions.push((foot.at, response.feet[i])) }
  for i, tie in frame.ties { actions.push((tie.at, response.ties[i])) }
  for i, lashing in frame.lashings {
    actions.extend([
      (lashing.first, response.lashings[i]),
      (lashing.second, opposite(response.lashings[i])),
    ])
  }

  for index, pole in frame.poles {
    for segment in response.poles[index].segments {
      // A spot acts at its nearest station, so it's beyond the segment if it's past its middle.
      middle = (segment.from + segment.to) / 2.0
      beyond = actions
        .filter(((spot, _)) => spot.pole == index and spot.along > middle)
        .map(each => each.1)
      for (cut, forces) in [(segment.from, segment.start), (segment.to, segment.end)] {
        start = max(cut, from)
        length = if index == covered { max(to - start, 0.0) } else { 0.0 }
        spread = Action {
          point: pole.point_at(start + length / 2.0),
          force: per_meter * length,
          moment: zero,
        }

        (force, about_origin) = total(beyond + [spread])
        moment = about_origin - pole.point_at(cut).cross(force)
        (axial, torque) = (force.dot(pole.axis()), moment.dot(pole.axis()))
        expect (forces.axial - axial).abs() < 1e-4 and (forces.torque - torque).abs() < 1e-4
        expect (forces.shear - (force - pole.axis() * axial)).length() < 1e-4
        expect (forces.bending - (moment - pole.axis() * torque)).length() < 1e-4
      }
    }
  }
}

test "an unanchored foot either presses on the ground or is clear of it" (seed: u32) {
  var rng = random.new(seed)
  frame = unanchored(crooked_frame(edit rng))
  for outcome in solve(frame, any_loading(edit rng, frame)).outcomes {
    for foot, contact in outcome.contacts {
      force = outcome.response.feet[foot].force
      rise = outcome.response.poles[foot].stations[0].deflection.z
      expect match contact {
        :planted => force.z > -1e-3 and rise < 1e-9
        :sliding => force.z > -1e-3 and rise < 1e-9 and force.x == 0.0 and force.y == 0.0
        :lifted => force == zero and rise > -1e-9
      }
    }
  }
}

// A turn of 60° about (1, 1, 1).
fn turned(p: Vector) -> Vector {
  v(2.0 * p.x - p.y + 2.0 * p.z, 2.0 * p.x + 2.0 * p.y - p.z, -p.x + 2.0 * p.y + 2.0 * p.z) / 3.0
}

test "turning and moving a frame with its loads changes no margin" (seed: u32) {
  var rng = random.new(seed)
  var frame = crooked_frame(edit rng)
  var loading = any_loading(edit rng, frame)
  for edit combination in loading.combinations { combination.own_weight = 0.0 }
  before = solve(frame, loading)

  for edit pole in frame.poles {
    (pole.butt, pole.tip) = (turned(pole.butt) + 5000.0, turned(pole.tip) + 5000.0)
  }

  for edit tie in frame.ties { tie.toward = turned(tie.toward) }
  for edit case in loading.cases {
    case.loads = case.loads.map(load => match load {
      :point(spot, force) => Load.point(spot, turned(force))
      :line(pole, from, to, per_meter) => Load.line(pole, from, to, turned(per_meter))
      :settlement(_, _) => panic("a settlement can't be turned")
    })
  }

  // Reciprocals are compared, since a margin may be infinite.
  for c, after in solve(frame, loading).outcomes {
    was = before.outcomes[c]
    expect is_close(1.0 / after.frame_buckling.margin, 1.0 / was.frame_buckling.margin, 2e-4)
    for i, pole in after.pole_buckling {
      expect (1.0 / pole.margin).is_near(1.0 / was.pole_buckling[i].margin, 1e-6)
    }
  }
}
