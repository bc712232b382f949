// The forces at any cut through a deflected pole. They come from statics, by walking from the butt
// past all that acts on the pole, each at its own spot even if that shares a station.

import ./beam { three_points }
import ./factored { FactoredLoads }
import ./frame { Frame, Pole, Spot, Vector, zero }
import ./mesh { Mesh }
import ./pole_actions { PoleAction, connector_actions }
import ./response { Forces, Response, Station, split }
import ./springs { six }

// A length of a pole between two neighboring stations, on which no load begins, ends or is applied.
pub type Stretch {
  pub readonly pole: Pole,
  pub readonly from: F64,
  pub readonly to: F64,
  before: Station,
  after: Station,
  own_weight: F64,
  per_meter: Vector,
  start: Cut,
}

// What the part of a pole beyond a cut does to the part on the butt's side.
type Cut {
  along: F64,
  deflection: Vector,
  force: Vector = zero,
  moment: Vector = zero,

  // The tension here before the frame deflected, which is what acts on the deflections.
  tension: F64 = 0.0,
}

// A force and a moment on a pole's center line, and that force before the frame deflected.
type Applied { along: F64, force: Vector, moment: Vector, unswayed: Vector }

type Line { from: F64, to: F64, per_meter: Vector }

// All that acts on a pole but its own weight.
type Burden { applied: List<Applied> = [], lines: List<Line> = [] }

// Spots that are within this share of their pole's length are one spot but for rounding, so a force
// goes from one to the other without crossing a cut.
const least_gap = 1e-5

// Returns each pole's stretches, from its butt to its tip. `unswayed` is the response that's
// reported, and `swayed` is the deflected frame's, whose segments aren't read.
pub fn stretches_of(
  frame: Frame,
  mesh: Mesh,
  factored: FactoredLoads,
  unswayed: Response,
  swayed: Response,
) -> List<List<Stretch>> {
  var burdens = List.filled(frame.poles.size, Burden {})
  for load in factored.on_poles {
    match load {
      :point(Spot { pole, along }, force) => {
        burdens[pole].applied.push(Applied { along, force, moment: zero, unswayed: force })
      }
      :line(pole, from, to, per_meter) => burdens[pole].lines.push(Line { from, to, per_meter })
    }
  }

  were = connector_actions(frame, unswayed)
  for i, PoleAction { spot, arm, action } in connector_actions(frame, swayed) {
    station =
      swayed.poles[spot.pole].stations[mesh.node_of(frame, spot).index - mesh.first_node[spot.pole]]
    was = were[i].action.force

    // The arm tilts with its station, and the force along it acts on that too.
    axis = arm.normalize_or_zero()
    from_tilt = station.rotation.cross(arm).cross(axis * was.dot(axis))
    moment = action.moment + arm.cross(action.force) + from_tilt
    burdens[spot.pole].applied.push(Applied {
      along: spot.along,
      force: action.force,
      moment,
      unswayed: was,
    })
  }

  List.filled_by(frame.poles.size, i => {
    walk(frame.poles[i], swayed.poles[i].stations, burdens[i], factored.own_weight)
  })
}

// How far the point at this distance from the butt has moved.
pub fn Stretch.deflection_at(self, along: F64) -> Vector {
  length = @after.along - @before.along
  beam.deflection_at(
    @pole.axis(),
    length,
    six(@before.deflection, @before.rotation),
    six(@after.deflection, @after.rotation),
    (along - @before.along) / length,
  )
}

// The forces are resolved along and across the pole as it was drawn.
pub fn Stretch.forces_at(self, along: F64) -> Forces {
  cut = @cut_at(along)
  split(six(cut.force, cut.moment), @pole.axis())
}

fn walk(pole: Pole, stations: [Station], burden: Burden, own_weight: F64) -> List<Stretch> {
  applied = burden.applied.sorted_by(each => each.along)
  var marks = stations.map(each => each.along)
    + applied.map(each => each.along)
    + burden.lines.flat_map(line => [line.from, line.to])
  marks.sort_by(along => along)
  marks.dedup()

  var stretches = List<Stretch>(), passed = 0, element = 0
  var cut = Cut { along: marks[0], deflection: stations[0].deflection }
  for i in 1..marks.size {
    (from, to) = (marks[i - 1], marks[i])
    while passed < applied.size and applied[passed].along <= from {
      cut.pass(pole.axis(), applied[passed])
      passed += 1
    }

    while element + 2 < stations.size and stations[element + 1].along <= from { element += 1 }

    var per_meter = zero
    for line in burden.lines {
      if line.from <= from and to <= line.to { per_meter += line.per_meter }
    }

    (before, after) = (stations[element], stations[element + 1])
    stretch = Stretch { pole, from, to, before, after, own_weight, per_meter, start: cut }
    cut = stretch.cut_at(to)
    if to - from > least_gap * pole.length() { stretches.push(stretch) }
  }

  stretches
}

// By Gauss's rule, three point loads have just the same effect as the load that's spread.
fn Stretch.cut_at(self, along: F64) -> Cut {
  (axis, length) = (@pole.axis(), along - @from)
  var cut = copy @start
  for (share, weight) in three_points {
    at = @from + length * share
    force = (@per_meter + @pole.weight_at(at) * @own_weight) * (weight * length)
    cut.move_to(axis, at, @deflection_at(at))
    cut.pass(axis, Applied { along: at, force, moment: zero, unswayed: force })
  }

  cut.move_to(axis, along, @deflection_at(along))
  cut
}

fn Cut.move_to(edit self, axis: Vector, along: F64, deflection: Vector) {
  @moment -= axis.cross(@force * (along - @along) - (deflection - @deflection) * @tension)
  (@along, @deflection) = (along, deflection)
}

fn Cut.pass(edit self, axis: Vector, applied: Applied) {
  @force -= applied.force
  @moment -= applied.moment
  @tension -= applied.unswayed.dot(axis)
}
