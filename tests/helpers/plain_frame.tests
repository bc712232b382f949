// Solves a frame the slow way, from a textbook's matrices for a beam with no taper. It uses none of
// the library's code, and has to stay that way.

import math { pi }
import /src/contact { Contact }
import /src/frame { Combination, Foot, Frame, Lashing, Loading, Pole, Spot, Vector, zero }
import /src/samples { v }
import ./dense { Dense, eliminated, solved, zeros }

// A movement, as a sum of unknowns and their factors.
type Sum = List<(Int, F64)>

// Element `index` of a pole joins stations `index` and `index + 1`.
type Element { pole: Size, index: Size, from: F64, to: F64 }

pub type PlainFrame {
  frame: Frame,
  stations: List<List<F64>>,
  contacts: List<Contact>,
  stiffness: Dense,
  loads: List<F64>,

  // How far the ground has sunk under each foot.
  pub readonly sunk: List<F64>,

  // For each element of each pole, the lengthwise load along it that was put on each of its ends.
  end_loads: List<List<(F64, F64)>>,

  // The point loads, and the line loads with the parts of elements that they cover.
  points: List<(Spot, Vector)> = [],
  lines: List<(Element, F64, F64, Vector)> = [],
  motion: List<F64> = [],
}

const axes = [v(1, 0, 0), v(0, 1, 0), v(0, 0, 1)]

// `stations` has the distances along each pole at which to divide it.
pub fn PlainFrame.new(
  frame: Frame,
  stations: [List<F64>],
  contacts: [Contact],
  loading: Loading,
  combination: Combination,
) -> PlainFrame {
  size = 6 * stations.sum(each => each.size)
  end_loads = stations.map(each => List.filled(each.size - 1, (0.0, 0.0)))
  var plain = PlainFrame {
    frame,
    stations,
    contacts,
    stiffness: zeros(size),
    loads: List.filled(size, 0.0),
    sunk: List.filled(frame.feet.size, 0.0),
    end_loads,
  }

  plain.add_poles()
  plain.add_lashings()
  plain.add_supports()
  plain.add_loads(loading, combination)
  plain.find_motion()
  plain
}

pub fn PlainFrame.deflection(self, pole: Size, station: Size) -> Vector {
  first = @first_unknown(pole, station)
  v(@motion[first], @motion[first + 1], @motion[first + 2])
}

pub fn PlainFrame.rotation(self, pole: Size, station: Size) -> Vector {
  first = @first_unknown(pole, station)
  v(@motion[first + 3], @motion[first + 4], @motion[first + 5])
}

// The tension at each end of an element.
pub fn PlainFrame.tensions(self, pole: Size, index: Size) -> (F64, F64) {
  (from, to, whole) = (@stations[pole][index], @stations[pole][index + 1], @frame.poles[pole])
  stretch = (@deflection(pole, index + 1) - @deflection(pole, index)).dot(axis_of(whole))
  mean = whole.material.elastic_modulus * area_at(whole, (from + to) / 2.0) * stretch / (to - from)
  (mean + @end_loads[pole][index].0, mean - @end_loads[pole][index].1)
}

// Whether the frame would still stand with all of its loads multiplied by this.
pub fn PlainFrame.is_stable(self, multiple: F64) -> Bool {
  var matrix = copy @stiffness
  @add_softening(edit matrix, multiple)
  eliminated(matrix) is not none
}

// The frame on these feet, with this one's axial forces acting on its deflections, or none if it
// isn't stable there.
pub fn PlainFrame.swayed(self, contacts: [Contact]) -> PlainFrame? {
  var next = PlainFrame { ..self, contacts, stiffness: zeros(@loads.size) }
  next.add_poles()
  next.add_lashings()
  next.add_supports()
  @add_softening(edit next.stiffness, 1.0)
  if eliminated(next.stiffness) is none { return none }
  next.find_motion()
  next
}

// The bending moment and the torque at a share of an element's length, from how it curves and
// twists.
pub fn PlainFrame.moment_at(self, pole: Size, index: Size, share: F64) -> Vector {
  (l, whole) = (@stations[pole][index + 1] - @stations[pole][index], @frame.poles[pole])
  (axis, inertia) = (axis_of(whole), inertia_at(whole, @stations[pole][index] + l * share))
  (start, end) = (@rotation(pole, index), @rotation(pole, index + 1))
  chord = axis.cross(@deflection(pole, index + 1) - @deflection(pole, index)) / l
  mixed = ((start - chord) * (6.0 * share - 4.0) + (end - chord) * (6.0 * share - 2.0)) / l
  (mixed - axis * mixed.dot(axis)) * (whole.material.elastic_modulus * inertia)
    + axis * ((end - start).dot(axis) / l * whole.material.shear_modulus * 2.0 * inertia)
}

// What each lashing does to its first pole and then its second, and then what each foot and tie
// does.
pub fn PlainFrame.spring_forces(self) -> List<Vector> {
  @forces()[@points.size..].map(each => each.2)
}

// Ground that has sunk draws its foot after it, through the foot's own stiffness.
fn PlainFrame.find_motion(edit self) {
  var loads = copy @loads
  for i, foot in @frame.feet {
    pull = stiffnesses_of(foot, @contacts[i]).0 * @sunk[i]
    for (unknown, factor) in @shift(foot.at, @place_of(foot.at), v(0, 0, -1)) {
      loads[unknown] += factor * pull
    }
  }

  @motion = solved(@stiffness, loads)
}

fn PlainFrame.add_softening(self, edit matrix: Dense, multiple: F64) {
  for element in @elements() {
    l = element.to - element.from
    (at_start, at_end) = @tensions(element.pole, element.index)
    for bow in @bows(element) {
      add(edit matrix, bow, multiple * at_start / (60.0 * l), [
        [36.0, 0.0, -36.0, 6.0 * l],
        [0.0, 6.0 * l * l, 0.0, -l * l],
        [-36.0, 0.0, 36.0, -6.0 * l],
        [6.0 * l, -l * l, -6.0 * l, 2.0 * l * l],
      ])
      add(edit matrix, bow, multiple * at_end / (60.0 * l), [
        [36.0, 6.0 * l, -36.0, 0.0],
        [6.0 * l, 2.0 * l * l, -6.0 * l, -l * l],
        [-36.0, -6.0 * l, 36.0, 0.0],
        [0.0, -l * l, 0.0, 6.0 * l * l],
      ])
    }
  }

  for (spot, point, force) in @forces() { @add_arms(edit matrix, spot, point, force * multiple) }
  for (element, from, to, per_meter) in @lines {
    @add_uneven(edit matrix, element, from, to, per_meter * multiple)
  }
}

// Each force on a pole from a point load or a spring, with its spot and the point where it acts.
fn PlainFrame.forces(self) -> List<(Spot, Vector, Vector)> {
  var forces = @points.map(((spot, force)) => (spot, @place_of(spot), force))
  for Lashing { first, second, slip, .. } in @frame.lashings {
    point = (@place_of(first) + @place_of(second)) / 2.0
    pull = (@move_of(second, point) - @move_of(first, point)) * slip
    forces.extend([(first, point, pull), (second, point, -pull)])
  }

  for i, foot in @frame.feet {
    (bearing, grip, _) = stiffnesses_of(foot, @contacts[i])
    (spot, point, force) = @support(foot.at, v(0, 0, 1), bearing, grip)
    forces.push((spot, point, force - v(0, 0, bearing * @sunk[i])))
  }

  forces + @frame.ties.map(tie => @support(tie.at, unit(tie.toward), tie.stiffness, tie.sideways))
}

fn PlainFrame.support(
  self,
  spot: Spot,
  axis: Vector,
  on_axis: F64,
  off_axis: F64,
) -> (Spot, Vector, Vector) {
  move = @move_of(spot, @place_of(spot))
  (spot, @place_of(spot), move * -off_axis - axis * (move.dot(axis) * (on_axis - off_axis)))
}

fn PlainFrame.move_of(self, spot: Spot, point: Vector) -> Vector {
  station = @station_of(spot)
  arm = point - @place_of(Spot { ..spot, along: @stations[spot.pole][station] })
  @deflection(spot.pole, station) + @rotation(spot.pole, station).cross(arm)
}

// A rigid bar with a tension T resists tilting by T times its length.
fn PlainFrame.add_arms(self, edit matrix: Dense, spot: Spot, point: Vector, force: Vector) {
  station = @place_of(Spot { ..spot, along: @stations[spot.pole][@station_of(spot)] })
  for arm in [@place_of(spot) - station, point - @place_of(spot)] {
    if arm == zero { continue }
    add_spring(edit matrix, axes.map(axis => @turn(spot, axis)), arm, 0.0, force.dot(arm))
  }
}

// The textbook's matrices take the tension to change evenly along an element, which it doesn't if a
// line load covers only a part. This adds the difference, in thin slices.
fn PlainFrame.add_uneven(
  self,
  edit matrix: Dense,
  element: Element,
  from: F64,
  to: F64,
  per_meter: Vector,
) {
  (l, pull) = (element.to - element.from, per_meter.dot(axis_of(@frame.poles[element.pole])))
  var entries = zeros(4)
  for slice in 0..200 {
    x = (F64(slice) + 0.5) / 200.0
    extra = pull * ((to - from) * x - ((element.from + l * x).clamp(from, to) - from))
    rise = 6.0 * (x - x * x) / l
    slopes = [-rise, 1.0 - 4.0 * x + 3.0 * x * x, rise, 3.0 * x * x - 2.0 * x]
    for i, a in slopes {
      for j, b in slopes { entries[i][j] += extra * a * b }
    }
  }

  for bow in @bows(element) { add(edit matrix, bow, l / 200.0, entries) }
}

fn PlainFrame.add_poles(edit self) {
  for element in @elements() {
    (pole, l) = (@frame.poles[element.pole], element.to - element.from)
    (axis, middle, material) = (axis_of(pole), element.from + l / 2.0, pole.material)
    first = @first_unknown(element.pole, element.index)
    stretch = along(first + 6, axis) + along(first, -axis)
    twist = along(first + 9, axis) + along(first + 3, -axis)
    add(edit @stiffness, [stretch], material.elastic_modulus * area_at(pole, middle) / l, [[1.0]])
    add(edit @stiffness, [twist], material.shear_modulus * 2.0 * inertia_at(pole, middle) / l, [
      [1.0],
    ])
    for bow in @bows(element) {
      add(edit @stiffness, bow, material.elastic_modulus * inertia_at(pole, middle) / (l * l * l), [
        [12.0, 6.0 * l, -12.0, 6.0 * l],
        [6.0 * l, 4.0 * l * l, -6.0 * l, 2.0 * l * l],
        [-12.0, -6.0 * l, 12.0, -6.0 * l],
        [6.0 * l, 2.0 * l * l, -6.0 * l, 4.0 * l * l],
      ])
    }
  }
}

fn PlainFrame.add_lashings(edit self) {
  for lashing in @frame.lashings {
    (first, second) = (lashing.first, lashing.second)
    point = (@place_of(first) + @place_of(second)) / 2.0
    slips = axes.map(axis => @shift(first, point, axis) + @shift(second, point, -axis))
    turns = axes.map(axis => @turn(first, axis) + @turn(second, -axis))
    (a, b) = (axis_of(@frame.poles[first.pole]), axis_of(@frame.poles[second.pole]))
    add_spring(edit @stiffness, slips, a, lashing.slip, lashing.slip)
    if a.cross(b).length() < 0.1 {
      add_spring(edit @stiffness, turns, a, lashing.roll, lashing.scissor)
    } else {
      add_spring(edit @stiffness, turns, a.cross(b), lashing.scissor, lashing.roll)
    }
  }
}

// Against sinking, sliding and rocking.
fn stiffnesses_of(foot: Foot, contact: Contact) -> (F64, F64, F64) {
  match contact {
    :planted => (foot.stiffness, foot.stiffness, foot.rocking)
    :sliding => (foot.stiffness, 0.0, 0.0)
    :lifted => (0.0, 0.0, 0.0)
  }
}

fn PlainFrame.add_supports(edit self) {
  for i, foot in @frame.feet {
    (bearing, grip, rocking) = stiffnesses_of(foot, @contacts[i])
    (shifts, turns) = (@shifts(foot.at), axes.map(axis => @turn(foot.at, axis)))
    add_spring(edit @stiffness, shifts, v(0, 0, 1), bearing, grip)
    add_spring(edit @stiffness, turns, v(0, 0, 1), rocking, rocking)
  }

  for tie in @frame.ties {
    shifts = @shifts(tie.at)
    add_spring(edit @stiffness, shifts, tie.toward, tie.stiffness, tie.sideways)
  }
}

fn PlainFrame.add_loads(edit self, loading: Loading, combination: Combination) {
  for element in @elements() {
    pole = @frame.poles[element.pole]
    weight = 9.80665 * pole.material.density * area_at(pole, (element.from + element.to) / 2.0)
    @add_spread(element, element.from, element.to, v(0, 0, -weight * combination.own_weight))
  }

  for term in combination.terms {
    for load in loading.cases[term.case].loads {
      match load {
        :point(at, force) => {
          @add_load(@shift(at, @place_of(at), force), term.factor)
          @points.push((at, force * term.factor))
        }
        :line(pole, from, to, per_meter) => {
          for element in @elements()
              .filter(each => each.pole == pole and each.from < to and from < each.to) {
            (start, end) = (max(from, element.from), min(to, element.to))
            @add_spread(element, start, end, per_meter * term.factor)
            if element.from < from or to < element.to {
              @lines.push((element, start, end, per_meter * term.factor))
            }
          }
        }
        :settlement(foot, distance) => @sunk[foot] += distance * term.factor
      }
    }
  }
}

// Simpson's rule, on the reactions of a beam with fixed ends to a load at one point.
fn PlainFrame.add_spread(edit self, element: Element, from: F64, to: F64, per_meter: Vector) {
  (first, l) = (@first_unknown(element.pole, element.index), element.to - element.from)
  axis = axis_of(@frame.poles[element.pole])
  for (at, weight) in [(from, 1.0), ((from + to) / 2.0, 4.0), (to, 1.0)] {
    (a, b, force) = (at - element.from, element.to - at, per_meter * (weight * (to - from) / 6.0))
    (pull, across) = (force.dot(axis), force - axis * force.dot(axis))
    @end_loads[element.pole][element.index].0 += pull * b / l
    @end_loads[element.pole][element.index].1 += pull * a / l
    @add_load(along(first, axis * (b / l)) + along(first + 6, axis * (a / l)), pull)
    @add_load(along(first, across), b * b * (3.0 * a + b) / (l * l * l))
    @add_load(along(first + 6, across), a * a * (a + 3.0 * b) / (l * l * l))
    @add_load(along(first + 3, axis.cross(force)), a * b * b / (l * l))
    @add_load(along(first + 9, axis.cross(force)), -a * a * b / (l * l))
  }
}

fn PlainFrame.add_load(edit self, sum: Sum, amount: F64) {
  for (unknown, factor) in sum { @loads[unknown] += factor * amount }
}

fn PlainFrame.elements(self) -> List<Element> {
  var all = List<Element>()
  for pole, stations in @stations {
    for index in 0..stations.size - 1 {
      all.push(Element { pole, index, from: stations[index], to: stations[index + 1] })
    }
  }

  all
}

// For each of two sides, the deflection and the slope at an element's start, and then at its end.
fn PlainFrame.bows(self, element: Element) -> List<List<Sum>> {
  (axis, first) = (axis_of(@frame.poles[element.pole]), @first_unknown(element.pole, element.index))
  side = unit(axis.cross(if axis.z.abs() < 0.5 { v(0, 0, 1) } else { v(1, 0, 0) }))
  [side, axis.cross(side)].map(toward => {
    tilt = axis.cross(toward)
    bow: List<Sum> = [
      along(first, toward),
      along(first + 3, tilt),
      along(first + 6, toward),
      along(first + 9, tilt),
    ]
    bow
  })
}

// A station has six unknowns: its shift, and then its turn.
fn PlainFrame.first_unknown(self, pole: Size, station: Size) -> Int {
  6 * (@stations[..pole].sum(each => each.size) + station)
}

pub fn PlainFrame.station_of(self, spot: Spot) -> Size {
  @stations[spot.pole].find_min_by(each => (each - spot.along).abs()) else panic("a pole has ends")
}

fn PlainFrame.place_of(self, spot: Spot) -> Vector {
  @frame.poles[spot.pole].butt + axis_of(@frame.poles[spot.pole]) * spot.along
}

// The shift in one direction of a point that's fixed to the station nearest to a spot.
fn PlainFrame.shift(self, spot: Spot, point: Vector, direction: Vector) -> Sum {
  station = @station_of(spot)
  arm = point - @place_of(Spot { ..spot, along: @stations[spot.pole][station] })
  along(@first_unknown(spot.pole, station), direction) + @turn(spot, arm.cross(direction))
}

fn PlainFrame.shifts(self, spot: Spot) -> List<Sum> {
  axes.map(axis => @shift(spot, @place_of(spot), axis))
}

fn PlainFrame.turn(self, spot: Spot, axis: Vector) -> Sum {
  along(@first_unknown(spot.pole, @station_of(spot)) + 3, axis)
}

fn along(first: Int, direction: Vector) -> Sum {
  [(first, direction.x), (first + 1, direction.y), (first + 2, direction.z)]
}

// Adds a multiple of a small matrix, which has a row and a column for each of some movements.
fn add(edit matrix: Dense, sums: [Sum], multiple: F64, entries: [List<F64>]) {
  for i, down in sums {
    for j, across in sums {
      for (row, a) in down {
        for (column, b) in across { matrix[row][column] += multiple * entries[i][j] * a * b }
      }
    }
  }
}

// Resists a movement that's given along x, y and z, by one stiffness on an axis and another off it.
fn add_spring(edit matrix: Dense, parts: [Sum], axis: Vector, on_axis: F64, off_axis: F64) {
  entries = axes.map(a => axes.map(b => {
    share = a.dot(unit(axis)) * b.dot(unit(axis))
    on_axis * share + off_axis * (a.dot(b) - share)
  }))

  add(edit matrix, parts, 1.0, entries)
}

fn unit(vector: Vector) -> Vector { vector / vector.length() }

pub fn axis_of(pole: Pole) -> Vector { unit(pole.tip - pole.butt) }

// The outside diameter and the inside one.
pub fn diameters_at(pole: Pole, at: F64) -> (F64, F64) {
  share = at / (pole.tip - pole.butt).length()
  outside = pole.butt_section.diameter * (1.0 - share) + pole.tip_section.diameter * share
  wall = pole.butt_section.wall * (1.0 - share) + pole.tip_section.wall * share
  (outside, outside - 2.0 * wall)
}

pub fn area_at(pole: Pole, at: F64) -> F64 {
  (outside, inside) = diameters_at(pole, at)
  pi / 4.0 * (outside.powi(2) - inside.powi(2))
}

pub fn inertia_at(pole: Pole, at: F64) -> F64 {
  (outside, inside) = diameters_at(pole, at)
  pi / 64.0 * (outside.powi(4) - inside.powi(4))
}
