// How close the whole frame is to buckling. Tension stiffens a pole against bowing and compression
// softens it, so the margin is the least multiple of the loads at which the frame's stiffness, with
// those changes, stops being positive definite.

import ./frame { Spot, Vector }
import ./ill_conditioned { IllConditioned }
import ./lanczos
import ./margin { Margin, unlimited }
import ./mesh { Mesh }
import ./sparse { Factor, part_at }
import ./springs { Spring, holding_loads, linear }
import ./structure { Structure }

// The shape in which the frame buckles, scaled so that its largest move is 1.
pub data Mode {
  // Where that largest move is.
  peak: Spot,

  // For each pole, the move of each of its stations.
  moves: List<List<Vector>>,
}

// There's a mode unless the margin is infinite.
pub data FrameBuckling { margin: Margin, mode: Mode? }

// The margin is under the least multiple that buckles the mesh, by at most this share.
const precision = 1e-4
const max_trials = 200

// The stiffness was factored under at least this multiple of the forces, unless they soften
// nothing. An infinite margin stands for a billion or more.
pub spec fn is_stable_at(margin: F64, structure: Structure, from_loads: [Spring]) -> Bool {
  (every spring in from_loads { spring.stiffness >= 0.0 }) or any multiple: F64 {
    multiple >= min(margin, 1e9) and structure.factor_with(from_loads, multiple) is not none
  }
}

// `from_loads` is the stiffness that the frame gains or loses from its forces.
pub fn of_frame(mesh: Mesh, structure: Structure, from_loads: [Spring]) -> FrameBuckling
    fails IllConditioned {
  claim if succeeds { is_stable_at(result.margin, structure, from_loads) }

  (multiple, shape) = least_multiple(structure, from_loads, 6 * mesh.node_count)
    else return FrameBuckling { margin: F64.infinity(), mode: none }

  FrameBuckling { margin: margin.from_ratio(multiple), mode: mode_of(mesh, shape) }
}

// Returns the margin and the shape, or none if the frame doesn't buckle.
//
// An eigenvalue search can settle on a higher mode, which would overstate the margin. So it only
// proposes. A multiple counts as stable once the stiffness under it has a Cholesky factor, and then
// so are all smaller ones. Usually the first proposal passes.
fn least_multiple(structure: Structure, from_loads: [Spring], size: Size) -> (F64, List<F64>)?
    fails IllConditioned {
  claim if succeeds {
    match result {
      some((multiple, _)) => if multiple > 0.0 {
        multiple < unlimited and is_stable_at(multiple, structure, from_loads)
      }
      none => is_stable_at(F64.infinity(), structure, from_loads)
    }
  }

  if from_loads.all(spring => spring.stiffness >= 0.0) { return none }

  var shape = softest_shape(structure.factor, from_loads, size)
  var stable = 0.0, unstable = multiple_for(structure, from_loads, shape), step = 1.0 - precision
  for _ in 0..max_trials {
    invariant stable == 0.0 or structure.factor_with(from_loads, stable) is not none
    invariant not stable >= unlimited

    trial = min(unlimited, max(unstable * step, (stable * unstable).sqrt()))
    if structure.factor_with(from_loads, trial) is some(factor) {
      if trial == unlimited { return none }

      // The nearer that a factor is to buckling, the faster the search finds the lowest mode.
      shape = softest_shape(factor, from_loads, size)
      unstable = min(unstable, multiple_for(structure, from_loads, shape))
      (stable, step) = (trial, 1.0 - precision)
    } else {
      (unstable, step) = (trial, min(step * step, 0.9))
    }

    if stable >= unstable * (1.0 - precision) { return (min(stable, unstable), shape) }
  }

  fail IllConditioned {}
}

// Estimates the shape that the loads soften most, for its stiffness in the factored matrix.
fn softest_shape(factor: Factor, from_loads: [Spring], size: Size) -> List<F64> {
  factor.solve_upper(lanczos.top_eigenvector(size, x => {
    factor.solve_lower(holding_loads(from_loads, factor.solve_upper(x)).map(load => -load))
  }))
}

// Returns a multiple at which the frame has surely buckled, since this shape then takes no energy.
// If the shape shows none that counts, it returns one that's beyond them all.
fn multiple_for(structure: Structure, from_loads: [Spring], shape: [F64]) -> F64 {
  ratio = energy(structure.springs, shape) / -energy(from_loads, shape)
  if 0.0 < ratio < unlimited { ratio } else { 2.0 * unlimited }
}

fn energy(springs: [Spring], shape: [F64]) -> F64 {
  var sum = 0.0
  for spring in springs {
    sum += spring.stiffness * spring.gauge.reading(shape).powi(2) / 2.0
  }

  sum
}

fn mode_of(mesh: Mesh, shape: [F64]) -> Mode fails IllConditioned {
  var moves = List<List<Vector>>(), peak = Spot { pole: 0, along: 0.0 }, largest = 0.0
  for pole, stations in mesh.stations {
    moves.push(
      List.filled_by(stations.size, i => linear(part_at(shape, mesh.first_node[pole] + i)))
    )
    for i, move in moves[pole] {
      if move.length() > largest {
        (peak, largest) = (Spot { pole, along: stations[i] }, move.length())
      }
    }
  }

  if not (largest > 0.0 and largest.is_finite()) { fail IllConditioned {} }
  Mode { peak, moves: moves.map(of_pole => of_pole.map(move => move / largest)) }
}
