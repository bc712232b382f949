// Assembles a frame's stiffness equations, and solves them.

import math
import ./beam
import ./connectors { Connector, Connectors }
import ./frame { Frame }
import ./ill_conditioned { IllConditioned }
import ./loads { MeshLoads }
import ./mesh { Mesh }
import ./sparse { Factor, Matrix, add_scaled }
import ./springs { Gauge, Spring, add_holding, assemble, holding_loads }

// A solution is accepted once a correction has less than this share of its energy, which makes it
// right to about eight digits.
const converged_energy = 1e-16
const max_corrections = 12

// A frame that's ready to be solved for any loads.
pub type Structure {
  pub readonly connectors: Connectors,
  pub readonly springs: List<Spring>,
  pub readonly factor: Factor,
  stiffness: Matrix,
  soles: List<Sole>,
}

// Where a foot meets the ground. If it has a prop, `prop_index` is that one's place in `springs`.
type Sole { height: Gauge, prop_index: Size? = none }

pub data Motion {
  // How each node moves, apart from the ground's shared sink.
  of_nodes: List<F64>,

  // How far each foot is above the ground under it. A stiff foot's force comes from this, since its
  // give is lost in rounding beside the distance that its node has sunk.
  clearances: List<F64>,
}

// The structure is this frame's, on the connectors that it says it has.
pub spec fn is_built(frame: Frame, mesh: Mesh, from_loads: [Spring], structure: Structure) -> Bool {
  Structure(frame, mesh, structure.connectors, from_loads) returns built
    and identical(built, structure)
}

// The frame mustn't be loose. Rounding can give a loose one a factor, so this doesn't tell.
// `from_loads` is any stiffness that it gains or loses from its forces. If that leaves it unstable,
// this fails.
pub fn Structure.new(
  frame: Frame,
  mesh: Mesh,
  take connectors: Connectors,
  from_loads: [Spring],
) -> Structure fails IllConditioned {
  claim if succeeds { identical(result.connectors, connectors) }

  var springs = connectors.lashings.flat_map(lashing => stiff_springs_of(frame, mesh, lashing))

  // The search for feet builds a structure in every round, so this list shouldn't grow by copying.
  // No connector or element has more than six springs.
  springs.reserve(
    6 * (connectors.feet.size + connectors.ties.size + mesh.node_count) + from_loads.size
  )

  var soles = List<Sole>()
  for foot in connectors.feet {
    var sole = Sole { height: foot.height_gauge(mesh.node_of(frame, foot.grip.first)) }
    if foot.prop is some(stiffness) and stiffness != 0.0 {
      sole.prop_index = springs.size
      springs.push(Spring { gauge: sole.height, stiffness })
    }

    soles.push(sole)
    springs.append(stiff_springs_of(frame, mesh, foot.grip))
  }

  for tie in connectors.ties { springs.append(stiff_springs_of(frame, mesh, tie)) }
  for index, pole in frame.poles {
    for element in mesh.elements(index) { springs.append(beam.elastic_springs(pole, element)) }
  }

  springs.extend(from_loads)
  var stiffness = Matrix(mesh.node_count, springs.map(spring => (spring.gauge.a, spring.gauge.b)))
  assemble(edit stiffness, springs, 1.0)
  factor = (copy stiffness).factor() else fail IllConditioned {}
  Structure { connectors, springs, factor, stiffness, soles }
}

// Factors the stiffness with a multiple of more springs, which may be negative. Returns none if the
// frame wouldn't then be stable.
pub fn Structure.factor_with(self, more: [Spring], multiple: F64) -> Factor? {
  var stiffness = copy @stiffness
  assemble(edit stiffness, more, multiple)
  stiffness.factor()
}

// Measures how far a foot goes up, whether or not it has a prop.
pub fn Structure.height_gauge(self, foot: Size) -> Gauge { @soles[foot].height }

pub fn springs_of(frame: Frame, mesh: Mesh, connector: Connector) -> List<Spring> {
  connector.springs(spot => mesh.node_of(frame, spot))
}

fn stiff_springs_of(frame: Frame, mesh: Mesh, connector: Connector) -> List<Spring> {
  springs_of(frame, mesh, connector).filter(spring => spring.stiffness != 0.0)
}

// On uneven ground, the frame first follows the ground, which drags each foot by its prop. That
// drag can dwarf every real force, so the loads wait for a second solution, which also takes up
// what the first has left out of balance.
pub fn Structure.solve(self, loads: MeshLoads) -> Motion fails IllConditioned {
  if loads.ground.is_even() {
    of_nodes = @motion_under(loads.at_nodes)
    return Motion { clearances: @soles.map(sole => sole.height.reading(of_nodes)), of_nodes }
  }

  var motion = @following(loads)
  var tensions = @springs.map(spring => spring.tension(motion.of_nodes))
  for foot, sole in @soles {
    if sole.prop_index is some(i) {
      tensions[i] = @springs[i].stiffness * motion.clearances[foot]
    }
  }

  var left_over = copy loads.at_nodes
  for i, spring in @springs { add_holding(edit left_over, spring.gauge, -tensions[i]) }

  rest = @motion_under(left_over)
  add_scaled(edit motion.of_nodes, rest, 1.0)
  for foot, sole in @soles { motion.clearances[foot] += sole.height.reading(rest) }
  motion
}

fn Structure.following(self, loads: MeshLoads) -> Motion fails IllConditioned {
  sinks = loads.ground.sinks
  var drag = List.filled(loads.at_nodes.size, 0.0)
  for foot, sole in @soles {
    if sole.prop_index is some(i) {
      add_holding(edit drag, sole.height, -@springs[i].stiffness * sinks[foot])
    }
  }

  of_nodes = @motion_under(drag)
  clearances = List.filled_by(@soles.size, i => @soles[i].height.reading(of_nodes) + sinks[i])
  Motion { of_nodes, clearances }
}

// Returns how each node moves. Where stiff springs meet soft ones, the factor has lost digits, so
// this solves again for whatever load the springs don't yet carry.
pub fn Structure.motion_under(self, loads: [F64]) -> List<F64> fails IllConditioned {
  var motion = @factor.solve(loads)
  for _ in 0..max_corrections {
    var left_over = copy loads
    add_scaled(edit left_over, holding_loads(@springs, motion), -1.0)
    correction = @factor.solve(left_over)
    add_scaled(edit motion, correction, 1.0)

    energy = math.dot(motion, loads)
    if energy.is_finite() and math.dot(correction, left_over).abs() <= converged_energy * energy {
      return motion
    }
  }

  fail IllConditioned {}
}
