// Assembles a frame's stiffness equations, and solves them.

import math
import ./beam
import ./connectors { Connector, Connectors }
import ./frame { Frame }
import ./looseness { IllConditioned }
import ./mesh { Mesh }
import ./sparse { Factor, Matrix, add_scaled }
import ./springs { Spring, assemble, holding_loads }

// A solution is accepted once a correction has less than this share of its energy, which makes it
// right to about eight digits.
const settled_energy = 1e-16
const max_corrections = 12

// A frame that's ready to be solved for any loads.
pub type Structure {
  pub readonly connectors: Connectors,
  pub readonly springs: List<Spring>,
  pub readonly factor: Factor,
  stiffness: Matrix,
}

// The structure is this frame's, on the connectors that it says it has.
pub spec fn is_built(frame: Frame, mesh: Mesh, from_loads: [Spring], structure: Structure) -> Bool {
  Structure(frame, mesh, structure.connectors, from_loads) returns built
    and identical(built, structure)
}

// The frame mustn't be loose. Rounding can give a loose one a factor, so this doesn't tell.
// `from_loads` is any stiffness that it gains or loses from its forces. If that leaves it unstable,
// this fails.
pub fn Structure.new(
  frame: Frame,
  mesh: Mesh,
  take connectors: Connectors,
  from_loads: [Spring],
) -> Structure fails IllConditioned {
  claim if succeeds { identical(result.connectors, connectors) }

  var springs = connectors.all().flat_map(connector => springs_of(frame, mesh, connector))
  springs.retain(spring => spring.stiffness != 0.0)
  for index, pole in frame.poles {
    for element in mesh.elements(index) { springs.append(beam.elastic_springs(pole, element)) }
  }

  springs.extend(from_loads)
  var stiffness = Matrix(mesh.node_count, springs.map(spring => (spring.gauge.a, spring.gauge.b)))
  assemble(edit stiffness, springs, 1.0)
  factor = (copy stiffness).factor() else fail IllConditioned {}
  Structure { connectors, springs, factor, stiffness }
}

// Factors the stiffness with a multiple of more springs, which may be negative. Returns none if the
// frame wouldn't then be stable.
pub fn Structure.factor_with(self, more: [Spring], multiple: F64) -> Factor? {
  var stiffness = copy @stiffness
  assemble(edit stiffness, more, multiple)
  stiffness.factor()
}

pub fn springs_of(frame: Frame, mesh: Mesh, connector: Connector) -> List<Spring> {
  connector.springs(spot => mesh.node_of(frame, spot))
}

// Returns how each node moves. Where stiff springs meet soft ones, the factor has lost digits, so
// this solves again for whatever load the springs don't yet carry.
pub fn Structure.motion_under(self, loads: [F64]) -> List<F64> fails IllConditioned {
  var motion = @factor.solve(loads)
  for _ in 0..max_corrections {
    var left_over = copy loads
    add_scaled(edit left_over, holding_loads(@springs, motion), -1.0)
    correction = @factor.solve(left_over)
    add_scaled(edit motion, correction, 1.0)

    energy = math.dot(motion, loads)
    if energy.is_finite() and math.dot(correction, left_over).abs() <= settled_energy * energy {
      return motion
    }
  }

  fail IllConditioned {}
}
