// Finds whether a frame can move without straining anything, and where.
//
// A pole resists every deformation, so in such a motion each pole is rigid. The search therefore
// has one node for each pole, and it only asks which springs exist, and not how stiff they are. So
// a soft lashing beside a stiff pole is never mistaken for a missing one, nor the other way round.

import random
import ./connectors { Connector, Node }
import ./frame { Frame, Pole, Spot, Vector }
import ./ill_conditioned { IllConditioned }
import ./offset { Offset }
import ./sparse { Factor, Matrix, add_scaled, part_at }
import ./springs { Spring, angular, assemble, holding_loads, linear }

// How a pole moves as the frame swings. The whole swing is scaled so that its largest move is 1.
pub data LoosePole {
  pole: Size,
  butt_move: Vector,
  tip_move: Vector,

  // The pole's turn about its own length.
  spin: F64,
}

// A swing that nothing resists. If the frame is loose in several ways, this mixes all of them.
pub data Looseness {
  // Every pole that's free to move, and no other.
  poles: List<LoosePole>,

  // The lashings whose poles turn against each other in that swing.
  hinges: List<Size>,
}

pub Looseness is Shown {
  fn text(self) -> Text {
    "poles {@poles.map(each => each.pole)} move, and lashings {@hinges} turn"
  }
}

// A motion is free if it strains the connectors by less than the root of this, or some millionths
// of its own size. That allows for coordinates that were rounded.
const free_strain = 1e-11

// Each round shrinks a motion that's resisted, and leaves one that's free.
const rounds = 40
const vanished = 1e-8

// A move that's less than this share of the largest is rounding error.
const least_move = 1e-6

pub fn find(frame: Frame, connectors: [Connector]) -> Looseness? fails IllConditioned {
  springs = connectors.flat_map(connector => unit_springs(frame, connector))
  var matrix = Matrix(frame.poles.size, springs.map(spring => (spring.gauge.a, spring.gauge.b)))
  assemble(edit matrix, springs, 1.0)

  // Tethers give the matrix a factor.
  for index, pole in frame.poles {
    for freedom in 0..6 {
      var part = [0.0; 6]
      part[freedom] = scale_of(pole, freedom)
      matrix.add_square(index, part, free_strain)
    }
  }

  factor = matrix.factor() else fail IllConditioned {}
  first = try free_part(frame, springs, factor, 1)

  // By chance, one random motion may have too little of some swing for its poles to be named.
  second = free_part(frame, springs, factor, 2) else return first
  if second.poles.size + second.hinges.size > first.poles.size + first.hinges.size {
    second
  } else {
    first
  }
}

// A random motion includes some of every free one. Returns what's left of it once all that the
// springs resist is taken out.
fn free_part(frame: Frame, springs: [Spring], factor: Factor, seed: u64) -> Looseness?
    fails IllConditioned {
  var rng = random.new(seed), motion = List<F64>()
  for pole in frame.poles {
    for freedom in 0..6 { motion.push(rng.normal() / scale_of(pole, freedom)) }
  }

  var largest = 0.0
  for _ in 0..rounds {
    resisted = factor.solve(holding_loads(springs, motion))
    add_scaled(edit motion, resisted, -1.0)
    largest = largest_move(frame, motion)
    if not largest.is_finite() { fail IllConditioned {} }
    if largest < vanished { return none }
  }

  describe(frame, motion.map(x => x / largest))
}

// How far a pole's ends move for each unit of one of its three shifts and three turns.
fn scale_of(pole: Pole, freedom: Int) -> F64 {
  if freedom < 3 { 1.0 } else { pole.length() }
}

// Each spring that exists gets the same stiffness. A turn counts as the shift that it would cause
// over the length of the shorter pole.
fn unit_springs(frame: Frame, connector: Connector) -> List<Spring> {
  other = connector.second else connector.first
  length = min(frame.poles[connector.first.pole].length(), frame.poles[other.pole].length())

  var unit = copy connector
  unit.restraints.retain(restraint => restraint.stiffness > 0.0)
  for edit restraint in unit.restraints {
    restraint.stiffness = match restraint.movement {
      :shift => 1.0
      :turn => length * length
    }
  }

  unit.springs(spot => Node {
    index: spot.pole,
    offset: Offset.of_spot(frame, Spot { ..spot, along: 0.0 }),
  })
}

fn move_of(frame: Frame, motion: [F64], index: Size) -> LoosePole {
  pole = frame.poles[index]
  part = part_at(motion, index)
  LoosePole {
    pole: index,
    butt_move: linear(part),
    tip_move: linear(part) + angular(part).cross(pole.tip - pole.butt),
    spin: angular(part).dot(pole.axis()),
  }
}

// A spin counts as the distance that it moves the pole's skin.
fn LoosePole.size_on(self, pole: Pole) -> F64 {
  skin = @spin.abs() * pole.butt_section.diameter / 2.0
  max(skin, max(@butt_move.length(), @tip_move.length()))
}

fn largest_move(frame: Frame, motion: [F64]) -> F64 {
  var largest = 0.0
  for index, pole in frame.poles {
    largest = max(largest, move_of(frame, motion, index).size_on(pole))
  }

  largest
}

fn describe(frame: Frame, motion: [F64]) -> Looseness {
  var poles = List<LoosePole>(), hinges = List<Size>()
  for index, pole in frame.poles {
    move = move_of(frame, motion, index)
    if move.size_on(pole) > least_move { poles.push(move) }
  }

  for index, lashing in frame.lashings {
    (first, second) = (lashing.first.pole, lashing.second.pole)
    turn = angular(part_at(motion, first)) - angular(part_at(motion, second))
    if turn.length() * frame.poles[first].length() > least_move { hinges.push(index) }
  }

  Looseness { poles, hinges }
}
