// Sparse symmetric matrices of 6 by 6 blocks, and their Cholesky factors. A vector has six numbers
// for each node, in the nodes' own order, so callers never see the order of elimination.

import ./pattern { Pattern }

pub type Six = [F64; 6]

// A block is stored by columns, so that `block[c][r]` is in row r.
type Block = [Six; 6]

const zero_block: Block = [[0.0; 6]; 6]

pub type Matrix { pattern: Frozen<Pattern>, blocks: List<Block> }

// The lower triangle L for which L Lᵀ is the matrix that it came from.
pub type Factor { pattern: Frozen<Pattern>, blocks: List<Block> }

// Returns a matrix of zeros, which has room for a block between each two nodes that are linked.
pub fn Matrix.new(node_count: Size, links: [(Int, Int)]) -> Matrix {
  pattern = Pattern(node_count, links)
  Matrix { blocks: List.filled(pattern.rows.size, zero_block), pattern: Frozen.of(pattern) }
}

// Adds `weight * v vᵀ`, where v is `part` at one node, and zero elsewhere.
pub fn Matrix.add_square(edit self, node: Int, part: Six, weight: F64) {
  slot = @pattern.starts[@pattern.step_of_node[node]]
  add_outer_product(edit @blocks[slot], part, part, weight)
}

// Adds `weight * (v wᵀ + w vᵀ)`, where v is `a_part` at node a, and w is `b_part` at node b.
pub fn Matrix.add_coupling(edit self, a: Int, a_part: Six, b: Int, b_part: Six, weight: F64) {
  (a_step, b_step) = (@pattern.step_of_node[a], @pattern.step_of_node[b])
  slot = @pattern.slot(max(a_step, b_step), min(a_step, b_step))
  if a_step >= b_step {
    add_outer_product(edit @blocks[slot], a_part, b_part, weight)
  }

  if b_step >= a_step {
    add_outer_product(edit @blocks[slot], b_part, a_part, weight)
  }
}

// Returns none if the matrix isn't positive definite, as far as floats can tell.
pub simd fn Matrix.factor(take self) -> Factor? {
  Matrix { pattern, blocks: given } = take self
  var blocks = given
  for column in 0..pattern.node_count() {
    (start, end) = (pattern.starts[column], pattern.starts[column + 1])
    diagonal = try factor_block(blocks[start])
    blocks[start] = diagonal
    for slot in start + 1..end { divide_by_transpose(edit blocks[slot], diagonal) }

    for slot in start + 1..end {
      // Elimination filled in the later column, so it has every row that's left in this one.
      var target = pattern.starts[pattern.rows[slot]]
      right = copy blocks[slot]
      for source in slot..end {
        while pattern.rows[target] != pattern.rows[source] { target += 1 }
        blocks.edit_two(target, source, (into, left) => subtract_product(edit into, left, right))
      }
    }
  }

  Factor { pattern, blocks }
}

// Returns the x for which the matrix times x is `right_side`.
pub fn Factor.solve(self, take right_side: List<F64>) -> List<F64> {
  @solve_upper(@solve_lower(right_side))
}

// Returns L⁻¹ times the vector.
pub fn Factor.solve_lower(self, take vector: List<F64>) -> List<F64> {
  require vector.size == 6 * @pattern.node_count()

  var x = vector
  for column, node in @pattern.node_at_step {
    start = @pattern.starts[column]
    diagonal = @blocks[start]
    var part = part_at(x, node)
    for c in 0..6 {
      part[c] /= diagonal[c][c]
      for r in c + 1..6 { part[r] -= diagonal[c][r] * part[c] }
    }

    set_part(edit x, node, part)
    for slot in start + 1..@pattern.starts[column + 1] {
      other = @pattern.node_at_step[@pattern.rows[slot]]
      var rest = part_at(x, other)
      for c in 0..6 { add_scaled(edit rest, @blocks[slot][c], -part[c]) }
      set_part(edit x, other, rest)
    }
  }

  x
}

// Returns L⁻ᵀ times the vector.
pub fn Factor.solve_upper(self, take vector: List<F64>) -> List<F64> {
  require vector.size == 6 * @pattern.node_count()

  var x = vector
  for column, node in reverse @pattern.node_at_step {
    start = @pattern.starts[column]
    var part = part_at(x, node)
    for slot in start + 1..@pattern.starts[column + 1] {
      known = part_at(x, @pattern.node_at_step[@pattern.rows[slot]])
      for c in 0..6 { part[c] -= dot(@blocks[slot][c], known) }
    }

    diagonal = @blocks[start]
    for c in reverse 0..6 {
      for r in c + 1..6 { part[c] -= diagonal[c][r] * part[r] }
      part[c] /= diagonal[c][c]
    }

    set_part(edit x, node, part)
  }

  x
}

// Returns a node's six numbers.
pub fn part_at(vector: [F64], node: Int) -> Six {
  part = vector[6 * node..6 * node + 6]
  [part[0], part[1], part[2], part[3], part[4], part[5]]
}

fn set_part(edit vector: [F64], node: Int, part: Six) {
  vector[6 * node..6 * node + 6].copy_from(part)
}

pub fn dot(a: Six, b: Six) -> F64 {
  (a[0] * b[0] + a[1] * b[1] + a[2] * b[2]) + (a[3] * b[3] + a[4] * b[4] + a[5] * b[5])
}

pub inline fn add_scaled(edit sum: [F64], term: [F64], scale: F64) {
  require sum.size == term.size

  for i in 0..sum.size { sum[i] += term[i] * scale }
}

fn add_outer_product(edit block: Block, down: Six, across: Six, weight: F64) {
  for c in 0..6 { add_scaled(edit block[c], down, across[c] * weight) }
}

// Subtracts `left` times the transpose of `right`.
inline fn subtract_product(edit block: Block, left: Block, right: Block) {
  for c in 0..6 {
    var column = block[c]
    for k in 0..6 { add_scaled(edit column, left[k], -right[k][c]) }
    block[c] = column
  }
}

// Multiplies the block, on the right, by the inverse of the transpose of a lower triangle.
inline fn divide_by_transpose(edit block: Block, lower: Block) {
  for c in 0..6 {
    var column = copy block[c]
    for k in 0..c { add_scaled(edit column, block[k], -lower[k][c]) }
    for r in 0..6 { block[c][r] = column[r] / lower[c][c] }
  }
}

fn factor_block(block: Block) -> Block? {
  var lower = zero_block
  for c in 0..6 {
    var column = copy block[c]
    for k in 0..c { add_scaled(edit column, lower[k], -lower[k][c]) }
    if not (column[c] > 0.0 and column[c].is_finite()) { return none }
    root = column[c].sqrt()
    for r in c..6 { lower[c][r] = column[r] / root }
  }

  lower
}
