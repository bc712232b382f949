// Chooses the order in which a sparse symmetric matrix is eliminated, and finds which blocks of its
// Cholesky factor aren't zero. The matrix has a row and a column of blocks for each node.

// The lower triangle, column by column. Rows and columns are numbered by elimination step.
pub type Pattern {
  pub readonly node_at_step: List<Int>,
  pub readonly step_of_node: List<Int>,

  // Column c has the slots starts[c]..starts[c + 1]. Its diagonal comes first, and its rows ascend.
  pub readonly starts: List<Int>,
  pub readonly rows: List<Int>,
}

// Always eliminates the node with the fewest neighbors next, which keeps the factor sparse.
pub fn Pattern.new(node_count: Size, links: [(Int, Int)]) -> Pattern {
  var neighbors = neighbor_lists(node_count, links)
  var queue = Heap.of(List.filled_by(node_count, node => (neighbors[node].size, node)), is_less)
  var is_eliminated = List.filled(node_count, false), node_at_step = List<Int>()

  while queue.pop(is_less) is some((degree, node)) {
    // A node is queued again whenever its neighbors change, so this entry may be out of date.
    if is_eliminated[node] or degree != neighbors[node].size { continue }
    is_eliminated[node] = true
    node_at_step.push(node)

    // Eliminating a node joins all of its neighbors to each other.
    joined = copy neighbors[node]
    for other in joined {
      var merged = sorted_union(neighbors[other], joined)
      merged.retain(each => each != node and each != other)
      queue.push((merged.size, other), is_less)
      neighbors[other] = merged
    }
  }

  var step_of_node = List.filled(node_count, 0)
  for step, node in node_at_step { step_of_node[node] = step }

  var starts: List<Int> = [0], rows = List<Int>()
  for step, node in node_at_step {
    rows.push(step)
    rows.append(neighbors[node].map(other => step_of_node[other]).sorted())
    starts.push(rows.size)
  }

  Pattern { node_at_step, step_of_node, starts, rows }
}

pub fn Pattern.node_count(self) -> Size { @node_at_step.size }

// Returns the slot of a block, which has to be in the pattern.
pub fn Pattern.slot(self, row: Int, column: Int) -> Int {
  start = @starts[column]
  slot = start + @rows[start..@starts[column + 1]].partition_point(each => each < row)
  if slot == @starts[column + 1] or @rows[slot] != row { panic("the nodes weren't linked") }
  slot
}

fn is_less(a: (Int, Int), b: (Int, Int)) -> Bool { a < b }

fn neighbor_lists(node_count: Size, links: [(Int, Int)]) -> List<List<Int>> {
  var neighbors = List.filled(node_count, List<Int>())
  for (a, b) in links {
    if a == b { continue }
    neighbors[a].push(b)
    neighbors[b].push(a)
  }

  for edit list in neighbors {
    list.sort()
    list.dedup()
  }

  neighbors
}

fn sorted_union(a: [Int], b: [Int]) -> List<Int> {
  var union = List<Int>(), i = 0, j = 0
  union.reserve(a.size + b.size)
  while i < a.size and j < b.size {
    least = min(a[i], b[j])
    union.push(least)
    if a[i] == least { i += 1 }
    if b[j] == least { j += 1 }
  }

  union.extend(a[i..])
  union.extend(b[j..])
  union
}
