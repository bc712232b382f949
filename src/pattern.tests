type Node = Int where 0 <= it < 12

test "the hub of a star waits, so that nothing fills in" {
  pattern = Pattern(5, [(0, 1), (0, 2), (0, 3), (0, 4)])
  expect pattern.rows.size == 5 + 4
}

test "a ring fills in as a polygon divides into triangles" {
  pattern = Pattern(10, List.filled_by(10, i => (i, (i + 1) % 10)))
  expect pattern.rows.size == 10 + 10 + 7
}

test "the pattern has just the blocks that plain elimination fills" (links: List<(Node, Node)>) {
  pattern = Pattern(12, links.map(((a, b)) => (Int(a), Int(b))))
  expect pattern.node_at_step.sorted() == List.filled_by(12, i => i)

  var is_filled = [[false; 12]; 12]
  for (a, b) in links {
    (row, column) = (pattern.step_of_node[a], pattern.step_of_node[b])
    is_filled[max(row, column)][min(row, column)] = true
  }

  for column in 0..12 {
    below = List.filled_by(12, i => i).filter(row => row > column and is_filled[row][column])
    expect pattern.rows[pattern.starts[column]..pattern.starts[column + 1]] == [column] + below
    for row in below {
      expect pattern.rows[pattern.slot(row, column)] == row
      for other in below { is_filled[row][other] = true }
    }
  }
}
