import ../test/graphs

test "a grid is cut into squares" {
  grid = graphs.grid(12)
  nodes = cluster(grid, 16)
  expect nodes.sorted() == List.filled_by(144, node => u32(node))
  expect inner_edge_count(grid, nodes, 16) == 9 * 48
}
