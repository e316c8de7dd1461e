import ../edges { Edge }

test "a grid is cut into squares" {
  var edges = List<Edge>()
  for from in 0..144 {
    if from % 12 > 0 { edges.push(Edge { from, to: from - 1 }) }
    if from >= 12 { edges.push(Edge { from, to: from - 12 }) }
  }

  grid = Graph.undirected(144, edges)
  nodes = cluster(grid, 16)
  expect nodes.sorted() == List.filled_by(144, node => u32(node))
  expect inner_edge_count(grid, nodes, 16) == 9 * 48
}
