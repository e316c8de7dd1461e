test "a directed edge arrives at one of its ends" {
  graph = Graph.directed(3, [Edge { from: 0, to: 2, length: 7 }])
  expect graph.node_count() == 3
  expect graph.arrivals == [[], [], [Arrival { from: 0, length: 7 }]]
}

test "an undirected edge arrives at both of its ends" {
  graph = Graph.undirected(2, [Edge { from: 0, to: 1 }])
  expect graph.arrivals == [[Arrival { from: 1, length: 1 }], [Arrival { from: 0, length: 1 }]]
}

test "an edge with an end outside the graph is refused" {
  outside = each(-1, 2, 1 << 32, Int.min_value(), Int.max_value())
  edge = each(Edge { from: 0, to: outside }, Edge { from: outside, to: 0 })
  expect Graph.directed(2, [edge]) fails :no_such_node(refused) and refused == edge
  expect Graph.undirected(2, [edge]) fails :no_such_node(refused) and refused == edge
}

test "a graph may be empty, but can't have more nodes than can be numbered" {
  expect Graph.directed(0, []).node_count() == 0
  expect Graph.directed(-1, []) fails :bad_node_count(-1)
  expect Graph.undirected((1 << 31) + 1, []) fails :bad_node_count(2_147_483_649)
}

test "a refusal says what was wrong" {
  expect "{GraphError.bad_node_count(-1)}" == "a graph has from 0 to 2147483648 nodes, and not -1"
  expect "{GraphError.no_such_node(Edge { from: 0, to: 9 })}"
    == "the edge from 0 to 9 has an end outside the graph"
}
