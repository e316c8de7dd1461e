import random
import ./model { SmallEdge, SmallNode, World }

// Where each edge into each node comes from, and its length.
fn arrivals_of(graph: Graph) -> List<List<(Int, Int)>> {
  List.filled_by(graph.node_count(), node => {
    others = graph.arrivals_at(node)
    List.filled_by(others.size, at => (Int(others[at]), Int(graph.length_of(node, at))))
  })
}

test "a directed edge arrives at one of its ends" {
  graph = Graph.directed(3, [Edge { from: 0, to: 2, length: 7 }])
  expect graph.node_count() == 3
  expect arrivals_of(graph) == [[], [], [(0, 7)]]
}

test "an undirected edge arrives at both of its ends" {
  graph = Graph.undirected(2, [Edge { from: 0, to: 1 }])
  expect arrivals_of(graph) == [[(1, 1)], [(0, 1)]]
}

test "a directed graph can be reversed, and an undirected one needn't be" {
  edges = [Edge { from: 0, to: 2, length: 7 }, Edge { from: 0, to: 1 }]
  expect arrivals_of(try Graph.directed(3, edges).reversed()) == [[(1, 1), (2, 7)], [], []]
  expect Graph.undirected(3, edges).reversed() is none
}

test "an edge with an end outside the graph is refused" {
  outside = each(-1, 2, 1 << 32, Int.min_value(), Int.max_value())
  edge = each(Edge { from: 0, to: outside }, Edge { from: outside, to: 0 })
  expect Graph.directed(2, [edge]) fails :no_such_node(refused) and refused == edge
  expect Graph.undirected(2, [edge]) fails :no_such_node(refused) and refused == edge
}

test "a graph may be empty, but can't have more nodes than can be numbered" {
  expect Graph.directed(0, []).node_count() == 0
  expect Graph.directed(-1, []) fails :bad_node_count(-1)
  expect Graph.undirected((1 << 31) + 1, []) fails :bad_node_count(2_147_483_649)
}

test "a refusal says what was wrong" {
  expect "{GraphError.bad_node_count(-1)}" == "a graph has from 0 to 2147483648 nodes, and not -1"
  expect "{GraphError.no_such_node(Edge { from: 0, to: 9 })}"
    == "the edge from 0 to 9 has an end outside the graph"
}

test "a graph lists just the edges that it was given, apart from loops, however many there are" {
  set_time_limit(120s)
  (node_count, edge_count) = each((1, 3), (9, 30), (1024, 100), (1025, 3000), (2500, 70_000))
  (is_directed, longest) = (each(true, false), each(5, 9))
  var rng = random.new(1), edges = List<Edge>()
  var expected = List.filled(node_count, List<(Int, Int)>())
  for _ in 0..edge_count {
    (from, to, length) = (rng.below(node_count), rng.below(node_count), rng.between(5, longest))
    edges.push(Edge { from, to, length: u32(length) })
    if from == to { continue }
    expected[to].push((from, length))
    if not is_directed { expected[from].push((to, length)) }
  }

  graph = if is_directed {
    Graph.directed(node_count, edges)
  } else {
    Graph.undirected(node_count, edges)
  }

  expect arrivals_of(graph) == expected
}

// The searches read nothing else of a graph, and choose their method by the lengths.
test "loops change nothing that's searched, so they can't slow a search" (
  edges: List<SmallEdge>,
  loops: List<(SmallNode, u32)>,
  is_directed: Bool,
  are_equally_long: Bool,
) {
  var world = model.small_world(edges, is_directed)
  if are_equally_long {
    world.edges = world.edges.map(edge => Edge { ..edge, length: 3 })
  }

  more = loops.map(((node, length)) => Edge { from: node, to: node, length })
  (plain, looped) = (world.graph(), World { ..world, edges: more + world.edges }.graph())
  expect looped.lengths == plain.lengths and looped.hops() == plain.hops()
  expect looped.arrivals == plain.arrivals
}

test "of many edges that leave the graph, the first is the one that's refused" {
  edges = List.filled_by(100_000, at => Edge { from: 0, to: at })
  expect Graph.directed(40_000, edges) fails :no_such_node(Edge { to: 40_000, .. })
}
