// The large graphs that the tests, the scripts and the benchmark share.
import random
import reach { Edge, Graph }

// A square of nodes, each one hop from those beside, above and below it.
pub fn grid(width: Size) -> Graph { Graph.undirected(width * width, grid_edges(width * width)) }

// If the nodes don't make a square, the rest go in further rows.
pub fn grid_edges(node_count: Size) -> List<Edge> {
  width = node_count.isqrt()
  var edges = List<Edge>()
  for from in 0..node_count {
    if from % width > 0 { edges.push(Edge { from, to: from - 1 }) }
    if from >= width { edges.push(Edge { from, to: from - width }) }
  }

  edges
}

// A grid whose lengths are from 1 to `longest`.
pub fn road_edges(node_count: Size, longest: Int, edit rng: random.Rng) -> List<Edge> {
  var edges = grid_edges(node_count)
  for edit edge in edges { edge.length = u32(rng.between(1, longest)) }

  edges
}

// Each newcomer links to earlier nodes in proportion to their links, so a few become large hubs.
// An edge leads from the newcomer, unless it's asked to lead either way.
pub fn social_edges(
  node_count: Size,
  edge_count: Size,
  longest: Int = 1,
  is_either_way: Bool = false,
) -> List<Edge> {
  var rng = random.new(1), edges = List<Edge>()
  for at in 0..edge_count {
    newcomer = 1 + at * (node_count - 1) / edge_count
    link = rng.choice(edges) else Edge { from: 0, to: 0 }
    known = if rng.chance(0.5) { link.from } else { link.to }
    is_reversed = is_either_way and rng.chance(0.5)
    (from, to) = if is_reversed { (known, newcomer) } else { (newcomer, known) }
    edges.push(Edge { from, to, length: u32(rng.between(1, longest)) })
  }

  edges
}
