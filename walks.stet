// What "the true shortest distance" means, for the claims. Nothing here is compiled.

import ./edges { Edge, Graph }

pub spec data Walk { edges: List<Edge> }

// Whether these are edges of the graph, and following them leads from one node to the other.
pub spec fn leads(graph: Graph, edges: [Edge], from: Int, to: Int) -> Bool {
  first = edges.first() else return from == to
  graph.has_edge(first) and first.from == from and leads(graph, edges[1..], first.to, to)
}

pub spec fn total_length(edges: [Edge]) -> Int { edges.sum(edge => Int(edge.length)) }

pub spec fn has_walk(graph: Graph, from: Int, to: Int, length: Int) -> Bool {
  opaque
  any walk: Walk {
    leads(graph, walk.edges, from, to) and total_length(walk.edges) == length
  }
}

// Whether no walk is shorter than `length`. That's so of any length if there's no walk.
pub spec fn is_at_least(graph: Graph, from: Int, to: Int, length: Int) -> Bool {
  opaque
  every walk: Walk {
    if leads(graph, walk.edges, from, to) { total_length(walk.edges) >= length }
  }
}

pub spec fn is_distance(graph: Graph, from: Int, to: Int, distance: Int) -> Bool {
  has_walk(graph, from, to, distance) and is_at_least(graph, from, to, distance)
}

// The nodes other than `owner` that it has a walk to, of length `radius` or less.
pub spec fn neighborhood(graph: Graph, owner: Int, radius: Int) -> List<Int> {
  range_list(0, graph.node_count())
    .filter(node => node != owner and not is_at_least(graph, owner, node, radius + 1))
}
