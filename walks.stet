// What "the true shortest distance" means, for the claims. Nothing here is compiled.

import ./edges { Edge, Graph }

pub spec data Walk { edges: List<Edge> }

// Whether these are edges of the graph, and following them leads from one node to the other.
pub spec fn leads(graph: Graph, edges: [Edge], from: Int, to: Int) -> Bool {
  first = edges.first() else return from == to
  graph.has_edge(first) and first.from == from and leads(graph, edges[1..], first.to, to)
}

pub spec fn total_length(edges: [Edge]) -> Int { edges.sum(edge => Int(edge.length)) }

pub spec fn has_walk(graph: Graph, from: Int, to: Int, length: Int) -> Bool {
  opaque
  any walk: Walk {
    leads(graph, walk.edges, from, to) and total_length(walk.edges) == length
  }
}

// Whether no walk is shorter than `length`. That's so of any length if there's no walk.
pub spec fn is_at_least(graph: Graph, from: Int, to: Int, length: Int) -> Bool {
  opaque
  every walk: Walk {
    if leads(graph, walk.edges, from, to) { total_length(walk.edges) >= length }
  }
}

pub spec fn is_distance(graph: Graph, from: Int, to: Int, distance: Int) -> Bool {
  has_walk(graph, from, to, distance) and is_at_least(graph, from, to, distance)
}

// The nodes other than `owner` that it has a walk to, of length `radius` or less.
pub spec fn neighborhood(graph: Graph, owner: Int, radius: Int) -> List<Int> {
  range_list(0, graph.node_count())
    .filter(node => node != owner and not is_at_least(graph, owner, node, radius + 1))
}

// Whether no edge into `node` offers a way to lower another node's label.
pub spec fn is_relaxed_at(graph: Graph, labels: [Int], node: Int) -> Bool {
  labels.size == graph.node_count()
    and 0 <= node < labels.size
    and every arrival in graph.arrivals_at(node) {
      labels[arrival.from] <= labels[node] + arrival.length
    }
}

pub spec fn is_relaxed(graph: Graph, labels: [Int]) -> Bool {
  labels.size == graph.node_count()
    and every node in 0..labels.size { is_relaxed_at(graph, labels, node) }
}

pub proof fn empty_walk(graph: Graph, node: Int) { claim has_walk(graph, node, node, 0) }

pub proof fn longer_walk(graph: Graph, edge: Edge, to: Int, length: Int) {
  require graph.has_edge(edge), has_walk(graph, edge.to, to, length)

  claim has_walk(graph, edge.from, to, length + edge.length)

  prove every walk: Walk {
    if leads(graph, walk.edges, edge.to, to) and total_length(walk.edges) == length {
      has_walk(graph, edge.from, to, length + edge.length)
    }
  } by {
    prove ([edge] + walk.edges)[1..] == walk.edges
    walk_exists(graph, Walk { edges: [edge] + walk.edges }, edge.from, to)
  }
}

// Labels that no edge can lower are lower bounds on the distances to a node whose label is 0.
pub proof fn labels_are_lower_bounds(graph: Graph, labels: [Int], from: Int, to: Int) {
  require is_relaxed(graph, labels), 0 <= from < labels.size, 0 <= to < labels.size, labels[to] <= 0

  claim is_at_least(graph, from, to, labels[from])

  prove every walk: Walk {
    if leads(graph, walk.edges, from, to) { total_length(walk.edges) >= labels[from] }
  } by {
    labels_bound_a_walk(graph, labels, walk.edges, from, to)
  }
}

proof fn walk_exists(graph: Graph, walk: Walk, from: Int, to: Int) {
  require leads(graph, walk.edges, from, to)

  claim has_walk(graph, from, to, total_length(walk.edges))
}

proof fn labels_bound_a_walk(graph: Graph, labels: [Int], edges: [Edge], from: Int, to: Int) {
  require is_relaxed(graph, labels), 0 <= from < labels.size, 0 <= to < labels.size
  require leads(graph, edges, from, to)

  claim labels[from] <= labels[to] + total_length(edges)

  if edges.first() is some(first) { labels_bound_a_walk(graph, labels, edges[1..], first.to, to) }
}
