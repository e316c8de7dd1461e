// What "the true shortest distance" means, for the claims. Nothing here is compiled.

part proofs/walks

import ../edges { Edge, Graph }

// The distance between two nodes that have no walk. Every real one is less.
pub const no_path = Int.max_value()

pub spec data Walk { edges: List<Edge> }

// Whether these are edges of the graph, and following them leads from one node to the other.
pub spec fn leads(graph: Graph, edges: [Edge], from: Int, to: Int) -> Bool {
  first = edges.first() else return from == to
  graph.has_edge(first) and first.from == from and leads(graph, edges[1..], first.to, to)
}

pub spec fn total_length(edges: [Edge]) -> Int { edges.sum(edge => Int(edge.length)) }

pub spec fn has_walk(graph: Graph, from: Int, to: Int, length: Int) -> Bool {
  opaque
  any walk: Walk {
    leads(graph, walk.edges, from, to) and total_length(walk.edges) == length
  }
}

// Whether no walk is shorter than `length`. That's so of any length if there's no walk.
pub spec fn is_at_least(graph: Graph, from: Int, to: Int, length: Int) -> Bool {
  opaque
  every walk: Walk {
    if leads(graph, walk.edges, from, to) { total_length(walk.edges) >= length }
  }
}

pub spec fn is_distance(graph: Graph, from: Int, to: Int, distance: Int) -> Bool {
  has_walk(graph, from, to, distance) and is_at_least(graph, from, to, distance)
}

// The nodes other than `owner` that it has a walk to, of length `radius` or less.
pub spec fn neighborhood(graph: Graph, owner: Int, radius: Int) -> List<Int> {
  range_list(0, graph.node_count())
    .filter(node => node != owner and not is_at_least(graph, owner, node, radius + 1))
}

// The length of the shortest walk, or `no_path` if there's none.
pub spec fn distance(graph: Graph, from: Int, to: Int) -> Int {
  opaque

  claim 0 <= result <= no_path

  least_length(graph, from, to, 0)
}

// The distance to a node from the nearest of some others, or `no_path` if none has a walk to it.
pub spec fn nearest(graph: Graph, members: [Int], to: Int) -> Int {
  claim 0 <= result <= no_path
  claim every member in members { result <= distance(graph, member, to) }
  claim result == no_path or any member in members { result == distance(graph, member, to) }

  last = members.last() else return no_path
  min(nearest(graph, members[..members.size - 1], to), distance(graph, last, to))
}

spec fn least_length(graph: Graph, from: Int, to: Int, least: Int) -> Int {
  decreases no_path - least

  claim min(least, no_path) <= result <= no_path
  claim result == no_path or has_walk(graph, from, to, result)
  claim every length in least..result { not has_walk(graph, from, to, length) }

  if least >= no_path { return no_path }
  if has_walk(graph, from, to, least) { least } else { least_length(graph, from, to, least + 1) }
}

// Whether an edge is the first of a shortest walk to a node. No such walk needs a loop.
pub spec fn is_on_the_way(graph: Graph, edge: Edge, to: Int) -> Bool {
  graph.has_link(edge)
    and distance(graph, edge.from, to) == edge.length + distance(graph, edge.to, to)
    and distance(graph, edge.from, to) < no_path
}
