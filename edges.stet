// The graph that the user supplies, arranged for the searches.

// Nodes and lengths are stored in 32 bits, since memory is what limits the size of a graph. With no
// more nodes than this, the longest distance fits in an Int.
const max_node_count = 1 << 31

// Nodes are numbered from 0. If every edge has the default length, a distance is a number of hops.
pub data Edge { from: Int, to: Int, length: u32 = 1 }

// An edge, as seen from the node that it leads to.
pub data Arrival { from: u32, length: u32 }

// A search runs backward, from a node to all those that can reach it, so each edge is listed under
// the node that it leads to.
pub type Graph { arrivals: List<List<Arrival>> }
  claim @arrivals.size <= max_node_count
  claim every arrivals in @arrivals {
    every arrival in arrivals { arrival.from < @arrivals.size }
  }

pub type GraphError = bad_node_count(Int) | no_such_node(Edge)

GraphError is Shown {
  fn text(self) -> Text {
    match self {
      :bad_node_count(count) => "a graph has from 0 to {max_node_count} nodes, and not {count}"
      :no_such_node(edge) => "the edge from {edge.from} to {edge.to} has an end outside the graph"
    }
  }
}

// A graph whose edges can only be followed from `from` to `to`.
pub fn Graph.directed(node_count: Int, edges: [Edge]) -> Graph fails GraphError {
  claim succeeds == fits(node_count, edges)
  claim if succeeds { result.node_count() == node_count }
  claim if succeeds {
    every edge: Edge { result.has_edge(edge) == edges.has(edge) }
  }

  var graph = Graph.without_edges(node_count)
  for edge in edges { graph.add(edge) }

  graph
}

// A graph whose edges can be followed both ways.
pub fn Graph.undirected(node_count: Int, edges: [Edge]) -> Graph fails GraphError {
  claim succeeds == fits(node_count, edges)
  claim if succeeds { result.node_count() == node_count }
  claim if succeeds {
    every edge: Edge {
      result.has_edge(edge)
        == (edges.has(edge)
          or edges.has(Edge { from: edge.to, to: edge.from, length: edge.length }))
    }
  }

  var graph = Graph.without_edges(node_count)
  for edge in edges {
    graph.add(edge)
    graph.add(Edge { ..edge, from: edge.to, to: edge.from })
  }

  graph
}

pub fn Graph.node_count(self) -> Size { @arrivals.size }

internal fn Graph.arrivals_at(self, node: Int) -> [Arrival] {
  require 0 <= node < @node_count()

  @arrivals[node]
}

// An undirected edge counts as two.
internal fn Graph.edge_count(self) -> Int { @arrivals.sum(arrivals => arrivals.size) }

internal fn Graph.longest_length(self) -> Int {
  @arrivals.map(arrivals => arrivals.max_by(arrival => arrival.length)?.length else 0).max() else 0
}

internal fn Graph.mean_length(self) -> Int {
  total = @arrivals.sum(arrivals => arrivals.sum(arrival => i128(arrival.length)))
  Int(total / max(@edge_count(), 1))
}

fn Graph.without_edges(node_count: Int) -> Graph fails GraphError {
  if not (0 <= node_count <= max_node_count) { fail :bad_node_count(node_count) }
  Graph { arrivals: List.filled(node_count, List<Arrival>()) }
}

fn Graph.add(edit self, edge: Edge) fails GraphError {
  claim @node_count() == (old self).node_count()
  claim succeeds == (0 <= edge.from < @node_count() and 0 <= edge.to < @node_count())
  claim if succeeds {
    every other: Edge {
      @has_edge(other) == ((old self).has_edge(other) or other == edge)
    }
  }

  if not (0 <= edge.from < @node_count() and 0 <= edge.to < @node_count()) {
    fail :no_such_node(edge)
  }

  @arrivals[edge.to].push(Arrival { from: u32(edge.from), length: edge.length })
}

// The claims above are written in terms of these definitions.

pub spec fn Graph.has_edge(self, edge: Edge) -> Bool {
  0 <= edge.to < @arrivals.size and any arrival in @arrivals[edge.to] {
    arrival.from == edge.from and arrival.length == edge.length
  }
}

pub spec fn fits(node_count: Int, edges: [Edge]) -> Bool {
  0 <= node_count <= max_node_count
    and every edge in edges { 0 <= edge.from < node_count and 0 <= edge.to < node_count }
}
