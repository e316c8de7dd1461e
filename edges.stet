// The graph that the user supplies, arranged for the searches.

import parallel
import ./links { Links }

// Nodes and lengths are stored in 32 bits, since memory is what limits the size of a graph. With no
// more nodes than this, the longest distance fits in an Int.
const max_node_count = 1 << 31

// Nodes are numbered from 0. If every edge has the default length, a distance is a number of hops.
pub data Edge { from: Int, to: Int, length: u32 = 1 }

// A search runs backward, from a node to all those that can reach it, so each edge is listed under
// the node that it leads to. If all are equally long, their lengths aren't listed.
pub type Graph {
  arrivals: Links,
  // The same edges under the node that they leave, if they're directed and all equally long.
  departures: Links?,
  lengths: Lengths,
}
  tested claim @arrivals.starts.size <= max_node_count + 1
  tested claim every from in @arrivals.others { from < @arrivals.starts.size - 1 }

data Lengths { shortest: u32, longest: u32, total: i128 }

pub type GraphError = bad_node_count(Int) | no_such_node(Edge)

GraphError is Shown {
  fn text(self) -> Text {
    match self {
      :bad_node_count(count) => "a graph has from 0 to {max_node_count} nodes, and not {count}"
      :no_such_node(edge) => "the edge from {edge.from} to {edge.to} has an end outside the graph"
    }
  }
}

// A graph whose edges can only be followed from `from` to `to`.
pub fn Graph.directed(node_count: Int, edges: [Edge]) -> Graph fails GraphError {
  tested claim succeeds == fits(node_count, edges)
  claim if succeeds { result.node_count() == node_count }
  tested claim if succeeds {
    every edge: Edge { result.has_edge(edge) == edges.has(edge) }
  }

  lengths = check(node_count, edges)
  Graph {
    arrivals: Links.of(node_count, edges, :to, lengths.differ()),
    departures: if lengths.differ() { none } else { Links.of(node_count, edges, :from, false) },
    lengths,
  }
}

// A graph whose edges can be followed both ways.
pub fn Graph.undirected(node_count: Int, edges: [Edge]) -> Graph fails GraphError {
  tested claim succeeds == fits(node_count, edges)
  claim if succeeds { result.node_count() == node_count }
  tested claim if succeeds {
    every edge: Edge {
      result.has_edge(edge)
        == (edges.has(edge)
          or edges.has(Edge { from: edge.to, to: edge.from, length: edge.length }))
    }
  }

  lengths = check(node_count, edges)
  Graph {
    arrivals: Links.of(node_count, edges, :both, lengths.differ()),
    departures: none,
    lengths: Lengths { ..lengths, total: 2 * lengths.total },
  }
}

pub fn Graph.node_count(self) -> Size { max(@arrivals.starts.size - 1, 0) }

// An undirected edge counts as two.
internal fn Graph.edge_count(self) -> Size { @arrivals.others.size }

// The edges for each node, on average.
internal fn Graph.degree(self) -> Size { @edge_count() / max(@node_count(), 1) }

internal fn Graph.longest_length(self) -> Int { @lengths.longest }

internal fn Graph.mean_length(self) -> Int { Int(@lengths.total / max(@edge_count(), 1)) }

// The node that each edge into this one comes from.
internal fn Graph.arrivals_at(self, node: Int) -> [u32] { @arrivals.of_node(node) }

// The length of the edge from `arrivals_at(node)[at]`.
internal fn Graph.length_of(self, node: Int, at: Int) -> u32 {
  if @lengths.differ() { @arrivals.lengths[@arrivals.starts[node] + at] } else { @lengths.longest }
}

// The nodes that each node has an edge to, if distances can be counted in hops.
internal fn Graph.hops(self) -> read Links? {
  if @lengths.differ() or @lengths.longest == 0 { return none }
  if @departures is some(departures) { departures } else { @arrivals }
}

fn Lengths.differ(self) -> Bool { @shortest < @longest }

// Refuses a bad count, or the first edge that leaves the graph, and measures the edges as it goes.
fn check(node_count: Int, edges: [Edge]) -> Lengths fails GraphError {
  if not (0 <= node_count <= max_node_count) { fail :bad_node_count(node_count) }
  parallel.reduce(
    edges,
    Lengths { shortest: u32.max_value(), longest: 0, total: 0 },
    (lengths, edge) => {
      if not (0 <= edge.from < node_count and 0 <= edge.to < node_count) {
        fail GraphError.no_such_node(edge)
      }

      lengths.and_also(Lengths { shortest: edge.length, longest: edge.length, total: edge.length })
    },
    (some_lengths, more) => some_lengths.and_also(more),
  )
}

fn Lengths.and_also(self, more: Lengths) -> Lengths {
  Lengths {
    shortest: min(@shortest, more.shortest),
    longest: max(@longest, more.longest),
    total: @total + more.total,
  }
}

// The claims above are written in terms of these definitions.

pub spec fn Graph.has_edge(self, edge: Edge) -> Bool {
  Links { starts, others, lengths } = @arrivals
  0 <= edge.to < @node_count() and any at in starts[edge.to]..starts[edge.to + 1] {
    others.get(at) is some(from)
      and from == edge.from
      and (lengths.get(at) else @lengths.longest) == edge.length
  }
}

pub spec fn fits(node_count: Int, edges: [Edge]) -> Bool {
  0 <= node_count <= max_node_count
    and every edge in edges { 0 <= edge.from < node_count and 0 <= edge.to < node_count }
}
