// The graph that the user supplies, arranged for the searches.

part proofs/edges

import parallel
import ./links { Link, Links, Under, edges_per_pile, is_given }

// Nodes and lengths are stored in 32 bits, since memory is what limits the size of a graph. With no
// more nodes than this, the longest distance fits in an Int.
const max_node_count = 1 << 31

// Nodes are numbered from 0. If every edge has the default length, a distance is a number of hops.
pub data Edge { from: Int, to: Int, length: u32 = 1 }

// A search runs backward, from a node to all those that can reach it, so each edge is listed under
// the node that it leads to. If all are equally long, their lengths aren't listed. Loops change no
// distance, so they're neither listed nor measured.
pub type Graph {
  arrivals: Links,
  // The same edges under the node that they leave, if they're directed and all equally long.
  departures: Links?,
  lengths: Lengths,
  is_directed: Bool,
  loops: ProofOnly<List<Edge>>,
}
  claim @arrivals.starts.size <= max_node_count + 1
  claim every from in @arrivals.others { from < @arrivals.starts.size - 1 }
  claim are_in_step(@arrivals, @departures, @lengths)
  claim every edge in @loops { edge.from == edge.to }
  claim @is_directed or is_symmetric(@arrivals, @lengths)

data Lengths { shortest: u32, longest: u32, total: i128 }

const no_lengths = Lengths { shortest: u32.max_value(), longest: 0, total: 0 }

pub type GraphError = bad_node_count(Int) | no_such_node(Edge)

GraphError is Shown {
  fn text(self) -> Text {
    match self {
      :bad_node_count(count) => "a graph has from 0 to {max_node_count} nodes, and not {count}"
      :no_such_node(edge) => "the edge from {edge.from} to {edge.to} has an end outside the graph"
    }
  }
}

// A graph whose edges can only be followed from `from` to `to`.
pub fn Graph.directed(node_count: Int, edges: [Edge]) -> Graph fails GraphError {
  claim succeeds == fits(node_count, edges)
  claim if succeeds { result.node_count() == node_count }
  claim if succeeds {
    every edge: Edge { result.has_edge(edge) == edges.has(edge) }
  }

  lengths = check(node_count, edges)
  arrivals = Links.of(node_count, edges, :to, lengths.differ())
  departures: Links? = if lengths.differ() {
    none
  } else {
    Links.of(node_count, edges, :from, false)
  }

  proof lists_are_in_step(arrivals, departures, lengths, node_count, edges, :to)
  Graph { arrivals, departures, lengths, is_directed: true, loops: loops_in(edges) }
}

// A graph whose edges can be followed both ways.
pub fn Graph.undirected(node_count: Int, edges: [Edge]) -> Graph fails GraphError {
  claim succeeds == fits(node_count, edges)
  claim if succeeds { result.node_count() == node_count }
  claim if succeeds {
    every edge: Edge {
      result.has_edge(edge)
        == (edges.has(edge)
          or edges.has(Edge { from: edge.to, to: edge.from, length: edge.length }))
    }
  }

  lengths = check(node_count, edges)
  arrivals = Links.of(node_count, edges, :both, lengths.differ())
  doubled = Lengths { ..lengths, total: 2 * lengths.total }
  proof lists_are_in_step(arrivals, none, doubled, node_count, edges, :both)
  Graph { arrivals, departures: none, lengths: doubled, is_directed: false, loops: loops_in(edges) }
}

inline fn loops_in(edges: [Edge]) -> ProofOnly<List<Edge>> {
  proof_only(edges.filter(edge => edge.from == edge.to))
}

pub fn Graph.node_count(self) -> Size { max(@arrivals.starts.size - 1, 0) }

// An undirected edge counts as two.
internal fn Graph.edge_count(self) -> Size { @arrivals.others.size }

// The edges for each node, on average.
internal fn Graph.degree(self) -> Size { @edge_count() / max(@node_count(), 1) }

internal fn Graph.shortest_length(self) -> Int { @lengths.shortest }

internal fn Graph.longest_length(self) -> Int { @lengths.longest }

internal fn Graph.mean_length(self) -> Int { Int(@lengths.total / max(@edge_count(), 1)) }

// The node that each edge into this one comes from.
internal fn Graph.arrivals_at(self, node: Int) -> [u32] {
  claim result.size == @edges_into(node).size
  claim every at, from in result { from == @edges_into(node)[at].from }

  @arrivals.of_node(node)
}

// The length of the edge from `arrivals_at(node)[at]`.
internal fn Graph.length_of(self, node: Int, at: Int) -> u32 {
  claim if 0 <= at < @edges_into(node).size { result == @edges_into(node)[at].length }

  if @lengths.differ() { @arrivals.lengths[@arrivals.starts[node] + at] } else { @lengths.longest }
}

// The nodes that each node has an edge to, if distances can be counted in hops.
internal fn Graph.hops(self) -> read Links? {
  claim if result is some(onward) { @are_hops(onward) }

  if @lengths.differ() or @lengths.longest == 0 { return none }
  if @departures is some(departures) { departures } else { @arrivals }
}

// The graph with each edge turned around, or none if it's undirected, and so would be the same.
internal fn Graph.reversed(self) -> Graph? {
  claim @is_reversed_in(result else self)

  if not @is_directed { return none }
  var edges = List<Edge>()
  edges.reserve(@edge_count())
  for from in 0..@node_count() {
    for at, to in @arrivals_at(from) {
      invariant every edge: Edge {
        edges.has(edge)
          == ((edge.from < from and @has_link(edge.turned()))
            or @edges_into(from)[..at].has(edge.turned()))
      }

      edges.push(Edge { from, to, length: @length_of(from, at) })
    }
  }

  Graph.directed(@node_count(), edges) catch _ { panic("the same nodes still fit") }
}

fn Lengths.differ(self) -> Bool { @shortest < @longest }

// Refuses a bad count, or the first edge that leaves the graph, and measures the edges as it goes.
fn check(node_count: Int, edges: [Edge]) -> Lengths fails GraphError {
  claim succeeds == fits(node_count, edges)
  claim if succeeds { result.cover(edges) }

  if not (0 <= node_count <= max_node_count) { fail :bad_node_count(node_count) }
  measures = parallel.filled_by(edges.size.ceil_div(edges_per_pile), number => {
    measure(node_count, edges.chunk_up_to(number, edges_per_pile))
  })

  var lengths = no_lengths
  for number, more in measures {
    invariant are_inside(node_count, edges.first_items(number * edges_per_pile))
    invariant lengths.cover(edges.first_items(number * edges_per_pile))

    match more {
      :fit(some_lengths) => lengths = lengths.and_also(some_lengths)
      :stray(edge) => fail :no_such_node(edge)
    }
  }

  // A graph with no edges to measure is quickest to sketch by hops.
  if lengths.shortest > lengths.longest {
    Lengths { shortest: 1, longest: 1, total: 0 }
  } else {
    lengths
  }
}

type Measure = fit(Lengths) | stray(Edge)

fn measure(node_count: Int, edges: [Edge]) -> Measure {
  claim (result is :fit(_)) == are_inside(node_count, edges)
  claim if result is :fit(lengths) { lengths.cover(edges) }

  var lengths = no_lengths
  for edge in edges {
    if not (0 <= edge.from < node_count and 0 <= edge.to < node_count) { return :stray(edge) }
    if edge.from == edge.to { continue }
    lengths =
      lengths.and_also(Lengths { shortest: edge.length, longest: edge.length, total: edge.length })
  }

  :fit(lengths)
}

fn Lengths.and_also(self, more: Lengths) -> Lengths {
  Lengths {
    shortest: min(@shortest, more.shortest),
    longest: max(@longest, more.longest),
    total: @total + more.total,
  }
}

// The claims above are written in terms of these definitions.

pub spec fn Graph.has_edge(self, edge: Edge) -> Bool { @has_link(edge) or @loops.has(edge) }

// Whether it's one of the edges that are listed, which are all but the loops.
internal spec fn Graph.has_link(self, edge: Edge) -> Bool { arrives(@arrivals, @lengths, edge) }

internal spec fn Edge.turned(self) -> Edge { Edge { from: @to, to: @from, length: @length } }

internal spec fn Graph.is_reversed_in(self, other: Graph) -> Bool {
  opaque

  claim if result { other.node_count() == @node_count() }

  other.node_count() == @node_count()
    and every edge: Edge { other.has_link(edge) == @has_link(edge.turned()) }
}

spec fn is_symmetric(arrivals: Links, lengths: Lengths) -> Bool {
  opaque
  every edge: Edge {
    arrives(arrivals, lengths, edge) == arrives(arrivals, lengths, edge.turned())
  }
}

spec fn arrives(arrivals: Links, measured: Lengths, edge: Edge) -> Bool {
  opaque
  Links { starts, others, lengths } = arrivals
  0 <= edge.to < starts.size - 1 and any at in starts[edge.to]..starts[edge.to + 1] {
    others.get(at) is some(from)
      and from == edge.from
      and (lengths.get(at) else measured.longest) == edge.length
  }
}

// Whether the lists are well formed and have no loops, each length is from the shortest to the
// longest, and if all are equally long, the list that `hops` returns has the same edges.
spec fn are_in_step(arrivals: Links, departures: Links?, lengths: Lengths) -> Bool {
  opaque
  node_count = arrivals.starts.size - 1
  onward = departures else arrivals
  node_count >= 0
    and arrivals.is_laid_out(node_count, lengths.differ())
    and (every edge: Edge {
      if arrives(arrivals, lengths, edge) {
        edge.from != edge.to and lengths.shortest <= edge.length <= lengths.longest
      }
    })
    and (lengths.differ()
      or (onward.is_laid_out(node_count, false) and every link: Link {
        arrives(arrivals, lengths, Edge { from: link.node, to: link.other, length: link.length })
          == (onward.has(link) and link.length == lengths.longest)
      }))
}

internal spec fn Graph.edges_into(self, to: Int) -> List<Edge> {
  opaque
  Links { starts, others, lengths } = @arrivals
  if not (0 <= to < starts.size - 1) { return [] }
  range_list(starts[to], starts[to + 1]).map(at => Edge {
    from: others.get(at) else 0,
    to,
    length: lengths.get(at) else @lengths.longest,
  })
}

// Whether all edges are equally long, and these links list them under the nodes that they leave.
internal spec fn Graph.are_hops(self, onward: Links) -> Bool {
  @longest_length() > 0 and onward.is_laid_out(@node_count(), false) and every link: Link {
    @has_link(Edge { from: link.node, to: link.other, length: link.length })
      == (onward.has(link) and link.length == @longest_length())
  }
}

// The limit is written out, so that a change to the code's constant can't change the claims.
pub spec fn fits(node_count: Int, edges: [Edge]) -> Bool {
  0 <= node_count <= 1 << 31
    and every edge in edges { 0 <= edge.from < node_count and 0 <= edge.to < node_count }
}
