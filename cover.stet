// What's left to cover as a group grows. All of it is true, since it comes from searching the
// graph.

import ./edges { Graph }
import ./explorer { Explorer }

pub type Cover {
  graph: read Graph,
  // The graph with its edges turned around, for searching outward.
  reversed: read Graph,
  radius: Int,
  // A node is open if it passes the test, and isn't covered, and some candidate could cover it.
  pub readonly is_open: List<Bool>,
  pub readonly open_count: Int,
  // A search that comes to a node farther than its limit can't reach an open node from there. So
  // searches get cheaper as the cover grows.
  limits: List<Int>,
}

internal fn Cover.new(
  graph: Graph,
  reversed: Graph,
  radius: Int,
  candidates: [Int],
  passes: fn(Int) -> Bool,
  edit explorer: Explorer,
) -> Cover {
  limits = List.filled(graph.node_count(), radius)
  var is_open = List.filled(graph.node_count(), false)
  for found in explorer.search(reversed, candidates, radius, limits) {
    is_open[found.node] = passes(found.node)
  }

  Cover { graph, reversed, radius, open_count: is_open.count(each => each), is_open, limits }
}

// How many open nodes a node covers.
internal fn Cover.gain_of(self, node: Int, edit explorer: Explorer) -> Int {
  explorer.search(@reversed, [node], @radius, @limits).count(found => @is_open[found.node])
}

// Adds members, and returns how many open nodes they cover.
internal fn Cover.add(edit self, members: [Int], edit explorer: Explorer) -> Int {
  reached = explorer.search(@reversed, members, @radius, @limits)
  var adds = 0
  for found in reached {
    adds += Int(@is_open[found.node])
    @is_open[found.node] = false

    // All that lies beyond is covered now, unless a later search comes here by a shorter way.
    @limits[found.node] = found.distance - 1
  }

  @open_count -= adds
  adds
}

// Makes each limit as low as it can be, by one search back from all the open nodes. With a large
// radius, searches would otherwise keep finding shorter ways to nodes that are covered already.
internal fn Cover.tighten(edit self, edit explorer: Explorer) {
  @limits = explorer.slack(@graph, @open_nodes(), @radius)
}

internal fn Cover.open_nodes(self) -> List<Int> {
  List.filled_by(@is_open.size, node => node).filter(node => @is_open[node])
}
