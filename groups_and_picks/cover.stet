// What's left to cover as a group grows. All of it is true, since it comes from searching the
// graph.

part proofs/cover

import ../edges { Graph }
import ../specs/truth { is_within }
import ../specs/walks { distance }
import ./explorer { Explorer, Found, Trip, is_clear }

pub type Cover {
  graph: read Graph,
  // The graph with its edges turned around, for searching outward.
  reversed: read Graph,
  radius: Int,
  // A node is open if it passes the test, and isn't covered, and some candidate could cover it.
  pub readonly is_open: List<Bool>,
  pub readonly open_count: Int,
  // A search that comes to a node farther than its limit can't reach an open node from there. So
  // searches get cheaper as the cover grows.
  limits: List<Int>,
}
  claim @graph.is_reversed_in(@reversed) and @is_open.size == @graph.node_count()
  claim @open_count == @is_open.count(each => each)
  claim are_limits(@reversed, @radius, @is_open, @limits)

internal fn Cover.new(
  graph: Graph,
  reversed: Graph,
  radius: Int,
  candidates: [Int],
  passes: fn(Int) -> Bool,
  edit explorer: Explorer,
) -> Cover {
  proved require graph.is_reversed_in(reversed)

  claim result.is_for(graph, radius)
  claim every node, is_open in result.is_open {
    is_open == (covers(graph, radius, candidates, node) and passes(node))
  }

  limits = List.filled(graph.node_count(), radius)
  var is_open = List.filled(graph.node_count(), false)
  reached = explorer.search(reversed, candidates, radius, limits)
  proof first_limits_are_clear(reversed, radius, limits)
  proof finds_covered(graph, Trip { graph: reversed, starts: candidates, radius, limits }, reached)
  for at, found in reached {
    invariant every node, each in is_open {
      each == (has_node(reached[..at], node) and passes(node))
    }

    is_open[found.node] = passes(found.node)
  }

  Cover { graph, reversed, radius, open_count: is_open.count(each => each), is_open, limits }
}

// How many open nodes a node covers.
internal fn Cover.gain_of(self, node: Int, edit explorer: Explorer) -> Int {
  explorer.search(@reversed, [node], @radius, @limits).count(found => @is_open[found.node])
}

// Adds members, and returns how many open nodes they cover.
internal fn Cover.add(edit self, members: [Int], edit explorer: Explorer) -> Int {
  claim @is_for(old @graph, old @radius) and result == old @open_count - @open_count
  claim every node, is_open in @is_open {
    is_open == ((old @is_open)[node] and not covers(@graph, @radius, members, node))
  }

  spec trip = Trip { graph: @reversed, starts: members, radius: @radius, limits: @limits }
  spec was_open = @is_open
  reached = explorer.search(@reversed, members, @radius, @limits)

  // The limits hide no open node, so the search found just the open ones that the members cover.
  proof finds_covered(@graph, trip, reached)
  var adds = 0
  for at, found in reached {
    invariant every node, is_open in @is_open {
      is_open == (was_open[node] and not has_node(reached[..at], node))
    }

    // A limit is only lowered to just under the length of a real way from a member.
    invariant every node, limit in @limits {
      limit == trip.limits[node] or trip.has_way(node, limit + 1)
    }

    adds += Int(@is_open[found.node])
    @is_open[found.node] = false

    // All that lies beyond is covered now, unless a later search comes here by a shorter way.
    @limits[found.node] = found.distance - 1
  }

  proof lowered_are_limits(@graph, trip, was_open, @is_open, @limits)
  @open_count -= adds
  adds
}

// Makes each limit as low as it can be, by one search back from all the open nodes. With a large
// radius, searches would otherwise keep finding shorter ways to nodes that are covered already.
internal fn Cover.tighten(edit self, edit explorer: Explorer) {
  claim @is_for(old @graph, old @radius) and @is_open == old @is_open

  slack = explorer.slack(@graph, @open_nodes(), @radius)
  proof slack_is_limits(@graph, @reversed, @radius, @is_open, slack)
  @limits = slack
}

// Tightening may search the whole graph, so it waits until other searches have cost as much.
// `tightened_at` is the explorer's work when it was last done.
internal fn Cover.tighten_if_due(edit self, edit tightened_at: Int, edit explorer: Explorer) {
  claim @is_for(old @graph, old @radius) and @is_open == old @is_open

  if explorer.work - tightened_at <= @graph.node_count() + @graph.edge_count() { return }
  @tighten(edit explorer)
  tightened_at = explorer.work
}

internal fn Cover.open_nodes(self) -> List<Int> {
  claim every node, is_open in @is_open { result.has(node) == is_open }

  List.filled_by(@is_open.size, node => node).filter(node => @is_open[node])
}

// The claims above are written in terms of these definitions.

// Whether a node is within a radius of any of these members, following edges outward.
pub spec fn covers(graph: Graph, radius: Int, members: [Int], node: Int) -> Bool {
  any member in members { is_within(distance(graph, member, node), radius) }
}

pub spec fn Cover.is_for(self, graph: Graph, radius: Int) -> Bool {
  identical(@graph, graph) and @radius == radius
}
