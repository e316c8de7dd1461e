part of cover

spec fn has_node(all: [Found], node: Int) -> Bool {
  any found in all { found.node == node }
}

// Whether the limits let a search through from any start to each node that's within its radius.
spec fn lets_through(reversed: Graph, radius: Int, limits: [Int], node: Int) -> Bool {
  every start: Int {
    if is_within(distance(reversed, node, start), radius) {
      is_clear(reversed, limits, node, start)
    }
  }
}

spec fn are_limits(reversed: Graph, radius: Int, is_open: [Bool], limits: [Int]) -> Bool {
  limits.size == is_open.size and every node, each in is_open {
    if each { lets_through(reversed, radius, limits, node) }
  }
}

proof fn first_limits_are_clear(reversed: Graph, radius: Int, limits: [Int]) {
  require every limit in limits { limit == radius }

  claim every node in 0..limits.size { lets_through(reversed, radius, limits, node) }
}

proof fn finds_covered(graph: Graph, trip: Trip, all: [Found]) {
  require graph.is_reversed_in(trip.graph), trip.finds(all)

  claim every node in 0..graph.node_count() {
    if lets_through(trip.graph, trip.radius, trip.limits, node) {
      has_node(all, node) == covers(graph, trip.radius, trip.starts, node)
    }
  } by {
    prove every start in trip.starts {
      distance(trip.graph, node, start) == distance(graph, start, node)
    } by {
      walks.reversed_distance(graph, trip.graph, start, node)
    }
  }
}

// If a lowered limit were in the way to a node, then a member would be at least as near to it.
proof fn stays_clear(graph: Graph, trip: Trip, limits: [Int], node: Int, start: Int) {
  require graph.is_reversed_in(trip.graph), limits.size == trip.limits.size
  require every other, limit in limits {
    limit == trip.limits[other] or trip.has_way(other, limit + 1)
  }

  require is_within(distance(trip.graph, node, start), trip.radius),
    is_clear(trip.graph, trip.limits, node, start)
  require not covers(graph, trip.radius, trip.starts, node)

  claim is_clear(trip.graph, limits, node, start)

  reversed = trip.graph
  prove every other, limit in limits {
    if distance(reversed, node, other) + distance(reversed, other, start)
        <= distance(reversed, node, start) {
      distance(reversed, other, start) <= limit
    }
  } by {
    if trip.starts.first_where(member => distance(reversed, other, member) <= limit + 1)
        is some(member) {
      walks.detour_is_no_shortcut(reversed, node, other, member)
      walks.reversed_distance(graph, reversed, member, node)
    }
  }
}

proof fn lowered_are_limits(
  graph: Graph,
  trip: Trip,
  was_open: [Bool],
  is_open: [Bool],
  limits: [Int],
) {
  require graph.is_reversed_in(trip.graph),
    are_limits(trip.graph, trip.radius, was_open, trip.limits)
  require limits.size == trip.limits.size, is_open.size == was_open.size
  require every other, limit in limits {
    limit == trip.limits[other] or trip.has_way(other, limit + 1)
  }

  require every node, each in is_open {
    each == (was_open[node] and not covers(graph, trip.radius, trip.starts, node))
  }

  claim are_limits(trip.graph, trip.radius, is_open, limits)

  prove every node, each in is_open {
    if each { lets_through(trip.graph, trip.radius, limits, node) }
  } by {
    prove every start: Int {
      if is_within(distance(trip.graph, node, start), trip.radius) {
        is_clear(trip.graph, limits, node, start)
      }
    } by {
      stays_clear(graph, trip, limits, node, start)
    }
  }
}

pub proof fn slack_is_clear(
  graph: Graph,
  reversed: Graph,
  radius: Int,
  slack: [Int],
  node: Int,
  start: Int,
) {
  require graph.is_reversed_in(reversed), is_within(distance(reversed, node, start), radius)
  require every other, left in slack {
    if is_within(distance(graph, other, node), radius) {
      left >= radius - distance(graph, other, node)
    }
  }

  claim is_clear(reversed, slack, node, start)

  prove every other in 0..slack.size {
    distance(reversed, node, other) == distance(graph, other, node)
  } by {
    walks.reversed_distance(graph, reversed, other, node)
  }
}

proof fn slack_is_limits(
  graph: Graph,
  reversed: Graph,
  radius: Int,
  is_open: [Bool],
  slack: [Int],
) {
  require graph.is_reversed_in(reversed), slack.size == is_open.size
  require every node, each in is_open {
    if each {
      every other, left in slack {
        if is_within(distance(graph, other, node), radius) {
          left >= radius - distance(graph, other, node)
        }
      }
    }
  }

  claim are_limits(reversed, radius, is_open, slack)

  prove every node, each in is_open {
    if each { lets_through(reversed, radius, slack, node) }
  } by {
    prove every start: Int {
      if is_within(distance(reversed, node, start), radius) {
        is_clear(reversed, slack, node, start)
      }
    } by {
      slack_is_clear(graph, reversed, radius, slack, node, start)
    }
  }
}
