part of explorer

// Each node that's been entered is listed once, and has a real way that's within the radius. So
// does each visit that's waiting.
spec fn Trip.is_sound(self, distances: [Int], entered: [u32], waiting: Frontier) -> Bool {
  opaque

  claim if result {
    distances.size == @graph.node_count() and @limits.size == distances.size
  }

  distances.size == @graph.node_count()
    and @limits.size == distances.size
    and entered.all_distinct(node => node)
    and (every node in entered { node < distances.size and distances[node] < no_path })
    and (every node, length in distances {
      length == no_path
        or (0 <= length <= @radius
          and @has_way(node, length)
          and any one in entered { one == node })
    })
    and every visit: Visit {
      if waiting.copies(visit) > 0 {
        visit.target < distances.size and distances[visit.target] <= visit.distance < no_path
      }
    }
}

spec fn Trip.has_started(self, distances: [Int], starts: [Int]) -> Bool {
  distances.size == @limits.size and every start in starts {
    0 <= start < distances.size and (@limits[start] < 0 or distances[start] <= 0)
  }
}

spec fn Trip.has_followed(self, distances: [Int], edge: Edge) -> Bool {
  if not (0 <= edge.from < distances.size
      and 0 <= edge.to < distances.size
      and distances.size == @limits.size) {
    return true
  }

  length = distances[edge.to] + edge.length
  length >= no_path
    or length > @radius
    or length > @limits[edge.from]
    or distances[edge.from] <= length
}

spec fn is_due(distances: [Int], waiting: Frontier, node: Int) -> Bool {
  0 <= node < min(distances.size, 1 << 32)
    and waiting.copies(Visit { distance: distances[node], target: u32(node) }) > 0
}

// Each edge has been followed, unless it leads to a node that's waiting or being visited.
spec fn Trip.is_closed(self, distances: [Int], waiting: Frontier, visiting: Int) -> Bool {
  opaque
  every edge: Edge {
    if @graph.has_link(edge) {
      edge.to == visiting or @has_followed(distances, edge) or is_due(distances, waiting, edge.to)
    }
  }
}

proof fn takes_visit(
  trip: Trip,
  distances: [Int],
  entered: [u32],
  before: Frontier,
  waiting: Frontier,
  next: Visit?,
) {
  require trip.is_sound(distances, entered, before), trip.is_closed(distances, before, -1)
  require every other: Visit {
    waiting.copies(other) == before.copies(other) - Int(next == other)
  }

  claim trip.is_sound(distances, entered, waiting)
  claim if next is some(visit) {
    visit.target < distances.size
      and 0 <= distances[visit.target] <= visit.distance
      and if trip.radius - visit.distance < trip.graph.shortest_length()
          or visit.distance > distances[visit.target] {
            trip.is_closed(distances, waiting, -1)
          } else {
            trip.is_closed(distances, waiting, visit.target)
          }
  } else {
    trip.is_closed(distances, waiting, -1)
  }
}

proof fn follows_edge(
  trip: Trip,
  distances: [Int],
  entered: [u32],
  waiting: Frontier,
  node: Int,
  at: Int,
) {
  require trip.is_sound(distances, entered, waiting),
    0 <= node < distances.size,
    distances[node] < no_path
  require 0 <= at < trip.graph.edges_into(node).size

  spec edge = trip.graph.edges_into(node)[at]

  claim edge.to == node and trip.has_way(edge.from, distances[node] + edge.length)

  if trip.starts.first_where(start => distance(trip.graph, node, start) <= distances[node])
      is some(start) {
    walks.edge_is_no_shortcut(trip.graph, edge, start)
  }
}

proof fn ends_visit(trip: Trip, distances: [Int], waiting: Frontier, node: Int) {
  require trip.is_closed(distances, waiting, node)
  require every edge in trip.graph.edges_into(node) { trip.has_followed(distances, edge) }

  claim trip.is_closed(distances, waiting, -1)

  edges.arrives_at_its_end(trip.graph, node)
}

// Whether a node has its true distance or less, if it's on a shortest way from `from` to `start`.
spec fn is_reached(graph: Graph, distances: [Int], from: Int, start: Int, node: Int) -> Bool {
  distance(graph, from, node) + distance(graph, node, start) > distance(graph, from, start)
    or (0 <= node < distances.size and distances[node] <= distance(graph, node, start))
}

proof fn reaches_along(trip: Trip, distances: [Int], from: Int, start: Int) {
  require distances.size == trip.graph.node_count(),
    trip.has_started(distances, trip.starts),
    trip.starts.has(start)
  require every edge: Edge {
    if trip.graph.has_link(edge) { trip.has_followed(distances, edge) }
  }

  require is_within(distance(trip.graph, from, start), trip.radius),
    is_clear(trip.graph, trip.limits, from, start)

  claim 0 <= from < distances.size and distances[from] <= distance(trip.graph, from, start)

  graph = trip.graph
  walks.distance_to_itself(graph, from)
  prove every edge: Edge {
    if walks.is_on_the_way(graph, edge, start)
        and is_reached(graph, distances, from, start, edge.to) {
      is_reached(graph, distances, from, start, edge.from)
    }
  } by {
    walks.edge_is_no_shortcut(graph, edge, edge.to)
    walks.detour_is_no_shortcut(graph, from, edge.from, edge.to)
  }

  walks.holds_all_the_way(
    graph,
    from,
    start,
    node => is_reached(graph, distances, from, start, node),
  )
}

proof fn finds_all(trip: Trip, distances: [Int], entered: [u32], waiting: Frontier, all: [Found]) {
  require trip.is_sound(distances, entered, waiting),
    trip.is_closed(distances, waiting, -1),
    waiting.is_empty()
  require trip.has_started(distances, trip.starts), all.size == entered.size
  require every at, found in all {
    found.node == entered[at] and distances.get(found.node) == found.distance
  }

  claim trip.finds(all)
  claim every node, length in distances {
    length == no_path or any i in 0..entered.size { entered[i] == node }
  }

  prove every start in trip.starts {
    every node in 0..trip.graph.node_count() {
      if is_within(distance(trip.graph, node, start), trip.radius)
          and is_clear(trip.graph, trip.limits, node, start) {
        any found in all {
          found.node == node and found.distance <= distance(trip.graph, node, start)
        }
      }
    }
  } by {
    reaches_along(trip, distances, node, start)
  }
}

proof fn finds_all_within(trip: Trip, all: [Found]) {
  require trip.finds(all), every limit in trip.limits { limit == trip.radius }

  claim every start in trip.starts {
    every node in 0..trip.graph.node_count() {
      if is_within(distance(trip.graph, node, start), trip.radius) {
        any found in all {
          found.node == node and found.distance <= distance(trip.graph, node, start)
        }
      }
    }
  }
}
