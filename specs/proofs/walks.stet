part of walks

pub proof fn distance_is_shortest(graph: Graph, from: Int, to: Int) {
  spec shortest = distance(graph, from, to)

  claim is_at_least(graph, from, to, shortest)
  claim shortest == no_path or has_walk(graph, from, to, shortest)

  prove every walk: Walk {
    if leads(graph, walk.edges, from, to) { total_length(walk.edges) >= shortest }
  } by {
    walk_is_no_shorter(graph, walk, from, to)
  }
}

proof fn walk_is_no_shorter(graph: Graph, walk: Walk, from: Int, to: Int) {
  require leads(graph, walk.edges, from, to)

  claim has_walk(graph, from, to, total_length(walk.edges))
  claim distance(graph, from, to) <= total_length(walk.edges)
}

pub proof fn distance_to_itself(graph: Graph, node: Int) { claim distance(graph, node, node) == 0 }

pub proof fn edge_is_no_shortcut(graph: Graph, edge: Edge, to: Int) {
  require graph.has_link(edge)

  claim distance(graph, edge.from, to) <= edge.length + distance(graph, edge.to, to)

  prove every walk: Walk {
    if leads(graph, walk.edges, edge.to, to) {
      distance(graph, edge.from, to) <= edge.length + total_length(walk.edges)
    }
  } by {
    walk_is_no_shorter(graph, Walk { edges: [edge] + walk.edges }, edge.from, to)
  }
}

// Induction along shortest walks: what holds of a node, and passes back along every edge that's on
// the way to it, holds of all the nodes that can reach it.
pub proof fn holds_all_the_way(graph: Graph, from: Int, to: Int, holds: fn(Int) -> Bool) {
  require holds(to), distance(graph, from, to) < no_path
  require every edge: Edge {
    if is_on_the_way(graph, edge, to) and holds(edge.to) { holds(edge.from) }
  }

  claim holds(from)

  prove every walk: Walk {
    if leads(graph, walk.edges, from, to)
        and total_length(walk.edges) == distance(graph, from, to) {
      holds(from)
    }
  } by {
    holds_along(graph, walk.edges, from, to, holds)
  }
}

proof fn holds_along(graph: Graph, edges: [Edge], from: Int, to: Int, holds: fn(Int) -> Bool) {
  require holds(to),
    leads(graph, edges, from, to),
    total_length(edges) == distance(graph, from, to),
    distance(graph, from, to) < no_path
  require every edge: Edge {
    if is_on_the_way(graph, edge, to) and holds(edge.to) { holds(edge.from) }
  }

  claim holds(from)

  if edges.first() is some(first) {
    walk_is_no_shorter(graph, Walk { edges: edges[1..] }, first.to, to)
    if first.from != first.to { edge_is_no_shortcut(graph, first, to) }
    holds_along(graph, edges[1..], first.to, to, holds)
  }
}

pub proof fn detour_is_no_shortcut(graph: Graph, from: Int, via: Int, to: Int) {
  claim distance(graph, from, to) <= distance(graph, from, via) + distance(graph, via, to)

  if distance(graph, from, via) < no_path {
    distance_to_itself(graph, via)
    prove every edge: Edge {
      if graph.has_link(edge) {
        distance(graph, edge.from, to) <= edge.length + distance(graph, edge.to, to)
      }
    } by {
      edge_is_no_shortcut(graph, edge, to)
    }

    holds_all_the_way(
      graph,
      from,
      via,
      node => distance(graph, node, to) <= distance(graph, node, via) + distance(graph, via, to),
    )
  }
}

pub proof fn has_a_first_edge(graph: Graph, from: Int, to: Int) {
  require from != to, distance(graph, from, to) < no_path

  claim any edge: Edge { edge.from == from and is_on_the_way(graph, edge, to) }

  holds_all_the_way(graph, from, to, node => node == to or starts_a_way(graph, node, to))
}

spec fn starts_a_way(graph: Graph, from: Int, to: Int) -> Bool {
  any edge: Edge { edge.from == from and is_on_the_way(graph, edge, to) }
}

// How many of the first `count` nodes are nearer to `to` than `limit`.
spec fn count_nearer(graph: Graph, to: Int, limit: Int, count: Int) -> Int {
  claim 0 <= result <= max(count, 0)

  if count <= 0 { return 0 }
  count_nearer(graph, to, limit, count - 1) + Int(distance(graph, count - 1, to) < limit)
}

spec fn is_short(graph: Graph, node: Int, to: Int) -> Bool {
  distance(graph, node, to)
    <= graph.longest_length()
      * count_nearer(graph, to, distance(graph, node, to), graph.node_count())
}

proof fn stays_short(graph: Graph, edge: Edge, to: Int) {
  require is_on_the_way(graph, edge, to), is_short(graph, edge.to, to)

  claim is_short(graph, edge.from, to)
}

// Each edge on the way adds at most the longest length, and unless it adds nothing, it passes one
// more node.
pub proof fn distance_is_bounded(graph: Graph, from: Int, to: Int) {
  require 0 <= from < graph.node_count(), distance(graph, from, to) < no_path

  claim distance(graph, from, to) <= graph.longest_length() * (graph.node_count() - 1)

  distance_to_itself(graph, to)
  prove every edge: Edge {
    if is_on_the_way(graph, edge, to) and is_short(graph, edge.to, to) {
      is_short(graph, edge.from, to)
    }
  } by {
    stays_short(graph, edge, to)
  }

  holds_all_the_way(graph, from, to, node => is_short(graph, node, to))
}

// So no distance is too long for an Int.
pub proof fn one_edge_farther(graph: Graph, edge: Edge, to: Int) {
  require graph.has_link(edge)

  claim distance(graph, edge.from, to) <= edge.length + distance(graph, edge.to, to)
  claim if distance(graph, edge.to, to) < no_path { distance(graph, edge.from, to) < no_path }

  edge_is_no_shortcut(graph, edge, to)
  if distance(graph, edge.to, to) < no_path { distance_is_bounded(graph, edge.to, to) }
}

pub proof fn a_walk_has_a_distance(graph: Graph, way: [Edge], from: Int, to: Int) {
  require leads(graph, way, from, to)

  claim distance(graph, from, to) < no_path

  if way.first() is some(first) {
    a_walk_has_a_distance(graph, way[1..], first.to, to)
    if first.from != first.to { one_edge_farther(graph, first, to) }
  }
}

pub proof fn is_in_neighborhood(graph: Graph, owner: Int, node: Int, radius: Int) {
  spec shortest = distance(graph, owner, node)

  claim neighborhood(graph, owner, radius).has(node)
    == (0 <= node < graph.node_count()
      and node != owner
      and shortest <= radius
      and shortest < no_path)

  is_filtered_in(graph, owner, node, radius)
  distance_is_shortest(graph, owner, node)
  prove every walk: Walk {
    if leads(graph, walk.edges, owner, node) { shortest < no_path }
  } by {
    a_walk_has_a_distance(graph, walk.edges, owner, node)
  }
}

proof fn is_filtered_in(graph: Graph, owner: Int, node: Int, radius: Int) {
  claim neighborhood(graph, owner, radius).has(node)
    == (0 <= node < graph.node_count()
      and node != owner
      and not is_at_least(graph, owner, node, radius + 1))
}

pub proof fn neighbors_differ(graph: Graph, owner: Int, radius: Int) {
  claim neighborhood(graph, owner, radius).all_distinct(node => node)
  claim every node in neighborhood(graph, owner, radius) { 0 <= node < graph.node_count() }
}

pub proof fn has_its_distance(graph: Graph, from: Int, to: Int, length: Int) {
  require is_distance(graph, from, to, length)

  claim length == distance(graph, from, to) and length < no_path

  prove every walk: Walk {
    if leads(graph, walk.edges, from, to) { distance(graph, from, to) < no_path }
  } by {
    a_walk_has_a_distance(graph, walk.edges, from, to)
  }
}

pub proof fn reversed_distance(graph: Graph, reversed: Graph, from: Int, to: Int) {
  require graph.is_reversed_in(reversed)

  claim distance(reversed, to, from) == distance(graph, from, to)

  reversed_is_no_farther(graph, reversed, from, to)
  reversed_is_no_farther(reversed, graph, to, from)
}

proof fn reversed_is_no_farther(graph: Graph, reversed: Graph, from: Int, to: Int) {
  require every edge: Edge {
    if graph.has_link(edge) { reversed.has_link(edge.turned()) }
  }

  claim distance(reversed, to, from) <= distance(graph, from, to)

  if distance(graph, from, to) < no_path {
    prove every edge: Edge {
      if graph.has_link(edge) {
        distance(reversed, to, edge.from) <= distance(reversed, to, edge.to) + edge.length
      }
    } by {
      distance_to_itself(reversed, edge.from)
      edge_is_no_shortcut(reversed, edge.turned(), edge.from)
      detour_is_no_shortcut(reversed, to, edge.to, edge.from)
    }

    holds_all_the_way(
      graph,
      from,
      to,
      node => distance(reversed, to, node) <= distance(graph, node, to),
    )
  }
}
