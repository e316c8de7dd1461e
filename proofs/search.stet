// Why pruned searches still find true distances.
//
// A search leaves bounds that no edge can lower, so they're at most the true distances, and each
// one that it lowered is the length of a real walk. But that needs the bounds to start out so that
// no edge can lower them, or a search that was stopped on the short way could go round by a long
// one.
// They do: each node's nearest find obeys that rule, as does its second nearest, and so on up to
// its cutoff, and a new find only takes minimums and maximums of numbers that obey it.

part of search

spec fn is_waiting(frontier: Frontier, bounds: [Int], node: Int) -> Bool {
  u32.of(node) is some(id)
    and node < bounds.size
    and frontier.copies(Visit { distance: bounds[node], node: id }) > 0
}

// What holds throughout a search. `floor` is the distance of the node that it entered last.
spec fn is_under_way(
  graph: Graph,
  source: u32,
  before: [Int],
  bounds: [Int],
  frontier: Frontier,
  reached: [u32],
  floor: Int,
) -> Bool {
  bounds.size == graph.node_count()
    and before.size == bounds.size
    and source < bounds.size
    and bounds[source] <= 0
    and floor >= 0
    and reached.all_distinct(node => node)
    and (every node in reached {
      node < bounds.size
        and 0 <= bounds[node] <= floor
        and bounds[node] < before[node]
        and has_walk(graph, node, source, bounds[node])
        and not is_waiting(frontier, bounds, node)
    })
    and (every visit: Visit {
      if frontier.copies(visit) > 0 {
        frontier.copies(visit) == 1
          and visit.node < bounds.size
          and visit.distance >= floor
          and bounds[visit.node] <= visit.distance < before[visit.node]
          and has_walk(graph, visit.node, source, visit.distance)
      }
    })
    and every node: u32 {
      if node < bounds.size {
        bounds[node] == before[node] or reached.has(node) or is_waiting(frontier, bounds, node)
      }
    }
}

spec fn cutoffs(finds: [List<Found>], count: Int) -> List<Int> {
  finds.map(list => cutoff_of(list, count))
}

spec fn place_for(finds: [Found], distance: Int) -> Int {
  claim 0 <= result <= finds.size
  claim result == 0 or finds[result - 1].distance > distance
  claim every at in result..finds.size { finds[at].distance <= distance }

  last = finds.last() else return 0
  if last.distance > distance { finds.size } else { place_for(finds[..finds.size - 1], distance) }
}

spec fn with_find(finds: [Found], found: Found) -> List<Found> {
  at = place_for(finds, found.distance)
  finds[..at] + [found] + finds[at..]
}

// A node's finds after a search that left its bound at `found.distance`.
spec fn after_search(finds: [Found], found: Found, keep: Int) -> List<Found> {
  if found.distance < cutoff_of(finds, keep) { with_find(finds, found) } else { finds }
}

spec fn is_in_order(finds: [Found]) -> Bool {
  finds.sorted((a, b) => a.distance > b.distance) and every found in finds { 0 <= found.distance }
}

proof fn cutoff_after_search(finds: [Found], found: Found, keep: Int, count: Int) {
  require is_in_order(finds), 1 <= count <= keep, 0 <= found.distance <= cutoff_of(finds, keep)

  claim cutoff_of(after_search(finds, found, keep), count)
    == min(cutoff_of(finds, count), max(cutoff_of(finds, count - 1), found.distance))
}

proof fn stays_relaxed(
  graph: Graph,
  before: [List<Found>],
  after: [List<Found>],
  distances: [Int],
  source: u32,
  turn: u32,
  keep: Int,
  count: Int,
) {
  require 1 <= count <= keep, is_relaxed(graph, distances)
  require before.size == distances.size, after.size == distances.size
  require is_relaxed(graph, cutoffs(before, count))
  require count == 1 or is_relaxed(graph, cutoffs(before, count - 1))
  require every node, finds in before {
    is_in_order(finds)
      and 0 <= distances[node] <= cutoff_of(finds, keep)
      and after[node]
        == after_search(finds, Found { distance: distances[node], node: source, turn }, keep)
  }

  claim is_relaxed(graph, cutoffs(after, count))

  // Each new cutoff is a minimum and a maximum of labels that no edge can lower.
  prove every node, finds in before {
    cutoff_of(after[node], count)
      == min(cutoff_of(finds, count), max(cutoff_of(finds, count - 1), distances[node]))
  } by {
    cutoff_after_search(finds, Found { distance: distances[node], node: source, turn }, keep, count)
  }
}

proof fn stays_right(
  graph: Graph,
  owner: Int,
  before: [Found],
  after: [Found],
  sources: [u32],
  found: Found,
  keep: Int,
) {
  require keep >= 1, sources.last() == found.node, sources.all_distinct(node => node)
  require are_true(graph, owner, before, sources[..sources.size - 1])
  require are_complete(graph, owner, before, sources[..sources.size - 1], keep)
  require 0 <= found.distance <= cutoff_of(before, keep), after == after_search(before, found, keep)
  require is_at_least(graph, owner, found.node, found.distance)
  require found.distance == cutoff_of(before, keep)
    or has_walk(graph, owner, found.node, found.distance)

  claim are_true(graph, owner, after, sources) and are_complete(graph, owner, after, sources, keep)

  cutoff_after_search(before, found, keep, keep)
}
