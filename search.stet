// The pruned searches. Each node is searched from once, lowest rank first, and a search stops at
// any node that already has enough nodes of lower rank at that distance or nearer. Whatever lies
// behind that node has those same nodes just as near, so nothing is lost by stopping.

part proofs/search

import ./edges { Edge, Graph }
import ./frontier { Frontier, Visit }
import ./walks { has_walk, is_at_least, is_distance, is_relaxed, is_relaxed_at }

// A node that some other node can reach. `turn` is its position in the order of the searches, so it
// compares as the node's rank does, and never ties.
pub data Found { distance: Int, node: u32, turn: u32 }

// The cutoff of a node that still has room for a find at any distance.
const no_cutoff = Int.max_value()

// Returns a list for each node. It has each node that this one can reach, itself included, unless
// `keep` nodes that come earlier in `order` are at least as near. The farthest come first, and of
// those that are equally far, the latest.
pub fn find_all(graph: Graph, order: [u32], keep: Int) -> List<List<Found>> {
  require keep >= 1
  proved require order.all_distinct(node => node) and order.all(node => node < graph.node_count())

  claim result.size == graph.node_count()
  claim every owner, finds in result { are_true(graph, owner, finds, order) }
  claim every owner, finds in result { are_complete(graph, owner, finds, order, keep) }

  var finds = List.filled(graph.node_count(), List<Found>())

  // A search only enters a node at less than its bound. Between searches, that's the node's cutoff.
  // During one it's also the best distance so far, so following an edge reads just one number.
  var bounds = List.filled(graph.node_count(), no_cutoff)
  var frontier = Frontier(), reached = List<u32>()
  for turn, source in order {
    invariant finds.size == graph.node_count() and frontier.is_empty()
    invariant bounds == cutoffs(finds, keep)
    invariant every count in 1..=keep { is_relaxed(graph, cutoffs(finds, count)) }
    invariant every owner, list in finds { are_true(graph, owner, list, order[..turn]) }
    invariant every owner, list in finds { are_complete(graph, owner, list, order[..turn], keep) }

    reached.clear()
    search(graph, source, edit bounds, edit frontier, edit reached)
    spec before = finds
    spec distances = bounds
    record(source, u32(turn), reached, keep, edit finds, edit bounds)
    prove every count in 1..=keep { is_relaxed(graph, cutoffs(finds, count)) } by {
      stays_relaxed(graph, before, finds, distances, source, u32(turn), keep, count)
    }

    prove every owner, list in finds {
      are_true(graph, owner, list, order[..turn + 1])
        and are_complete(graph, owner, list, order[..turn + 1], keep)
    } by {
      walks.labels_are_lower_bounds(graph, distances, owner, source)
      stays_right(
        graph,
        owner,
        before[owner],
        list,
        order[..turn + 1],
        Found { distance: distances[owner], node: source, turn: u32(turn) },
        keep,
      )
    }
  }

  finds
}

// Gives the source of a search to each node that it reached, and puts the bounds back to cutoffs.
fn record(
  source: u32,
  turn: u32,
  reached: [u32],
  keep: Int,
  edit finds: [List<Found>],
  edit bounds: [Int],
) {
  proved require keep >= 1 and bounds.size == finds.size
  proved require reached.all_distinct(node => node) and reached.all(node => node < finds.size)

  claim every node: u32 {
    if node < finds.size {
      if reached.has(node) {
        finds[node] == with_find((old finds)[node], Found {
          distance: (old bounds)[node],
          node: source,
          turn,
        }) and bounds[node] == cutoff_of(finds[node], keep)
      } else {
        finds[node] == (old finds)[node] and bounds[node] == (old bounds)[node]
      }
    }
  }

  for at, node in reached {
    prefetch_finds(finds, reached[at..], keep)
    insert(edit finds[node], Found { distance: bounds[node], node: source, turn })
    bounds[node] = cutoff(finds[node], keep)
  }
}

// Dijkstra's search, backward from `source`. It lists the nodes that it enters, and lowers the
// bound of each to its distance.
fn search(
  graph: Graph,
  source: u32,
  edit bounds: [Int],
  edit frontier: Frontier,
  edit reached: List<u32>,
) {
  proved require source < graph.node_count() and is_relaxed(graph, bounds)
  proved require frontier.is_empty() and reached.is_empty()

  claim is_relaxed(graph, bounds) and bounds[source] <= 0 and frontier.is_empty()
  claim reached.all_distinct(node => node)
  claim every node in reached {
    node < bounds.size
      and 0 <= bounds[node] < (old bounds)[node]
      and has_walk(graph, node, source, bounds[node])
  }

  claim every node: u32 {
    if node < bounds.size and not reached.has(node) { bounds[node] == (old bounds)[node] }
  }

  if bounds[source] <= 0 { return }
  spec before = bounds
  spec var floor = 0
  proof walks.empty_walk(graph, source)
  bounds[source] = 0
  frontier.push(Visit { distance: 0, node: source })
  while frontier.pop() is some(visit) {
    invariant is_under_way(graph, source, before, bounds, frontier, reached, floor)
    invariant every node in 0..bounds.size {
      is_relaxed_at(graph, bounds, node) or is_waiting(frontier, bounds, node)
    }

    if visit.distance > bounds[visit.node] { continue }  // A shorter way has been found since.
    if frontier.upcoming_node() is some(node) { graph.prefetch_arrivals(node) }
    reached.push(visit.node)
    spec floor = visit.distance
    for at, arrival in graph.arrivals_at(visit.node) {
      invariant is_under_way(graph, source, before, bounds, frontier, reached, floor)
      invariant bounds[visit.node] == visit.distance
      invariant every done in graph.arrivals_at(visit.node)[..at] {
        bounds[done.from] <= visit.distance + done.length
      }

      invariant every node in 0..bounds.size {
        node == visit.node
          or is_relaxed_at(graph, bounds, node)
          or is_waiting(frontier, bounds, node)
      }

      distance = visit.distance + arrival.length
      if distance < bounds[arrival.from] {
        proof walks.longer_walk(
          graph,
          Edge { from: arrival.from, to: visit.node, length: arrival.length },
          source,
          visit.distance,
        )
        bounds[arrival.from] = distance
        graph.prefetch_node(arrival.from)
        frontier.push(Visit { distance, node: arrival.from })
      }
    }
  }
}

// A new find is always among the nearest `keep`, so with the farthest first, few others move.
fn insert(edit finds: List<Found>, found: Found) {
  claim finds == with_find(old finds, found)

  var at = finds.size
  while at > 0 and finds[at - 1].distance <= found.distance { at -= 1 }

  finds.insert(at, found)
}

// The distance within which a node has `keep` finds, and so has no use for a later one.
fn cutoff(finds: [Found], keep: Int) -> Int {
  claim if keep >= 1 { result == cutoff_of(finds, keep) }

  if finds.size < keep { no_cutoff } else { finds[finds.size - keep].distance }
}

// On a large graph most of the time goes on waiting for memory. So this asks for the lists of nodes
// that are still some way down `coming`, and then for the part of each that `insert` will read.
fn prefetch_finds(finds: [List<Found>], coming: [u32], keep: Int) {
  if coming.get(8) is some(node) { finds.prefetch(node) }
  if coming.get(4) is some(node) and finds.get(node) is some(list) {
    for back in 0..=min(keep, 32) by 4 { list.prefetch(list.size - back) }
  }
}

// The claims of `find_all` are written in terms of these definitions.

// The distance of the `count`th nearest find.
pub spec fn cutoff_of(finds: [Found], count: Int) -> Int {
  if count < 1 {
    0
  } else if finds.size < count {
    no_cutoff
  } else {
    finds[finds.size - count].distance
  }
}

// The finds are different sources, in order, each at its true distance.
pub spec fn are_true(graph: Graph, owner: Int, finds: [Found], sources: [u32]) -> Bool {
  finds.sorted((a, b) => a.distance > b.distance)
    and finds.all_distinct(found => found.node)
    and every found in finds {
      sources.has(found.node)
        and 0 <= found.distance < no_cutoff
        and is_distance(graph, owner, found.node, found.distance)
    }
}

// No source that's missing is nearer than the cutoff.
pub spec fn are_complete(
  graph: Graph,
  owner: Int,
  finds: [Found],
  sources: [u32],
  keep: Int,
) -> Bool {
  every source in sources {
    finds.any(found => found.node == source)
      or is_at_least(graph, owner, source, cutoff_of(finds, keep))
  }
}
