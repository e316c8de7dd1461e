// The pruned searches. Each node is searched from once, lowest rank first, and a search stops at
// any node that already has enough nodes of lower rank at that distance or nearer. Whatever lies
// behind that node has those same nodes just as near, so nothing is lost by stopping.

import ./edges { Graph }
import ./frontier { Frontier, Visit }

// A node that some other node can reach. `turn` is its position in the order of the searches, so it
// compares as the node's rank does, and never ties.
pub data Found { distance: Int, node: u32, turn: u32 }

// The cutoff of a node that still has room for a find at any distance.
const no_cutoff = Int.max_value()

// Returns a list for each node. It has each node that this one can reach, itself included, unless
// `keep` nodes that come earlier in `order` are at least as near. The farthest come first, and of
// those that are equally far, the latest.
pub fn find_all(graph: Graph, order: [u32], keep: Int) -> List<List<Found>> {
  require keep >= 1

  var finds = List.filled(graph.node_count(), List<Found>())

  // A search only enters a node at less than its bound. Between searches, that's the node's cutoff.
  // During one it's also the best distance so far, so following an edge reads just one number.
  var bounds = List.filled(graph.node_count(), no_cutoff)
  var frontier = Frontier(), reached = List<u32>()
  for turn, source in order {
    reached.clear()
    search(graph, source, edit bounds, edit frontier, edit reached)
    for at, node in reached {
      prefetch_finds(finds, reached[at..], keep)
      insert(edit finds[node], Found { distance: bounds[node], node: source, turn: u32(turn) })
      bounds[node] = cutoff(finds[node], keep)
    }
  }

  finds
}

// Dijkstra's search, backward from `source`. It lists the nodes that it enters, and lowers the
// bound of each to its distance.
fn search(
  graph: Graph,
  source: u32,
  edit bounds: [Int],
  edit frontier: Frontier,
  edit reached: List<u32>,
) {
  if bounds[source] <= 0 { return }
  bounds[source] = 0
  frontier.push(Visit { distance: 0, node: source })
  while frontier.pop() is some(visit) {
    if visit.distance > bounds[visit.node] { continue }  // A shorter way has been found since.
    if frontier.upcoming_node() is some(node) { graph.prefetch_arrivals(node) }
    reached.push(visit.node)
    for arrival in graph.arrivals_at(visit.node) {
      distance = visit.distance + arrival.length
      if distance < bounds[arrival.from] {
        bounds[arrival.from] = distance
        graph.prefetch_node(arrival.from)
        frontier.push(Visit { distance, node: arrival.from })
      }
    }
  }
}

// A new find is always among the nearest `keep`, so with the farthest first, few others move.
fn insert(edit finds: List<Found>, found: Found) {
  var at = finds.size
  while at > 0 and finds[at - 1].distance <= found.distance { at -= 1 }
  finds.insert(at, found)
}

// The distance within which a node has `keep` finds, and so has no use for a later one.
fn cutoff(finds: [Found], keep: Int) -> Int {
  if finds.size < keep { no_cutoff } else { finds[finds.size - keep].distance }
}

// On a large graph most of the time goes on waiting for memory. So this asks for the lists of nodes
// that are still some way down `coming`, and then for the part of each that `insert` will read.
fn prefetch_finds(finds: [List<Found>], coming: [u32], keep: Int) {
  if coming.get(8) is some(node) { finds.prefetch(node) }
  if coming.get(4) is some(node) and finds.get(node) is some(list) {
    for back in 0..=min(keep, 32) by 4 { list.prefetch(list.size - back) }
  }
}
