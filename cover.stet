// The nodes that are truly within a radius of a growing group, found by searching the graph.

import ./edges { Graph }
import ./frontier { Frontier, Visit }
import ./walks { no_path }

// Like every search here, it runs backward, and so covers the nodes that can reach a member. To
// cover those that a member can reach, give it the reversed graph.
pub type Cover {
  graph: read Graph,
  radius: Int,
  // Each node's distance to the nearest member, or `no_path` if that's beyond the radius.
  distances: List<Int>,
}

// A node that a search found a shorter way from, and the distance that it had before.
data Change { node: u32, before: Int }

internal fn Cover.new(graph: Graph, radius: Int) -> Cover {
  Cover { graph, radius, distances: List.filled(graph.node_count(), no_path) }
}

// Adds members, and returns the nodes that they cover and nothing did before.
internal fn Cover.add(edit self, members: [Int]) -> List<u32> {
  newly_covered(search(@graph, @radius, members, edit @distances))
}

// Returns what `add` would, and leaves the cover as it was.
internal fn Cover.try_out(edit self, members: [Int]) -> List<u32> {
  changes = search(@graph, @radius, members, edit @distances)
  for change in reverse changes { @distances[change.node] = change.before }

  newly_covered(changes)
}

fn newly_covered(changes: [Change]) -> List<u32> {
  changes.filter(change => change.before == no_path).map(change => change.node)
}

// Dijkstra's search from all the new members at once. It stops wherever an earlier member is as
// near, since all that lies beyond is covered already. So it gets cheaper as the cover grows.
fn search(graph: Graph, radius: Int, members: [Int], edit distances: [Int]) -> List<Change> {
  var changes = List<Change>(), waiting = Frontier.new()
  if radius < 0 { return changes }
  for member in members {
    arrive(u32(member), 0, edit distances, edit changes, edit waiting)
  }

  while waiting.pop() is some(visit) {
    left = radius - visit.distance

    // Most of the nodes are often at the rim, and their edges needn't be read.
    if left < graph.shortest_length() or visit.distance > distances[visit.cell] { continue }
    for at, from in graph.arrivals_at(visit.cell) {
      length = graph.length_of(visit.cell, at)
      if length <= left {
        arrive(from, visit.distance + length, edit distances, edit changes, edit waiting)
      }
    }
  }

  changes
}

inline fn arrive(
  node: u32,
  distance: Int,
  edit distances: [Int],
  edit changes: List<Change>,
  edit waiting: Frontier,
) {
  if distance >= distances[node] { return }
  changes.push(Change { node, before: distances[node] })
  distances[node] = distance
  waiting.push(Visit { distance, cell: node })
}
