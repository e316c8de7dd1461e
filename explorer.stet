// Searches the graph for what's truly within a radius, in time that depends only on what it finds.

import ./edges { Graph }
import ./frontier { Frontier, Visit }
import ./walks { no_path }

pub data Found { node: u32, distance: Int }

pub type Explorer {
  // The shortest way so far from each node. They're all `no_path` between searches.
  distances: List<Int>,
  // How many nodes all its searches have found.
  pub readonly work: Int = 0,
}

internal fn Explorer.new(node_count: Size) -> Explorer {
  Explorer { distances: List.filled(node_count, no_path) }
}

// Dijkstra's search, from all of `starts` at once. Like every search here, it runs backward, and so
// finds the nodes that can reach a start. For those that a start can reach, reverse the graph.
//
// It only enters a node at that node's limit or nearer, and no limit may be over the radius.
internal fn Explorer.search(
  edit self,
  graph: Graph,
  starts: [Int],
  radius: Int,
  limits: [Int],
) -> List<Found> {
  var entered = List<u32>(), waiting = Frontier.new()
  for start in starts {
    arrive(u32(start), 0, limits, edit @distances, edit entered, edit waiting)
  }

  while waiting.pop() is some(visit) {
    left = radius - visit.distance

    // Most of the nodes are often at the rim, and their edges needn't be read.
    if left < graph.shortest_length() or visit.distance > @distances[visit.cell] { continue }
    for at, from in graph.arrivals_at(visit.cell) {
      length = graph.length_of(visit.cell, at)
      if length <= left {
        arrive(from, visit.distance + length, limits, edit @distances, edit entered, edit waiting)
      }
    }
  }

  found = entered.map(node => Found { node, distance: @distances[node] })
  for node in entered { @distances[node] = no_path }

  @work += found.size
  found
}

inline fn arrive(
  node: u32,
  distance: Int,
  limits: [Int],
  edit distances: [Int],
  edit entered: List<u32>,
  edit waiting: Frontier,
) {
  if distance > limits[node] or distance >= distances[node] { return }
  if distances[node] == no_path { entered.push(node) }
  distances[node] = distance
  waiting.push(Visit { distance, cell: node })
}

// For each node, the most that may come before its way to the nearest start, if the whole is to be
// within the radius. So as limits, they keep a search the other way to the paths that matter.
internal fn Explorer.slack(edit self, graph: Graph, starts: [Int], radius: Int) -> List<Int> {
  var slack = List.filled(graph.node_count(), -1)
  for found in @search(graph, starts, radius, List.filled(graph.node_count(), radius)) {
    slack[found.node] = radius - found.distance
  }

  slack
}
