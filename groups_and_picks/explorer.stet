// Searches the graph for what's truly within a radius. A small search is quick in a large graph.

part proofs/explorer

import ../edges { Edge, Graph }
import ../frontier { Frontier, Visit }
import ../specs/truth { is_within }
import ../specs/walks { distance, no_path }

pub data Found { node: u32, distance: Int }

pub type Explorer {
  // The shortest way so far from each node. They're all `no_path` between searches.
  distances: List<Int>,
  // How many nodes all its searches have found.
  pub readonly work: Int = 0,
}
  claim every length in @distances { length == no_path }

internal fn Explorer.new(node_count: Size) -> Explorer {
  Explorer { distances: List.filled(node_count, no_path) }
}

// Dijkstra's search, from all of `starts` at once. Like every search here, it runs backward, and so
// finds the nodes that can reach a start. For those that a start can reach, reverse the graph.
//
// It only enters a node at that node's limit or nearer.
internal fn Explorer.search(
  edit self,
  graph: Graph,
  starts: [Int],
  radius: Int,
  limits: [Int],
) -> List<Found> {
  spec trip = Trip { graph, starts, radius, limits }

  require @distances.size == graph.node_count() and limits.size == graph.node_count()

  claim trip.finds(result)

  if radius < 0 { return [] }
  var entered = List<u32>(), waiting = Frontier.new()
  for at, start in starts {
    invariant trip.is_sound(@distances, entered, waiting)
      and trip.is_closed(@distances, waiting, -1)
    invariant trip.has_started(@distances, starts[..at])

    proof walks.distance_to_itself(graph, start)
    arrive(
      u32(start),
      0,
      limits,
      edit @distances,
      edit entered,
      edit waiting,
      proof_only(trip),
      proof_only(-1),
    )
  }

  loop {
    invariant trip.is_sound(@distances, entered, waiting)
      and trip.is_closed(@distances, waiting, -1)
    invariant trip.has_started(@distances, starts)

    spec before = waiting
    next = waiting.pop()
    proof takes_visit(trip, @distances, entered, before, waiting, next)
    visit = next else break
    left = radius - visit.distance

    // Most of the nodes are often at the rim, and their edges needn't be read.
    if left < graph.shortest_length() or visit.distance > @distances[visit.target] { continue }
    spec edges_in = graph.edges_into(visit.target)
    for at, from in graph.arrivals_at(visit.target) {
      invariant trip.is_sound(@distances, entered, waiting)
        and trip.is_closed(@distances, waiting, visit.target)
      invariant trip.has_started(@distances, starts) and @distances[visit.target] == visit.distance
      invariant every i in 0..at { trip.has_followed(@distances, edges_in[i]) }

      proof follows_edge(trip, @distances, entered, waiting, visit.target, at)
      length = graph.length_of(visit.target, at)
      if length <= left {
        arrive(
          from,
          visit.distance + length,
          limits,
          edit @distances,
          edit entered,
          edit waiting,
          proof_only(trip),
          proof_only(visit.target),
        )
      }
    }

    proof ends_visit(trip, @distances, waiting, visit.target)
  }

  found = entered.map(node => Found { node, distance: @distances[node] })
  proof finds_all(trip, @distances, entered, waiting, found)
  for at, node in entered {
    invariant every other, length in @distances {
      length == no_path or any i in at..entered.size { entered[i] == other }
    }

    @distances[node] = no_path
  }

  @work += found.size
  found
}

inline fn arrive(
  node: u32,
  length: Int,
  limits: [Int],
  edit distances: [Int],
  edit entered: List<u32>,
  edit waiting: Frontier,
  trip: ProofOnly<Trip>,
  visiting: ProofOnly<Int>,
) {
  proved require limits == trip.limits and 0 <= length <= trip.radius and trip.has_way(node, length)
  proved require trip.is_sound(distances, entered, waiting)
    and trip.is_closed(distances, waiting, visiting)

  claim trip.is_sound(distances, entered, waiting) and trip.is_closed(distances, waiting, visiting)
  claim node < limits.size and distances.size == limits.size
  claim every other, now in distances {
    now
      == if other == node and length <= limits[node] {
        min(length, (old distances)[other])
      } else {
        (old distances)[other]
      }
  }

  if length > limits[node] or length >= distances[node] { return }
  if distances[node] == no_path { entered.push(node) }
  distances[node] = length
  waiting.push(Visit { distance: length, target: node })
}

// For each node, the most that may come before its way to the nearest start, if the whole is to be
// within the radius. So as limits, they keep a search the other way to the paths that matter.
internal fn Explorer.slack(edit self, graph: Graph, starts: [Int], radius: Int) -> List<Int> {
  claim result.size == graph.node_count()
  claim every start in starts {
    every node, left in result {
      if is_within(distance(graph, node, start), radius) {
        left >= radius - distance(graph, node, start)
      }
    }
  }

  var slack = List.filled(graph.node_count(), -1)
  limits = List.filled(graph.node_count(), radius)
  all = @search(graph, starts, radius, limits)
  proof finds_all_within(Trip { graph, starts, radius, limits }, all)
  for at, found in all {
    invariant every done in all[..at] { slack[done.node] == radius - done.distance }

    slack[found.node] = radius - found.distance
  }

  slack
}

// The claims above are written in terms of these definitions.

// What a search is given.
pub spec data Trip { graph: Graph, starts: List<Int>, radius: Int, limits: List<Int> }

// Whether a node can reach a start in this length or less.
pub spec fn Trip.has_way(self, node: Int, length: Int) -> Bool {
  any start in @starts { distance(@graph, node, start) <= length }
}

// Whether no node on a shortest way to a start is beyond its limit.
pub spec fn is_clear(graph: Graph, limits: [Int], from: Int, start: Int) -> Bool {
  opaque
  every node, limit in limits {
    if distance(graph, from, node) + distance(graph, node, start) <= distance(graph, from, start) {
      distance(graph, node, start) <= limit
    }
  }
}

// No node is found twice or too near, and one is only missed if it's too far or a limit is in its
// way.
pub spec fn Trip.finds(self, all: [Found]) -> Bool {
  all.all_distinct(found => found.node)
    and (every found in all {
      found.node < @graph.node_count()
        and 0 <= found.distance
        and is_within(found.distance, @radius)
        and @has_way(found.node, found.distance)
    })
    and every start in @starts {
      every node in 0..@graph.node_count() {
        if is_within(distance(@graph, node, start), @radius)
            and is_clear(@graph, @limits, node, start) {
          any found in all {
            found.node == node and found.distance <= distance(@graph, node, start)
          }
        }
      }
    }
}
