// Times sketching on graphs that differ a little from one that's quick.
import random
import reach { Edge, Graph, Sketch }

fn sketches_of(graph: Graph, k: Int) -> List<Sketch> {
  reach.sketch_all(graph, reach.random_ranks(graph.node_count(), seed: 1), k)
}

fn time_of(graph: Graph, k: Int) -> Duration {
  start = Clock.monotonic()
  _ = sketches_of(graph, k)
  Clock.monotonic() - start
}

// Other scripts run beside this one, so it takes the best of a few tries.
const tries = 5

fn check_ratio(name: Str, graph: Graph, usual: Graph, k: Int, most: Int) {
  for _ in 0..tries {
    (taken, usual_time) = (time_of(graph, k), time_of(usual, k))
    Console.print("{name}: {taken}, against {usual_time}")
    if taken <= usual_time * most { return }
  }

  panic("sketching took too many times as long")
}

// The benchmark's social network: each newcomer links to earlier nodes in proportion to their
// links.
fn social_edges(node_count: Size, edge_count: Size) -> List<Edge> {
  var rng = random.new(1), edges = List<Edge>()
  for at in 0..edge_count {
    link = rng.choice(edges) else Edge { from: 0, to: 0 }
    known = if rng.chance(0.5) { link.from } else { link.to }
    edges.push(Edge { from: 1 + at * (node_count - 1) / edge_count, to: known })
  }

  edges
}

fn network_with_loops() {
  size = 1_000_000
  edges = social_edges(size, 5 * size)
  loops = [Edge { from: 0, to: 0, length: 0 }, Edge { from: 1, to: 1, length: 2 }]
  (plain, looped) = (Graph.undirected(size, edges), Graph.undirected(size, edges + loops))
  check_ratio("a network with loops", looped, plain, 16, 2)

  expected = sketches_of(plain, 16)
  for node, own in sketches_of(looped, 16) {
    if own.entries != expected[node].entries { panic("a loop changed a sketch") }
  }
}

fn main() { network_with_loops() }
