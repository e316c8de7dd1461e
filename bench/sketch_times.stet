// Times sketching on graphs that differ a little from one that's quick. The limits are for an
// optimized build, which test/sketch_times.sh makes and runs.
import random
import reach { Edge, Graph, Sketch }
import ../test/graphs { social_edges }

fn sketches_of(graph: Graph, k: Int) -> List<Sketch> {
  reach.sketch_all(graph, reach.random_ranks(graph.node_count(), seed: 1), k)
}

fn time_of(graph: Graph, k: Int) -> Duration {
  start = Clock.monotonic()
  _ = sketches_of(graph, k)
  Clock.monotonic() - start
}

// Other scripts run beside this one and slow it down, so it tries again until they should be done.
fn check_time<E>(name: Str, graph: Graph, k: Int, limit_now: fn() -> Duration fails E) {
  start = Clock.monotonic()
  while Clock.monotonic() - start < 45s {
    (taken, limit) = (time_of(graph, k), limit_now())
    Console.print("{name}: {taken}, with a limit of {limit}")
    if taken < limit { return }
  }

  panic("sketching took too long")
}

fn check_count(graph: Graph, k: Int, node: Int) {
  if sketches_of(graph, k)[node].count_within(k) != :exact(F64(k)) { panic("a count is wrong") }
}

// Each of 100,000 nodes has ten edges, and 5,000 more form a chain, with an edge to the one before.
fn edges_and_chain(to_of: fn(Int) -> Int) -> List<Edge> {
  List.filled_by(1_000_000, at => Edge { from: at / 10, to: to_of(at / 10) })
    + List.filled_by(4999, at => Edge { from: 100_001 + at, to: 100_000 + at })
}

fn communities_with_chain() {
  var rng = random.new(1)
  edges = edges_and_chain(from => from / 2000 * 2000 + rng.below(2000))
  apart = Graph.undirected(105_000, edges)
  check_time("communities and a chain", apart, 64, () => 5s)
  check_count(apart, 64, 100_000)

  attached = Graph.undirected(105_000, edges + [Edge { from: 99_999, to: 100_000 }])
  check_time("communities with a chain attached", attached, 64, () => 5s)
}

fn followers_with_chain() {
  var rng = random.new(1)
  graph = Graph.directed(105_000, edges_and_chain(_ => rng.below(2000)))
  check_time("followers and a chain", graph, 32, () => 2s)
  check_count(graph, 32, 104_999)
}

fn network_with_loops() {
  size = 1_000_000
  edges = social_edges(size, 5 * size)
  loops = [Edge { from: 0, to: 0, length: 0 }, Edge { from: 1, to: 1, length: 2 }]
  (plain, looped) = (Graph.undirected(size, edges), Graph.undirected(size, edges + loops))
  check_time("a network with loops", looped, 16, () => time_of(plain, 16) * 2)

  expected = sketches_of(plain, 16)
  for node, own in sketches_of(looped, 16) {
    if own.entries != expected[node].entries { panic("a loop changed a sketch") }
  }
}

fn main() {
  communities_with_chain()
  followers_with_chain()
  network_with_loops()
}
