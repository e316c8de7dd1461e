// Sketches large graphs, prints how long that took, and checks a sample of the sketches against
// full searches by the standard graph library. An argument sets the number of nodes.
import graph { Network }
import random
import reach { Distribution, Edge, Graph, Sketch }
import ./graphs { road_edges }

const k = 16
const samples = 20

type Shape = social | roads

// A social network has ten friends for each person, and counts hops. Roads are a square grid, with
// lengths that seldom tie, which makes for larger sketches.
fn edges_of(shape: Shape, node_count: Size, edit rng: random.Rng) -> List<Edge> {
  match shape {
    :social =>
      List.filled_by(5 * node_count, at => Edge { from: at / 5, to: rng.below(node_count) })
    :roads => road_edges(node_count, 1000, edit rng)
  }
}

// Checks a sketch against its node's true distances, and returns the relative error of its count at
// the median distance.
fn check_sketch(sketch: Sketch, owner: Int, distances: [Int?]) -> F64 {
  for entry in sketch.entries {
    if distances[entry.node] != entry.distance { panic("a stored distance is wrong") }
  }

  var others = List<Int>()
  for node, distance in distances {
    if node != owner and distance is some(known) { others.push(known) }
  }

  others.sort()
  first_estimated = others[k]
  small = others.count(distance => distance < first_estimated)
  if sketch.count_within(first_estimated - 1) != :exact(F64(small)) { panic("a count isn't exact") }
  if sketch.count_within(first_estimated) is :exact(_) { panic("an estimate is marked as exact") }

  median = others[others.size / 2]
  sketch.count_within(median).value() / F64(others.count(distance => distance <= median)) - 1.0
}

fn run(shape: Shape, node_count: Size) {
  var rng = random.new(1)
  edges = edges_of(shape, node_count, edit rng)
  ranks = reach.random_ranks(node_count, 2)

  start = Clock.monotonic()
  sketches = reach.sketch_all(Graph.undirected(node_count, edges), ranks, k)
  sketched = Clock.monotonic()
  mean = Distribution.of(sketches).mean().value() else panic("the graph has edges")
  summed = Clock.monotonic()

  network = Network.undirected(node_count, edges.map(edge => (edge.from, edge.to)))
    else panic("the edges are valid")

  lengths = edges.map(edge => edge.length)
  var squared_errors = 0.0
  for _ in 0..samples {
    owner = rng.below(node_count)
    paths = network.shortest_paths([owner], lengths)
    error = check_sketch(sketches[owner], owner, List.filled_by(node_count, to => paths.cost(to)))
    squared_errors += error * error
  }

  typical_error = (squared_errors / F64(samples)).sqrt()
  entries = sketches.sum(sketch => sketch.entries.size) / node_count
  Console.print(
    "{shape}: {node_count} nodes sketched in {sketched - start}, {entries} entries each"
  )
  Console.print("  mean distance {mean.to_fixed(2)}, found in {summed - sketched}")
  Console.print("  counts are typically off by {(typical_error * 100.0).to_fixed(0)}%")

  // The samples share their ranks, so their errors don't average out. This is twice the usual one.
  if typical_error > 2.0 / F64(k - 1).sqrt() { panic("the estimates are too far off") }
  if F64(entries) > F64(k + 1) * (1.0 + F64(node_count).ln()) {
    panic("the sketches are too large")
  }
}

fn main() {
  node_count = match Env.args() {
    [] => 50_000
    [count] => count.to_int() else panic("the argument is a number of nodes")
    else => panic("there's only one argument")
  }

  for shape in Shape.all { run(shape, node_count) }
}
