import random
import ./edges { Edge, Graph }
import ./model { SmallEdge, SmallK, World, neighborhood, path, telling_radii }
import ./reach { random_ranks, sketch_all }

test "a count is exact up to k others, and an estimate from k + 1" {
  sketch = sketch_all(path(6), [0.9, 0.1, 0.7, 0.5, 0.25, 0.8], 2)[0]
  expect sketch.count_within(-1) == :exact(0.0) and sketch.count_within(0) == :exact(0.0)
  expect sketch.count_within(2) == :exact(2.0)

  // Node 3 fell below a threshold of 0.7, node 4 below one of 0.5, and node 5 is left out.
  expect sketch.count_within(3) == :estimate(2.0 + F64(F32(1.0 / 0.7)))
  expect sketch.count_within(4) == :estimate(4.0 + F64(F32(1.0 / 0.7)))
  expect sketch.count_reachable() == sketch.count_within(4)
}

test "a count follows the direction of the edges" {
  graph = Graph.directed(3, [Edge { from: 0, to: 1 }, Edge { from: 1, to: 2 }])
  expect sketch_all(graph, [0.1, 0.2, 0.3], 2).map(sketch => sketch.count_reachable())
    == [:exact(2.0), :exact(1.0), :exact(0.0)]
}

test "a test picks which nodes count, and not which a path may go through" {
  sketch = sketch_all(path(4), [0.4, 0.3, 0.2, 0.1], 3)[0]
  expect sketch.only(node => node == 3).count_within(3) == :exact(1.0)
  expect sketch.only(node => node == 3).count_within(2) == :exact(0.0)
  expect sketch.only(node => node >= 2).only(node => node <= 2).count_reachable() == :exact(1.0)
}

test "a zero isn't marked exact if a node that passes may have been left out" {
  sketch = sketch_all(path(4), [0.1, 0.2, 0.3, 0.4], 1)[0]
  expect sketch.only(node => node == 3).count_within(3) == :estimate(0.0)
}

fn expect_counts_keep_the_rules(world: World, k: Int, seed: Int) {
  sketches = sketch_all(world.graph(), random_ranks(world.node_count, seed), k)
  for owner, distances in world.distances() {
    sketch = sketches[owner]
    expect_counts(sketch, owner, distances, k, _ => true)
    expect_counts(sketch.only(node => node % 3 == 0), owner, distances, k, node => node % 3 == 0)
  }
}

fn expect_counts(sketch: Sketch, owner: Int, distances: [Int?], k: Int, passes: fn(Int) -> Bool) {
  var previous = 0.0
  for radius in telling_radii(distances) {
    others = neighborhood(owner, distances, radius)
    count = sketch.count_within(radius)
    if others.size <= k {
      expect count == :exact(F64(others.count(passes)))
    } else {
      expect count is :estimate(_)
    }

    expect count.value() >= previous
    previous = count.value()
  }
}

test "counts are exact when they should be, and never fall, on small graphs" (
  edges: List<SmallEdge>,
  is_directed: Bool,
  k: SmallK,
  seed: u32,
) {
  expect_counts_keep_the_rules(model.small_world(edges, is_directed), k, seed)
}

test "counts are exact when they should be, and never fall, on larger graphs" (
  k: SmallK,
  seed: u32,
) {
  var rng = random.new(seed)
  expect_counts_keep_the_rules(model.random_world(edit rng), k, rng.below(1000))
}

// Node 0 has `width` others at each distance from 1 to `depth`.
fn rings(width: Size, depth: Size) -> Graph {
  size = width * depth
  edges = List.filled_by(size, at => Edge { from: 0, to: at + 1, length: u32(at / width + 1) })
  Graph.directed(size + 1, edges)
}

test "over many ranks, counts are unbiased and as close as promised, with or without ties" {
  (width, depth) = each((1, 60), (12, 5), (60, 1))
  graph = rings(width, depth)
  k = 8
  trials = 2000
  var total = 0.0, squared_errors = 0.0
  for seed in 0..trials {
    share = sketch_all(graph, random_ranks(61, seed), k)[0].count_reachable().value() / 60.0
    total += share
    squared_errors += (share - 1.0) * (share - 1.0)
  }

  // The mean's own standard error is under 1%. A threshold that's one rank out would move it by 8%.
  expect (total / F64(trials) - 1.0).abs() < 0.025
  expect (squared_errors / F64(trials)).sqrt() <= 1.0 / F64(k - 1).sqrt()
}

test "over many ranks, counts of the nodes that pass a test are unbiased" {
  graph = rings(6, 5)
  trials = 2000
  var total = 0.0
  for seed in 0..trials {
    sketch = sketch_all(graph, random_ranks(31, seed), 6)[0]
    total += sketch.only(node => node % 2 == 0).count_within(4).value() / 12.0
  }

  expect (total / F64(trials) - 1.0).abs() < 0.025
}

test "closeness adds 1 / distance, apart from nodes at distance 0 or out of reach" {
  edges = [
    Edge { from: 0, to: 1, length: 0 },
    Edge { from: 1, to: 2, length: 2 },
    Edge { from: 2, to: 3, length: 2 },
  ]

  sketches = sketch_all(Graph.undirected(5, edges), random_ranks(5, 1), 3)
  expect sketches[0].closeness() == :exact(0.75)
  expect sketches[0].only(node => node == 3).closeness() == :exact(0.25)
  expect sketches[4].closeness() == :exact(0.0)
}

test "closeness is exact just when at most k others can be reached" (
  edges: List<SmallEdge>,
  is_directed: Bool,
  k: SmallK,
  seed: u32,
) {
  world = model.small_world(edges, is_directed)
  sketches = sketch_all(world.graph(), random_ranks(world.node_count, seed), k)
  for owner, distances in world.distances() {
    others = neighborhood(owner, distances, Int.max_value())
    var truth = 0.0
    for node in others {
      if distances[node] is some(distance) and distance != 0 { truth += 1.0 / F64(distance) }
    }

    match sketches[owner].closeness() {
      :exact(score) => expect others.size <= k and (score - truth).abs() < 1e-12
      :estimate(_) => expect others.size > k
    }
  }
}

test "over many ranks, closeness is unbiased" {
  graph = rings(8, 4)
  truth = 8.0 * (1.0 + 1.0 / 2.0 + 1.0 / 3.0 + 1.0 / 4.0)
  trials = 2000
  var total = 0.0
  for seed in 0..trials {
    total += sketch_all(graph, random_ranks(33, seed), 6)[0].closeness().value() / truth
  }

  expect (total / F64(trials) - 1.0).abs() < 0.025
}

test "a test is asked about each entry once, in order" {
  size = each(1, 64, 65, 66, 200)
  own = sketch_all(path(size), random_ranks(size, 1), size)[0]
  var asked = List<Int>()
  passing = own.only(node => {
    asked.push(node)
    node % 64 < 2
  })

  expect asked == own.entries.map(entry => Int(entry.node))
  expect passing.entries == own.entries.filter(entry => entry.node % 64 < 2)
}
