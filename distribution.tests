import random
import ./edges { Edge, Graph }
import ./model { SmallEdge, SmallK, neighborhood, path, telling_radii }
import ./reach { random_ranks, sketch_all }

test "the distances in a row of four nodes" {
  sketches = sketch_all(path(4), random_ranks(4, 1), 3)
  all = Distribution.of(sketches)
  expect all.steps == [
    Step { distance: 1, pairs: 6.0, pairs_within: 6.0 },
    Step { distance: 2, pairs: 4.0, pairs_within: 10.0 },
    Step { distance: 3, pairs: 2.0, pairs_within: 12.0 },
  ]

  expect all.mean() == :exact(20.0 / 12.0) and all.median() == :exact(1)
  expect all.quantile(0.0) == :exact(1) and all.quantile(0.51) == :exact(2)
  expect all.quantile(1.0) == :exact(3)
  expect Distribution.of([sketches[0]]).mean() == :exact(2.0)
  expect Distribution.of(sketches.map(each => each.only(node => node == 1))).mean()
    == :exact(4.0 / 3.0)
}

test "a quantile isn't thrown off by rounding" {
  edges = List.filled_by(100, at => Edge { from: 0, to: at + 1, length: u32(at + 1) })
  all = Distribution.of(sketch_all(Graph.directed(101, edges), random_ranks(101, 1), 100))
  for percent in 1..=100 { expect all.quantile(F64(percent) / 100.0) == :exact(percent) }
}

test "with no pairs there's no typical distance" {
  size = each(0, 3)
  empty = Distribution.of(sketch_all(Graph.directed(size, []), random_ranks(size, 1), 1))
  expect empty.count_within(9) == :exact(0.0)
  expect empty.mean() == :exact(none) and empty.median() == :exact(none)
}

test "an entry that's only a threshold isn't a pair" {
  sketch = sketch_all(path(3), [0.1, 0.2, 0.3], 1)[0].only(node => node == 2)
  expect sketch.entries.size == 1
  expect Distribution.of([sketch]).mean() == :estimate(none)
  expect Distribution.of([sketch]).count_within(2) == :estimate(0.0)
}

test "pairs that a sketch missed aren't reported as no pairs at all" {
  edges = List.filled_by(1000, from => Edge { from, to: (from + 1) % 1000 })
  own = sketch_all(Graph.undirected(1000, edges), random_ranks(1000, 1), 16)[0]
  missed = Distribution.of([own.only(node => node % 100 == 50)])
  expect missed.mean() == :estimate(none)
  expect missed.median() == :estimate(none) and missed.quantile(0.9) == :estimate(none)
}

test "a typical distance with no value is exact when nothing could have been missed" {
  own = sketch_all(path(4), random_ranks(4, 1), 4)[0]
  for empty in [Distribution.of([own.only(_ => false)]), Distribution.of([])] {
    expect empty.mean() == :exact(none)
    expect empty.median() == :exact(none) and empty.quantile(0.9) == :exact(none)
  }

  expect Distribution.of([own]).mean() == :exact(2.0)
}

test "a distribution adds up its sketches, and is exact only if they all are" (
  edges: List<SmallEdge>,
  is_directed: Bool,
  k: SmallK,
  seed: u32,
) {
  world = model.small_world(edges, is_directed)
  distances = world.distances()
  sketches = sketch_all(world.graph(), random_ranks(world.node_count, seed), k)
  all = Distribution.of(sketches)
  var previous = 0.0
  for radius in telling_radii(distances.flatten()) {
    sizes =
      List.filled_by(world.node_count, node => neighborhood(node, distances[node], radius).size)
    count = all.count_within(radius)
    if sizes.all(size => size <= k) {
      expect count == :exact(F64(sizes.sum()))
    } else {
      var total = 0.0
      for sketch in sketches { total += sketch.count_within(radius).value() }
      expect count is :estimate(value) and (value - total).abs() <= total * 1e-12
    }

    expect count.value() >= previous
    previous = count.value()
  }
}

test "the mean and median are those of the true distances, or are marked as estimates" (
  edges: List<SmallEdge>,
  is_directed: Bool,
  k: SmallK,
  seed: u32,
) {
  world = model.small_world(edges, is_directed)
  all = Distribution.of(sketch_all(world.graph(), random_ranks(world.node_count, seed), k))
  var truth = List<Int>(), is_exact = true
  for owner, distances in world.distances() {
    others = neighborhood(owner, distances, Int.max_value())
    truth.append(others.filter_map(node => distances[node]))
    if others.size > k { is_exact = false }
  }

  truth.sort()
  if truth.is_empty() {
    expect all.mean() == :exact(none) and all.median() == :exact(none)
  } else if is_exact {
    expect all.mean() == :exact(F64(truth.sum()) / F64(truth.size))
    expect all.median() == :exact(truth[(truth.size - 1) / 2])
  } else {
    expect all.mean() is :estimate(some(_)) and all.median() is :estimate(some(_))
  }
}

test "sketches with their own k, ranks and two tests each are right together" (seed: u32) {
  var rng = random.new(seed)
  world = model.random_world(edit rng)
  (graph, distances) = (world.graph(), world.distances())
  var sketches = List<Sketch>(), truth = List<Int>(), first_estimated: Int? = none
  for _ in 0..rng.between(1, 4) {
    (owner, k) = (rng.below(world.node_count), rng.between(1, 45))
    (divisor, least_node) = (rng.between(1, 3), rng.below(10))
    own = sketch_all(graph, random_ranks(world.node_count, rng.below(1000)), k)[owner]
    sketches.push(own.only(node => node % divisor == 0).only(node => node >= least_node))

    others = neighborhood(owner, distances[owner], Int.max_value())
    passing = others.filter(node => node % divisor == 0 and node >= least_node)
    truth.append(passing.filter_map(node => distances[owner][node]))
    if others.filter_map(node => distances[owner][node]).sorted().get(k) is some(limit) {
      first_estimated = min(first_estimated else limit, limit)
    }
  }

  all = Distribution.of(sketches)
  if first_estimated is none {
    expect all.mean() is :exact(mean) and (mean is none) == truth.is_empty()
    expect all.quantile(1.0) == :exact(truth.max())
  } else {
    expect all.mean() is :estimate(_) and all.quantile(1.0) is :estimate(_)
  }

  for radius in telling_radii(distances.flatten()) {
    if model.is_within(first_estimated, radius) {
      expect all.count_within(radius) is :estimate(_)
    } else {
      expect all.count_within(radius) == :exact(F64(truth.count(distance => distance <= radius)))
    }
  }
}
