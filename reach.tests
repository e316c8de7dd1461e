import random
import ./model { Quarter, SmallEdge, SmallK, World, is_within, path }
import ./plain
import ./ranking

test "random ranks repeat for a seed, and are accepted" {
  ranks = random_ranks(100, 1)
  expect ranks == random_ranks(100, 1) and ranks != random_ranks(100, 2)
  expect ranking.check(ranks, 100, 1) succeeds
}

// Users repeat their estimates from a seed. These came from a separate xoshiro256** in Python.
test "a seed's ranks don't change from one release to the next" {
  expect random_ranks(3, 1) == [0.6862883145782823, 0.9809951119597138, 0.030685711860716336]
  expect random_ranks(2, Int.min_value()) == [0.3627174627153569, 0.22200393948608332]
}

test "more nodes leave the earlier ranks as they were" {
  expect random_ranks(5, 7) == random_ranks(9, 7)[..5] and random_ranks(5, 7) != random_ranks(5, 8)
  expect random_ranks(0, 7).is_empty()
}

test "any Int is a seed" {
  ranks = random_ranks(100, each(0, -1, Int.min_value(), Int.max_value()))
  expect ranks.size == 100 and ranks.all(rank => 0.0 <= rank <= 1.0)
  expect ranking.check(ranks, 100, 1) succeeds
}

// The sketch that SPEC.md describes, straight from a node's true distances.
fn defined_entries(owner: Int, distances: [Int?], ranks: [F64], k: Int) -> List<Entry> {
  others = List
    .filled_by(ranks.size, node => node)
    .filter(node => node != owner)
    .sorted_by(node => (ranks[node], node))

  var entries = List<Entry>()
  for node in others {
    distance = distances[node] else continue
    as_near = others.filter(other => is_within(distances[other], distance))
    if not as_near.first_items(k + 1).has(node) { continue }
    weight = match as_near.get(k) {
      none => 1.0
      some(threshold) => if threshold == node { 0.0 } else { 1.0 / ranks[threshold] }
    }

    entries.push(Entry { distance, node: u32(node), weight: F32(weight) })
  }

  entries.sorted_by(entry => entry.distance)
}

fn expect_defined_entries(world: World, ranks: [F64], k: Int) {
  sketches = sketch_all(world.graph(), ranks, k)
  expect sketches.size == world.node_count
  for owner, distances in world.distances() {
    expect sketches[owner].entries == defined_entries(owner, distances, ranks, k)
  }
}

test "a sketch has just the lowest ranked others, at their true distances" (k: SmallK, seed: u32) {
  var rng = random.new(seed)
  world = model.random_world(edit rng)
  expect_defined_entries(world, random_ranks(world.node_count, rng.below(1000)), k)
}

test "sketches are right when ranks tie" (
  edges: List<SmallEdge>,
  is_directed: Bool,
  quarters: [Quarter; 8],
  k: SmallK,
) {
  ranks = model.tied_ranks(quarters)
  expect_defined_entries(model.small_world(edges, is_directed), ranks, k)
}

test "a node's own low rank doesn't hide others from it" {
  // Node 1 has two lower ranks as near as node 2 is, but one of them is node 0's own.
  edges = [Edge { from: 0, to: 1 }, Edge { from: 1, to: 2 }, Edge { from: 1, to: 3 }]
  sketches = sketch_all(Graph.undirected(4, edges), [0.1, 0.9, 0.5, 0.2], 1)
  expect sketches[0].entries == [
    Entry { distance: 1, node: 1, weight: 1.0 },
    Entry { distance: 2, node: 3, weight: 2.0 },
    Entry { distance: 2, node: 2, weight: 0.0 },
  ]
}

test "k can be any number from 1 up" {
  ranks = [0.3, 0.2, 0.1]
  expect sketch_all(path(3), ranks, 0) fails KTooSmall { k: 0 }
  expect sketch_all(path(3), ranks, Int.min_value()) fails KTooSmall { .. }
  expect sketch_all(path(3), ranks, Int.max_value()).all(each => each.entries.size == 2)
  expect "{KTooSmall { k: 0 }}" == "the sketch parameter k has to be at least 1, and not 0"
}

test "bad ranks are refused, and the smallest that are allowed give finite weights" {
  expect sketch_all(path(3), [0.1, 0.2], 1) fails RankError.wrong_count(3)
  expect sketch_all(path(3), [0.0, 0.0, 0.5], 1) fails RankError.too_many_zeros
  expect sketch_all(path(3), [0.0, 1.0, 1e-30], 1)[1].entries[0].weight == 1e30
}

test "a graph with no nodes has no sketches" {
  expect sketch_all(Graph.directed(0, []), [], 4).is_empty()
}

fn expect_plain_answers(world: World, ranks: [F64], k: Int) {
  sketches = sketch_all(world.graph(), ranks, k)
  expected = plain.entries(world, ranks, k)
  expect sketches.size == expected.size
  for owner, own in sketches {
    entries = expected[owner]
    expect own.entries == entries and own.estimated_from == entries.get(k)?.distance
    expect own.closeness().value() == plain.closeness(entries)
    expect own.only(node => node % 3 == 1).entries == entries.filter(entry => entry.node % 3 == 1)
    middle = entries.get(owner % (entries.size + 1))?.distance else Int.max_value()
    for radius in [middle - 1, middle] {
      expect own.count_within(radius).value() == plain.count_within(entries, radius)
    }
  }

  expect Distribution.of(sketches).steps.map(step => (step.distance, step.pairs))
    == plain.pairs_by_distance(expected)
}

test "every answer is the plain version's, on generated graphs" (seed: u32) {
  set_time_limit(120s)
  var rng = random.new(seed)
  world = model.varied_world(rng.between(1, 120), edit rng)
  k = [1, 2, 3, 5, 14, 15, 16, 17, 33, 70, 1000][rng.below(11)]
  expect_plain_answers(world, model.varied_ranks(world.node_count, edit rng), k)
}

test "every answer is the plain version's, on graphs that are split among the cores" {
  set_time_limit(120s)
  var rng = random.new(each(0..24))
  world = model.varied_world(rng.between(1000, 2500), edit rng)
  expect_plain_answers(world, model.varied_ranks(world.node_count, edit rng), rng.between(1, 4))
}

test "ranks that a user supplies are used as they are" {
  edges = List.filled_by(1000, node => Edge { from: node, to: (node + 1) % 1000 })
  var rng = random.new(1)
  ranks = List.filled_by(1000, _ => rng.float())
  sketches = sketch_all(Graph.undirected(1000, edges), ranks, 16)
  expect sketches[0].count_within(3) == :exact(6.0)
  expect sketches[0].count_within(100) is :estimate(count) and count.round() == 143.0
  expect Distribution.of(sketches).median() == :estimate(236)
}

test "a loop changes no distance, whatever its length" {
  loops = [Edge { from: 1, to: 1, length: 7 }, Edge { from: 2, to: 2, length: 0 }]
  edges = List.filled_by(3, from => Edge { from, to: from + 1, length: 3 })
  own = sketch_all(Graph.undirected(4, edges + loops), random_ranks(4, 1), 4)[0]
  expect own.entries.map(entry => (Int(entry.node), entry.distance)) == [(1, 3), (2, 6), (3, 9)]
  expect own.count_within(6) == :exact(2.0)
}
