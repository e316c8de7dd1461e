import random
import ../model { SmallEdge, SmallNode, World, path, telling_radii }

fn expect_true_distances(world: World, radius: Int, searches: [List<Int>]) {
  (graph, all, limits) = (world.graph(), world.distances(), List.filled(world.node_count, radius))
  var explorer = Explorer.new(world.node_count)
  for starts in searches {
    var expected = List<Found>()
    for node, distances in all {
      nearest = starts.filter_map(start => distances[start]).min() else continue
      if nearest <= radius { expected.push(Found { node: u32(node), distance: nearest }) }
    }

    expect explorer.search(graph, starts, radius, limits).sorted_by(found => found.node) == expected
  }
}

type SmallRadius = Int where -1 <= it <= 6

test "each search finds just what's within the radius, on small graphs" (
  edges: List<SmallEdge>,
  is_directed: Bool,
  radius: SmallRadius,
  searches: List<List<SmallNode>>,
) {
  world = model.small_world(edges, is_directed)
  expect_true_distances(world, radius, searches.map(starts => starts.map(Int)))
}

test "each search finds just what's within the radius, on larger graphs" (seed: u32) {
  var rng = random.new(seed)
  world = model.random_world(edit rng)
  radii = telling_radii(world.distances()[0])
  searches = List.filled_by(6, _ => List.filled_by(rng.below(3), _ => rng.below(world.node_count)))
  expect_true_distances(world, radii[rng.below(radii.size)], searches)
}

test "a search doesn't enter a node beyond its limit, or pass through it" {
  var explorer = Explorer.new(5)
  expect explorer.search(path(5), [2], 9, [9, 0, 9, 1, 9]).map(found => found.node) == [2, 3, 4]
  expect explorer.slack(path(5), [1], 2) == [1, 2, 1, 0, -1]
}
