import random
import ./edges { Edge }
import ./model { SmallEdge, SmallK, World, is_within }

// What `find_all` promises for one node, given that node's true distances.
fn plain_finds(distances: [Int?], order: [u32], keep: Int) -> List<Found> {
  var finds = List<Found>()
  for turn, node in order {
    distance = distances[node] else continue
    if order[..turn].count(earlier => is_within(distances[earlier], distance)) < keep {
      finds.push(Found { distance, node, turn: u32(turn) })
    }
  }

  finds.sorted_by(found => (found.distance, found.turn)).reversed()
}

fn expect_plain_finds(world: World, keep: Int, edit rng: random.Rng) {
  var order = List.filled_by(world.node_count, node => u32(node))
  rng.shuffle(edit order)
  expect find_all(world.graph(), order, keep)
    == world.distances().map(distances => plain_finds(distances, order, keep))
}

test "pruning loses nothing on small graphs" (
  edges: List<SmallEdge>,
  is_directed: Bool,
  keep: SmallK,
  seed: u32,
) {
  var rng = random.new(seed)
  expect_plain_finds(model.small_world(edges, is_directed), keep, edit rng)
}

test "pruning loses nothing on larger graphs" (keep: SmallK, seed: u32) {
  var rng = random.new(seed)
  world = model.random_world(edit rng)
  expect_plain_finds(world, keep, edit rng)
}

test "a search that's stopped on the short way doesn't record the long way" {
  // 0 reaches 3 in two steps through 1, where the search from 3 is stopped, and directly in nine.
  graph = Graph.directed(4, [
    Edge { from: 0, to: 1 },
    Edge { from: 1, to: 2 },
    Edge { from: 1, to: 3 },
    Edge { from: 0, to: 3, length: 9 },
  ])

  expect find_all(graph, [2, 3], 1)[0] == [Found { distance: 2, node: 2, turn: 0 }]
}
