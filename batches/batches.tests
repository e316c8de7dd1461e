import random
import ../edges { Edge }
import ../model { World }
import ../plain
import ../ranking

fn entries_with<D: Distance, n>(
  world: World,
  nodes: [u32],
  ranks: [F64],
  k: Int,
  stride: Int,
) -> List<List<sketch.Entry>> {
  sketch_with<D, n>(world.graph(), nodes, ranking.sources(ranks), k, stride).map(own => own.entries)
}

test "any cells, stride and width of distance give the plain version's entries" (seed: u32) {
  set_time_limit(120s)
  var rng = random.new(seed)
  world = model.varied_world(rng.between(1, 60), edit rng)
  ranks = model.varied_ranks(world.node_count, edit rng)
  k = rng.between(1, 9)
  stride = [0, 3, 0xffff_ffff][rng.below(3)]
  var nodes = List.filled_by(world.node_count, node => u32(node))
  rng.shuffle(edit nodes)

  expected = plain.entries(world, ranks, k)
  expect entries_with<u64, 1>(world, nodes, ranks, k, stride) == expected
  expect entries_with<u64, 16>(world, nodes, ranks, k, stride) == expected
  if world.edges.all(edge => edge.length <= 1000) {
    expect entries_with<u32, 1>(world, nodes, ranks, k, stride) == expected
    expect entries_with<u32, 16>(world, nodes, ranks, k, stride) == expected
  }
}

test "a batch is cut short when it comes to a part of the graph that nothing prunes" {
  set_time_limit(120s)

  // Two stars, and every rank in the second is higher than any in the first.
  edges = List.filled_by(1200, from => Edge { from, to: from / 600 * 600, length: u32(from % 7) })
  world = World { node_count: 1200, edges, is_directed: false }
  var rng = random.new(1)
  ranks = List.filled_by(1200, node => (F64(node / 600) + rng.float()) / 2.0)
  (graph, sources) = (world.graph(), ranking.sources(ranks))
  expect sketch_all(Task.new(graph, sources, 2)).map(own => own.entries)
    == plain.entries(world, ranks, 2)
}
