import random
import ../edges { Edge }
import ../model { World }
import ../plain
import ../ranking

// Hops are compared with the plain version, on a graph whose edges are made equally long.
fn expect_plain_entries(size: Size, k: Int, edit rng: random.Rng) {
  shape = model.varied_world(size, edit rng)
  length = [u32(1), 0xffff_ffff][rng.below(2)]
  world = World { ..shape, edges: shape.edges.map(edge => Edge { ..edge, length }) }
  expect_entries_by_hops(world, model.varied_ranks(size, edit rng), k, length)
}

fn expect_entries_by_hops(world: World, ranks: [F64], k: Int, length: Int) {
  graph = world.graph()
  links = graph.hops() else panic("its edges are all equally long")
  sources = ranking.sources(ranks)
  var spread = Spread.new(graph, sources, k, proof_only(Job { graph, sources, k }))

  // It pauses after one hop, then after two more, and so on.
  var hops_per_run = 1
  loop {
    var left = hops_per_run
    is_done = spread.finish(graph, links, _ => {
      left -= 1
      left >= 0
    })

    if is_done { break }
    hops_per_run += 1
  }

  expect spread.into_sketches(sources, k, length).map(own => own.entries)
    == plain.entries(world, ranks, k)
}

test "hops give the plain version's entries, however often they pause" (seed: u32) {
  set_time_limit(120s)
  var rng = random.new(seed)
  size = rng.between(1, 60)
  k = [1, 2, 14, 15, 16, size - 3, size - 2, size - 1, size, Int.max_value()][rng.below(10)]
  expect_plain_entries(size, max(k, 1), edit rng)
}

test "hops give the plain version's entries, on graphs of several blocks" {
  set_time_limit(120s)
  var rng = random.new(each(0..6))
  expect_plain_entries(1100, 3, edit rng)
  expect_plain_entries(700, 20, edit rng)
  expect_plain_entries(270, 254, edit rng)
}

test "hops give the plain version's entries, when most nodes sleep while a chain is searched" {
  set_time_limit(120s)
  var rng = random.new(each(0..3))
  dense = List.filled_by(6000, _ => Edge { from: rng.below(600), to: rng.below(600) })
  chain = List.filled_by(60, from => Edge { from: 599 + from, to: 600 + from })
  world = World { node_count: 660, edges: dense + chain, is_directed: each(true, false) }
  expect_entries_by_hops(world, model.varied_ranks(660, edit rng), 6, 1)
}
