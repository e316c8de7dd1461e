import random
import sim
import tasks
import ./edges { Edge }
import ./model { World }
import ./plain
import ./ranking
import ./reach { random_ranks }
import ./test/graphs

test "hops give up on a long path" {
  graph = model.path(2000)
  sources = ranking.sources(List.filled_by(2000, node => F64(node % 97 + 1) / 97.0))
  expect graph.hops() is not none
  expect hops.sketch_all(Task.new(graph, sources, 4), effort => Budget.tight.allows(effort, graph))
    is none
}

test "hops that overrun the tight budget get the loose one, unless batches can use cells" {
  roads = graphs.grid(12)
  clique = Graph.directed(20, List.filled_by(400, at => Edge { from: at / 20, to: at % 20 }))
  middling = Effort { keys: 500, found: 100 }
  var budget = Budget.tight
  expect should_go_on(edit budget, Effort { keys: 300, found: 100 }, clique) and budget is :tight
  expect not should_go_on(edit budget, middling, roads) and budget is :tight
  expect should_go_on(edit budget, middling, clique) and budget is :loose
  expect not should_go_on(edit budget, Effort { keys: 1201, found: 100 }, clique)
  expect not should_go_on(edit budget, Effort { news_read: 5000, found: 100 }, clique)
}

test "distances are right on both sides of the most that 32 bits hold" {
  length: u32 = each(0x3fff_ffff, 0x4000_0000, 0x5555_5555, 0x5555_5556, 0xffff_ffff)
  edges = List.filled_by(3, from => Edge { from, to: from + 1, length })
  sketches = sketch_all(Graph.directed(4, edges), ranking.sources([0.1, 0.2, 0.3, 0.4]), 3)
  expect sketches[0].entries.map(entry => entry.distance)
    == [Int(length), 2 * Int(length), 3 * Int(length)]
}

// Pruned searches follow each edge about (k + 2) × log(n) times, and this allows half a microsecond
// for each. A test counts time in steps, so it's the same on any machine.
fn expect_quick(world: World, k: Int, seed: Int) {
  (graph, ranks) = (world.graph(), random_ranks(world.node_count, seed))
  passes = (k + 2) * u64(world.node_count).bit_width()
  limit = 1us * ((graph.edge_count() + world.node_count) * passes) / 2
  sketches = tasks.isolated(limits: tasks.Limits { cpu: :total(limit) }, () => {
    sketch_all(graph, ranking.sources(ranks), k)
  })

  expect sketches.map(own => own.entries) == plain.entries(world, ranks, k)
}

test "a hub isn't searched through again each time that a slightly shorter way reaches it" {
  // A road of towns, and a depot with a route to each that costs twice as much as the road would.
  size = 1000
  var edges = List.filled_by(5 * size, at => Edge { from: 1 + at % 39, to: 0, length: 8000 })
  for town in 40..size {
    edges.push(Edge { from: 0, to: town, length: u32(2 * town) })
  }

  for town in 41..size {
    edges.extend([Edge { from: town - 1, to: town }, Edge { from: town, to: town - 1 }])
  }

  expect_quick(World { node_count: size, edges, is_directed: true }, 2, 1)
}

test "the work is in proportion to the graph, whatever its shape and its lengths" (seed: u32) {
  set_time_limit(120s)
  var rng = random.new(seed)
  world = if rng.chance(0.7) {
    model.hub_world(800, edit rng)
  } else {
    model.varied_world(800, edit rng)
  }

  expect_quick(world, rng.between(1, 8), seed)
}

// A dense part of one of several shapes, and a chain that may be joined to it.
fn world_with_chain(edit rng: random.Rng) -> World {
  (size, degree, part) = (1500, [3, 10, 30][rng.below(3)], [4, 30, 300][rng.below(3)])
  last = size + [0, 30, 600, 600][rng.below(4)]
  kind = rng.below(4)
  var edges = List.filled_by(size * degree, at => match kind {
    0 => Edge { from: at % size, to: at % size / part * part + rng.below(part) }  // Communities.
    1 => Edge { from: at % size, to: rng.below(part) }  // Everyone follows a few.
    2 => Edge { from: rng.below(part), to: rng.below(part) }  // One knot has all the edges.
    else => Edge { from: at % size, to: (at + rng.below(part)) % size }  // A thick ring.
  })

  for from in size + 1..=last { edges.push(Edge { from, to: from - 1 }) }
  if rng.chance(0.5) { edges.push(Edge { from: 0, to: last }) }
  World { node_count: last + 1, edges, is_directed: rng.chance(0.5) }
}

fn is_sketched_within(graph: Graph, k: Int, limit: Duration) -> Bool {
  sources = ranking.sources(random_ranks(graph.node_count(), 1))
  tasks.isolated(limits: tasks.Limits { cpu: :total(limit) }, () => {
    sketch_all(graph, sources, k).size == graph.node_count()
  }) catch tasks.StopReport(_) {
    false
  }
}

test "equal lengths take at most a few times as long as they would with one edge made longer" (
  seed: u32,
) {
  set_time_limit(120s)
  var rng = random.new(seed)
  world = world_with_chain(edit rng)
  k = [1, 4, 16][rng.below(3)]
  var uneven = copy world
  uneven.edges[try uneven.edges.find_where(edge => edge.from != edge.to)].length = 2

  // This ends up at most half as much again as the uneven graph needs.
  sim.allow_panics(30)  // A run that uses up its time counts as one.
  var limit = 1ms
  while not is_sketched_within(uneven.graph(), k, limit) { limit = limit * 3 / 2 }

  expect is_sketched_within(world.graph(), k, limit * 4)
}
