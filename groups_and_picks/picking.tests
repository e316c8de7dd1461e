import random
import tasks
import ../edges { Edge, Graph }
import ../model { SmallEdge, SmallK, SmallNode, World, is_within, path, telling_radii }
import ../reach { random_ranks }
import ../test/graphs
import ./sketched { GroupError, SketchedGraph }

fn written(picks: [Pick]) -> Text { picks.map(pick => "{pick.node} ({pick.adds})").join(", ") }

fn the_path(seed: Int) -> SketchedGraph { SketchedGraph.new(path(10), random_ranks(10, seed), 2) }

test "each pick adds the most, until nothing is left or there are enough" {
  sketched = the_path(each(0..5))
  expect written(sketched.pick(radius: 1, count: 5)) == "1 (3), 4 (3), 7 (3), 8 (1)"
  expect written(sketched.pick(radius: 1, count: 2)) == "1 (3), 4 (3)"
  expect sketched.pick(radius: 1, count: 0).is_empty()
  expect sketched.pick(radius: each(-1, Int.min_value()), count: 5).is_empty()
}

test "picks allow for members, candidates and a test" {
  sketched = the_path(each(0..5))
  expect written(sketched.pick(1, 5, members: [2])) == "5 (3), 8 (3), 0 (1)"
  expect written(sketched.pick(1, 5, candidates: [9, 1, 0])) == "1 (3), 9 (2)"
  expect written(sketched.pick(1, 5, passes: node => node % 2 == 1)) == "2 (2), 6 (2), 8 (1)"
  expect sketched.pick(1, 5, candidates: []).is_empty()
}

test "the radius and the number of picks can be as large as an Int" {
  picks = the_path(1).pick(Int.max_value(), Int.max_value())
  expect picks.map(pick => pick.adds) == [10]
}

test "a node outside the graph is refused, and so is a negative number of picks" {
  sketched = the_path(1)
  (radius, count) = each((1, 5), (-1, 0))
  outside = each(10, -1, 1 << 32, Int.min_value())
  expect sketched.pick(radius, count, candidates: [0, outside, 11]) fails :no_such_candidate(node)
    and node == outside
  expect sketched.pick(radius, count, candidates: [11], members: [outside]) fails :no_such_member(
    node
  ) and node == outside
  expect sketched.pick(radius, -1) fails :negative_count(-1)
  expect "{GroupError.no_such_candidate(10)}" == "the candidate 10 is outside the graph"
  expect "{GroupError.negative_count(-1)}" == "the number of picks has to be at least 0, and not -1"
}

test "a node that no sketch lists is still covered" {
  // The nodes after 1,000 have no edges, and are only there to make too many pass for a tally.
  size = each(1001, 1501)
  edges = List.filled_by(1000, to => Edge { from: 1000, to })
  ranks = List.filled_by(size, node => F64(node + 1) / F64(size + 1))
  sketched = SketchedGraph.new(Graph.undirected(size, edges), ranks, 4)
  expect sketched.sketches.all(own => own.entries.all(entry => entry.node != 999))
  picks = sketched.pick(1, 2, candidates: [0, 1000], passes: node => node == 999 or node > 1000)
  expect written(picks) == "1000 (1)"
}

fn hops_on_grid(a: Int, b: Int) -> Int { (a / 60 - b / 60).abs() + (a % 60 - b % 60).abs() }

test "ten picks on a grid cover nearly the 610 that they could, and say just how many" {
  set_time_limit(120s)
  graph = graphs.grid(60)
  var total = 0
  for seed in 1..=20 {
    var left = List.filled_by(3600, node => node)
    for pick in SketchedGraph.new(graph, random_ranks(3600, seed), 16).pick(5, 10) {
      before = left.size
      left.retain(node => hops_on_grid(pick.node, node) > 5)
      expect pick.adds == before - left.size
      total += pick.adds
    }
  }

  expect total >= 20 * 580
}

test "the best pick is found for a test that's too rare for the sketches" {
  // Only the node at row 30 and column 30 is within 8 hops of all four.
  wanted = [22 * 60 + 30, 38 * 60 + 30, 30 * 60 + 22, 30 * 60 + 38]
  sketched = SketchedGraph.new(graphs.grid(60), random_ranks(3600, each(1..4)), 4)
  expect written(sketched.pick(8, 3, passes: node => wanted.has(node))) == "1830 (4)"

  // So too when many more pass, but members cover them.
  members = List.filled_by(60, node => node)
  picks = sketched.pick(8, 3, members: members, passes: node => wanted.has(node) or node < 540)
  expect written(picks) == "1830 (4)"
}

test "a hub is found though it covers too little of the graph to be in a sample" {
  // 300 stars have 6 leaves each, and the last of them has 60 more.
  edges = List.filled_by(1860, leaf => Edge { from: min(leaf / 6, 299), to: 300 + leaf })
  sketched = SketchedGraph.new(Graph.directed(2160, edges), random_ranks(2160, each(1..9)), 5)
  expect written(sketched.pick(1, 1)) == "299 (67)"
}

// Allows as long as a few hundred searches of the whole graph take. A test counts time in steps, so
// it's the same on any machine.
fn quick_picks(graph: Graph, radius: Int, passes: fn(Int) -> Bool) -> List<Pick> {
  sketched = SketchedGraph.new(graph, random_ranks(graph.node_count(), 1), 2)
  limit = 10us * (graph.node_count() + graph.edge_count())
  tasks.isolated(limits: tasks.Limits { cpu: :total(limit) }, () => {
    sketched.pick(radius, Int.max_value(), passes: passes)
  })
}

test "picking doesn't search from every candidate, even to find that none adds anything" {
  // Every node of a star covers the whole of it, and the last node is on its own.
  star = Graph.undirected(5001, List.filled_by(4999, from => Edge { from, to: 4999 }))
  expect quick_picks(star, 2, _ => true).map(pick => pick.adds) == [5000, 1]
  expect written(quick_picks(star, 2, node => node == 5000)) == "5000 (1)"
  expect quick_picks(star, 2, _ => false).is_empty()
}

test "when few nodes pass, picking takes only a few searches for each of them" {
  star = Graph.undirected(5001, List.filled_by(4999, from => Edge { from, to: 4999 }))
  expect written(quick_picks(star, 2, node => node % 100 == 0)) == "0 (50), 5000 (1)"
}

test "picks don't keep searching what's covered, though each has a shorter way to it" {
  // 1,000 nodes each have an edge to the start of a road.
  feeders = List.filled_by(1000, from => Edge { from, to: 1000, length: u32(1000 - from) })
  road = List.filled_by(2000, at => Edge { from: 1000 + at, to: 1001 + at })
  picks = quick_picks(Graph.directed(3001, feeders + road), Int.max_value(), _ => true)
  expect picks.map(pick => pick.adds) == [2002] + List.filled(999, 1)
}

data Request {
  radius: Int,
  count: Int,
  candidates: List<Int>,
  members: List<Int>,
  passes: List<Bool>,
}

fn ask(sketched: SketchedGraph, request: Request) -> List<Pick> {
  Request { radius, count, candidates, members, passes } = request
  sketched.pick(radius, count, candidates, members, node => passes.get(node) else true)
}

// Checks the rules for picks in NOTES.md against the true distances. The graph gets more nodes that
// pass, without edges, if it takes them to have `passing` in all.
fn expect_picks_keep_the_rules(world: World, ranks: [F64], k: Int, request: Request, passing: Int) {
  added = max(passing - request.passes.count(each => each), 0)
  graph = World { ..world, node_count: world.node_count + added }.graph()
  sketched = SketchedGraph.new(graph, ranks + List.filled(added, 0.5), k)
  picks = ask(sketched, request)
  nodes = List.filled_by(world.node_count, node => node)
  covers = world.distances().map(row => nodes.filter(node => is_within(row[node], request.radius)))
  are_small = request.candidates.all(node => covers[node].size - 1 <= k)

  var is_left = copy request.passes
  for node in request.members.flat_map(member => covers[member]) { is_left[node] = false }

  for pick in picks {
    gains = covers.map(own => own.count(node => is_left[node]))
    expect request.candidates.has(pick.node) and pick.adds == gains[pick.node] and pick.adds > 0
    if are_small or passing <= 500 {
      expect request.candidates.min_by(node => (-gains[node], node)) == pick.node
    }

    for node in covers[pick.node] { is_left[node] = false }
  }

  expect picks.size <= request.count
  if picks.size < request.count {
    expect request.candidates.all(candidate => not covers[candidate].any(node => is_left[node]))
  }

  // Neither the order of the lists, nor repeats, nor the number wanted changes a pick.
  again = Request {
    ..request,
    count: request.count / 2 + 1,
    candidates: request.candidates.reversed() + request.candidates,
    members: request.members.reversed() + request.members,
  }

  expect ask(sketched, again).first_items(request.count) == picks.first_items(again.count)
}

type SmallNumber = Int where 0 <= it <= 8

test "picks keep the rules on small graphs" (
  edges: List<SmallEdge>,
  is_directed: Bool,
  k: SmallK,
  radius: SmallNumber,
  count: SmallNumber,
  candidates: List<SmallNode>,
  members: List<SmallNode>,
  passes: [Bool; 8],
  do_many_pass: Bool,
) {
  set_time_limit(120s)
  expect_picks_keep_the_rules(
    model.small_world(edges, is_directed),
    random_ranks(model.node_count, edges.size),
    k,
    Request {
      radius: radius - 1,
      count,
      candidates: candidates.map(Int),
      members: members.first_items(2).map(Int),
      passes: passes.list(),
    },
    if do_many_pass { 501 } else { 0 },
  )
}

test "picks keep the rules on generated graphs" (seed: u32) {
  set_time_limit(120s)
  var rng = random.new(seed)
  size = rng.between(1, 80)
  world = model.varied_world(size, edit rng)
  radii = telling_radii(world.distances()[rng.below(size)])
  (candidate_share, passing_share) = ([1.0, 0.3][rng.below(2)], [1.0, 0.5, 0.1][rng.below(3)])
  request = Request {
    radius: radii[radii.size - 1 - rng.below(radii.size)],
    count: [3, 1000][rng.below(2)],
    candidates: List.filled_by(size, node => node).filter(_ => rng.chance(candidate_share)),
    members: List.filled_by(rng.below(3), _ => rng.below(size)),
    passes: List.filled_by(size, _ => rng.chance(passing_share)),
  }

  k = [1, 2, 5, 16, 1000][rng.below(5)]
  ranks = model.varied_ranks(size, edit rng)
  for passing in [0, 500, 501] {
    expect_picks_keep_the_rules(world, ranks, k, request, passing)
  }
}
