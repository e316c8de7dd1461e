import random
import ../distribution { Distribution }
import ../edges { Edge }
import ../model { Quarter, SmallEdge, SmallK, SmallNode, World, path, telling_radii }
import ../reach { KTooSmall, RankError, random_ranks, sketch_all }
import ./sketched { GroupError, SketchedGraph }

test "a group's count is exact up to k nodes, members included" {
  own = SketchedGraph.new(path(10), random_ranks(10, each(0..5)), 6).group([2, 4])
  expect own.count_within(0) == :exact(2.0) and own.count_within(1) == :exact(5.0)
  expect own.only(node => node % 2 == 1).count_within(1) == :exact(3.0)
  expect own.count_within(2) is :estimate(_)
}

test "a group has a closeness and a distribution, whatever the order of its members" {
  sketched = SketchedGraph.new(path(10), random_ranks(10, each(0..5)), 10)
  own = sketched.group([2, 4])
  expect own.count_within(2) == :exact(7.0)
  expect own.closeness() is :exact(score) and score.to_fixed(4) == "4.7833"
  expect Distribution.of([own]).mean() == :exact(1.9)
  expect Distribution.of([own]).median() == :exact(1)
  expect sketched.group([4, 2, 4]) == own
}

test "a group's entries are the lowest ranked, weighed by their thresholds" {
  own = SketchedGraph.new(path(10), model.ten_ranks, 2).group([2, 4])
  expect own.entries.map(entry => entry.node) == [4, 2, 3, 1, 6, 8]
  expect own.entries.map(entry => entry.distance) == [0, 0, 1, 1, 2, 4]
  expect own.entries.map(entry => entry.weight) == [1.0, 1.0, 2.5, 2.5, 4.0, 5.0]
  expect own.count_within(0) == :exact(2.0) and own.count_within(1) == :estimate(7.0)
  expect own.count_within(3) == :estimate(11.0) and own.count_reachable() == :estimate(16.0)
}

fn sketched_streets() -> SketchedGraph {
  SketchedGraph.new(model.one_way_streets(), random_ranks(5, 1), 4)
}

test "a distance is from the nearest member, following edges outward" {
  own = sketched_streets().group([0, 1])
  expect own.entries[2..].map(entry => (entry.node, entry.distance)) == [(2, 3), (3, 4)]
  expect own.count_reachable() == :exact(4.0)
}

test "an empty group reaches exactly nothing" {
  expect sketched_streets().group([]).count_reachable() == :exact(0.0)
  expect SketchedGraph.new(Graph.directed(0, []), [], 1).group([]).closeness() == :exact(0.0)
}

test "a member outside the graph is refused" {
  sketched = sketched_streets()
  expect sketched.group([0, 5]) fails :no_such_member(5)
  outside = each(-1, 1 << 32, Int.min_value(), Int.max_value())
  expect sketched.group([outside, 6]) fails :no_such_member(node) and node == outside
  expect "{GroupError.no_such_member(5)}" == "the member 5 is outside the graph"
}

test "the same sketching serves single nodes, and refuses what `sketch_all` does" {
  ranks = random_ranks(10, 1)
  expect SketchedGraph.new(path(10), ranks, 2).sketches == sketch_all(path(10), ranks, 2)
  expect SketchedGraph.new(path(10), ranks, 0) fails KTooSmall { k: 0 }
  expect SketchedGraph.new(path(9), ranks, 2) fails RankError.wrong_count(9)
}

// A group's sketch is defined as that of an extra node, with a one-way edge of length 0 to each
// member.
fn with_extra_node(world: World, members: [Int]) -> World {
  var edges = copy world.edges
  if not world.is_directed {
    edges.append(world.edges.map(edge => Edge { ..edge, from: edge.to, to: edge.from }))
  }

  edges.append(members.map(to => Edge { from: world.node_count, to, length: 0 }))
  World { node_count: world.node_count + 1, edges, is_directed: true }
}

fn expect_extra_nodes_sketch(world: World, ranks: [F64], k: Int, members: [Int]) {
  expect SketchedGraph.new(world.graph(), ranks, k).group(members)
    == sketch_all(with_extra_node(world, members).graph(), ranks + [1.0], k)[world.node_count]
}

test "a group's sketch is an extra node's, on small graphs with tied ranks" (
  edges: List<SmallEdge>,
  is_directed: Bool,
  quarters: [Quarter; 8],
  k: SmallK,
  members: List<SmallNode>,
) {
  ranks = model.tied_ranks(quarters)
  expect_extra_nodes_sketch(model.small_world(edges, is_directed), ranks, k, members)
}

test "a group's sketch is an extra node's, on generated graphs" (seed: u32) {
  set_time_limit(120s)
  var rng = random.new(seed)
  world = model.varied_world(rng.between(1, 120), edit rng)
  k = [1, 2, 3, 5, 16, 33, 1000, Int.max_value()][rng.below(8)]
  members = List.filled_by(rng.below([4, 40][rng.below(2)]), _ => rng.below(world.node_count))
  expect_extra_nodes_sketch(world, model.varied_ranks(world.node_count, edit rng), k, members)
}

test "a group's sketch is an extra node's when ranks are 0, or as small as they may be" {
  world = World { node_count: 4, edges: [Edge { from: 1, to: 3 }], is_directed: true }
  expect_extra_nodes_sketch(world, [0.0, -0.0, 1e-30, 1e-30], 2, [2, 1, 0])
}

test "a group's counts are exact when they should be, and never fall" (k: SmallK, seed: u32) {
  var rng = random.new(seed)
  world = model.random_world(edit rng)
  members = List.filled_by(rng.below(5), _ => rng.below(world.node_count))
  own = SketchedGraph.new(world.graph(), random_ranks(world.node_count, seed), k).group(members)
  all = world.distances()
  distances = List.filled_by(all.size, node => members.filter_map(from => all[from][node]).min())
  expect own.entries.all(entry => distances[entry.node] == entry.distance)

  var previous = 0.0
  for radius in telling_radii(distances) {
    (count, truth) =
      (own.count_within(radius), distances.count(each => model.is_within(each, radius)))
    expect if truth <= k { count == :exact(F64(truth)) } else { count is :estimate(_) }
    expect count.value() >= previous
    previous = count.value()
  }
}

test "over many ranks, a group's counts are unbiased, with few members or more than k" {
  set_time_limit(120s)
  (members, truth) = each(([10, 14, 40], 22.0), (List.filled_by(12, at => 3 * at), 38.0))
  graph = path(60)
  trials = 2000
  var total = 0.0
  for seed in 0..trials {
    own = SketchedGraph.new(graph, random_ranks(60, seed), 8).group(members)
    total += own.count_within(4).value()
  }

  // The mean's own standard error is under 1%.
  expect (total / F64(trials) / truth - 1.0).abs() < 0.025
}
