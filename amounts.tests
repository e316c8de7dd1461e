// Counts in which each node counts for an amount.
import random
import ./model { SmallK, is_within, path, telling_radii }
import ./plain
import ./reach { AmountError, Sketch, SketchedGraph, random_ranks, sketch_all }

fn square(node: Int) -> Int { node * node }

test "an exact count is the sum of the others' amounts, with or without a test" {
  own = sketch_all(path(10), random_ranks(10, each(0..5)), 4)[2]
  expect own.count_within_by(-1, square) == :exact(0.0)
  expect own.count_within_by(1, square) == :exact(10.0)
  expect own.count_within_by(2, square) == :exact(26.0)
  expect own.only(node => node % 2 == 0).count_within_by(2, square) == :exact(16.0)
  expect own.count_within_by(3, square) is :estimate(_)
}

test "a group counts its members' amounts" {
  ranks = random_ranks(10, each(0..5))
  own = SketchedGraph.new(path(10), ranks, 6).group([2, 4])
  expect own.count_within_by(0, square) == :exact(20.0)
  expect own.count_within_by(1, square) == :exact(55.0)

  whole = SketchedGraph.new(path(10), ranks, 10)
  expect whole.group([2, 4]).count_reachable_by(square) == :exact(285.0)
  expect whole.group([]).count_reachable_by(square) == :exact(0.0)
}

// Its entries are the nodes 4, 2, 3, 1, 6 and 8, which weigh 1, 1, 2.5, 2.5, 4 and 5.
fn sampled_group() -> Sketch {
  SketchedGraph.new(path(10), model.ten_ranks, 2).group([2, 4])
}

test "an estimate adds up each entry's weight times its amount" {
  own = sampled_group()
  expect own.count_within_by(0, square) == :exact(20.0)
  expect own.count_within_by(1, square) == :estimate(45.0)
  expect own.count_within_by(3, square) == :estimate(189.0)
  expect own.count_reachable_by(square) == :estimate(509.0)
}

test "a sketch can be asked again with other amounts" {
  own = sampled_group()
  expect own.count_within_by(3, _ => 1) == :estimate(11.0)
  expect own.count_within_by(3, _ => 0) == :estimate(0.0)
  expect own.count_within_by(3, node => node % 2) == :estimate(5.0)
  expect own.only(node => node % 2 == 1).count_within(3) == :estimate(5.0)
}

test "amounts are counted along the direction of the edges" {
  amounts = [100, 200, 30, 4, 5000]
  sketches = sketch_all(model.one_way_streets(), random_ranks(5, each(0..5)), 4)
  expect sketches[0].count_reachable_by(node => amounts[node]) == :exact(34.0)
  expect sketches[4].count_reachable_by(node => amounts[node]) == :exact(134.0)
  expect sketches[3].count_reachable_by(node => amounts[node]) == :exact(0.0)
}

test "a negative amount is refused, since it would make a count fall" {
  own = sketch_all(path(4), random_ranks(4, 1), 3)[0]
  gains = [-7, 5, each(-1, Int.min_value()), -2]
  expect own.count_within_by(2, node => gains[node]) fails :negative_amount(2)
  expect own.count_reachable_by(node => gains[node]) fails :negative_amount(2)
  expect sampled_group().count_within_by(3, node => 5 - node) fails :negative_amount(6)
  expect "{AmountError.negative_amount(2)}"
    == "the node 2 has a negative amount, so a count could fall"

  // The amounts of nodes that aren't counted don't matter.
  expect own.count_within_by(1, node => gains[node]) == :exact(5.0)
  expect own.only(node => node == 1).count_reachable_by(node => gains[node]) == :exact(5.0)
}

test "only the entries within the radius are asked for their amounts, once each and in order" {
  var asked = List<Int>()
  _ = sampled_group().count_within_by(3, node => {
    asked.push(node)
    1
  })

  expect asked == [4, 2, 3, 1, 6]
}

test "an exact count is right to the last digit up to 2^53, and is refused over that, in any order" {
  own = sketch_all(path(4), random_ranks(4, 1), each(3, 4))[0]
  most = 1 << 53
  expect own.count_reachable_by(node => [0, most - 3, 1, 1][node]) == :exact(F64(most - 1))
  for amounts in [[0, most - 2, 1, 1], [0, 1, 1, most - 2]] {
    expect own.count_reachable_by(node => amounts[node]) == :exact(F64(most))
  }

  for amounts in [[0, most - 1, 1, 1], [0, most, 1, 1], [0, 1, 1, most], [0, most, 2, 0]] {
    expect own.count_reachable_by(node => amounts[node]) fails :too_large
  }

  expect own.count_within_by(1, _ => most + 1) fails :too_large
  expect own.count_reachable_by(_ => Int.max_value()) fails :too_large
  expect own.count_reachable_by(_ => 1 << 60) fails :too_large
  expect "{AmountError.too_large}"
    == "the amounts add up to more than 2^53, which is too much to give exactly"

  expect sketch_all(path(4), random_ranks(4, 1), 1)[0].count_reachable_by(_ => most) is :estimate(_)
}

test "an estimate takes the largest amounts and weights" {
  own = sketch_all(path(3), [0.0, 1.0, 1e-30], 1)[1]
  expect own.count_reachable_by(_ => Int.max_value()) == :estimate(F64(F32(1e30)) * 2.0.powi(63))
}

// `distances` has the true distance of each node that the sketch should count, and else none.
fn expect_counts(own: Sketch, distances: [Int?], amounts: [Int]) {
  nodes = List.filled_by(distances.size, node => node)
  var previous = 0.0
  for radius in telling_radii(distances) {
    count = own.count_within_by(radius, node => amounts[node])
    if own.count_within(radius) is :exact(_) {
      counted = nodes.filter(node => is_within(distances[node], radius))
      expect count == :exact(F64(counted.sum(node => amounts[node])))
    } else {
      expect count == :estimate(plain.count_within_by(own.entries, radius, amounts))
    }

    expect own.count_within_by(radius, _ => 1) == own.count_within(radius)
    expect count.value() >= previous
    previous = count.value()
  }

  expect own.count_reachable_by(node => amounts[node]).value() == previous
  expect own.count_reachable_by(_ => 1) == own.count_reachable()
}

fn expect_counts_with_and_without_a_test(own: Sketch, distances: [Int?], amounts: [Int]) {
  expect_counts(own, distances, amounts)
  passing =
    List.filled_by(distances.size, node => if node % 3 > 0 { distances[node] } else { none })
  expect_counts(own.only(node => node % 3 > 0), passing, amounts)
}

test "a node's and a group's counts by amounts keep the rules, on generated graphs" (
  k: SmallK,
  seed: u32,
) {
  var rng = random.new(seed)
  world = model.random_world(edit rng)
  size = world.node_count
  sketched = SketchedGraph.new(world.graph(), model.varied_ranks(size, edit rng), k)
  amounts = List.filled_by(size, _ => rng.below(1 << rng.below(50)))
  all = world.distances()

  owner = rng.below(size)
  others = List.filled_by(size, node => if node == owner { none } else { all[owner][node] })
  expect_counts_with_and_without_a_test(sketched.sketches[owner], others, amounts)

  members = List.filled_by(rng.below(5), _ => rng.below(size))
  nearest = List.filled_by(size, node => members.filter_map(from => all[from][node]).min())
  expect_counts_with_and_without_a_test(sketched.group(members), nearest, amounts)
}

test "over many ranks, a group's counts are unbiased when a few nodes hold most of the total" {
  set_time_limit(120s)
  graph = path(60)
  trials = 2000
  var total = 0.0
  for seed in 0..trials {
    own = SketchedGraph.new(graph, random_ranks(60, seed), 8).group([10, 14, 40])
    total += own.count_within_by(4, node => if node % 6 == 0 { 1000 } else { 1 }).value()
  }

  // Of the 22 nodes, 6, 12, 18, 36 and 42 hold 1,000 each. The mean's standard error is about 1%.
  expect (total / F64(trials) / 5017.0 - 1.0).abs() < 0.04
}
