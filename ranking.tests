import random
import ./model

fn order(ranks: [F64]) -> List<u32> { sources(ranks).map(source => source.node) }

test "there has to be one rank for each node" {
  expect check([0.5], 2, 1) fails :wrong_count(2)
  expect check([0.5, 0.1, 0.2], 2, 1) fails :wrong_count(2)
}

test "a rank has to be from 0 to 1" {
  expect check([0.0, 1.0], 2, 1) succeeds
  bad = each(-0.1, 1.1, 0.0 / 0.0, F64.infinity())
  expect check([0.5, bad], 2, 1) fails :out_of_range(1)
}

test "no more than k ranks may be 0" {
  tiny = each(0.0, -0.0, 1e-300)
  expect check([tiny, 0.5, tiny], 3, 2) succeeds
  expect check([tiny, 0.5, tiny], 3, 1) fails :too_many_zeros
}

test "nodes are ordered by rank, and then by number" {
  expect order([0.7, 0.2, 0.7, 0.0, 0.2, -0.0]) == [3, 5, 1, 4, 0, 2]
}

test "nodes are ordered across many bands" {
  var rng = random.new(each(0..8))
  var ranks = model.varied_ranks(9000, edit rng)
  ranks.extend([1.0, 0.0, 0.25, -0.0, 1.0])
  expect order(ranks)
    == List.filled_by(ranks.size, node => u32(node)).sorted_by(node => ranks[node])
}

test "a refusal says what was wrong" {
  expect "{RankError.wrong_count(5)}" == "the graph needs 5 ranks, one for each node"
  expect "{RankError.out_of_range(3)}" == "the rank of node 3 isn't a number from 0 to 1"
  expect "{RankError.too_many_zeros}"
    == "more than k ranks are 0 or nearly 0, so they can't be random"
}
