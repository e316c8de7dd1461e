import ./ranking

test "random ranks repeat for a seed, and are accepted" {
  ranks = random_ranks(100, 1)
  expect ranks == random_ranks(100, 1) and ranks != random_ranks(100, 2)
  expect ranking.check(ranks, 100, 1) succeeds
}
