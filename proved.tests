import ./model { SmallEdge, SmallK, SmallNode, is_within }
import ./reach { random_ranks }

// The claims are checked as these run, against the definitions in walks.stet. The counts are also
// compared with the model, which shares nothing with those.
test "a study gives its answers" (
  edges: List<SmallEdge>,
  is_directed: Bool,
  passes: [Bool; 8],
  owner: SmallNode,
  k: SmallK,
) {
  world = model.small_world(edges, is_directed)
  study = Study {
    graph: world.graph(),
    ranks: random_ranks(world.node_count, 1),
    k,
    test: :only(passes.list()),
  }

  others = model.neighborhood(owner, world.distances()[owner], 2)
  count = study.count(owner, 2)
  expect (count is :exact(_)) == (others.size <= k)
  if others.size <= k {
    expect count.value() == F64(others.count(node => passes[node]))
  }

  expect study.count_pairs([owner], 2) == count
}

test "a study of a path has its true closeness, mean and median" {
  study = Study { graph: model.path(3), ranks: [0.3, 0.1, 0.2], k: 2, test: :everyone }
  expect study.count_reachable(0) == :exact(2.0) and study.closeness(0) == :exact(1.5)
  expect study.mean([0, 1, 2]) == :exact(8.0 / 6.0) and study.quantile([0, 1, 2], 0.5) == :exact(1)
}

test "a study of a path has a group's true count and closeness" {
  study = Study { graph: model.path(4), ranks: [0.3, 0.1, 0.2, 0.4], k: 4, test: :everyone }
  expect study.group_count([0, 1], 1) == :exact(3.0)
    and study.group_closeness([0, 1]) == :exact(1.5)
}

test "a study of a path has its picks" {
  study = Study { graph: model.path(4), ranks: [0.3, 0.1, 0.2, 0.4], k: 1, test: :everyone }
  expect study.picks(1, 5, none, []).map(pick => (pick.node, pick.adds)) == [(1, 3), (2, 1)]
}

test "a study of a path has its counts by amounts" {
  study = Study { graph: model.path(4), ranks: [0.3, 0.1, 0.2, 0.4], k: 3, test: :everyone }
  amounts = Amounts { listed: [1, 20, 300], others: 4000 }
  expect study.count_by(1, 2, amounts) == :exact(4301.0)
  expect study.group_count_by([0, 1], 1, amounts) == :exact(321.0)
  expect study.count_by(1, 2, Amounts { ..amounts, others: -1 }) fails :negative_amount(3)
  expect study.group_count_by([0, 1], 1, Amounts { listed: [1], others: 1 << 53 }) fails :too_large

  own = sketch_all(study.graph, study.ranks, 1)[0]
  expect a_count_by_amounts_never_falls(own, amounts, 1, 3)
  expect amounts_of_one_change_nothing(own, 3) and all_is_within_the_largest_radius(own, amounts)
}
