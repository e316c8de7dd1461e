part of picking

spec fn are_open(
  graph: Graph,
  radius: Int,
  candidates: [Int],
  members: [Int],
  passes: fn(Int) -> Bool,
  is_open: [Bool],
) -> Bool {
  is_open.size == graph.node_count() and every node, each in is_open {
    each
      == (passes(node)
        and covers(graph, radius, candidates, node)
        and not covers(graph, radius, members, node))
  }
}

proof fn counts_closed(was_open: [Bool], is_open: [Bool], is_closed: fn(Int) -> Bool) {
  require is_open.size == was_open.size
  require every node, each in is_open { Int(was_open[node]) - Int(each) == Int(is_closed(node)) }

  claim was_open.count(each => each) - is_open.count(each => each)
    == range_list(0, is_open.size).count(is_closed)

  if not is_open.is_empty() {
    counts_closed(was_open[..is_open.size - 1], is_open[..is_open.size - 1], is_closed)
  }
}

proof fn one_more_pick(
  graph: Graph,
  radius: Int,
  candidates: [Int],
  members: [Int],
  passes: fn(Int) -> Bool,
  found: [Pick],
  pick: Pick,
  was_open: [Bool],
  is_open: [Bool],
) {
  require are_open(graph, radius, candidates, members + nodes_of(found), passes, was_open)
  require are_true_picks(graph, radius, members, passes, found), candidates.has(pick.node)
  require is_open.size == was_open.size,
    pick.adds == was_open.count(each => each) - is_open.count(each => each)
  require every node, each in is_open {
    each == (was_open[node] and not covers(graph, radius, [pick.node], node))
  }

  claim are_open(graph, radius, candidates, members + nodes_of(found + [pick]), passes, is_open)
  claim are_true_picks(graph, radius, members, passes, found + [pick])

  earlier = members + nodes_of(found)
  prove members + nodes_of(found + [pick]) == earlier + [pick.node]
  counts_closed(was_open, is_open, node => {
    passes(node)
      and covers(graph, radius, [pick.node], node)
      and not covers(graph, radius, earlier, node)
  })
}

proof fn gains_add_up(
  graph: Graph,
  radius: Int,
  members: [Int],
  passes: fn(Int) -> Bool,
  first: [Int],
  second: [Int],
) {
  claim gain(graph, radius, members, passes, first + second)
    == gain(graph, radius, members, passes, first)
      + gain(graph, radius, members + first, passes, second)
}

pub proof fn none_is_counted_twice(
  graph: Graph,
  radius: Int,
  members: [Int],
  passes: fn(Int) -> Bool,
  all: [Pick],
) {
  require are_true_picks(graph, radius, members, passes, all)

  claim all.sum(pick => pick.adds) == gain(graph, radius, members, passes, nodes_of(all))

  if all.last() is some(last) {
    before = all[..all.size - 1]
    none_is_counted_twice(graph, radius, members, passes, before)
    prove nodes_of(all) == nodes_of(before) + [last.node]
    gains_add_up(graph, radius, members, passes, nodes_of(before), [last.node])
  }
}

proof fn one_more_best_pick(
  graph: Graph,
  radius: Int,
  candidates: [Int],
  members: [Int],
  passes: fn(Int) -> Bool,
  found: [Pick],
  pick: Pick,
  is_open: [Bool],
) {
  spec earlier = members + nodes_of(found)

  require are_open(graph, radius, candidates, earlier, passes, is_open), candidates.has(pick.node)
  require are_best_picks(graph, radius, candidates, members, passes, found)
  require are_true_picks(graph, radius, members, passes, found + [pick])
  require tally.is_best(graph, radius, candidates, is_open, pick.node)

  claim are_best_picks(graph, radius, candidates, members, passes, found + [pick])

  prove every other in candidates {
    tally.open_gain(graph, radius, is_open, other) == gain(graph, radius, earlier, passes, [other])
  }
}
