part of tally

// Whether the limits let a search back from any node through to each candidate that covers it.
spec fn lets_all_through(graph: Graph, radius: Int, candidates: [Int], limits: [Int]) -> Bool {
  every candidate in candidates {
    every node: Int {
      if is_within(distance(graph, candidate, node), radius) {
        is_clear(graph, limits, candidate, node)
      }
    }
  }
}

spec fn are_gains(
  graph: Graph,
  radius: Int,
  candidates: [Int],
  is_counted: [Bool],
  gains: [Int],
) -> Bool {
  gains.size == graph.node_count()
    and is_counted.size == gains.size
    and every candidate in candidates {
      0 <= candidate < gains.size
        and gains[candidate] == open_gain(graph, radius, is_counted, candidate)
    }
}

spec fn are_changed(before: [Int], after: [Int], all: [Found], change: Int) -> Bool {
  after.size == before.size and every node, gain in after {
    gain == before[node] + if (any found in all { found.node == node }) { change } else { 0 }
  }
}

proof fn slack_lets_all_through(
  graph: Graph,
  reversed: Graph,
  radius: Int,
  candidates: [Int],
  slack: [Int],
) {
  require graph.is_reversed_in(reversed)
  require every candidate in candidates {
    every other, left in slack {
      if is_within(distance(reversed, other, candidate), radius) {
        left >= radius - distance(reversed, other, candidate)
      }
    }
  }

  claim lets_all_through(graph, radius, candidates, slack)

  prove every candidate in candidates {
    every node: Int {
      if is_within(distance(graph, candidate, node), radius) {
        is_clear(graph, slack, candidate, node)
      }
    }
  } by {
    cover.slack_is_clear(reversed, graph, radius, slack, candidate, node)
  }
}

proof fn toggles_gains(
  trip: Trip,
  candidates: [Int],
  covering: [Found],
  was_counted: [Bool],
  before: [Int],
  after: [Int],
  node: Int,
) {
  require trip.starts == [node], trip.finds(covering), 0 <= node < was_counted.size
  require lets_all_through(trip.graph, trip.radius, candidates, trip.limits)
  require are_gains(trip.graph, trip.radius, candidates, was_counted, before)
  require are_changed(before, after, covering, if was_counted[node] { -1 } else { 1 })

  spec is_counted = was_counted.with_item_at(node, not was_counted[node])

  claim are_gains(trip.graph, trip.radius, candidates, is_counted, after)

  prove every candidate in candidates {
    after[candidate] == open_gain(trip.graph, trip.radius, is_counted, candidate)
  } by {
    toggles_one(trip.graph, trip.radius, was_counted, is_counted, node, candidate)
  }
}

proof fn toggles_one(
  graph: Graph,
  radius: Int,
  was_counted: [Bool],
  is_counted: [Bool],
  node: Int,
  candidate: Int,
) {
  require 0 <= node < was_counted.size,
    is_counted == was_counted.with_item_at(node, not was_counted[node])

  spec change = if was_counted[node] { -1 } else { 1 }

  claim open_gain(graph, radius, is_counted, candidate)
      - open_gain(graph, radius, was_counted, candidate)
    == if is_within(distance(graph, candidate, node), radius) { change } else { 0 }

  differ_at_one(
    was_counted.size,
    node,
    other => is_counted.get(other) == true and is_within(distance(graph, candidate, other), radius),
    other => was_counted.get(other) == true
      and is_within(distance(graph, candidate, other), radius),
  )
}

proof fn differ_at_one(size: Int, node: Int, now: fn(Int) -> Bool, before: fn(Int) -> Bool) {
  require size >= 0,
    node >= 0,
    every other in 0..size { other == node or now(other) == before(other) }
  decreases size

  claim range_list(0, size).count(now) - range_list(0, size).count(before)
    == if node < size { Int(now(node)) - Int(before(node)) } else { 0 }

  if size > 0 { differ_at_one(size - 1, node, now, before) }
}
