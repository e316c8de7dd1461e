// Chooses the very best pick, when few nodes pass the test. A search back from one of those finds
// all the candidates that cover it, so their gains are known without a search from any of them.
// Each node takes one search to be counted, and another to be taken off once it's covered.

part proofs/tally

import ../edges { Graph }
import ../specs/truth { is_within }
import ../specs/walks { distance }
import ./cover
import ./explorer { Explorer, Found, Trip, is_clear }

pub type Tally {
  pub readonly graph: read Graph,
  pub readonly radius: Int,
  pub readonly candidates: [Int],
  // These keep a search back from a node to the paths that lead from a candidate.
  limits: List<Int>,
  // The nodes that were open at the last choice, and how many of them each candidate covers.
  is_counted: List<Bool>,
  gains: List<Int>,
}
  claim lets_all_through(@graph, @radius, @candidates, @limits)
  claim are_gains(@graph, @radius, @candidates, @is_counted, @gains)

internal fn Tally.new(
  graph: Graph,
  reversed: Graph,
  radius: Int,
  candidates: [Int],
  edit explorer: Explorer,
) -> Tally {
  from graph, candidates

  proved require graph.is_reversed_in(reversed)
  proved require every node in candidates { 0 <= node < graph.node_count() }

  claim result.is_for(graph, radius, candidates)

  limits = explorer.slack(reversed, candidates, radius)
  is_counted = List.filled(graph.node_count(), false)
  gains = List.filled(graph.node_count(), 0)
  proof slack_lets_all_through(graph, reversed, radius, candidates, limits)
  Tally { graph, radius, candidates, limits, is_counted, gains }
}

// Returns the candidate that covers the most open nodes, and of equals the lowest numbered.
internal fn Tally.choose(edit self, is_open: [Bool], edit explorer: Explorer) -> Int {
  require is_open.size == @is_counted.size

  claim @is_for(old @graph, old @radius, old @candidates)
  claim is_best(@graph, @radius, @candidates, is_open, result)

  for node, is_to_count in is_open {
    if @is_counted[node] != is_to_count { @toggle(node, edit explorer) }
  }

  prove @is_counted == is_open
  gains = @gains[..]
  @candidates.min_by(node => (-gains[node], node)) else panic("some candidate covers an open node")
}

// Counts a node for each candidate that covers it, or takes it off if it was counted.
fn Tally.toggle(edit self, node: Int, edit explorer: Explorer) {
  claim @is_for(old @graph, old @radius, old @candidates)
  claim @is_counted == (old @is_counted).with_item_at(node, not (old @is_counted)[node])

  change = if @is_counted[node] { -1 } else { 1 }
  covering = explorer.search(@graph, [node], @radius, @limits)
  add_to_each(edit @gains, covering, change)
  @is_counted[node] = not @is_counted[node]
  proof toggles_gains(
    Trip { graph: @graph, starts: [node], radius: @radius, limits: @limits },
    @candidates,
    covering,
    old @is_counted,
    old @gains,
    @gains,
    node,
  )
}

fn add_to_each(edit gains: [Int], all: [Found], change: Int) {
  proved require all.all_distinct(found => found.node)

  claim are_changed(old gains, gains, all, change)

  for found in all { gains[found.node] += change }
}

// The claims above are written in terms of these definitions.

pub spec fn Tally.is_for(self, graph: Graph, radius: Int, candidates: [Int]) -> Bool {
  identical(@graph, graph) and @radius == radius and @candidates == candidates
}

// How many open nodes a candidate covers.
pub spec fn open_gain(graph: Graph, radius: Int, is_open: [Bool], candidate: Int) -> Int {
  range_list(0, is_open.size).count(node => {
    is_open.get(node) == true and is_within(distance(graph, candidate, node), radius)
  })
}

pub spec fn is_best(
  graph: Graph,
  radius: Int,
  candidates: [Int],
  is_open: [Bool],
  node: Int,
) -> Bool {
  most = open_gain(graph, radius, is_open, node)
  every other in candidates {
    gain = open_gain(graph, radius, is_open, other)
    gain < most or (gain == most and node <= other)
  }
}
