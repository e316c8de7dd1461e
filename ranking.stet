// The random ranks that the user supplies, one for each node.

import ./sketch { Weight }

// A weight is 1 divided by a rank, and is kept in an F32, which this leaves room in.
const smallest_threshold = 1e-30

pub type RankError = wrong_count(Int) | out_of_range(Int) | too_many_zeros

RankError is Shown {
  fn text(self) -> Text {
    match self {
      :wrong_count(needed) => "the graph needs {needed} ranks, one for each node"
      :out_of_range(node) => "the rank of node {node} isn't a number from 0 to 1"
      :too_many_zeros => "more than k ranks are 0 or nearly 0, so they can't be random"
    }
  }
}

// Refuses ranks that would give meaningless or infinite estimates.
internal fn check(ranks: [F64], node_count: Size, k: Int) fails RankError {
  claim succeeds == are_usable(ranks, node_count, k)

  if ranks.size != node_count { fail :wrong_count(node_count) }
  if ranks.find_where(rank => not (0.0 <= rank <= 1.0)) is some(node) { fail :out_of_range(node) }

  // A threshold always has k ranks below it, so up to k of them can be 0 and do no harm.
  if ranks.count(rank => rank < smallest_threshold) > k { fail :too_many_zeros }
}

// The nodes, lowest rank first. Of two that tie, the one with the lower number counts as lower.
internal fn order(ranks: [F64]) -> List<u32> {
  claim result.all_distinct(node => node)
  claim every node: u32 { result.has(node) == (node < ranks.size) }

  var nodes = List.filled_by(ranks.size, node => u32(node))
  nodes.sort_by(node => ranks[node])
  nodes
}

// A node to search from, and the weight of the entries that have its rank as their threshold.
pub data Source { node: u32, weight: Weight }

// The nodes, lowest rank first. A node's position here is its turn, which compares as its rank
// does, and never ties.
internal fn sources(ranks: [F64]) -> List<Source> {
  order(ranks).map(node => Source { node, weight: weight_of(ranks[node]) })
}

// `check` leaves too few ranks under the smallest threshold for any of them to be one.
fn weight_of(rank: F64) -> Weight {
  if rank < smallest_threshold { 0.0 } else { F32(1.0 / rank) }
}

pub spec fn are_usable(ranks: [F64], node_count: Int, k: Int) -> Bool {
  ranks.size == node_count
    and (every rank in ranks { 0.0 <= rank <= 1.0 })
    and ranks.count(rank => rank < smallest_threshold) <= k
}
