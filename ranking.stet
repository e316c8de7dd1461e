// The random ranks that the user supplies, one for each node.

import parallel
import ./sketch { Weight }

// A weight is 1 divided by a rank, and is kept in an F32, which this leaves room in.
const smallest_threshold = 1e-30

const nodes_per_band = 2048

pub type RankError = wrong_count(Int) | out_of_range(Int) | too_many_zeros

RankError is Shown {
  fn text(self) -> Text {
    match self {
      :wrong_count(needed) => "the graph needs {needed} ranks, one for each node"
      :out_of_range(node) => "the rank of node {node} isn't a number from 0 to 1"
      :too_many_zeros => "more than k ranks are 0 or nearly 0, so they can't be random"
    }
  }
}

// Refuses ranks that would give meaningless or infinite estimates.
internal fn check(ranks: [F64], node_count: Size, k: Int) fails RankError {
  claim succeeds == are_usable(ranks, node_count, k)

  if ranks.size != node_count { fail :wrong_count(node_count) }
  if ranks.find_where(rank => not (0.0 <= rank <= 1.0)) is some(node) { fail :out_of_range(node) }

  // A threshold always has k ranks below it, so up to k of them can be 0 and do no harm.
  if ranks.count(rank => rank < smallest_threshold) > k { fail :too_many_zeros }
}

// A node to search from, and the weight of the entries that have its rank as their threshold.
pub data Source { node: u32, weight: Weight }

data Ranked { rank: F64, node: u32 }

// The nodes, lowest rank first. Of two that tie, the one with the lower number counts as lower. A
// node's position here is its turn, which compares as its rank does, and never ties.
//
// The ranks are dealt into bands of equal width, and then the cores sort those.
internal fn sources(ranks: [F64]) -> List<Source> {
  scale = ranks.size / nodes_per_band
  var bounds = List.filled(scale + 2, 0)
  for rank in ranks { bounds[band_of(rank, scale) + 1] += 1 }
  for band in 0..=scale { bounds[band + 1] += bounds[band] }

  var ranked = List.filled(ranks.size, Ranked { rank: 0.0, node: 0 }), next = copy bounds
  for node, rank in ranks {
    edit at = next[band_of(rank, scale)]
    ranked[at] = Ranked { rank: rank.abs(), node: u32(node) }
    at += 1
  }

  // Floats with no sign are in the same order as their bits, and `abs` has taken it off any -0.
  parallel.parts(
    edit ranked,
    bounds,
    (_, edit band) => band.sort_by_int(one => Int(one.rank.bits())),
  )
  parallel.map(ranked, one => Source { node: one.node, weight: weight_of(one.rank) })
}

fn band_of(rank: F64, scale: Int) -> Int { Int(rank * F64(scale)) }

// `check` leaves too few ranks under the smallest threshold for any of them to be one.
fn weight_of(rank: F64) -> Weight {
  if rank < smallest_threshold { 0.0 } else { F32(1.0 / rank) }
}

pub spec fn are_usable(ranks: [F64], node_count: Int, k: Int) -> Bool {
  ranks.size == node_count
    and (every rank in ranks { 0.0 <= rank <= 1.0 })
    and ranks.count(rank => rank < smallest_threshold) <= k
}
