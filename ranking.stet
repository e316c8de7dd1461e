// The random ranks that the user supplies, one for each node.

part proofs/ranking

import parallel
import ./buckets { are_starts, bucket, bucket_at, joined }
import ./sketch { Weight }

// A weight is 1 divided by a rank, and is kept in an F32, which this leaves room in.
const smallest_threshold = 1e-30

const nodes_per_band = 2048

pub type RankError = wrong_count(Int) | out_of_range(Int) | too_many_zeros

RankError is Shown {
  fn text(self) -> Text {
    match self {
      :wrong_count(needed) => "the graph needs {needed} ranks, one for each node"
      :out_of_range(node) => "the rank of node {node} isn't a number from 0 to 1"
      :too_many_zeros => "more than k ranks are 0 or nearly 0, so they can't be random"
    }
  }
}

// Refuses ranks that would give meaningless or infinite estimates.
internal fn check(ranks: [F64], node_count: Size, k: Int) fails RankError {
  claim succeeds == are_usable(ranks, node_count, k)

  if ranks.size != node_count { fail :wrong_count(node_count) }
  if ranks.find_where(rank => not (0.0 <= rank <= 1.0)) is some(node) { fail :out_of_range(node) }

  // A threshold always has k ranks below it, so up to k of them can be 0 and do no harm.
  if ranks.count(rank => rank < smallest_threshold) > k { fail :too_many_zeros }
}

// A node to search from, and the weight of the entries that have its rank as their threshold.
pub data Source { node: u32, weight: Weight }

data Ranked { rank: F64, node: u32 }

// The nodes, lowest rank first. Of two that tie, the one with the lower number counts as lower. A
// node's position here is its turn, which compares as its rank does, and never ties.
//
// The ranks are dealt into bands of equal width, and then the cores sort those.
internal fn sources(ranks: [F64]) -> List<Source> {
  proved require ranks.size <= 1 << 31 and every rank in ranks { 0.0 <= rank <= 1.0 }

  claim are_in_turn(result, ranks)

  ranked = in_order(parallel.filled_by(ranks.size, node => Ranked {
    rank: ranks[node].abs(),
    node: u32(node),
  }))

  found = parallel.map(ranked, one => Source { node: one.node, weight: weight_of(one.rank) })
  proof sorted_are_in_turn(ranks, ranked, found)
  found
}

fn in_order(take unsorted: List<Ranked>) -> List<Ranked> {
  proved require every node, one in unsorted { one.node == node and is_unsigned(one.rank) }

  claim result.size == unsorted.size and is_sorted_part(result, unsorted)

  scale = u32(unsorted.size / nodes_per_band)
  parts = [unsorted[..]]
  bounds = buckets.starts_of(parts, Int(scale) + 1, one => band_of(one, scale))
  var ranked = List.filled(bounds[bounds.size - 1], Ranked { rank: 0.0, node: 0 })
  buckets.deal(parts, bounds, one => band_of(one, scale), one => one, edit ranked)
  prove identical(joined(parts), unsorted)
  prove every band in 0..bounds.size - 1 {
    identical(ranked[bounds[band]..bounds[band + 1]], in_band(unsorted, scale, band))
  }

  prove every band in 0..bounds.size - 1 {
    is_in_node_order(ranked[bounds[band]..bounds[band + 1]])
  } by {
    band_is_in_node_order(unsorted, scale, band)
  }

  parallel.parts(edit ranked, bounds, (number, edit band) => {
    invariant every i in 0..number {
      is_band(ranked[bounds[i]..bounds[i + 1]], unsorted, scale, i)
    }

    invariant every i in number..bounds.size - 1 {
      identical(ranked[bounds[i]..bounds[i + 1]], in_band(unsorted, scale, i))
    }

    spec before = band
    sort_band(edit band)
    proof sorted_band(before, band, unsorted, scale, number)
  })

  proof bands_are_in_order(ranked, bounds, unsorted, scale)
  proof bands_have_all(bounds, unsorted, scale, bounds.size - 1)
  ranked
}

// Floats with no sign are in the same order as their bits, and `abs` has taken it off any -0.
fn sort_band(edit band: [Ranked]) {
  claim if is_in_node_order(old band) { is_sorted_part(band, old band) }

  band.sort_by_int(one => one.bits())
}

fn Ranked.bits(self) -> Int { Int(@rank.bits() & u64(Int.max_value())) }

fn band_of(one: Ranked, scale: u32) -> Int { (one.rank * F64(scale)).to_int_clamped(0, scale) }

// `check` leaves too few ranks under the smallest threshold for any of them to be one.
internal fn weight_of(rank: F64) -> Weight {
  if rank < smallest_threshold { 0.0 } else { F32(1.0 / rank) }
}

// The limit is written out, so that a change to the code's constant can't change the claims.
pub spec fn are_usable(ranks: [F64], node_count: Int, k: Int) -> Bool {
  ranks.size == node_count
    and (every rank in ranks { 0.0 <= rank <= 1.0 })
    and ranks.count(rank => rank < 1e-30) <= k
}

pub spec fn is_lower(ranks: [F64], node: Int, other: Int) -> Bool {
  0 <= node < ranks.size
    and 0 <= other < ranks.size
    and (ranks[node] < ranks[other] or (ranks[node] == ranks[other] and node < other))
}

pub spec fn turn_of(sources: [Source], node: Int) -> Int {
  opaque

  claim 0 <= result <= sources.size
  claim result == sources.size or sources[result].node == node

  sources.find_where(source => source.node == node) else sources.size
}

// Whether each node has one turn.
pub spec fn has_each_once(sources: [Source]) -> Bool {
  (every turn, source in sources {
    source.node < sources.size and turn_of(sources, source.node) == turn
  }) and every node in 0..sources.size { turn_of(sources, node) < sources.size }
}

pub spec fn are_in_turn(sources: [Source], ranks: [F64]) -> Bool {
  sources.size == ranks.size
    and has_each_once(sources)
    and (every source in sources { is_weight_for(source.weight, ranks[source.node]) })
    and every later in 0..sources.size {
      every turn in 0..later { is_lower(ranks, sources[turn].node, sources[later].node) }
    }
}

pub spec fn is_weight_for(weight: Weight, rank: F64) -> Bool {
  rank < smallest_threshold or weight == F32(1.0 / rank)
}
