part of ranking

spec fn is_unsigned(rank: F64) -> Bool { 0.0 <= rank <= 1.0 and rank.bits() < 1 << 63 }

spec fn Ranked.is_lower(self, other: Ranked) -> Bool {
  @rank < other.rank or (@rank == other.rank and @node < other.node)
}

// Whether these are in order, and each is one of `all`.
spec fn is_sorted_part(part: [Ranked], all: [Ranked]) -> Bool {
  (every j in 0..part.size {
    every i in 0..j { part[i].is_lower(part[j]) }
  })
    and every one in part {
      any other in all { identical(one, other) }
    }
}

spec fn in_band(all: [Ranked], scale: u32, band: Int) -> List<Ranked> {
  bucket(all, one => band_of(one, scale), band)
}

spec fn is_band(part: [Ranked], all: [Ranked], scale: u32, band: Int) -> Bool {
  opaque
  is_sorted_part(part, all)
    and every one in part { band_of(one, scale) == band and is_unsigned(one.rank) }
}

proof fn sorted_band(before: [Ranked], after: [Ranked], all: [Ranked], scale: u32, band: Int) {
  require identical(before, in_band(all, scale, band)), is_sorted_part(after, before)
  require every one in all { is_unsigned(one.rank) }

  claim is_band(after, all, scale, band)
}

proof fn lower_band_is_lower(a: Ranked, b: Ranked, scale: u32) {
  require 0.0 <= a.rank <= 1.0, 0.0 <= b.rank <= 1.0, band_of(a, scale) < band_of(b, scale)

  claim a.rank < b.rank

  if b.rank <= a.rank { prove b.rank * F64(scale) <= a.rank * F64(scale) }
}

spec fn are_bands(ranked: [Ranked], bounds: [Int], all: [Ranked], scale: u32) -> Bool {
  bounds.size >= 1
    and bounds[0] == 0
    and bounds[bounds.size - 1] == ranked.size
    and buckets.are_rising(bounds)
    and every i in 0..bounds.size - 1 { is_band(ranked[bounds[i]..bounds[i + 1]], all, scale, i) }
}

proof fn bands_are_in_order(ranked: [Ranked], bounds: [Int], all: [Ranked], scale: u32) {
  require are_bands(ranked, bounds, all, scale)

  claim is_sorted_part(ranked, all)

  prove every at, one in ranked {
    any other in all { identical(one, other) }
  } by {
    is_in_its_band(ranked, bounds, all, scale, at)
  }

  prove every j in 0..ranked.size {
    every i in 0..j { ranked[i].is_lower(ranked[j]) }
  } by {
    if bucket_at(bounds, i) < bucket_at(bounds, j) {
      lower_band_is_lower(ranked[i], ranked[j], scale)
    }
  }
}

proof fn is_in_its_band(ranked: [Ranked], bounds: [Int], all: [Ranked], scale: u32, at: Int) {
  require are_bands(ranked, bounds, all, scale), 0 <= at < ranked.size

  spec band = bucket_at(bounds, at)

  claim band_of(ranked[at], scale) == band and 0.0 <= ranked[at].rank <= 1.0
  claim any other in all { identical(ranked[at], other) }
  claim every i in bounds[band]..at { ranked[i].is_lower(ranked[at]) }
}

proof fn bands_have_all(bounds: [Int], all: [Ranked], scale: u32, band: Int) {
  require are_starts(bounds, all, one => band_of(one, scale)), 0 <= band < bounds.size

  claim bounds[band] == all.count(one => band_of(one, scale) < band)

  if band > 0 { bands_have_all(bounds, all, scale, band - 1) }
}

proof fn sorted_are_in_turn(ranks: [F64], ranked: [Ranked], found: [Source]) {
  require ranked.size == ranks.size, found.size == ranks.size
  require every j in 0..ranked.size {
    every i in 0..j { ranked[i].is_lower(ranked[j]) }
  }

  require every turn, one in ranked {
    one.node < ranks.size
      and one.rank == ranks[one.node]
      and found[turn].node == one.node
      and is_weight_for(found[turn].weight, ranks[one.node])
  }

  claim are_in_turn(found, ranks)

  pigeonhole_in_range(found, source => Int(source.node), 0, found.size)
}

spec fn is_in_node_order(part: [Ranked]) -> Bool {
  opaque
  part.strictly_sorted((a, b) => a.node < b.node) and every one in part { is_unsigned(one.rank) }
}

proof fn band_is_in_node_order(all: [Ranked], scale: u32, band: Int) {
  require every node, one in all { one.node == node and is_unsigned(one.rank) }

  claim is_in_node_order(in_band(all, scale, band))
}

// `check` leaves at most k ranks that are too small to be a threshold, and they have the first
// turns.
pub proof fn threshold_has_a_weight(sources: [Source], ranks: [F64], k: Int, turn: Int) {
  require are_in_turn(sources, ranks),
    are_usable(ranks, ranks.size, k),
    0 <= k <= turn < sources.size

  claim sources[turn].node < ranks.size
    and sources[turn].weight == F32(1.0 / ranks[sources[turn].node])

  if ranks[sources[turn].node] < smallest_threshold {
    counts_tiny(ranks, ranks.size)
    pigeonhole(sources[..turn + 1], source => Int(source.node), tiny_nodes(ranks, ranks.size))
  }
}

spec fn tiny_nodes(ranks: [F64], end: Int) -> List<Int> {
  if not (0 < end <= ranks.size) { return [] }
  tiny_nodes(ranks, end - 1) + if ranks[end - 1] < smallest_threshold { [end - 1] } else { [] }
}

proof fn counts_tiny(ranks: [F64], end: Int) {
  require 0 <= end <= ranks.size

  claim tiny_nodes(ranks, end).size == ranks[..end].count(rank => rank < smallest_threshold)
  claim every node in 0..end {
    if ranks[node] < smallest_threshold { tiny_nodes(ranks, end).has(node) }
  }

  if end > 0 { counts_tiny(ranks, end - 1) }
}

pub proof fn few_are_tiny(ranks: [F64], k: Int, nodes: [Int]) {
  require are_usable(ranks, ranks.size, k), nodes.all_distinct(node => node)
  require every node in nodes { 0 <= node < ranks.size and ranks[node] < smallest_threshold }

  claim nodes.size <= k

  counts_tiny(ranks, ranks.size)
  pigeonhole(nodes, node => node, tiny_nodes(ranks, ranks.size))
}
