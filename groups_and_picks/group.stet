// A group's sketch, which is merged from those of its members.
//
// Whatever is among the k + 1 lowest ranked at its distance from the group is so too at its
// distance from the nearest member, who has fewer others that near. So the members and their
// entries have all that the group needs. A node may also be listed by a farther member, but by then
// it has been kept already, or has even more below it.

part proofs/group

import ../edges { Graph }
import ../ranking { is_lower, weight_of }
import ../reach { has_lowest_ranks, has_true_distances }
import ../sketch { Entry, Sketch, Weight }
import ../specs/truth { is_within }
import ../specs/walks { distance, neighborhood, no_path }

// A member, or a node in a member's sketch.
data Offer { distance: Int, rank: F64, node: u32 }

internal fn sketch_of(
  members: [Int],
  sketches: [Sketch],
  ranks: [F64],
  k: Int,
  group: ProofOnly<Group>,
) -> Sketch {
  proved require group.is_valid() and group.can_use(sketches)
  proved require members == group.members and identical(ranks, group.ranks) and k == group.k

  claim group.is_sketch(result)

  kept = lowest_ranked(offers_of(members, sketches, ranks, group), k, group)
  Sketch.of(weigh(kept, k, group), k)
}

// The nearest come first, and of those that are equally near, the lowest ranked.
fn offers_of(
  members: [Int],
  sketches: [Sketch],
  ranks: [F64],
  group: ProofOnly<Group>,
) -> List<Offer> {
  proved require group.is_valid() and group.can_use(sketches)
  proved require members == group.members and identical(ranks, group.ranks)

  claim group.are_offers(result)

  var distinct = members.sorted(), offers = List<Offer>()
  distinct.dedup()
  for at, member in distinct {
    invariant every offer in offers { group.is_fair(offer) }
    invariant every done in distinct[..at] { has_offered(offers, done, sketches[done].entries) }

    proof member_is_fair(group, sketches, member)
    offers.push(Offer { distance: 0, rank: ranks[member], node: u32(member) })
    for place, entry in sketches[member].entries {
      invariant has_offered(offers, member, sketches[member].entries[..place])

      offers.push(Offer { distance: entry.distance, rank: ranks[entry.node], node: entry.node })
    }
  }

  spec unsorted = offers
  offers.sort_with((a, b) => a.is_before(b))
  proof sorted_are_offers(group, sketches, unsorted, offers)
  offers
}

// Each node's first offer, if it's among the k + 1 lowest ranked so far.
fn lowest_ranked(offers: [Offer], k: Int, group: ProofOnly<Group>) -> List<Offer> {
  proved require group.is_valid() and group.are_offers(offers) and k == group.k

  claim group.are_kept(result)

  var kept = List<Offer>(), lowest = List<Offer>()
  for at, offer in offers {
    // Of the nodes so far, just the right ones are kept, each at its true distance.
    invariant group.are_kept_of(kept, offers[..at]) and group.are_lowest(lowest, kept)

    proof one_more_offer(group, offers, at, kept, lowest)
    if join(edit lowest, offer, k) { kept.push(offer) }
  }

  kept
}

fn weigh(kept: [Offer], k: Int, group: ProofOnly<Group>) -> List<Entry> {
  proved require group.is_valid() and group.are_kept(kept) and k == group.k

  claim result.size == kept.size
    and every at, entry in result { group.is_entry_for(entry, kept[at]) }

  var entries = List<Entry>(), lowest = List<Offer>(), joined = 0
  for at, offer in kept {
    // `lowest` is drawn from the first `joined`, and none of those is farther than the last entry.
    invariant 0 <= joined <= kept.size and group.are_lowest(lowest, kept[..joined])
    invariant joined == 0 or (at > 0 and kept[joined - 1].distance <= kept[at - 1].distance)

    // A threshold is drawn from all that are as near, including those that come later.
    while joined < kept.size and kept[joined].distance <= offer.distance {
      proof one_more_kept(group, kept, joined, lowest)
      _ = join(edit lowest, kept[joined], k)
      joined += 1
    }

    weight: Weight = match lowest.get(k) {
      none => 1.0
      some(threshold) => if threshold.node == offer.node { 0.0 } else { weight_of(threshold.rank) }
    }

    proof weight_is_right(group, kept, at, joined, lowest, weight)
    entries.push(Entry { distance: offer.distance, node: offer.node, weight })
  }

  entries
}

// `lowest` has the k + 1 lowest ranked so far, in order. Returns whether the offer is new to them.
fn join(edit lowest: List<Offer>, offer: Offer, k: Int) -> Bool {
  proved require lowest.size <= k + 1 and lowest.is_partitioned(other => other.is_lower(offer))

  claim result == is_new(old lowest, offer, k)
  claim identical(lowest, if result { with_offer(old lowest, offer, k) } else { old lowest })

  at = lowest.partition_point(other => other.is_lower(offer))
  if at > k or lowest.get(at)?.node == offer.node { return false }
  if lowest.size > k { _ = lowest.pop() }
  lowest.insert(at, offer)
  true
}

fn Offer.is_lower(self, other: Offer) -> Bool {
  @rank < other.rank or (@rank == other.rank and @node < other.node)
}

fn Offer.is_before(self, other: Offer) -> Bool {
  @distance < other.distance or (@distance == other.distance and @is_lower(other))
}

// The claims above are written in terms of these definitions.

pub spec data Group { graph: Graph, members: List<Int>, ranks: List<F64>, k: Int }

// A node's distance from the nearest member.
pub spec fn Group.distance_to(self, node: Int) -> Int {
  opaque

  claim 0 <= result <= no_path

  walks.nearest(@graph, @members, node)
}

// The nodes within a radius of the group, members included.
pub spec fn Group.within(self, radius: Int) -> List<Int> {
  opaque

  claim result.all_distinct(node => node)
  claim every node in result {
    0 <= node < @graph.node_count() and is_within(@distance_to(node), radius)
  }

  claim every node in 0..@graph.node_count() {
    result.has(node) == is_within(@distance_to(node), radius)
  }

  range_list(0, @graph.node_count()).filter(node => is_within(@distance_to(node), radius))
}

// How many of the nodes within a radius are ranked lower than a node.
pub spec fn Group.count_lower(self, radius: Int, node: Int) -> Int {
  opaque

  claim result >= 0

  @within(radius).count(other => is_lower(@ranks, other, node))
}

// Whether a node is among the k + 1 lowest ranked at its own distance or nearer.
pub spec fn Group.keeps(self, node: Int) -> Bool {
  0 <= node < @graph.node_count()
    and @distance_to(node) < no_path
    and @count_lower(@distance_to(node), node) <= @k
}

// An entry stands for itself if at most k nodes are as near. Otherwise one of those has just k
// ranked lower, and is the threshold. It stands for none, and the rest for 1 / its rank.
pub spec fn Group.has_right_weight(self, entry: Entry) -> Bool {
  opaque
  as_near = @within(entry.distance)
  if as_near.size <= @k { return entry.weight == 1.0 }
  any threshold in 0..@ranks.size {
    as_near.has(threshold)
      and @count_lower(entry.distance, threshold) == @k
      and entry.weight == if threshold == entry.node { 0.0 } else { F32(1.0 / @ranks[threshold]) }
  }
}

// The entries are just the nodes that the group keeps, once each, at their true distances and with
// the right weights. Of two that are equally near, the lower ranked comes first.
pub spec fn Group.is_sketch(self, own: Sketch) -> Bool {
  opaque
  (every entry in own.entries {
    @keeps(entry.node) and entry.distance == @distance_to(entry.node) and @has_right_weight(entry)
  })
    and (every node in 0..@graph.node_count() {
      not @keeps(node) or any entry in own.entries { entry.node == node }
    })
    and own.entries.all_distinct(entry => entry.node)
    and own.entries.sorted((a, b) => a.distance == b.distance and is_lower(@ranks, a.node, b.node))
    and own.estimated_from == own.entries.get(@k)?.distance
}

pub spec fn Group.is_valid(self) -> Bool {
  @k >= 1
    and ranking.are_usable(@ranks, @graph.node_count(), @k)
    and every member in @members { 0 <= member < @graph.node_count() }
}

pub spec fn Group.can_use(self, sketches: [Sketch]) -> Bool {
  are_sketches(@graph, @ranks, @k, sketches)
}

// What a merge needs of the nodes' sketches.
pub spec fn are_sketches(graph: Graph, ranks: [F64], k: Int, sketches: [Sketch]) -> Bool {
  opaque

  claim if result { sketches.size == graph.node_count() }

  sketches.size == graph.node_count() and every owner, own in sketches {
    has_true_distances(graph, owner, own) and has_lowest_ranks(graph, ranks, owner, own, k)
  }
}
