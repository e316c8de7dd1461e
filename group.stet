// A group's sketch, which is merged from those of its members.
//
// Whatever is among the k + 1 lowest ranked at its distance from the group is so too at its
// distance from the nearest member, who has fewer others that near. So the members and their
// entries have all that the group needs. A node may also be listed by a farther member, but by then
// it has been kept already, or has even more below it.

import ./ranking { weight_of }
import ./sketch { Entry, Sketch, Weight }

// A member, or a node in a member's sketch.
data Offer { distance: Int, rank: F64, node: u32 }

internal fn sketch_of(members: [Int], sketches: [Sketch], ranks: [F64], k: Int) -> Sketch {
  Sketch.of(weigh(lowest_ranked(offers_of(members, sketches, ranks), k), k), k)
}

// The nearest come first, and of those that are equally near, the lowest ranked.
fn offers_of(members: [Int], sketches: [Sketch], ranks: [F64]) -> List<Offer> {
  var distinct = members.sorted(), offers = List<Offer>()
  distinct.dedup()
  for member in distinct {
    offers.push(Offer { distance: 0, rank: ranks[member], node: u32(member) })
    for entry in sketches[member].entries {
      offers.push(Offer { distance: entry.distance, rank: ranks[entry.node], node: entry.node })
    }
  }

  offers.sort_with((a, b) => a.is_before(b))
  offers
}

// Each node's first offer, if it's among the k + 1 lowest ranked so far.
fn lowest_ranked(offers: [Offer], k: Int) -> List<Offer> {
  var kept = List<Offer>(), lowest = List<Offer>()
  for offer in offers {
    if join(edit lowest, offer, k) { kept.push(offer) }
  }

  kept
}

fn weigh(kept: [Offer], k: Int) -> List<Entry> {
  var entries = List<Entry>(), lowest = List<Offer>(), joined = 0
  for offer in kept {
    // A threshold is drawn from all that are as near, including those that come later.
    while joined < kept.size and kept[joined].distance <= offer.distance {
      _ = join(edit lowest, kept[joined], k)
      joined += 1
    }

    weight: Weight = match lowest.get(k) {
      none => 1.0
      some(threshold) => if threshold.node == offer.node { 0.0 } else { weight_of(threshold.rank) }
    }

    entries.push(Entry { distance: offer.distance, node: offer.node, weight })
  }

  entries
}

// `lowest` has the k + 1 lowest ranked so far, in order. Returns whether the offer is new to them.
fn join(edit lowest: List<Offer>, offer: Offer, k: Int) -> Bool {
  at = lowest.partition_point(other => other.is_lower(offer))
  if at > k or lowest.get(at)?.node == offer.node { return false }
  if lowest.size > k { _ = lowest.pop() }
  lowest.insert(at, offer)
  true
}

fn Offer.is_lower(self, other: Offer) -> Bool {
  @rank < other.rank or (@rank == other.rank and @node < other.node)
}

fn Offer.is_before(self, other: Offer) -> Bool {
  @distance < other.distance or (@distance == other.distance and @is_lower(other))
}
