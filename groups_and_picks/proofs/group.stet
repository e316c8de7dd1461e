part of group

// The offers.

spec fn Group.is_ranked(self, offer: Offer) -> Bool {
  offer.node < @ranks.size and offer.rank == @ranks[offer.node] and 0.0 <= offer.rank <= 1.0
}

spec fn Group.is_fair(self, offer: Offer) -> Bool {
  @is_ranked(offer) and @distance_to(offer.node) <= offer.distance < no_path
}

spec fn has_offer(offers: [Offer], node: Int, length: Int) -> Bool {
  any offer in offers { offer.node == node and offer.distance == length }
}

spec fn has_offered(offers: [Offer], member: Int, entries: [Entry]) -> Bool {
  has_offer(offers, member, 0)
    and every entry in entries { has_offer(offers, entry.node, entry.distance) }
}

// They're in order, none is too near, and each node that's kept has one at its true distance.
spec fn Group.are_offers(self, offers: [Offer]) -> Bool {
  opaque
  offers.sorted((a, b) => a.is_before(b))
    and (every offer in offers { @is_fair(offer) })
    and every node in 0..@graph.node_count() {
      not @keeps(node) or has_offer(offers, node, @distance_to(node))
    }
}

proof fn member_is_fair(group: Group, sketches: [Sketch], member: Int) {
  require group.is_valid(), group.can_use(sketches), group.members.has(member)

  claim group.distance_to(member) == 0
  claim every entry in sketches[member].entries {
    entry.node < group.ranks.size and group.distance_to(entry.node) <= entry.distance < no_path
  } by {
    walks.has_its_distance(group.graph, member, entry.node, entry.distance)
  }

  walks.distance_to_itself(group.graph, member)
}

// A member has fewer others within a radius than the group does.
proof fn member_has_fewer(group: Group, member: Int, radius: Int, node: Int) {
  require group.members.has(member)

  claim reach.count_lower(group.graph, group.ranks, member, radius, node)
    <= group.count_lower(radius, node)

  others = neighborhood(group.graph, member, radius)
  prove every other in others { group.within(radius).has(other) } by {
    walks.is_in_neighborhood(group.graph, member, other, radius)
  }

  part_counts_less(others, group.within(radius), group.ranks, node)
}

proof fn part_counts_less(some_nodes: [Int], all: [Int], ranks: [F64], node: Int) {
  require some_nodes.all_distinct(one => one), every one in some_nodes { all.has(one) }

  claim some_nodes.count(one => is_lower(ranks, one, node))
    <= all.count(one => is_lower(ranks, one, node))

  pigeonhole(
    some_nodes.filter(one => is_lower(ranks, one, node)),
    one => one,
    all.filter(one => is_lower(ranks, one, node)),
  )
}

proof fn nearest_member_offers(
  group: Group,
  sketches: [Sketch],
  offers: [Offer],
  member: Int,
  node: Int,
) {
  require group.is_valid(), group.can_use(sketches), group.members.has(member), group.keeps(node)
  require distance(group.graph, member, node) == group.distance_to(node)
  require has_offered(offers, member, sketches[member].entries)

  claim has_offer(offers, node, group.distance_to(node))

  own = sketches[member]
  walks.distance_to_itself(group.graph, member)
  if node != member {
    member_has_fewer(group, member, group.distance_to(node), node)
    if own.entries.first_where(entry => entry.node == node) is some(entry) {
      walks.has_its_distance(group.graph, member, node, entry.distance)
    }
  }
}

proof fn sorted_are_offers(group: Group, sketches: [Sketch], unsorted: [Offer], offers: [Offer]) {
  require group.is_valid(), group.can_use(sketches)
  require every offer in unsorted { group.is_fair(offer) }
  require every member in group.members { has_offered(unsorted, member, sketches[member].entries) }
  require is_permutation(offers, unsorted), offers.sorted((a, b) => a.is_before(b))

  claim group.are_offers(offers)

  prove every node in 0..group.graph.node_count() {
    if group.keeps(node) { has_offer(unsorted, node, group.distance_to(node)) }
  } by {
    if group.members.first_where(
      member => distance(group.graph, member, node) == group.distance_to(node)
    ) is some(member) {
      nearest_member_offers(group, sketches, unsorted, member, node)
    }
  }
}

// Counting lower ranks.

proof fn count_grows(group: Group, near: Int, far: Int, node: Int) {
  require near <= far

  claim group.count_lower(near, node) <= group.count_lower(far, node)

  part_counts_less(group.within(near), group.within(far), group.ranks, node)
}

// If at most k of the nodes below one are kept, then none of those below it is left out.
proof fn none_is_left_out(group: Group, radius: Int, node: Int, kept: [Int]) {
  require kept.size <= group.k
  require every other in group.within(radius) {
    if is_lower(group.ranks, other, node) and group.keeps(other) { kept.has(other) }
  }

  decreases group.count_lower(radius, node)

  claim group.count_lower(radius, node) <= kept.size

  prove every other in group.within(radius) {
    if is_lower(group.ranks, other, node) { kept.has(other) }
  } by {
    none_is_left_out(group, radius, other, kept)
    count_grows(group, group.distance_to(other), radius, other)
  }

  pigeonhole(group.within(radius).filter(one => is_lower(group.ranks, one, node)), one => one, kept)
}

// The lowest so far.

spec fn has_node(offers: [Offer], node: Int) -> Bool {
  any offer in offers { offer.node == node }
}

spec fn Group.are_lowest(self, lowest: [Offer], all: [Offer]) -> Bool {
  opaque
  0 <= @k
    and lowest.size <= @k + 1
    and (every j in 0..lowest.size {
      every i in 0..j { lowest[i].is_lower(lowest[j]) }
    })
    and (every one in lowest { @is_ranked(one) and has_node(all, one.node) })
    and every one in all {
      @is_ranked(one)
        and (has_node(lowest, one.node) or (lowest.size > @k and lowest[@k].is_lower(one)))
    }
}

spec fn place_of(lowest: [Offer], offer: Offer) -> Int {
  claim 0 <= result <= lowest.size

  lowest.find_where(other => not other.is_lower(offer)) else lowest.size
}

spec fn is_new(lowest: [Offer], offer: Offer, k: Int) -> Bool {
  place_of(lowest, offer) <= k and lowest.get(place_of(lowest, offer))?.node != offer.node
}

spec fn with_offer(lowest: [Offer], offer: Offer, k: Int) -> List<Offer> {
  at = place_of(lowest, offer)
  (lowest[..at] + [offer] + lowest[at..]).first_items(max(k + 1, 0))
}

proof fn knows_place(group: Group, lowest: [Offer], all: [Offer], offer: Offer) {
  require group.are_lowest(lowest, all), group.is_ranked(offer)

  claim lowest.size <= group.k + 1 and lowest.is_partitioned(other => other.is_lower(offer))
  claim every i, one in lowest { one.is_lower(offer) == (i < place_of(lowest, offer)) }
  claim is_new(lowest, offer, group.k)
    == (place_of(lowest, offer) <= group.k and not has_node(all, offer.node))
}

proof fn stays_lowest(group: Group, lowest: [Offer], all: [Offer], offer: Offer) {
  require group.are_lowest(lowest, all), group.is_ranked(offer)

  spec after = if is_new(lowest, offer, group.k) {
    with_offer(lowest, offer, group.k)
  } else {
    lowest
  }

  claim group.are_lowest(after, all + [offer])

  at = place_of(lowest, offer)
  if is_new(lowest, offer, group.k) {
    prove every i, one in after {
      identical(one, if i < at { lowest[i] } else if i == at { offer } else { lowest[i - 1] })
    }

    prove every j in 0..after.size {
      every i in 0..j { after[i].is_lower(after[j]) }
    }

    prove after[at].node == offer.node
  }
}

// If `all` has the kept nodes below an offer, and only nodes within a radius, then the offer's
// place among the lowest is its place among all the nodes there.
proof fn place_is_count(group: Group, lowest: [Offer], all: [Offer], radius: Int, offer: Offer) {
  require group.are_lowest(lowest, all), group.is_ranked(offer)
  require every one in all { group.within(radius).has(one.node) }
  require every node in group.within(radius) {
    if is_lower(group.ranks, node, offer.node) and group.keeps(node) { has_node(all, node) }
  }

  claim place_of(lowest, offer) == min(group.count_lower(radius, offer.node), group.k + 1)

  at = place_of(lowest, offer)
  nodes = lowest[..at].map(one => Int(one.node))
  prove every node in nodes {
    group.within(radius).has(node) and is_lower(group.ranks, node, offer.node)
  }

  pigeonhole(
    nodes,
    node => node,
    group.within(radius).filter(one => is_lower(group.ranks, one, offer.node)),
  )
  if at <= group.k { none_is_left_out(group, radius, offer.node, nodes) }
}

// The nodes that are kept.

spec fn Group.are_true(self, kept: [Offer]) -> Bool {
  (every one in kept {
    @is_ranked(one) and @keeps(one.node) and one.distance == @distance_to(one.node)
  })
    and every j in 0..kept.size {
      every i in 0..j { kept[i].is_before(kept[j]) }
    }
}

spec fn Group.are_kept_of(self, kept: [Offer], offers: [Offer]) -> Bool {
  opaque
  @are_true(kept)
    and (every one in kept { has_offer(offers, one.node, one.distance) })
    and every offer in offers { not @keeps(offer.node) or has_node(kept, offer.node) }
}

spec fn Group.are_kept(self, kept: [Offer]) -> Bool {
  @are_true(kept)
    and every node in 0..@graph.node_count() { not @keeps(node) or has_node(kept, node) }
}

proof fn one_more_offer(group: Group, offers: [Offer], at: Int, kept: [Offer], lowest: [Offer]) {
  require group.is_valid(), group.are_offers(offers), 0 <= at < offers.size
  require group.are_kept_of(kept, offers[..at]), group.are_lowest(lowest, kept)

  spec offer = offers[at]

  claim lowest.size <= group.k + 1 and lowest.is_partitioned(other => other.is_lower(offer))
  claim if is_new(lowest, offer, group.k) {
    group.are_kept_of(kept + [offer], offers[..at + 1])
      and group.are_lowest(with_offer(lowest, offer, group.k), kept + [offer])
  } else {
    group.are_kept_of(kept, offers[..at + 1])
  }

  knows_place(group, lowest, kept, offer)
  stays_lowest(group, lowest, kept, offer)
  prove group.are_true(kept)
  prove every one in kept { not offer.is_before(one) } by {
    prove has_offer(offers[..at], one.node, one.distance)
    if offers[..at].find_where(other => other.node == one.node and other.distance == one.distance)
        is some(i) {
      prove group.is_fair(offers[i]) and not offer.is_before(offers[i])
    }
  }

  place_is_count(group, lowest, kept, offer.distance, offer)
  count_grows(group, group.distance_to(offer.node), offer.distance, offer.node)

  if is_new(lowest, offer, group.k) {
    prove every one in kept { one.is_before(offer) }
  }
}

// The weights.

proof fn one_more_kept(group: Group, kept: [Offer], at: Int, lowest: [Offer]) {
  require group.are_kept(kept), 0 <= at < kept.size, group.are_lowest(lowest, kept[..at])

  spec offer = kept[at]

  claim lowest.size <= group.k + 1 and lowest.is_partitioned(other => other.is_lower(offer))
  claim group.are_lowest(
    if is_new(lowest, offer, group.k) { with_offer(lowest, offer, group.k) } else { lowest },
    kept[..at + 1],
  )

  stays_lowest(group, lowest, kept[..at], offer)
}

spec fn Group.is_entry_for(self, entry: Entry, offer: Offer) -> Bool {
  entry.node == offer.node and entry.distance == offer.distance and @has_right_weight(entry)
}

// If at most k nodes within a radius are kept, then those are all that there are.
proof fn few_kept_are_all(group: Group, radius: Int, kept: [Int]) {
  require kept.size <= group.k,
    every node in group.within(radius) { not group.keeps(node) or kept.has(node) }

  claim group.within(radius).size <= kept.size
    and every node in group.within(radius) { group.keeps(node) }

  prove every node in group.within(radius) { group.keeps(node) } by {
    none_is_left_out(group, radius, node, kept)
    count_grows(group, group.distance_to(node), radius, node)
  }

  pigeonhole(group.within(radius), node => node, kept)
}

proof fn weight_is_right(
  group: Group,
  kept: [Offer],
  at: Int,
  end: Int,
  lowest: [Offer],
  weight: Weight,
) {
  require group.is_valid(), group.are_kept(kept), 0 <= at < kept.size, 0 <= end <= kept.size
  require group.are_lowest(lowest, kept[..end])
  require end == 0 or kept[end - 1].distance <= kept[at].distance
  require end == kept.size or kept[end].distance > kept[at].distance
  require if lowest.get(group.k) is some(threshold) {
    if threshold.node == kept[at].node {
      weight == 0.0
    } else {
      ranking.is_weight_for(weight, threshold.rank)
    }
  } else {
    weight == 1.0
  }

  claim group.has_right_weight(Entry { distance: kept[at].distance, node: kept[at].node, weight })

  (radius, all) = (kept[at].distance, kept[..end])
  nodes = lowest.map(one => Int(one.node))

  if lowest.get(group.k) is some(threshold) {
    prove nodes.all_distinct(node => node)
    prove every node in nodes {
      group.within(radius).has(node) and group.ranks[node] <= threshold.rank
    }

    place_is_count(group, lowest, all, radius, threshold)
    if threshold.rank < 1e-30 { ranking.few_are_tiny(group.ranks, group.k, nodes) }
  } else {
    prove every one in all { nodes.has(one.node) }
    few_kept_are_all(group, radius, nodes)
  }
}

// A group's sketch is marked exact within a radius just when at most k nodes are there, and then it
// has them all, each with a weight of 1.
pub proof fn exact_just_when_small(group: Group, own: Sketch, radius: Int) {
  require group.k >= 1, group.is_sketch(own)

  spec nodes = group.within(radius)
  spec is_exact = not (own.estimated_from is some(limit) and limit <= radius)

  claim is_exact == (nodes.size <= group.k)
  claim own.entries.all_distinct(entry => entry.node)
  claim if is_exact {
    (every entry in own.entries {
      entry.distance > radius or (nodes.has(entry.node) and entry.weight == 1.0)
    })
      and every node in nodes {
        any entry in own.entries { entry.node == node and entry.distance <= radius }
      }
  }

  if is_exact {
    listed = own.entries.first_items(group.k).map(entry => Int(entry.node))

    few_kept_are_all(group, radius, listed)
    prove every entry in own.entries {
      if entry.distance <= radius { entry.weight == 1.0 }
    } by {
      pigeonhole(group.within(entry.distance), node => node, nodes)
    }
  } else {
    pigeonhole(own.entries[..group.k + 1], entry => Int(entry.node), nodes)
  }
}
