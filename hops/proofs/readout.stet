part of readout

spec fn follows(history: [List<u32>], row: RowId, previous: RowId, reach: Reach) -> Bool {
  opaque
  previous.hop < row.hop < history.size
    and is_link(history[row.hop], row.start, reach, row.hop, previous)
    and reach.is_still_between(previous.hop, row.hop - 1)
}

spec fn leads_back(history: [List<u32>], links: [RowId], last: RowId, reach: Reach) -> Bool {
  links.size > 0
    and links[0] == last
    and every at in 0..links.size - 1 { follows(history, links[at], links[at + 1], reach) }
}

pub proof fn chain_stays(history: [List<u32>], more: List<u32>, row: RowId, reach: Reach) {
  require is_chain(history, row, reach)
  decreases row.hop

  claim is_chain(history + [more], row, reach)

  list = history[row.hop]
  if row.hop > 0 {
    chain_stays(
      history,
      more,
      RowId { hop: list[row.start - 2], start: list[row.start - 1] },
      reach,
    )
  }
}

spec fn has_rings(job: Job, owner: Int, entries: [Entry], hop: Int) -> Bool {
  job.view(owner).has_entries(entries, hop * job.graph.longest_length())
}

proof fn first_row_is_empty(job: Job, owner: Int, history: [List<u32>], row: RowId) {
  require counts_hops(job),
    0 <= owner < job.size(),
    row.hop == 0,
    is_chain(history, row, reach_of(job, owner))

  claim history[0][row.start] / 2 == ranking.turn_of(job.sources, owner)
    and has_rings(job, owner, [], 0)

  hop_rows.starts_with_itself(job, owner)
  prove every turn in 0..job.size() {
    job.view(owner).distances[turn] > 0 or not job.view(owner).keeps(turn)
  } by {
    if job.view(owner).keeps(turn) { kept_is_new_once(job, owner, turn) }
  }
}

// A turn that the sketch keeps is in the row of the hop that reaches it.
proof fn kept_is_new_once(job: Job, owner: Int, turn: Int) {
  require counts_hops(job), 0 <= owner < job.size(), job.view(owner).keeps(turn)

  spec reach = reach_of(job, owner)
  spec hop = reach.hops[turn]

  claim 0 < hop < no_path and not reach.is_still(hop - 1)
  claim job.view(owner).distances[turn] == hop * job.graph.longest_length()
    and job.view(owner).distances[turn] > 0

  truth.kept_is_searched_for(job, owner, turn)
  counts_agree(job, owner, turn, hop)
  hop_rows.place_in_row(reach, hop, turn)
  hop_rows.starts_with_itself(job, owner)
}

proof fn counts_agree(job: Job, owner: Int, turn: Int, hop: Int) {
  require counts_hops(job)

  spec radius = hop * job.graph.longest_length()
  spec reach = reach_of(job, owner)

  claim count_before(reach.hops, turn, hop) == count_before(job.distances_from(owner), turn, radius)

  prove every at in 0..job.size() {
    is_within(reach.hops[at], hop) == is_within(job.distances_from(owner)[at], radius)
  } by {
    hop_rows.hops_compare_as_distances(job, owner, at, hop)
  }
}

proof fn link_is_row(
  job: Job,
  owner: Int,
  history: [List<u32>],
  links: [RowId],
  last: RowId,
  at: Int,
) {
  spec reach = reach_of(job, owner)

  require leads_back(history, links, last, reach), 0 <= at < links.size - 1

  claim links[at + 1].hop < links[at].hop < history.size
  claim is_link(history[links[at].hop], links[at].start, reach, links[at].hop, links[at + 1])
  claim reach.is_still_between(links[at + 1].hop, links[at].hop - 1)
}

spec fn are_keys_of(keys: [u32], reach: Reach, hop: Int) -> Bool {
  keys.size == reach.turns(hop).size and every at, turn in reach.turns(hop) {
    keys[at] == 2 * turn + Int(not reach.has(turn, hop - 1))
  }
}

// Where a turn comes in a row, which also has the node's own.
spec fn place_of(view: View, own: Int, turn: Int, radius: Int) -> Int {
  count_before(view.distances, turn, radius) + Int(own < turn)
}

spec fn is_key_for_ring(key: u32, at: Int, view: View, own: Int, radius: Int) -> Bool {
  turn = key / 2
  turn < view.sources.size
    and turn < view.distances.size
    and ranking.turn_of(view.sources, view.sources[turn].node) == turn
    and place_of(view, own, turn, radius) == at
    and (turn == own) != is_within(view.distances[turn], radius)
    and (key % 2 == 1) == (turn != own and view.distances[turn] == radius)
}

// A row, in terms of the others that a sketch counts.
spec fn are_for_ring(keys: [u32], view: View, own: Int, radius: Int) -> Bool {
  opaque

  claim if result {
    view.k >= 1 and keys.size >= 1 and view.distances.size == view.sources.size
  }

  view.k >= 1
    and view.distances.size == view.sources.size
    and 0 <= own < view.distances.size
    and view.distances[own] == no_path
    and keys.size == min(view.k + 2, count_before(view.distances, view.distances.size, radius) + 1)
    and keys.strictly_sorted((a, b) => a / 2 < b / 2)
    and (every at, key in keys { is_key_for_ring(key, at, view, own, radius) })
    and every turn in 0..view.distances.size {
      if view.keeps(turn) and view.distances[turn] == radius {
        place_of(view, own, turn, radius) < keys.size
          and keys[place_of(view, own, turn, radius)] / 2 == turn
      }
    }
}

proof fn keys_are_for_ring(job: Job, owner: Int, keys: [u32], hop: Int) {
  require counts_hops(job),
    0 <= owner < job.size(),
    hop > 0,
    are_keys_of(keys, reach_of(job, owner), hop)

  spec radius = hop * job.graph.longest_length()
  spec own = ranking.turn_of(job.sources, owner)
  spec view = job.view(owner)
  spec reach = reach_of(job, owner)

  claim are_for_ring(keys, view, own, radius)

  hop_rows.turns_are_lowest(reach, hop)
  counts_agree(job, owner, job.size(), hop)
  truth.counts_without_owner(job, owner, job.size(), radius)
  prove every at, key in keys { is_key_for_ring(key, at, view, own, radius) } by {
    key_is_for_ring(job, owner, key, at, hop)
  }

  prove every turn in 0..view.distances.size {
    if view.keeps(turn) and view.distances[turn] == radius {
      place_of(view, own, turn, radius) < keys.size
        and keys[place_of(view, own, turn, radius)] / 2 == turn
    }
  } by {
    hop_rows.hops_compare_as_distances(job, owner, turn, hop)
    truth.counts_without_owner(job, owner, turn, radius)
    hop_rows.place_in_row(reach, hop, turn)
  }
}

proof fn key_is_for_ring(job: Job, owner: Int, key: u32, at: Int, hop: Int) {
  spec reach = reach_of(job, owner)
  spec turn = key / 2
  spec radius = hop * job.graph.longest_length()

  require counts_hops(job), 0 <= owner < job.size(), hop > 0, reach.has(turn, hop)
  require count_before(reach.hops, turn, hop) == at, key % 2 == Int(not reach.has(turn, hop - 1))

  claim is_key_for_ring(key, at, job.view(owner), ranking.turn_of(job.sources, owner), radius)

  truth.has_one_turn(job, owner)
  counts_agree(job, owner, turn, hop)
  truth.counts_without_owner(job, owner, turn, radius)
}

// Whether these are the entries at one distance, of the turns before `end`, in order.
spec fn is_ring(entries: [Entry], view: View, radius: Int, end: Int) -> Bool {
  opaque
  (every entry in entries {
    view.is_entry(entry)
      and entry.distance == radius
      and ranking.turn_of(view.sources, entry.node) < end
  })
    and (every j in 0..entries.size {
      every i in 0..j { view.is_before(entries[i], entries[j]) }
    })
    and every turn in 0..end {
      if view.keeps(turn) and view.distances[turn] == radius {
        any entry in entries { ranking.turn_of(view.sources, entry.node) == turn }
      }
    }
}

// The turn after that of the key before this one.
spec fn turn_at(keys: [u32], at: Int) -> Int {
  if 0 < at <= keys.size { keys[at - 1] / 2 + 1 } else { 0 }
}

// Whether the keys before `end` are those that come before the threshold.
spec fn is_end(keys: [u32], view: View, own: Int, radius: Int, end: Int) -> Bool {
  opaque
  0 <= end <= keys.size
    and (every at in 0..end {
      keys[at] / 2 == own or count_before(view.distances, keys[at] / 2, radius) < view.k
    })
    and if end < keys.size {
      view.is_threshold(keys[end] / 2, radius)
        and count_before(view.distances, view.distances.size, radius) > view.k
    } else {
      count_before(view.distances, view.distances.size, radius) <= view.k
    }
}

proof fn ends_at_threshold(keys: [u32], view: View, own: Int, radius: Int, end: Int) {
  require are_for_ring(keys, view, own, radius)
  require end == if view.k < keys.size { view.k + Int(own <= keys[view.k] / 2) } else { keys.size }

  claim is_end(keys, view, own, radius, end)
}

proof fn one_more_entry(
  keys: [u32],
  view: View,
  own: Int,
  end: Int,
  at: Int,
  before: [Entry],
  entry: Entry,
  after: [Entry],
) {
  spec radius = entry.distance

  require are_for_ring(keys, view, own, radius),
    is_end(keys, view, own, radius, end),
    0 <= at <= end,
    at < keys.size
  require is_ring(before, view, radius, turn_at(keys, at))
  require keys[at] / 2 < view.sources.size, entry.node == view.sources[keys[at] / 2].node
  require if at == end {
    entry.weight == 0.0
  } else if end < keys.size {
    keys[end] / 2 < view.sources.size and entry.weight == view.sources[keys[end] / 2].weight
  } else {
    entry.weight == 1.0
  }

  require identical(after, if keys[at] % 2 == 1 { before + [entry] } else { before })

  claim is_ring(after, view, radius, turn_at(keys, at + 1))
}

proof fn ring_is_whole(keys: [u32], view: View, own: Int, radius: Int, end: Int, entries: [Entry]) {
  spec last = turn_at(keys, min(end + 1, keys.size))

  require are_for_ring(keys, view, own, radius),
    is_end(keys, view, own, radius, end),
    is_ring(entries, view, radius, last)

  claim is_ring(entries, view, radius, view.sources.size)

  unfold is_end(keys, view, own, radius, end)
}

proof fn one_more_ring(
  job: Job,
  owner: Int,
  before: [Entry],
  ring: [Entry],
  previous: Int,
  hop: Int,
) {
  spec view = job.view(owner)
  spec from = previous * job.graph.longest_length()
  spec radius = hop * job.graph.longest_length()

  require counts_hops(job),
    0 <= owner < job.size(),
    0 <= previous < hop,
    reach_of(job, owner).is_still_between(previous, hop - 1)
  require has_rings(job, owner, before, previous), is_ring(ring, view, radius, job.size())

  claim has_rings(job, owner, before + ring, hop)

  prove every turn in 0..job.size() {
    if view.keeps(turn) { not (from < view.distances[turn] < radius) }
  } by {
    kept_is_new_once(job, owner, turn)
  }
}

proof fn has_all_rings(job: Job, owner: Int, entries: [Entry], hop: Int) {
  spec view = job.view(owner)

  require counts_hops(job),
    0 <= owner < job.size(),
    has_rings(job, owner, entries, hop),
    reach_of(job, owner).is_still_between(hop, no_path)

  claim view.has_entries(entries, no_path)

  prove every turn in 0..job.size() {
    if view.keeps(turn) { view.distances[turn] <= hop * job.graph.longest_length() }
  } by {
    kept_is_new_once(job, owner, turn)
  }
}
