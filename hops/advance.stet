// Takes one block of nodes one hop farther.

part of hops

// Sets are tried for a node whose limit would come within them, if its neighborhood grew this much.
const hoped_growth = 24

// What the last hop left, for all of the blocks.
data Last {
  graph: read Graph,
  // Whether each node has a neighbor with news. It's empty if too many have for that to help.
  is_awake: [Bool],
  keep: Int,
  block_bits: Bits,
  rows: List<[u32]>,
  news: [News],
  planes: Size,
  sets: [Plane],
  hop: Size,
  job: ProofOnly<Job>,
}

// A neighbor's row from the last hop.
data Offer { block: u32, start: u32, node: ProofOnly<u32> = proof_only(0) }

// A node that has offers, which begin where the last such node's end.
data Merge { place: Int, limit: u32, end: Int }

// The merges of rows that a block needs, in the order of its nodes, and their offers.
data Plan { merges: List<Merge>, offers: List<Offer>, stages: ProofOnly<List<Stage>> }

// Takes the block whose first node is `first` one hop farther. It lists the rows that it needs
// before it reads any, so that they can be prefetched.
simd fn advance(
  last: Last,
  departures: Links,
  first: Int,
  history: [List<u32>],
  edit latest: [RowId],
  edit news: [News],
  edit sets: [Plane],
) -> Advance {
  spec now = last.now()

  proved require last.is_valid() and are_departures(last.job, departures)
  proved require news.size == latest.size and now.is_ready(first, history, latest, sets)

  claim now.has_moved(first, old latest, latest, news, sets, result)

  simd512.enable()
  was = as_they_are(latest, sets)
  var made = Advance { rows: [], effort: Effort { blocks: 1, nodes: news.size } }
  plan = plan_merges(last, departures, first, edit made, edit latest, edit news, edit sets)
  run_merges(last, first, history, plan, edit made, edit latest, edit news, edit sets, was)

  spec merged = Block { latest, news, sets, made }
  if made.effort.found > 0 { made.rows.grow_by(lanes, end_mark) }
  made.rows.shrink_to_fit()
  proof ends_block(now, first, old latest, merged, List.filled(latest.size, Stage.moved), made)
  made
}

// Lets each node sleep, or moves it by the sets, or else plans a merge of its neighbors' rows.
inline fn plan_merges(
  last: Last,
  departures: Links,
  first: Int,
  edit made: Advance,
  edit latest: [RowId],
  edit news: [News],
  edit sets: [Plane],
) -> Plan {
  spec now = last.now()
  spec untouched = List.filled(latest.size, Stage.untouched)

  proved require last.is_valid() and are_departures(last.job, departures)
  proved require news.size == latest.size and 0 <= first and first + latest.size <= last.job.size()
  proved require now.is_at(first, latest, Block { latest, news, sets, made }, untouched)

  claim last.is_plan(first, old latest, Block { latest, news, sets, made }, result)

  (planes, hop) = (last.planes, u32(last.hop + 1))
  (least_limit, is_awake) = (2 * last.keep, last.is_awake)
  (starts, others) = (departures.starts[first..=first + news.size], departures.others[..])
  var merges = List<Merge>(), offers = List<Offer>(), count: Size = 0
  var low_keys = List.filled(min(last.keep, last.planes * plane_turns), u32(0))
  spec var stages = untouched
  for place, own in last.news[first..first + news.size] {
    invariant now.is_at(first, old latest, Block { latest, news, sets, made }, stages)
      and stages.size == latest.size
    invariant every at, stage in stages { (stage is :untouched) == (at >= place) }
    invariant are_waiting(stages, merges) and every merge in merges { merge.place < place }
    invariant count <= offers.size and last.are_merges(first, merges, offers[..count])

    spec node = first + place
    spec before = Block { latest, news, sets, made }
    spec old_count = count
    proof finds_place(now, first, old latest, before, stages, place)
    proof knows_node(last, departures, node)
    proof chunk_is_set(sets, place, planes)
    news[place] = News { start: 0, limit: own.limit }

    // A node that has the lowest ranks of all will never change again, and nor will any other until
    // a neighbor has news. Beside a long chain nearly all nodes sleep, so this has to stay cheap.
    if own.limit == least_limit or is_awake.get(first + place) == false {
      proof if own.limit == least_limit {
        hop_rows.lowest_of_all_is_still(now.reach(node), now.hop)
      }

      proof stays_put(now, node, latest[place], news[place], set_of(sets, place, planes), made)
    } else {
      (from, to) = (starts[place], starts[place + 1])
      others.prefetch(from + 8 * lanes)
      is_moved = are_sets_worth_trying(own.limit, planes)
        and merge_sets(
          last,
          first + place,
          others[from..],
          to - from,
          hop,
          edit low_keys,
          edit made,
          edit latest[place],
          edit news[place],
          edit sets.chunk(place, planes),
        )
      if not is_moved {
        made.effort.news_read += to - from
        (limit, end) =
          list_offers(last, first + place, own.limit, others, from, to, edit offers, count)
        if end > count { merges.push(Merge { place, limit, end }) }
        proof if end == count {
          stays_put(now, node, latest[place], news[place], set_of(sets, place, planes), made)
        }

        count = end
      }
    }

    spec stage: Stage = if count > old_count { :waiting } else { :moved }
    spec after = Block { latest, news, sets, made }
    proof others_are_alone(before.sets, sets, place, planes)
    proof one_more_place(now, first, old latest, before, after, stages, place, stage)
    spec stages = stages.with_item_at(place, stage)
  }

  Plan { merges, offers, stages: proof_only(stages) }
}

// Whether a node's row is full, and its limit may well come within the sets on this hop.
inline fn are_sets_worth_trying(limit: u32, planes: Size) -> Bool {
  limit % 2 == 0 and limit / 2 <= hoped_growth * planes * plane_turns
}

// Moves the nodes that were left waiting. `was` has the lists from before the hop.
inline fn run_merges(
  last: Last,
  first: Int,
  history: [List<u32>],
  plan: Plan,
  edit made: Advance,
  edit latest: [RowId],
  edit news: [News],
  edit sets: [Plane],
  was: ProofOnly<Lists>,
) {
  spec now = last.now()
  spec all_moved = List.filled(latest.size, Stage.moved)

  proved require last.is_valid() and now.is_ready(first, history, was.latest, was.sets)
  proved require last.is_plan(first, was.latest, Block { latest, news, sets, made }, plan)

  claim now.is_at(first, was.latest, Block { latest, news, sets, made }, all_moved)

  (planes, hop) = (last.planes, u32(last.hop + 1))
  (merges, offers) = (plan.merges[..], plan.offers[..])
  var merger = Merger.new(last.keep), done: Size = 0
  spec var stages: List<Stage> = plan.stages
  for number, Merge { place, limit, end } in merges {
    invariant now.is_at(first, was.latest, Block { latest, news, sets, made }, stages)
      and stages.size == latest.size
    invariant (every stage in stages { stage is not :untouched })
      and are_waiting(stages, merges[number..])
    invariant merger.is_idle(last.keep) and done == start_of(merges, number)

    if merges.get(number + 3) is some(coming) {
      prefetch_row(history[latest[coming.place].hop], latest[coming.place].start)
    }

    spec before = Block { latest, news, sets, made }
    proof first_is_waiting(stages, merges, number)
    proof finds_place(now, first, was.latest, before, stages, place)
    own = latest[place]
    size = merge_rows(
      last,
      first + place,
      offers,
      done,
      end,
      limit,
      history[own.hop],
      own.start,
      edit merger,
    )
    done = end
    settle(
      last,
      first + place,
      merger.keys[..size],
      hop,
      edit made,
      edit latest[place],
      edit news[place],
      edit sets.chunk(place, planes),
    )

    spec after = Block { latest, news, sets, made }
    proof chunk_is_set(sets, place, planes)
    proof one_more_place(now, first, was.latest, before, after, stages, place, :moved)
    spec stages = stages.with_item_at(place, :moved)
  }

  made.effort.merging += merger.cost
}

// Makes a node's next row from the sets, and returns false if they have too few turns for that.
// `linked` begins with its neighbors.
inline fn merge_sets(
  last: Last,
  node: Int,
  linked: [u32],
  degree: Int,
  hop: u32,
  edit keys: [u32],
  edit made: Advance,
  edit latest: RowId,
  edit news: News,
  edit set: [Plane],
) -> Bool {
  spec now = last.now()

  proved require last.is_valid() and 0 <= node < last.job.size() and hop == last.hop + 1
  proved require 0 <= degree <= linked.size and are_neighbors(last.job, node, linked[..degree])
  proved require keys.size == min(last.keep, last.planes * plane_turns)
    and now.is_waiting(node, news, set)
    and now.is_untouched(node, set)

  claim (old made).leads_to(made)
  claim if result {
    now.is_moved(node, old latest, latest, news, set, made)
  } else {
    latest == old latest and now.is_waiting(node, news, set)
  }

  spec union = Union { own: set, set: now.set(node), sets: now.sets, others: linked[..degree] }
  proof knows_union(last, node, union)
  made.effort.merging += degree * last.planes
  is_full = turn_sets.merge(last.sets, node, linked, degree, edit set, edit keys)
  proof set_has_grown(now, node, union, set)
  if not is_full { return false }
  proof listed_is_goal(now, node, union, keys)
  proof keys_are_in_set(now, node, keys, set)
  _ = made.add_row(
    keys,
    last.keep,
    hop,
    last.graph.arrivals_at(node).size,
    edit latest,
    edit news,
    proof_only(now.reach(node)),
  )
  true
}

// Lists the rows that a node's neighbors got from the last hop, from `count` on. It returns a limit
// on the keys, since none can be kept unless it's under that of every neighbor, and where they end.
inline fn list_offers(
  last: Last,
  node: Int,
  own_limit: u32,
  others: [u32],
  from: Int,
  to: Int,
  edit offers: List<Offer>,
  count: Size,
) -> (u32, Size) {
  proved require last.is_valid()
    and 0 <= node < last.job.size()
    and own_limit == last.now().reach(node).limit(last.hop)
  proved require 0 <= from <= to <= others.size
    and are_neighbors(last.job, node, others[from..to])
    and count <= offers.size

  claim count <= result.1 <= offers.size and identical(offers[..count], (old offers)[..count])
  claim last.are_offers(node, offers[count..result.1], result.0)

  var limit = own_limit, end = count
  if offers.size < count + to - from {
    offers.grow_to(2 * (count + to - from), Offer { block: 0, start: 0 })
  }

  (all_news, bits) = (last.news, last.block_bits)
  proof starts_offers(last, node)
  for at in from..to {
    if others.get(at + 32) is some(coming) { all_news.prefetch(coming) }
    spec (before, limit_before) = (offers[count..end], limit)
    other = all_news[others[at]]
    limit = min(limit, other.limit)
    offers[end] = Offer {
      block: others[at] >> bits,
      start: other.start,
      node: proof_only(others[at]),
    }

    spec offer = offers[end]
    end += Int(other.start != 0)
    proof one_more_offer(
      last,
      node,
      others[from..to],
      at - from,
      before,
      limit_before,
      offer,
      offers[count..end],
      limit,
    )
  }

  proof ends_offers(last, node, others[from..to], offers[count..end], limit)
  (limit, end)
}

// Merges a node's own row with `offers[from..to]`, and returns how many of the merger's keys are
// its next row.
inline fn merge_rows(
  last: Last,
  node: Int,
  offers: [Offer],
  from: Int,
  to: Int,
  limit: u32,
  own_rows: [u32],
  own_start: u32,
  edit merger: Merger,
) -> Size {
  spec reach = reach_of(last.job, node)
  spec goal = reach.goal(last.hop)

  proved require last.is_valid()
    and 0 <= from <= to <= offers.size
    and last.are_offers(node, offers[from..to], limit)
  proved require has_row(own_rows, own_start, reach.turns(last.hop)) and merger.is_idle(last.keep)

  claim merger.is_idle(last.keep)
    and result <= merger.keys.size
    and goal.is_met_by(merger.keys[..result])

  last_rows = last.rows[..]
  for at in from..to {
    invariant merger.aims_at(goal) and last.are_taken(node, offers[from..at], merger)

    if offers.get(at + 16) is some(coming) { prefetch_row(last_rows[coming.block], coming.start) }

    spec turns = reach_of(last.job, offers[at].node).turns(last.hop)
    proof offer_is_covered(last, node, offers[from..to], limit, at - from)
    merger.offer(
      last_rows[offers[at].block],
      offers[at].start,
      limit,
      1,
      proof_only(turns),
      proof_only(goal),
    )
  }

  spec offered = merger
  proof own_row_is_covered(reach, last.hop)
  merger.offer(own_rows, own_start, limit, 0, proof_only(reach.turns(last.hop)), proof_only(goal))
  proof takes_own_row(last, node, offers[from..to], limit, offered, merger)
  merger.lowest(limit, proof_only(goal))
}

// Gives a node the row that a merge made.
inline fn settle(
  last: Last,
  node: Int,
  keys: [u32],
  hop: u32,
  edit made: Advance,
  edit latest: RowId,
  edit news: News,
  edit set: [Plane],
) {
  spec now = last.now()
  spec reach = now.reach(node)

  proved require last.is_valid()
    and hop == last.hop + 1
    and now.is_waiting(node, news, set)
    and reach.goal(last.hop).is_met_by(keys)

  claim (old made).leads_to(made) and now.is_moved(node, old latest, latest, news, set, made)

  if made.add_row(
    keys,
    last.keep,
    hop,
    last.graph.arrivals_at(node).size,
    edit latest,
    edit news,
    proof_only(reach),
  ) {
    turn_sets.add(edit set, keys, proof_only(reach.turns(last.hop + 1)))
    proof set_has_row(now, node, old set, set)
  }

  proof row_is_moved(now, node, old latest, latest, news, set, made)
}

inline fn prefetch_row(list: [u32], start: Int) {
  list.prefetch(start)
  list.prefetch(start + lanes - 1)
}

// Makes these keys a node's latest row, unless none is new. Returns whether it did.
// `listeners` is the number of edges that lead to the node.
inline fn Advance.add_row(
  edit self,
  keys: [u32],
  keep: Int,
  hop: u32,
  listeners: Size,
  edit latest: RowId,
  edit news: News,
  reach: ProofOnly<Reach>,
) -> Bool {
  proved require keep == reach.keep
    and keep >= 1
    and reach.hops.size < 1 << 31
    and reach.goal(hop - 1).is_met_by(keys)
  proved require news.start == 0 and news.limit == reach.limit(hop - 1)

  claim (old self).leads_to(self) and result == (news.start != 0)
  claim has_next_row(reach, hop - 1, old latest, latest, news, self)

  proof goal_has_turns(reach, hop - 1, keys)
  new_count = keys.count(key => is_new(key))
  @effort.keys += keys.size
  if new_count == 0 {
    proof hop_rows.still_row_stays(reach, hop - 1)
    return false
  }

  // Most of a block's nodes change, if any does.
  if @effort.found == 0 { @rows.reserve(4096) }
  @effort.found += new_count
  @effort.edges_to_finds += new_count * listeners
  @listeners += listeners
  @rows.push(latest.hop)
  @rows.push(latest.start)
  latest = RowId { hop, start: u32(@rows.size) }
  news.start = latest.start
  if keys.size == keep { news.limit = (keys[keep - 1] | 1) + 1 }
  @rows.extend(keys)
  @rows.push(end_mark)
  proof hop_rows.rows_do_not_shrink(reach, hop - 1)
  true
}
