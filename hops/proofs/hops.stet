// After each hop, every node's latest row has the lowest turns within so many hops of it.
// hop_rows.stet says why a merge gives that, and this file follows the rows through their lists and
// blocks.

part of hops

spec fn are_departures(job: Job, departures: Links) -> Bool {
  opaque
  departures.is_laid_out(job.size(), false) and every node in 0..job.size() {
    are_neighbors(
      job,
      node,
      departures.others[departures.starts[node]..departures.starts[node + 1]],
    )
  }
}

spec fn chunk_of<T: Exact>(items: [T], number: Int, size: Int) -> [T] {
  if 0 <= number and 0 <= size and number * size <= items.size {
    items[number * size..min(number * size + size, items.size)]
  } else {
    []
  }
}

proof fn as_many_chunks(count: Int, size: Int, planes: Int) {
  require count >= 0, size > 0, planes > 0

  spec chunks = count.ceil_div(size)

  claim (count * planes).ceil_div(size * planes) == chunks
}

proof fn is_in_block(node: Int, bits: Bits, count: Int) {
  require 0 <= node < count <= 1 << 31

  spec block = node >> bits
  spec size = 1 << bits

  claim 0 <= block < count.ceil_div(size) and block * size <= node < block * size + size
  claim node & (size - 1) == node - block * size
}

// What's known of one node.

spec fn has_latest(history: [List<u32>], row: RowId, reach: Reach, hop: Int) -> Bool {
  row.hop < history.size and has_row(history[row.hop], row.start, reach.turns(hop))
}

spec fn is_sound(set: [Plane], reach: Reach, hop: Int) -> Bool {
  every turn: Int {
    if has_turn(set, turn) { reach.has(turn, hop) }
  }
}

// Whether one set or the other has each of the row's turns that fit.
spec fn have_turns(set: [Plane], other: [Plane], reach: Reach, hop: Int) -> Bool {
  every turn in reach.turns(hop) {
    turn >= set.size * plane_turns or has_turn(set, turn) or has_turn(other, turn)
  }
}

// The rule at the top of turn_sets.stet.
spec fn are_sets(set: [Plane], spare: [Plane], news: News, reach: Reach, hop: Int) -> Bool {
  opaque
  set.size == spare.size
    and is_sound(set, reach, hop)
    and is_sound(spare, reach, hop)
    and have_turns(set, spare, reach, hop)
    and (news.start == 0 or have_turns(set, set, reach, hop))
}

spec fn stands(history: [List<u32>], latest: RowId, news: News, reach: Reach, hop: Int) -> Bool {
  opaque
  history.size == hop + 1
    and is_chain(history, latest, reach)
    and reach.is_still_between(latest.hop, hop)
    and latest.start != 0
    and news.start == (if latest.hop == hop { latest.start } else { 0 })
    and news.limit == reach.limit(hop)
}

spec fn has_next_row(
  reach: Reach,
  hop: Int,
  before: RowId,
  latest: RowId,
  news: News,
  made: Advance,
) -> Bool {
  news.limit == reach.limit(hop + 1)
    and if news.start == 0 {
      latest == before and reach.is_still(hop)
    } else {
      made.effort.found > 0
        and latest.hop == hop + 1
        and latest.start == news.start
        and is_link(made.rows, news.start, reach, hop + 1, before)
    }
}

spec fn Advance.leads_to(self, later: Advance) -> Bool {
  @rows.is_prefix_of(later.rows) and @effort.found <= later.effort.found
}

// The state between hops.

spec fn Spread.has_shape(self, job: Job) -> Bool {
  identical(@job, job)
    and counts_hops(job)
    and job.size() < 1 << 31
    and @keep == job.keep()
    and @latest.size == job.size()
    and @history.size == job.size().ceil_div(1 << @block_bits)
}

spec fn Spread.has_node(self, node: Int) -> Bool {
  opaque
  reach = reach_of(@job, node)
  0 <= node < @latest.size
    and node < @news.size
    and 0 <= node >> @block_bits < @history.size
    and stands(@history[node >> @block_bits], @latest[node], @news[node], reach, @hop)
    and are_sets(
      set_of(@sets, node, @planes),
      set_of(@next_sets, node, @planes),
      @news[node],
      reach,
      @hop,
    )
}

spec fn Spread.is_under_way(self, job: Job) -> Bool {
  @has_shape(job)
    and @news.size == job.size()
    and @sets.size == @next_sets.size
    and (if @planes == 0 {
      @sets.size == @history.size
    } else {
      @sets.size == job.size() * @planes and @planes * plane_turns >= @keep
    })
    and every node in 0..job.size() { @has_node(node) }
}

spec fn Spread.is_done(self, job: Job) -> Bool {
  @has_shape(job) and every node in 0..job.size() { @is_final_at(node) }
}

spec fn Spread.is_final_at(self, node: Int) -> Bool {
  opaque
  0 <= node < @latest.size
    and 0 <= node >> @block_bits < @history.size
    and is_final(@history[node >> @block_bits], @latest[node], reach_of(@job, node))
}

spec fn are_first_rows(list: [u32], keys: [u32]) -> Bool {
  list.size >= 4 * keys.size
    and every at, key in keys { list[4 * at + 2] == key and list[4 * at + 3] == end_mark }
}

proof fn node_starts(spread: Spread, node: Int, keys: [u32], place: Int) {
  spec job = spread.job
  spec block = node >> spread.block_bits

  require spread.has_shape(job),
    spread.hop == 0,
    spread.planes == 0,
    0 <= node < job.size(),
    spread.news.size == job.size()
  require 0 <= block < spread.history.size,
    spread.history[block].size == 1,
    are_first_rows(spread.history[block][0], keys)
  require 0 <= place < keys.size, keys[place] == 2 * ranking.turn_of(job.sources, node)
  require spread.latest[node].hop == 0, spread.latest[node].start == 4 * place + 2
  require spread.news[node].start == 4 * place + 2, spread.news[node].limit == 2 * job.size() + 1

  claim spread.has_node(node)

  hop_rows.starts_with_itself(job, node)
}

proof fn knows_standing(spread: Spread, node: Int) {
  require spread.is_under_way(spread.job), 0 <= node < spread.job.size()

  spec block = node >> spread.block_bits
  spec reach = reach_of(spread.job, node)
  spec news = spread.news[node]
  spec latest = spread.latest[node]

  claim 0 <= block < spread.history.size and spread.history[block].size == spread.hop + 1
  claim stands(spread.history[block], latest, news, reach, spread.hop)
  claim has_latest(spread.history[block], latest, reach, spread.hop)
    and news.limit == reach.limit(spread.hop)
  claim is_chain(spread.history[block], latest, reach)
    and reach.is_still_between(latest.hop, spread.hop)
  claim if news.start == 0 {
    spread.hop > 0 and reach.is_still(spread.hop - 1)
  } else {
    latest.hop == spread.hop and latest.start == news.start
  }

  claim are_sets(
    set_of(spread.sets, node, spread.planes),
    set_of(spread.next_sets, node, spread.planes),
    news,
    reach,
    spread.hop,
  )

  hop_rows.still_rows_stay(reach, latest.hop, spread.hop)
}

spec fn Spread.block_size(self) -> Int { 1 << @block_bits }

spec fn Spread.latest_in(self, block: Int) -> [RowId] { chunk_of(@latest, block, @block_size()) }

proof fn knows_block(spread: Spread, block: Int) {
  require spread.has_shape(spread.job), 0 <= block < spread.history.size

  spec first = block * spread.block_size()
  spec own = spread.latest_in(block)

  claim 0 <= first
    and own.size > 0
    and own.size == min(spread.block_size(), spread.job.size() - first)
  claim every place, row in own {
    row == spread.latest[first + place] and (first + place) >> spread.block_bits == block
  }
}

spec fn Spread.block_is_final(self, block: Int) -> Bool {
  first = block * @block_size()
  0 <= block < @history.size
    and 0 <= first
    and first + @latest_in(block).size <= @job.size()
    and every place, row in @latest_in(block) {
      is_final(@history[block], row, reach_of(@job, first + place))
    }
}

proof fn finds_final_rows(spread: Spread, block: Int) {
  require spread.is_done(spread.job), 0 <= block < spread.history.size

  claim spread.block_is_final(block)
}

// Making the sets.

spec fn have_rows(history: [List<u32>], latest: [RowId], job: Job, first: Int, hop: Int) -> Bool {
  every place, row in latest { has_latest(history, row, reach_of(job, first + place), hop) }
}

spec fn Spread.block_has_rows(self, block: Int) -> Bool {
  0 <= block < @history.size
    and have_rows(@history[block], @latest_in(block), @job, block * @block_size(), @hop)
}

proof fn finds_rows(spread: Spread, block: Int) {
  require spread.is_under_way(spread.job), 0 <= block < spread.history.size

  claim spread.block_has_rows(block)

  knows_block(spread, block)
  first = block * spread.block_size()
  prove every place, row in spread.latest_in(block) {
    has_latest(spread.history[block], row, reach_of(spread.job, first + place), spread.hop)
  } by {
    knows_standing(spread, first + place)
  }
}

spec fn are_blank(sets: [Plane]) -> Bool {
  every plane in sets { plane == [0; 4] }
}

spec fn is_filled(set: [Plane], turns: [Int]) -> Bool {
  opaque
  every turn: Int {
    has_turn(set, turn) == (turn < set.size * plane_turns and turns.has(turn))
  }
}

spec fn are_filled(sets: [Plane], planes: Int, job: Job, first: Int, count: Int, hop: Int) -> Bool {
  opaque
  every place in 0..count {
    is_filled(set_of(sets, place, planes), reach_of(job, first + place).turns(hop))
  }
}

proof fn chunk_is_set(sets: [Plane], place: Int, planes: Int) {
  claim if has_set(sets, place, planes) {
    set_of(sets, place, planes) == sets[place * planes..place * planes + planes]
  }
}

spec fn differ_only_at(before: [Plane], after: [Plane], place: Int, planes: Int) -> Bool {
  before.size == after.size and every at in 0..after.size {
    place * planes <= at < place * planes + planes or after[at] == before[at]
  }
}

proof fn others_are_alone(before: [Plane], after: [Plane], place: Int, planes: Int) {
  require differ_only_at(before, after, place, planes)

  claim every other in 0..1 << 31 {
    other == place or set_of(after, other, planes) == set_of(before, other, planes)
  }
}

proof fn one_more_set(
  before: [Plane],
  after: [Plane],
  planes: Int,
  job: Job,
  first: Int,
  place: Int,
  hop: Int,
) {
  spec turns = reach_of(job, first + place).turns(hop)

  require place < 1 << 31,
    has_set(before, place, planes),
    differ_only_at(before, after, place, planes)
  require are_filled(before, planes, job, first, place, hop), are_blank(before[place * planes..])
  require every turn: Int {
    has_turn(after[place * planes..place * planes + planes], turn)
      == (has_turn(before[place * planes..place * planes + planes], turn)
        or (turn < planes * plane_turns and turns.has(turn)))
  }

  claim are_filled(after, planes, job, first, place + 1, hop)
    and are_blank(after[place * planes + planes..])
}

// A node's set is the same, whether it's found in the whole list or in its block's part.
proof fn set_in_block(sets: [Plane], count: Int, planes: Int, size: Int, block: Int, place: Int) {
  require planes >= 0,
    0 <= block,
    0 <= place < size,
    block * size + place < count,
    planes == 0 or sets.size == count * planes

  spec part = chunk_of(sets, block, max(size * planes, 1))

  claim has_set(part, place, planes)
    and set_of(part, place, planes) == set_of(sets, block * size + place, planes)
}

proof fn has_new_sets(before: Spread, after: Spread, node: Int) {
  spec job = before.job
  spec size = before.block_size()

  require before.is_under_way(job), 0 <= node < job.size(), after.planes > 0
  require identical(after, Spread {
    ..before,
    planes: after.planes,
    sets: after.sets,
    next_sets: after.next_sets,
  })

  require after.sets.size == job.size() * after.planes,
    after.next_sets.size == after.sets.size,
    are_blank(after.next_sets)
  require every block in 0..before.history.size {
    are_filled(
      chunk_of(after.sets, block, size * after.planes),
      after.planes,
      job,
      block * size,
      before.latest_in(block).size,
      before.hop,
    )
  }

  claim after.has_node(node)

  block = node >> before.block_bits
  reach = reach_of(job, node)
  knows_standing(before, node)
  set_in_block(after.sets, job.size(), after.planes, size, block, node - block * size)
  filled_are_sets(
    set_of(after.sets, node, after.planes),
    set_of(after.next_sets, node, after.planes),
    before.news[node],
    reach,
    before.hop,
  )
}

proof fn filled_are_sets(set: [Plane], spare: [Plane], news: News, reach: Reach, hop: Int) {
  require reach.keep >= 1,
    reach.hops.size < 1 << 31,
    is_filled(set, reach.turns(hop)),
    are_blank(spare),
    set.size == spare.size

  claim are_sets(set, spare, news, reach, hop)

  hop_rows.turns_are_lowest(reach, hop)
}

// One hop.

// What a hop starts from.
spec data Now { job: Job, hop: Int, planes: Int, sets: List<Plane> }

spec fn Spread.now(self) -> Now { Now { job: @job, hop: @hop, planes: @planes, sets: @sets } }

spec fn Last.now(self) -> Now { Now { job: @job, hop: @hop, planes: @planes, sets: @sets } }

spec fn Now.reach(self, node: Int) -> Reach { reach_of(@job, node) }

spec fn Now.set(self, node: Int) -> [Plane] { set_of(@sets, node, @planes) }

// What a node's neighbors can read of it.
spec fn Last.tells(self, node: Int) -> Bool {
  opaque
  if not (0 <= node < @news.size and 0 <= node >> @block_bits < @rows.size) { return false }
  (reach, news, set) = (reach_of(@job, node), @news[node], @now().set(node))
  news.limit == reach.limit(@hop)
    and has_set(@sets, node, @planes)
    and is_sound(set, reach, @hop)
    and (@is_awake.get(node) != false or reach.is_still(@hop))
    and if news.start == 0 {
      @hop > 0 and reach.is_still(@hop - 1)
    } else {
      has_row(@rows[node >> @block_bits], news.start, reach.turns(@hop))
        and have_turns(set, set, reach, @hop)
    }
}

spec fn Last.is_valid(self) -> Bool {
  opaque

  claim if result {
    counts_hops(@job)
      and @keep == @job.keep()
      and @news.size == @job.size()
      and @job.size() < 1 << 31
  }

  claim if result { @planes == 0 or @planes * plane_turns >= @keep }

  counts_hops(@job)
    and @job.size() < 1 << 31
    and @keep == @job.keep()
    and @news.size == @job.size()
    and (@planes == 0 or @planes * plane_turns >= @keep)
    and every node in 0..@job.size() { @tells(node) }
}

proof fn last_is_valid(spread: Spread, last: Last) {
  require spread.is_under_way(spread.job),
    identical(last.now(), spread.now()),
    last.news == spread.news
  require last.keep == spread.keep,
    last.block_bits == spread.block_bits,
    last.rows.size == spread.history.size
  require every block, hops in spread.history {
    hops.size == 0 or last.rows[block] == hops[hops.size - 1]
  }

  require every node, each in last.is_awake {
    each or reach_of(spread.job, node).is_still(spread.hop)
  }

  claim last.is_valid()
}

// The set that a hop adds to may already have turns from that hop.
spec fn Now.keeps_sets(self, node: Int, set: [Plane]) -> Bool {
  opaque

  claim if result { set.size == @planes and 0 <= node < @job.size() }

  reach = @reach(node)
  0 <= node < @job.size()
    and set.size == @planes
    and @set(node).size == @planes
    and is_sound(set, reach, @hop + 1)
    and is_sound(@set(node), reach, @hop)
    and have_turns(set, @set(node), reach, @hop)
}

spec fn Now.is_waiting(self, node: Int, news: News, set: [Plane]) -> Bool {
  news.start == 0 and news.limit == @reach(node).limit(@hop) and @keeps_sets(node, set)
}

spec fn Now.is_untouched(self, node: Int, set: [Plane]) -> Bool {
  @keeps_sets(node, set) and is_sound(set, @reach(node), @hop)
}

spec fn Now.is_moved(
  self,
  node: Int,
  before: RowId,
  latest: RowId,
  news: News,
  set: [Plane],
  made: Advance,
) -> Bool {
  opaque
  has_next_row(@reach(node), @hop, before, latest, news, made)
    and are_sets(set, @set(node), news, @reach(node), @hop + 1)
}

spec fn Now.is_ready(
  self,
  first: Int,
  history: [List<u32>],
  latest: [RowId],
  sets: [Plane],
) -> Bool {
  opaque

  claim if result {
    0 <= first
      and first + latest.size <= @job.size()
      and have_rows(history, latest, @job, first, @hop)
  }

  0 <= first
    and first + latest.size <= @job.size()
    and have_rows(history, latest, @job, first, @hop)
    and every place in 0..latest.size {
      has_set(sets, place, @planes) and @is_untouched(first + place, set_of(sets, place, @planes))
    }
}

spec fn Now.are_ready(
  self,
  history: [List<List<u32>>],
  latest: [RowId],
  sets: [Plane],
  block_size: Int,
  set_size: Int,
) -> Bool {
  opaque
  every block, hops in history {
    @is_ready(
      block * block_size,
      hops,
      chunk_of(latest, block, block_size),
      chunk_of(sets, block, set_size),
    )
  }
}

spec fn Now.has_moved(
  self,
  first: Int,
  before: [RowId],
  latest: [RowId],
  news: [News],
  sets: [Plane],
  made: Advance,
) -> Bool {
  opaque
  latest.size == before.size and news.size == before.size and every place in 0..before.size {
    @is_moved(
      first + place,
      before[place],
      latest[place],
      news[place],
      set_of(sets, place, @planes),
      made,
    )
  }
}

spec fn Spread.set_size(self) -> Int { max(@block_size() * @planes, 1) }

spec fn Spread.block_is_ready(self, block: Int) -> Bool {
  0 <= block < @history.size
    and @now().is_ready(
      block * @block_size(),
      @history[block],
      @latest_in(block),
      chunk_of(@next_sets, block, @set_size()),
    )
}

proof fn readies_block(spread: Spread, block: Int) {
  require spread.is_under_way(spread.job), 0 <= block < spread.history.size

  claim spread.block_is_ready(block)

  knows_block(spread, block)
  finds_rows(spread, block)
  first = block * spread.block_size()
  sets = chunk_of(spread.next_sets, block, spread.set_size())
  prove every place in 0..spread.latest_in(block).size {
    has_set(sets, place, spread.planes)
      and spread.now().is_untouched(first + place, set_of(sets, place, spread.planes))
  } by {
    set_in_block(
      spread.next_sets,
      spread.job.size(),
      spread.planes,
      spread.block_size(),
      block,
      place,
    )
    sets_are_untouched(
      spread.now(),
      first + place,
      set_of(sets, place, spread.planes),
      spread.news[first + place],
    )
  }
}

proof fn sets_are_untouched(now: Now, node: Int, set: [Plane], news: News) {
  require 0 <= node < now.job.size(),
    set.size == now.planes,
    are_sets(now.set(node), set, news, now.reach(node), now.hop)

  claim now.is_untouched(node, set)
}

spec fn Spread.block_has_moved(
  self,
  block: Int,
  latest: [RowId],
  news: [News],
  sets: [Plane],
  made: Advance,
) -> Bool {
  @now().has_moved(block * @block_size(), @latest_in(block), latest, news, sets, made)
}

spec fn Spread.has_moved(self, moved: Spread, news: [News], advances: [Advance]) -> Bool {
  identical(moved, Spread { ..self, latest: moved.latest, next_sets: moved.next_sets })
    and moved.latest.size == @latest.size
    and moved.next_sets.size == @next_sets.size
    and news.size == @news.size
    and advances.size == @history.size
    and every block, made in advances {
      @block_has_moved(
        block,
        chunk_of(moved.latest, block, @block_size()),
        chunk_of(news, block, @block_size()),
        chunk_of(moved.next_sets, block, @set_size()),
        made,
      )
    }
}

proof fn node_has_moved(
  before: Spread,
  moved: Spread,
  news: [News],
  advances: [Advance],
  node: Int,
) {
  require before.is_under_way(before.job),
    before.has_moved(moved, news, advances),
    0 <= node < before.job.size()

  spec block = node >> before.block_bits
  spec reach = reach_of(before.job, node)

  claim 0 <= block < advances.size
    and has_next_row(
      reach,
      before.hop,
      before.latest[node],
      moved.latest[node],
      news[node],
      advances[block],
    )
  claim are_sets(
    set_of(moved.next_sets, node, before.planes),
    before.now().set(node),
    news[node],
    reach,
    before.hop + 1,
  )

  size = before.block_size()
  place = node - block * size
  set_in_block(moved.next_sets, before.job.size(), before.planes, size, block, place)
  prove before.now().is_moved(
    node,
    before.latest[node],
    moved.latest[node],
    news[node],
    set_of(moved.next_sets, node, before.planes),
    advances[block],
  )
}

proof fn one_more_hop(before: Spread, moved: Spread, after: Spread, advances: [Advance]) {
  require before.is_under_way(before.job), before.has_moved(moved, after.news, advances)
  require identical(after.job, before.job),
    after.keep == before.keep,
    after.block_bits == before.block_bits,
    after.planes == before.planes
  require after.hop == before.hop + 1,
    after.latest == moved.latest,
    after.sets == moved.next_sets,
    after.next_sets == before.sets
  require after.history.size == advances.size,
    every block, one in advances { after.history[block] == before.history[block] + [one.rows] }

  claim after.is_under_way(before.job)

  prove every node in 0..before.job.size() { after.has_node(node) } by {
    node_has_moved(before, moved, after.news, advances, node)
    block = node >> before.block_bits
    stands_again(
      before.history[block],
      before.latest[node],
      before.news[node],
      after.latest[node],
      after.news[node],
      advances[block],
      reach_of(before.job, node),
      before.hop,
    )
  }
}

proof fn stands_again(
  history: [List<u32>],
  before: RowId,
  old_news: News,
  latest: RowId,
  news: News,
  made: Advance,
  reach: Reach,
  hop: Int,
) {
  require stands(history, before, old_news, reach, hop),
    has_next_row(reach, hop, before, latest, news, made)

  claim stands(history + [made.rows], latest, news, reach, hop + 1)

  if news.start == 0 { readout.chain_stays(history, made.rows, before, reach) }
}

proof fn nothing_moved(
  before: Spread,
  moved: Spread,
  news: [News],
  advances: [Advance],
  departures: Links,
) {
  spec job = before.job

  require before.is_under_way(job),
    before.has_moved(moved, news, advances),
    are_departures(job, departures)
  require advances.sum(made => made.effort.found) == 0

  claim moved.is_done(job)

  prove every node in 0..job.size() {
    reach_of(job, node).is_still(before.hop) and moved.latest[node] == before.latest[node]
  } by {
    node_has_moved(before, moved, news, advances, node)
  }

  prove every node in 0..job.size() { moved.is_final_at(node) } by {
    prove every hop in before.hop..no_path { reach_of(job, node).is_still(hop) } by {
      all_stay_still(job, departures, before.hop, hop)
    }
  }
}

proof fn all_stay_still(job: Job, departures: Links, from: Int, hop: Int) {
  require counts_hops(job),
    are_departures(job, departures),
    0 <= from <= hop,
    every node in 0..job.size() { reach_of(job, node).is_still(from) }
  decreases hop

  claim every node in 0..job.size() { reach_of(job, node).is_still(hop) }

  if from < hop {
    all_stay_still(job, departures, from, hop - 1)
    prove every node in 0..job.size() { reach_of(job, node).is_still(hop) } by {
      others = departures.others[departures.starts[node]..departures.starts[node + 1]]
      prove every turn in reach_of(job, node).turns(hop + 1) {
        reach_of(job, node).has(turn, hop)
      } by {
        if not reach_of(job, node).has(turn, hop) {
          hop_rows.new_turn_was_passed_on(job, node, others, hop, turn)
        }
      }
    }
  }
}

// Waking nodes.

spec fn has_woken(graph: Graph, node: Int, is_awake: [Bool]) -> Bool {
  every edge: Edge {
    if graph.has_link(edge) and edge.to == node { is_awake.get(edge.from) == true }
  }
}

// Whether each node is awake that has an edge to one with news, among the first `count`.
spec fn are_woken(graph: Graph, news: [News], count: Int, is_awake: [Bool]) -> Bool {
  is_awake.size == news.size and every node, own in news {
    if node < count and own.start != 0 { has_woken(graph, node, is_awake) }
  }
}

proof fn sleeper_is_still(spread: Spread, departures: Links, is_awake: [Bool], node: Int) {
  spec job = spread.job

  require spread.is_under_way(job), are_departures(job, departures), 0 <= node < job.size()
  require are_woken(job.graph, spread.news, job.size(), is_awake), not is_awake[node]

  claim reach_of(job, node).is_still(spread.hop)

  reach = reach_of(job, node)
  others = departures.others[departures.starts[node]..departures.starts[node + 1]]
  prove every other in others {
    spread.hop > 0 and reach_of(job, other).is_still(spread.hop - 1)
  } by {
    prove job.graph.has_link(Edge {
      from: node,
      to: other,
      length: u32(job.graph.longest_length()),
    })

    knows_standing(spread, other)
  }

  prove every turn in reach.turns(spread.hop + 1) { reach.has(turn, spread.hop) } by {
    if not reach.has(turn, spread.hop) {
      hop_rows.new_turn_was_passed_on(job, node, others, spread.hop, turn)
    }
  }
}

// One block, during a hop.

spec type Stage = untouched | waiting | moved

spec data Block { latest: List<RowId>, news: List<News>, sets: List<Plane>, made: Advance }

spec fn Now.place_is_at(
  self,
  first: Int,
  before: [RowId],
  block: Block,
  place: Int,
  stage: Stage,
) -> Bool {
  if not (0 <= place < before.size and place < block.latest.size and place < block.news.size) {
    return false
  }

  (node, latest, news, set) =
    (first + place, block.latest[place], block.news[place], set_of(block.sets, place, @planes))
  has_set(block.sets, place, @planes) and match stage {
    :untouched => latest == before[place] and @is_untouched(node, set)
    :waiting => latest == before[place] and @is_waiting(node, news, set)
    :moved => @is_moved(node, before[place], latest, news, set, block.made)
  }
}

spec fn Now.is_at(self, first: Int, before: [RowId], block: Block, stages: [Stage]) -> Bool {
  opaque
  stages.size == before.size
    and stages.size < 1 << 31
    and every place, stage in stages { @place_is_at(first, before, block, place, stage) }
}

proof fn finds_place(
  now: Now,
  first: Int,
  before: [RowId],
  block: Block,
  stages: [Stage],
  place: Int,
) {
  require now.is_at(first, before, block, stages), 0 <= place < stages.size

  claim now.place_is_at(first, before, block, place, stages[place])
}

proof fn one_more_place(
  now: Now,
  first: Int,
  before: [RowId],
  block: Block,
  next: Block,
  stages: [Stage],
  place: Int,
  stage: Stage,
) {
  require now.is_at(first, before, block, stages),
    now.place_is_at(first, before, next, place, stage),
    block.made.leads_to(next.made)
  require next.latest.size == block.latest.size,
    next.news.size == block.news.size,
    next.sets.size == block.sets.size
  require every at in 0..next.latest.size { at == place or next.latest[at] == block.latest[at] }
  require every at in 0..next.news.size { at == place or next.news[at] == block.news[at] }
  require every at in 0..1 << 31 {
    at == place or set_of(next.sets, at, now.planes) == set_of(block.sets, at, now.planes)
  }

  claim place < stages.size and now.is_at(first, before, next, stages.with_item_at(place, stage))
}

proof fn ends_block(
  now: Now,
  first: Int,
  before: [RowId],
  block: Block,
  stages: [Stage],
  made: Advance,
) {
  require now.is_at(first, before, block, stages),
    block.made.leads_to(made),
    every stage in stages { stage is :moved }
  require block.latest.size == before.size, block.news.size == before.size

  claim now.has_moved(first, before, block.latest, block.news, block.sets, made)
}

proof fn knows_node(last: Last, departures: Links, node: Int) {
  require last.is_valid(), are_departures(last.job, departures), 0 <= node < last.job.size()

  claim last.news[node].limit == reach_of(last.job, node).limit(last.hop)
  claim last.is_awake.get(node) != false or reach_of(last.job, node).is_still(last.hop)
  claim node + 1 < departures.starts.size
    and 0 <= departures.starts[node] <= departures.starts[node + 1] <= departures.others.size
  claim are_neighbors(
    last.job,
    node,
    departures.others[departures.starts[node]..departures.starts[node + 1]],
  )
}

proof fn knows_news(last: Last, node: Int) {
  require last.is_valid(), 0 <= node < last.job.size()

  spec reach = reach_of(last.job, node)
  spec news = last.news[node]
  spec set = last.now().set(node)

  claim 0 <= node >> last.block_bits < last.rows.size
  claim news.limit == reach.limit(last.hop)
    and has_set(last.sets, node, last.planes)
    and is_sound(set, reach, last.hop)
  claim if news.start == 0 {
    last.hop > 0 and reach.is_still(last.hop - 1)
  } else {
    has_row(last.rows[node >> last.block_bits], news.start, reach.turns(last.hop))
      and have_turns(set, set, reach, last.hop)
  }
}

proof fn stays_put(now: Now, node: Int, latest: RowId, news: News, set: [Plane], made: Advance) {
  require now.job.is_valid(), now.is_waiting(node, news, set), now.reach(node).is_still(now.hop)

  claim now.is_moved(node, latest, latest, news, set, made)

  hop_rows.still_row_stays(now.reach(node), now.hop)
}

proof fn row_is_moved(
  now: Now,
  node: Int,
  before: RowId,
  latest: RowId,
  news: News,
  set: [Plane],
  made: Advance,
) {
  spec reach = now.reach(node)

  require now.job.is_valid(),
    now.keeps_sets(node, set),
    has_next_row(reach, now.hop, before, latest, news, made)
  require news.start == 0 or have_turns(set, set, reach, now.hop + 1)

  claim now.is_moved(node, before, latest, news, set, made)

  if news.start == 0 { hop_rows.still_row_stays(reach, now.hop) }
}

proof fn goal_has_turns(reach: Reach, hop: Int, keys: [u32]) {
  require reach.keep >= 1, reach.hops.size < 1 << 31, reach.goal(hop).is_met_by(keys)

  claim turn_sets.begins_with(keys, reach.turns(hop + 1)) and keys.size == reach.turns(hop + 1).size
  claim if every key in keys { key % 2 == 0 } { reach.is_still(hop) }

  hop_rows.turns_are_lowest(reach, hop + 1)
}

proof fn set_has_row(now: Now, node: Int, before: [Plane], set: [Plane]) {
  spec reach = now.reach(node)

  require now.job.is_valid(), now.keeps_sets(node, before), set.size == before.size
  require every turn: Int {
    has_turn(set, turn)
      == (has_turn(before, turn)
        or (turn < set.size * plane_turns and reach.turns(now.hop + 1).has(turn)))
  }

  claim now.keeps_sets(node, set) and have_turns(set, set, reach, now.hop + 1)

  hop_rows.turns_are_lowest(reach, now.hop + 1)
  hop_rows.turns_are_lowest(reach, now.hop)
}

// Merging by sets.

spec fn Now.is_union(self, node: Int, union: Union) -> Bool {
  opaque
  reach = @reach(node)
  (every turn: Int {
    if union.has(turn) { reach.has(turn, @hop + 1) }
  })
    and (every turn: Int {
      if union.had(turn) { reach.has(turn, @hop) }
    })
    and every turn in reach.turns(@hop + 1) {
      turn >= @planes * plane_turns
        or (union.has(turn) and union.had(turn) == reach.has(turn, @hop))
    }
}

proof fn knows_union(last: Last, node: Int, union: Union) {
  spec now = last.now()
  spec reach = now.reach(node)

  require last.is_valid(),
    are_neighbors(last.job, node, union.others),
    now.is_untouched(node, union.own)
  require union.set == now.set(node), union.sets == now.sets

  claim now.is_union(node, union) and has_set(last.sets, node, last.planes)
  claim every other in union.others { has_set(last.sets, other, last.planes) }

  prove every other in union.others {
    has_set(last.sets, other, last.planes) and is_sound(now.set(other), reach, now.hop + 1)
  } by {
    hop_rows.neighbor_feeds(last.job, node, union.others, other, now.hop)
    knows_news(last, other)
  }

  prove every turn in reach.turns(now.hop + 1) {
    turn >= now.planes * plane_turns
      or (union.has(turn) and union.had(turn) == reach.has(turn, now.hop))
  } by {
    if reach.has(turn, now.hop) {
      hop_rows.was_passed_on(reach, reach, now.hop, turn)
    } else {
      hop_rows.new_turn_was_passed_on(last.job, node, union.others, now.hop, turn)
      prove every other in union.others {
        if now.reach(other).passes_on(turn, now.hop) and turn < now.planes * plane_turns {
          has_turn(now.set(other), turn)
        }
      } by {
        hop_rows.neighbor_feeds(last.job, node, union.others, other, now.hop)
        knows_news(last, other)
      }
    }
  }
}

proof fn set_has_grown(now: Now, node: Int, union: Union, set: [Plane]) {
  require now.job.is_valid(),
    now.is_union(node, union),
    now.keeps_sets(node, union.own),
    set.size == union.own.size
  require every turn: Int {
    if has_turn(union.own, turn) { has_turn(set, turn) }
  }

  require every turn: Int {
    if has_turn(set, turn) { union.has(turn) }
  }

  claim now.keeps_sets(node, set)

  hop_rows.turns_are_lowest(now.reach(node), now.hop)
}

proof fn listed_is_goal(now: Now, node: Int, union: Union, keys: [u32]) {
  spec reach = now.reach(node)
  spec goal = reach.goal(now.hop)

  require now.job.is_valid(),
    now.is_union(node, union),
    keys.size == reach.keep,
    union.is_listed(keys, keys[keys.size - 1] / 2 + 1)
  require keys[keys.size - 1] / 2 < now.planes * plane_turns

  claim goal.is_met_by(keys)

  hop_rows.goal_is_valid(reach, now.hop)
  prove every key in keys { goal.covers(key) } by { hop_rows.goal_covers(reach, now.hop, key / 2) }

  row_merger.full_row_is_goal(keys, goal)
}

proof fn keys_are_in_set(now: Now, node: Int, keys: [u32], set: [Plane]) {
  require now.reach(node).goal(now.hop).is_met_by(keys),
    every key in keys { has_turn(set, key / 2) }

  claim have_turns(set, set, now.reach(node), now.hop + 1)
}

// Merging by rows.

spec fn Last.is_offer(self, node: Int, offer: Offer) -> Bool {
  opaque
  other = reach_of(@job, offer.node)
  other.feeds(reach_of(@job, node), @hop)
    and offer.block < @rows.size
    and has_row(@rows[offer.block], offer.start, other.turns(@hop))
}

spec fn Last.is_offered(self, offers: [Offer], turn: Int) -> Bool {
  any offer in offers { reach_of(@job, offer.node).turns(@hop).has(turn) }
}

spec fn Last.is_limit(self, node: Int, limit: u32) -> Bool {
  every turn in reach_of(@job, node).turns(@hop + 1) { 2 * turn + 1 < limit }
}

spec fn Last.has_offers(self, node: Int, others: [u32], offers: [Offer], limit: u32) -> Bool {
  opaque
  @is_limit(node, limit)
    and (every offer in offers { @is_offer(node, offer) })
    and every other in others {
      (@hop > 0 and reach_of(@job, other).is_still(@hop - 1))
        or any offer in offers { offer.node == other }
    }
}

spec fn Last.are_offers(self, node: Int, offers: [Offer], limit: u32) -> Bool {
  opaque
  reach = reach_of(@job, node)
  @is_limit(node, limit)
    and (every offer in offers { @is_offer(node, offer) })
    and every turn in reach.turns(@hop + 1) { reach.has(turn, @hop) or @is_offered(offers, turn) }
}

proof fn feeder_limits(last: Last, node: Int, other: Reach, limit: u32) {
  require last.is_valid(),
    other.feeds(reach_of(last.job, node), last.hop),
    limit == other.limit(last.hop)

  claim last.is_limit(node, limit)

  prove every turn in reach_of(last.job, node).turns(last.hop + 1) { 2 * turn + 1 < limit } by {
    hop_rows.was_passed_on(other, reach_of(last.job, node), last.hop, turn)
  }
}

proof fn starts_offers(last: Last, node: Int) {
  require last.is_valid(), 0 <= node < last.job.size()

  claim last.news[node].limit == reach_of(last.job, node).limit(last.hop)
    and last.has_offers(node, [], [], last.news[node].limit)

  feeder_limits(last, node, reach_of(last.job, node), last.news[node].limit)
}

proof fn one_more_offer(
  last: Last,
  node: Int,
  others: [u32],
  at: Int,
  before: [Offer],
  old_limit: u32,
  offer: Offer,
  after: [Offer],
  limit: u32,
) {
  require last.is_valid(),
    0 <= node < last.job.size(),
    are_neighbors(last.job, node, others),
    0 <= at < others.size
  require last.has_offers(node, others[..at], before, old_limit),
    offer.node == others[at],
    others[at] < last.news.size
  require offer.block == others[at] >> last.block_bits,
    offer.start == last.news[others[at]].start,
    limit == min(old_limit, last.news[others[at]].limit)
  require identical(after, if offer.start != 0 { before + [offer] } else { before })

  claim last.has_offers(node, others[..at + 1], after, limit)

  hop_rows.neighbor_feeds(last.job, node, others, others[at], last.hop)
  feeder_limits(last, node, reach_of(last.job, others[at]), last.news[others[at]].limit)
}

proof fn ends_offers(last: Last, node: Int, others: [u32], offers: [Offer], limit: u32) {
  require last.is_valid(),
    0 <= node < last.job.size(),
    are_neighbors(last.job, node, others),
    last.has_offers(node, others, offers, limit)

  claim last.are_offers(node, offers, limit)

  reach = reach_of(last.job, node)
  prove every turn in reach.turns(last.hop + 1) {
    reach.has(turn, last.hop) or last.is_offered(offers, turn)
  } by {
    if not reach.has(turn, last.hop) {
      hop_rows.new_turn_was_passed_on(last.job, node, others, last.hop, turn)
    }
  }
}

spec fn start_of(merges: [Merge], number: Int) -> Int {
  if 0 < number <= merges.size { merges[number - 1].end } else { 0 }
}

spec fn Last.is_merge(self, first: Int, merge: Merge, start: Int, offers: [Offer]) -> Bool {
  0 <= start <= merge.end <= offers.size
    and @are_offers(first + merge.place, offers[start..merge.end], merge.limit)
}

spec fn Last.are_merges(self, first: Int, merges: [Merge], offers: [Offer]) -> Bool {
  opaque
  start_of(merges, merges.size) == offers.size
    and every number, merge in merges { @is_merge(first, merge, start_of(merges, number), offers) }
}

// Whether the places that wait are just those of these merges.
spec fn are_waiting(stages: [Stage], merges: [Merge]) -> Bool {
  merges.strictly_sorted((a, b) => a.place < b.place)
    and (every merge in merges {
      0 <= merge.place < stages.size and stages[merge.place] is :waiting
    })
    and every place, stage in stages {
      if stage is :waiting {
        any merge in merges { merge.place == place }
      }
    }
}

// Whether each of a block's nodes has moved, or waits for one of the plan's merges.
spec fn Last.is_plan(self, first: Int, before: [RowId], block: Block, plan: Plan) -> Bool {
  end = start_of(plan.merges, plan.merges.size)
  @now().is_at(first, before, block, plan.stages)
    and plan.stages.size == block.latest.size
    and block.news.size == block.latest.size
    and (every stage in plan.stages { stage is not :untouched })
    and are_waiting(plan.stages, plan.merges)
    and 0 <= end <= plan.offers.size
    and @are_merges(first, plan.merges, plan.offers[..end])
}

proof fn first_is_waiting(stages: [Stage], merges: [Merge], number: Int) {
  require 0 <= number < merges.size, are_waiting(stages, merges[number..])

  spec place = merges[number].place

  claim 0 <= place < stages.size and stages[place] is :waiting
  claim are_waiting(stages.with_item_at(place, :moved), merges[number + 1..])
}

// Whether the merger has each new key that any of these offers has.
spec fn Last.are_taken(self, node: Int, offers: [Offer], merger: Merger) -> Bool {
  opaque
  reach = reach_of(@job, node)
  every turn in reach.turns(@hop + 1) {
    if not reach.has(turn, @hop) and @is_offered(offers, turn) { merger.holds(2 * turn + 1) }
  }
}

proof fn offer_is_covered(last: Last, node: Int, offers: [Offer], limit: u32, at: Int) {
  require last.is_valid(), last.are_offers(node, offers, limit), 0 <= at < offers.size

  spec offer = offers[at]
  spec other = reach_of(last.job, offer.node)
  spec reach = reach_of(last.job, node)

  claim offer.block < last.rows.size
    and has_row(last.rows[offer.block], offer.start, other.turns(last.hop))
  claim every turn in other.turns(last.hop) { reach.goal(last.hop).covers(2 * turn + 1) }

  prove last.is_offer(node, offer)
  prove every turn in other.turns(last.hop) { reach.goal(last.hop).covers(2 * turn + 1) } by {
    hop_rows.goal_covers(reach, last.hop, turn)
  }
}

spec fn has_taken(
  before: Merger,
  after: Merger,
  goal: Goal,
  turns: [Int],
  limit: u32,
  flag: Int,
) -> Bool {
  (every key in goal.keys {
    if before.holds(key) { after.holds(key) }
  })
    and every turn in turns {
      if 2 * turn + 1 < limit and goal.keys.has(2 * turn + flag) { after.holds(2 * turn + flag) }
    }
}

proof fn own_row_is_covered(reach: Reach, hop: Int) {
  require reach.keep >= 1

  claim every turn in reach.turns(hop) { reach.goal(hop).covers(2 * turn) }

  prove every turn in reach.turns(hop) { reach.goal(hop).covers(2 * turn) } by {
    hop_rows.goal_covers(reach, hop, turn)
  }
}

proof fn takes_own_row(
  last: Last,
  node: Int,
  offers: [Offer],
  limit: u32,
  before: Merger,
  after: Merger,
) {
  spec reach = reach_of(last.job, node)
  spec goal = reach.goal(last.hop)

  require last.is_valid(),
    last.are_offers(node, offers, limit),
    last.are_taken(node, offers, before)
  require has_taken(before, after, goal, reach.turns(last.hop), limit, 0)

  claim every key in goal.keys { after.holds(key) }

  prove every at, key in goal.keys { after.holds(key) } by {
    turn = reach.turns(last.hop + 1)[at]
    hop_rows.was_passed_on(reach, reach, last.hop, turn)
  }
}

proof fn departures_are_edges(job: Job, links: Links) {
  require job.is_valid(), job.graph.are_hops(links)

  claim counts_hops(job) and are_departures(job, links)

  prove every edge: Edge {
    if job.graph.has_link(edge) { edge.length == job.graph.longest_length() }
  } by {
    prove links.has(Link { node: u32(edge.from), other: u32(edge.to), length: edge.length })
  }

  prove every node in 0..job.size() {
    are_neighbors(job, node, links.others[links.starts[node]..links.starts[node + 1]])
  } by {
    links_are_neighbors(job, links, node)
  }
}

proof fn links_are_neighbors(job: Job, links: Links, node: Int) {
  require job.is_valid(), job.graph.are_hops(links), 0 <= node < job.size()

  spec others = links.others[links.starts[node]..links.starts[node + 1]]

  claim are_neighbors(job, node, others)

  prove every edge: Edge {
    if edge.from == node and edge.length == job.graph.longest_length() {
      job.graph.has_link(edge) == any other in others { other == edge.to }
    }
  } by {
    if u32.of(edge.to) is some(to) {
      prove links.has(Link { node: u32(node), other: to, length: edge.length }) == others.has(to)
    }
  }
}
