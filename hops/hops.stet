// The pruned searches for a graph whose edges are all equally long. They all advance together, a
// hop at a time, and a search stops at any node where its source isn't among the k + 2 lowest
// ranked so far. So at each hop, a node keeps the lowest of its own and its neighbors' last ones.

part advance, proofs/hops

import parallel
import cpu/simd512
import ../edges { Edge, Graph }
import ../links { Link, Links }
import ../ranking { Source }
import ../sketch { Sketch }
import ../specs/hop_rows { Reach, are_neighbors, counts_hops, reach_of }
import ../specs/truth { Job }
import ../specs/walks { no_path }
import ../task { Task }
import ./readout { RowId, is_chain, is_final, is_link }
import ./row_merger { Goal, Merger, end_mark, has_row, is_new, key_of, lanes }
import ./turn_sets { Plane, Union, has_set, has_turn, plane_turns, set_of }

// What a node's neighbors read: the start of the row that the last hop gave it, or 0 if it gave
// none, and a limit that its keys are under. The limit is odd until it has all k + 2 keys.
data News { start: u32, limit: u32 }

// One block's rows from one hop, and what it took to make them.
data Advance {
  rows: List<u32>,
  // How many edges lead to the nodes that got a row.
  listeners: Int = 0,
  effort: Effort = Effort {},
}

// What the searches have done. method.stet decides from this whether they should go on.
pub data Effort {
  // Each hop looks at every block and every node, even those that sleep.
  blocks: Int = 0,
  nodes: Int = 0,
  // The keys in all the rows that merges made, and how many keys were new to their node.
  keys: Int = 0,
  found: Size = 0,
  // For each key that was new, the edges that lead to its node.
  edges_to_finds: Int = 0,
  // The edges whose news was read.
  news_read: Int = 0,
  // The time that merges took, in keys marked or planes ORed.
  merging: Int = 0,
}

fn Effort.add_all(edit self, advances: [Advance]) {
  for Advance { effort, .. } in advances {
    @blocks += effort.blocks
    @nodes += effort.nodes
    @keys += effort.keys
    @found += effort.found
    @edges_to_finds += effort.edges_to_finds
    @news_read += effort.news_read
    @merging += effort.merging
  }
}

// Waking nodes runs on one core, so it only pays if at most one in this many edges has news.
const quiet_ratio = 32

// A set has this many bits for each key in a row.
const bits_per_key = 16

type Bits = Int where 0 <= it <= 12

type Spread {
  keep: Int,
  // A block has 2 to this power of nodes.
  block_bits: Bits,
  // For each block, its rows from each hop.
  history: List<List<List<u32>>>,
  latest: List<RowId>,
  news: List<News>,
  // Each node has a set of this many planes in each list. A hop reads one and adds to the other.
  // Until the sets are made, each list has a spare plane for each block, so that it can be split.
  planes: Size = 0,
  sets: List<Plane>,
  next_sets: List<Plane>,
  effort: Effort,
  // How many edges lead to the nodes that the last hop changed.
  listeners: Int,
  // How many hops the searches have gone.
  hop: Size = 0,
  job: ProofOnly<Job>,
}

// Asks `should_go_on` before each hop, and returns none as soon as that says no. It also returns
// none if the edges aren't all equally long, or the graph is too large.
pub fn sketch_all(task: Task, should_go_on: fn(Effort) -> Bool) -> List<Sketch>? {
  spec job = task.job()

  claim if result is some(sketches) { job.are_sketches(sketches) }

  (graph, sources, k) = (task.graph, task.sources, task.k)
  departures = try graph.hops()
  proof departures_are_edges(job, departures)
  if not can_hold(sources.size, k) { return none }
  var spread = Spread.new(graph, sources, k, proof_only(job))
  if not spread.finish(graph, departures, should_go_on) { return none }
  spread.into_sketches(sources, k, graph.longest_length())
}

// Whether every key, and every position in a block's rows, fits in 32 bits.
fn can_hold(node_count: Size, k: Int) -> Bool {
  node_count < 1 << 31 and min(k, node_count) < 1 << 27
}

fn Spread.new(graph: Graph, sources: [Source], k: Int, job: ProofOnly<Job>) -> Spread {
  require can_hold(sources.size, k)
  proved require counts_hops(job) and identical(sources, job.sources) and k == job.k

  claim result.is_under_way(job)

  keep = min(k, sources.size) + 2

  // Lists of up to about 16 KB get huge pages, and their memory can be used again for sketches.
  block_bits: Bits = max(12 - u64(keep).bit_width(), 4)
  keys = own_keys(sources)
  history = parallel.filled_by(keys.size.ceil_div(1 << block_bits), block => {
    List.filled(1, first_rows(keys.chunk_up_to(block, 1 << block_bits)))
  })

  latest = List.filled_by(sources.size, node => {
    RowId { hop: 0, start: u32(4 * (node & ((1 << block_bits) - 1)) + 2) }
  })

  news = latest.map(row => News { start: row.start, limit: u32(2 * sources.size + 1) })
  sets = turn_sets.empty(history.size)
  spread = Spread {
    keep,
    block_bits,
    history,
    latest,
    news,
    next_sets: copy sets,
    sets,
    effort: Effort { found: sources.size },
    listeners: graph.edge_count(),
    job,
  }

  prove every node in 0..sources.size { spread.has_node(node) } by {
    is_in_block(node, block_bits, sources.size)
    spec own = keys.chunk_up_to(node >> block_bits, 1 << block_bits)
    prove own[node & ((1 << block_bits) - 1)] == keys[node]
    prove are_first_rows(spread.history[node >> block_bits][0], own)
    node_starts(spread, node, own, node & ((1 << block_bits) - 1))
  }

  spread
}

fn own_keys(sources: [Source]) -> List<u32> {
  claim result.size == sources.size
  claim if ranking.has_each_once(sources) {
    every node, key in result { key == 2 * ranking.turn_of(sources, node) }
  }

  var keys = List.filled(sources.size, u32(0))
  for turn, source in sources {
    invariant if ranking.has_each_once(sources) {
      every node, key in keys {
        ranking.turn_of(sources, node) >= turn or key == 2 * ranking.turn_of(sources, node)
      }
    }

    keys[source.node] = key_of(u32(turn))
  }

  keys
}

// A row for each node, with just its own key.
fn first_rows(keys: [u32]) -> List<u32> {
  claim are_first_rows(result, keys)

  var list = List.filled(4 * keys.size + lanes, end_mark)
  for place, key in keys { list[4 * place + 2] = key }

  list
}

// Advances until every search has stopped, and returns true, or until it's told not to go on.
fn Spread.finish(
  edit self,
  graph: Graph,
  departures: Links,
  should_go_on: fn(Effort) -> Bool,
) -> Bool {
  spec job = old @job

  proved require @is_under_way(@job)
    and are_departures(@job, departures)
    and identical(graph, @job.graph)

  claim if result { @is_done(job) } else { @is_under_way(job) }

  var next_news = List.filled(@news.size, News { start: 0, limit: 0 })
  while should_go_on(@effort) {
    // Each node's latest row has the lowest turns within so many hops of it.
    invariant @is_under_way(job) and next_news.size == job.size()

    // Until rows are mostly full, sets would be no help, and could take more memory than they do.
    if @planes == 0 and @effort.found > @news.size * @keep { @make_sets() }
    spec before = self
    advances = @advance_all(graph, departures, edit next_news)
    if advances.sum(each_block => each_block.effort.found) == 0 {
      proof nothing_moved(before, self, next_news, advances, departures)
      return true
    }

    spec moved = self
    spec made = advances
    @effort.add_all(advances)
    @listeners = advances.sum(each_block => each_block.listeners)
    @hop += 1
    swap(edit @news, edit next_news)
    swap(edit @sets, edit @next_sets)
    add_rows(edit @history, advances)
    proof one_more_hop(before, moved, self, made)
  }

  false
}

fn add_rows(edit history: [List<List<u32>>], take advances: List<Advance>) {
  proved require history.size == advances.size

  claim every block, one in advances { history[block] == (old history)[block] + [one.rows] }

  for block, one in take advances { history[block].push(take one.rows) }
}

// Takes each block one hop farther.
fn Spread.advance_all(
  edit self,
  graph: Graph,
  departures: Links,
  edit next_news: [News],
) -> List<Advance> {
  proved require @is_under_way(@job)
    and are_departures(@job, departures)
    and identical(graph, @job.graph)
    and next_news.size == @news.size

  claim (old self).has_moved(self, next_news, result)

  spec before = self
  block_size: Size = 1 << @block_bits
  last_rows = @history.map(hops => hops[hops.size - 1][..])
  is_quiet = @listeners < graph.edge_count() / quiet_ratio
  is_awake = if is_quiet { awake_nodes(graph, last_rows, @news, block_size) } else { [] }
  prove every node, each in is_awake { each or reach_of(@job, node).is_still(@hop) } by {
    if not each { sleeper_is_still(before, departures, is_awake, node) }
  }

  last = Last {
    graph,
    is_awake,
    keep: @keep,
    block_bits: @block_bits,
    rows: last_rows,
    news: @news,
    planes: @planes,
    sets: @sets,
    hop: @hop,
    job: @job,
  }

  proof last_is_valid(before, last)
  set_size: Size = max(block_size * @planes, 1)
  prove every block in 0..@history.size { before.block_is_ready(block) } by {
    readies_block(before, block)
  }

  proof if @planes > 0 { as_many_chunks(@latest.size, block_size, @planes) }
  advance_blocks(
    last,
    departures,
    @history,
    block_size,
    set_size,
    edit @latest,
    edit next_news,
    edit @next_sets,
  )
}

// Whether each node has an edge to one with news. A block that got no rows has none.
fn awake_nodes(graph: Graph, last_rows: [[u32]], news: [News], block_size: Size) -> List<Bool> {
  proved require news.size == graph.node_count() and news.size <= last_rows.size * block_size
  proved require every block, list in last_rows {
    every node in block * block_size..min(block * block_size + block_size, news.size) {
      news[node].start == 0 or not list.is_empty()
    }
  }

  claim are_woken(graph, news, news.size, result)

  var is_awake = List.filled(news.size, false)
  for block, list in last_rows {
    // The nodes of the blocks so far have woken all that listen to them.
    invariant are_woken(graph, news, min(block * block_size, news.size), is_awake)

    if list.is_empty() { continue }
    first = min(block * block_size, news.size)
    for node in first..min(first + block_size, news.size) {
      invariant are_woken(graph, news, node, is_awake)

      if news[node].start != 0 { wake_listeners(graph, node, edit is_awake) }
    }
  }

  is_awake
}

fn wake_listeners(graph: Graph, node: Int, edit is_awake: [Bool]) {
  claim every other, was in old is_awake { is_awake[other] or not was }
  claim has_woken(graph, node, is_awake)

  for from in graph.arrivals_at(node) { is_awake[from] = true }
}

fn advance_blocks(
  last: Last,
  departures: Links,
  history: [List<List<u32>>],
  block_size: Size,
  set_size: Size,
  edit latest: [RowId],
  edit news: [News],
  edit sets: [Plane],
) -> List<Advance> {
  spec now = last.now()

  proved require last.is_valid()
    and are_departures(last.job, departures)
    and news.size == latest.size
    and block_size > 0
    and set_size > 0
  proved require every block in 0..history.size {
    block * block_size <= latest.size and block * set_size <= sets.size
  }

  proved require now.are_ready(history, latest, sets, block_size, set_size)

  claim result.size == history.size and every block, made in result {
    now.has_moved(
      block * block_size,
      chunk_of(old latest, block, block_size),
      chunk_of(latest, block, block_size),
      chunk_of(news, block, block_size),
      chunk_of(sets, block, set_size),
      made,
    )
  }

  was = as_they_are(latest, sets)
  var advances = List.filled(history.size, Advance { rows: [] })
  parallel.each_index(history.size, block => {
    advances[block] = advance_block(
      last,
      departures,
      history,
      block,
      block_size,
      set_size,
      edit latest.chunk_up_to(block, block_size),
      edit news.chunk_up_to(block, block_size),
      edit sets.chunk_up_to(block, set_size),
      was,
    )
  })

  advances
}

// A parallel pass's `proved require` can't rest on an invariant. So each pass is given a copy of
// the lists as they were before the loop, which only the proof sees.
spec data Lists { latest: List<RowId>, sets: List<Plane> }

inline fn as_they_are(latest: [RowId], sets: [Plane]) -> ProofOnly<Lists> {
  proof_only(Lists { latest, sets })
}

fn advance_block(
  last: Last,
  departures: Links,
  history: [List<List<u32>>],
  block: Int,
  block_size: Size,
  set_size: Size,
  edit latest: [RowId],
  edit news: [News],
  edit sets: [Plane],
  was: ProofOnly<Lists>,
) -> Advance {
  spec now = last.now()

  proved require last.is_valid() and are_departures(last.job, departures)
  proved require now.are_ready(history, was.latest, was.sets, block_size, set_size)
  proved require news.size == latest.size
    and identical(latest, chunk_of(was.latest, block, block_size))
    and identical(sets, chunk_of(was.sets, block, set_size))

  claim now.has_moved(block * block_size, old latest, latest, news, sets, result)

  advance(last, departures, block * block_size, history[block], edit latest, edit news, edit sets)
}

fn Spread.make_sets(edit self) {
  proved require @is_under_way(@job)

  claim @is_under_way(old @job)

  planes = (bits_per_key * @keep).ceil_div(plane_turns)
  block_size = 1 << @block_bits
  var sets = turn_sets.empty(@news.size * planes)
  spec before = self
  prove every block in 0..@history.size { before.block_has_rows(block) } by {
    finds_rows(before, block)
  }

  parallel.each_index(@history.size, block => {
    invariant every at in 0..block {
      are_filled(
        chunk_of(sets, at, block_size * planes),
        planes,
        @job,
        at * block_size,
        chunk_of(@latest, at, block_size).size,
        @hop,
      )
    }

    fill_sets(
      edit sets.chunk_up_to(block, block_size * planes),
      planes,
      @history[block],
      @latest.chunk_up_to(block, block_size),
      @job,
      block * block_size,
      @hop,
    )
  })

  @planes = planes
  @next_sets = turn_sets.empty(sets.size)
  @sets = sets
  prove every node in 0..@news.size { @has_node(node) } by { has_new_sets(before, self, node) }
}

// Gives each of a block's nodes the turns of its latest row.
fn fill_sets(
  edit sets: [Plane],
  planes: Size,
  history: [List<u32>],
  latest: [RowId],
  job: ProofOnly<Job>,
  first: Int,
  hop: Int,
) {
  proved require have_rows(history, latest, job, first, hop) and latest.size < 1 << 31

  claim if are_blank(old sets) { are_filled(sets, planes, job, first, latest.size, hop) }

  for place, row in latest {
    spec before = sets
    turn_sets.add(
      edit sets.chunk(place, planes),
      history[row.hop][row.start..],
      proof_only(reach_of(job, first + place).turns(hop)),
    )
    proof if are_blank(old sets) { one_more_set(before, sets, planes, job, first, place, hop) }
  }
}

// `length` is that of every edge.
fn Spread.into_sketches(take self, sources: [Source], k: Int, length: Int) -> List<Sketch> {
  proved require @is_done(@job)
    and identical(sources, @job.sources)
    and k == @job.k
    and length == @job.graph.longest_length()

  claim result.size == sources.size and every owner, own in result { @job.is_sketch(owner, own) }

  spec before = self
  prove every block in 0..@history.size { before.block_is_final(block) } by {
    finds_final_rows(before, block)
  }

  @sets = []
  @next_sets = []
  @news = []
  Spread { block_bits, history, latest, job, .. } = take self
  var blocks = take history, sketches = List.filled(sources.size, Sketch.of([], k))
  block_size = 1 << block_bits

  // Each block is freed as its sketches are made, so the two are never both held in full.
  parallel.each_index(blocks.size, block => {
    invariant every owner in 0..min(block * block_size, sketches.size) {
      job.is_sketch(owner, sketches[owner])
    }

    readout.make_sketches(
      blocks[block].take(),
      latest.chunk_up_to(block, block_size),
      sources,
      k,
      length,
      edit sketches.chunk_up_to(block, block_size),
      job,
      block * block_size,
    )
  })

  sketches
}
