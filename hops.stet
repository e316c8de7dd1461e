// The pruned searches for a graph whose edges are all equally long. They all advance together, a
// hop at a time, and a search stops at any node where its source isn't among the k + 2 lowest
// ranked so far. So at each hop, a node keeps the lowest of its own and its neighbors' last ones.

import parallel
import cpu/simd512
import ./links { Links }
import ./lowest { Merger, end_mark, is_new, key_of, lanes }
import ./lows { Plane, plane_turns }
import ./ranking { Source }
import ./rings { RowId }
import ./sketch { Sketch }

// What a node's neighbors read: the start of the row that the last hop gave it, or 0 if it gave
// none, and a limit that its keys are under. The limit is odd until it has all k + 2 keys.
data News { start: u32, limit: u32 }

// One block's rows from one hop, and what it took to make them.
data Advance { rows: List<u32>, found: Int, work: Int }

// A set has this many bits for each key in a row. It's tried for a node whose limit would come
// within it, if the node's neighborhood grew by this much.
const bits_per_key = 16
const hoped_growth = 24

pub type Spread {
  keep: Int,
  // A block has 2 to this power of nodes.
  block_bits: Int,
  // For each block, its rows from each hop.
  history: List<List<List<u32>>>,
  latest: List<RowId>,
  news: List<News>,
  // Each node has a set of this many planes in each list. A hop reads one and adds to the other.
  // Until the sets are made, each list has a spare plane for each block, so that it can be split.
  planes: Int = 0,
  sets: List<Plane>,
  next_sets: List<Plane>,
  found: Int,
  work: Int = 0,
}

// Whether every key, and every position in a block's rows, fits in 32 bits.
pub fn can_hold(node_count: Size, k: Int) -> Bool {
  node_count < 1 << 31 and min(k, node_count) < 1 << 27
}

pub fn Spread.new(sources: [Source], k: Int) -> Spread {
  require can_hold(sources.size, k)

  keep = min(k, sources.size) + 2

  // Lists of up to about 16 KB get huge pages, and their memory can be used again for sketches.
  block_bits = max(12 - u64(keep).bit_width(), 4)
  var keys = List.filled(sources.size, u32(0))
  for turn, source in sources { keys[source.node] = key_of(u32(turn)) }

  history = parallel.map(keys.chunks(1 << block_bits).list(), own_keys => {
    var rows = List.filled(4 * own_keys.size + lanes, end_mark)
    for place, key in own_keys { rows[4 * place..][..3].copy_from([0, 0, key]) }

    List.filled(1, rows)
  })

  latest = List.filled_by(sources.size, node => {
    RowId { hop: 0, start: u32(4 * (node & ((1 << block_bits) - 1)) + 2) }
  })

  news = latest.map(row => News { start: row.start, limit: u32(2 * sources.size + 1) })
  sets = lows.empty(history.size)
  Spread {
    keep,
    block_bits,
    history,
    latest,
    news,
    next_sets: copy sets,
    sets,
    found: sources.size,
  }
}

// Advances until every search has stopped, and returns true. On a graph with long paths, each hop
// changes little but costs as much, so it returns false once it has done more work than `tolerance`
// for each node that it found.
pub fn Spread.finish(edit self, departures: Links, tolerance: Int) -> Bool {
  var next_news = List.filled(@news.size, News { start: 0, limit: 0 })
  while @work <= tolerance * @found {
    // Until rows are mostly full, sets would be no help, and could take more memory than they do.
    if @planes == 0 and @found > @news.size * @keep { @make_sets() }
    last = Last {
      keep: @keep,
      block_bits: @block_bits,
      rows: @history.map(hops => hops[hops.size - 1][..]),
      news: @news,
      planes: @planes,
      sets: @sets,
    }

    block_size = 1 << @block_bits
    history = @history[..]
    edit latest = @latest[..]
    edit next_sets = @next_sets[..]
    var advances = List.filled(history.size, Advance { rows: [], found: 0, work: 0 })
    parallel.each_index(history.size, block => {
      advances[block] = advance(
        last,
        departures,
        block * block_size,
        history[block],
        edit latest.chunk_up_to(block, block_size),
        edit next_news.chunk_up_to(block, block_size),
        edit next_sets.chunk_up_to(block, max(block_size * last.planes, 1)),
      )
    })

    found = advances.sum(each_block => each_block.found)
    if found == 0 { return true }
    @found += found
    @work += advances.sum(each_block => each_block.work) + @news.size / 4
    swap(edit @news, edit next_news)
    swap(edit @sets, edit @next_sets)
    for block, one in take advances { @history[block].push(take one.rows) }
  }

  false
}

fn Spread.make_sets(edit self) {
  planes = (bits_per_key * @keep).ceil_div(plane_turns)
  var sets = lows.empty(@news.size * planes)
  sets.parallel_chunks(planes << @block_bits, (first, edit own_sets) => {
    first_node = first / planes
    history = @history[first_node >> @block_bits][..]
    for place, row in @latest[first_node..][..own_sets.size / planes] {
      lows.add(edit own_sets.chunk(place, planes), history[row.hop][row.start..])
    }
  })

  @planes = planes
  @next_sets = lows.empty(sets.size)
  @sets = sets
}

// What the last hop left, for all of the blocks.
data Last {
  keep: Int,
  block_bits: Int,
  rows: List<[u32]>,
  news: [News],
  planes: Int,
  sets: [Plane],
}

// A neighbor's row from the last hop.
data Offer { block: u32, start: u32 }

// A node that has offers, which begin where the last such node's end.
data Merge { place: Int, limit: u32, end: Int }

// Takes the block whose first node is `first` one hop farther. It lists the rows that it needs
// before it reads any, so that they can be prefetched.
simd fn advance(
  last: Last,
  departures: Links,
  first: Int,
  history: [List<u32>],
  edit latest: [RowId],
  edit news: [News],
  edit sets: [Plane],
) -> Advance {
  simd512.enable()
  (keep, planes, bits, hop) = (last.keep, last.planes, last.block_bits & 63, u32(history.size))
  starts = departures.starts[first..=first + news.size]
  others = departures.others[..]
  all_news = last.news
  var made = Advance { rows: [], found: 0, work: 0 }
  var merges = List<Merge>(), offers = List<Offer>(), count: Size = 0
  var low_keys = List.filled(min(keep, planes * plane_turns), u32(0))
  for place, own in all_news[first..first + news.size] {
    news[place] = News { start: 0, limit: own.limit }

    // A node that has the lowest ranks of all will never change again.
    if own.limit == 2 * keep { continue }
    (from, to) = (starts[place], starts[place + 1])
    others.prefetch(from + 8 * lanes)
    if own.limit % 2 == 0 and own.limit / 2 <= hoped_growth * planes * plane_turns {
      edit set = sets.chunk(place, planes)
      if lows.merge(last.sets, first + place, others[from..], to - from, edit set, edit low_keys) {
        _ = made.add_row(low_keys, keep, hop, edit latest[place], edit news[place])
        continue
      }
    }

    // No key can be kept unless it's under the limit of every neighbor.
    var limit = own.limit, end = count
    if offers.size < count + to - from {
      offers.grow_to(2 * (count + to - from), Offer { block: 0, start: 0 })
    }

    for at in from..to {
      if others.get(at + 32) is some(coming) { all_news.prefetch(coming) }
      other = all_news[others[at]]
      limit = min(limit, other.limit)
      offers[end] = Offer { block: others[at] >> bits, start: other.start }
      end += Int(other.start != 0)
    }

    if end > count { merges.push(Merge { place, limit, end }) }
    count = end
  }

  last_rows = last.rows[..]
  var merger = Merger.new(keep), done: Size = 0
  for number, Merge { place, limit, end } in merges {
    if merges.get(number + 3) is some(coming) {
      prefetch_row(history[latest[coming.place].hop], latest[coming.place].start)
    }

    for at in done..end {
      if offers.get(at + 16) is some(coming) { prefetch_row(last_rows[coming.block], coming.start) }

      merger.offer(last_rows[offers[at].block], offers[at].start, limit, 1)
    }

    done = end
    merger.offer(history[latest[place].hop], latest[place].start, limit, 0)
    keys = merger.lowest(limit)
    if made.add_row(keys, keep, hop, edit latest[place], edit news[place]) {
      lows.add(edit sets[place * planes..][..planes], keys)
    }
  }

  if made.found > 0 { made.rows.grow_by(lanes, end_mark) }
  made.rows.shrink_to_fit()
  made
}

inline fn prefetch_row(rows: [u32], start: Int) {
  rows.prefetch(start)
  rows.prefetch(start + lanes - 1)
}

// Makes these keys a node's latest row, unless none is new. Returns whether it did.
inline fn Advance.add_row(
  edit self,
  keys: [u32],
  keep: Int,
  hop: u32,
  edit latest: RowId,
  edit news: News,
) -> Bool {
  new_count = keys.count(key => is_new(key))
  @work += keys.size
  if new_count == 0 { return false }

  // Most of a block's nodes change, if any does.
  if @found == 0 { @rows.reserve(4096) }
  @found += new_count
  @rows.push(latest.hop)
  @rows.push(latest.start)
  latest = RowId { hop, start: u32(@rows.size) }
  news.start = latest.start
  if keys.size == keep { news.limit = (keys[keep - 1] | 1) + 1 }
  @rows.extend(keys)
  @rows.push(end_mark)
  true
}

// `length` is that of every edge.
pub fn Spread.into_sketches(take self, sources: [Source], k: Int, length: Int) -> List<Sketch> {
  @sets = []
  @next_sets = []
  @news = []
  Spread { block_bits, history, latest, .. } = take self
  var blocks = take history, sketches = List.filled(sources.size, Sketch.of([], k))
  block_size = 1 << block_bits

  // Each block is freed as its sketches are made, so the two are never both held in full.
  parallel.each_index(blocks.size, block => {
    rings.make_sketches(
      blocks[block].take(),
      latest.chunk_up_to(block, block_size),
      sources,
      k,
      length,
      edit sketches.chunk_up_to(block, block_size),
    )
  })

  sketches
}
