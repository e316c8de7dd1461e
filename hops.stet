// The pruned searches for a graph whose edges are all equally long. They all advance together, a
// hop at a time, and a search stops at any node where its source isn't among the k + 2 lowest
// ranked so far. So at each hop, a node keeps the lowest of its own and its neighbors' last ones.

import parallel
import cpu/simd512
import ./links { Links }
import ./lowest { Merger, end_mark, is_new, key_of, lanes, turn_of }
import ./ranking { Source }
import ./sketch { Entry, Sketch, Weight }

// Each time that a node's lowest change, they're written as a row of the list for that hop and the
// node's block. A row has the hop and the start of the one before it, its keys, and an end mark.
// The start is that of the keys, and each list begins with an end mark, so a start of 0 is no row.
data RowId { hop: u32, start: u32 }

// What a node's neighbors read: the row that the last hop gave it, if any, and a limit that its
// keys are under if it has all k + 2.
data News { start: u32, limit: u32 }

// One block's rows from one hop, and what it took to make them.
data Advance { rows: List<u32>, found: Int, work: Int }

pub type Spread {
  keep: Int,
  // A block has 2 to this power of nodes.
  block_bits: Int,
  // For each block, its rows from each hop.
  history: List<List<List<u32>>>,
  latest: List<RowId>,
  news: List<News>,
  found: Int,
  work: Int,
}

// Whether every key, and every position in a block's rows, fits in 32 bits.
pub fn can_hold(node_count: Size, k: Int) -> Bool {
  node_count < 1 << 31 and min(k, node_count) < 1 << 25
}

pub fn Spread.new(sources: [Source], k: Int) -> Spread {
  require can_hold(sources.size, k)

  keep = min(k, sources.size) + 2
  block_bits = (15 - u64(keep).bit_width()).clamp(6, 10)
  var keys = List.filled(sources.size, u32(0))
  for turn, source in sources { keys[source.node] = key_of(u32(turn)) }

  history = parallel.map(keys.chunks(1 << block_bits).list(), own_keys => {
    var rows: List<u32> = [end_mark]
    for key in own_keys { rows.extend([0, 0, key, end_mark]) }

    rows.grow_by(lanes, end_mark)
    List.filled(1, rows)
  })

  latest = List.filled_by(sources.size, node => {
    RowId { hop: 0, start: u32(4 * (node & ((1 << block_bits) - 1)) + 3) }
  })

  // This limit is odd, so that no node seems to be settled.
  news = latest.map(row => News { start: row.start, limit: u32(2 * sources.size + 1) })
  Spread { keep, block_bits, history, latest, news, found: sources.size, work: 0 }
}

// Advances until every search has stopped, and returns true. On a graph with long paths, each hop
// changes little but costs as much, so it returns false once it has done more work than `tolerance`
// for each node that it found.
pub fn Spread.finish(edit self, departures: Links, tolerance: Int) -> Bool {
  var next_news = List.filled(@news.size, News { start: 0, limit: 0 })
  while @work <= tolerance * @found {
    last = Last {
      keep: @keep,
      block_bits: @block_bits,
      rows: @history.map(hops => hops[hops.size - 1][..]),
      news: @news,
    }

    block_size = 1 << @block_bits
    history = @history[..]
    edit latest = @latest[..]
    var advances = List.filled(history.size, Advance { rows: [], found: 0, work: 0 })
    parallel.each_index(history.size, block => {
      advances[block] = advance(
        last,
        departures,
        block * block_size,
        history[block],
        edit latest.chunk_up_to(block, block_size),
        edit next_news.chunk_up_to(block, block_size),
      )
    })

    found = advances.sum(each_block => each_block.found)
    if found == 0 { return true }
    @found += found
    @work += advances.sum(each_block => each_block.work) + @news.size / 4
    swap(edit @news, edit next_news)
    for block, one in take advances { @history[block].push(take one.rows) }
  }

  false
}

// What the last hop left, for all of the blocks.
data Last { keep: Int, block_bits: Int, rows: List<[u32]>, news: [News] }

// Takes the block whose first node is `first` one hop farther.
simd fn advance(
  last: Last,
  departures: Links,
  first: Int,
  history: [List<u32>],
  edit latest: [RowId],
  edit news: [News],
) -> Advance {
  simd512.enable()
  starts = departures.starts[first..=first + news.size]
  neighbors = departures.others[starts[0]..starts[news.size]]
  old_news = last.news[first..first + news.size]

  // A node is settled once it has the lowest ranks of all, since it will never change again.
  is_settled = old_news.all(own => own.limit == 2 * last.keep)
  all_news = last.news
  heard = if is_settled { List<News>() } else { neighbors.map(node => all_news[node]) }
  last_rows = last.rows[..]
  bits = last.block_bits & 63

  var rows: List<u32> = [end_mark], merger = Merger.new(last.keep), found = 0, work = 0
  for place, own in old_news {
    news[place] = News { start: 0, limit: own.limit }
    if own.limit == 2 * last.keep { continue }

    // No key can be kept unless it's under the limit of every neighbor.
    (from, to) = (starts[place] - starts[0], starts[place + 1] - starts[0])
    var limit = own.limit, any_start: u32 = 0
    for other in heard[from..to] {
      limit = min(limit, other.limit)
      any_start |= other.start
    }

    if any_start == 0 { continue }
    for at in from..to {
      if heard.get(at + 12) is some(coming) {
        coming_rows = last_rows[neighbors[at + 12] >> bits]
        coming_rows.prefetch(coming.start)
        coming_rows.prefetch(Int(coming.start) + lanes - 1)
      }

      merger.offer(last_rows[neighbors[at] >> bits], heard[at].start, limit, 1)
    }

    before = latest[place]
    merger.offer(history[before.hop], before.start, limit, 0)
    keys = merger.lowest(limit)
    new_count = keys.count(key => is_new(key))
    work += keys.size
    if new_count == 0 { continue }

    found += new_count
    rows.push(before.hop)
    rows.push(before.start)
    latest[place] = RowId { hop: u32(history.size), start: u32(rows.size) }
    news[place] = News {
      start: u32(rows.size),
      limit: if keys.size == last.keep { (keys[keys.size - 1] | 1) + 1 } else { own.limit },
    }

    rows.extend(keys)
    rows.push(end_mark)
  }

  rows.grow_by(lanes, end_mark)
  rows.shrink_to_fit()
  Advance { rows, found, work }
}

// `length` is that of every edge.
pub fn Spread.into_sketches(take self, sources: [Source], k: Int, length: Int) -> List<Sketch> {
  Spread { block_bits, history, latest, .. } = take self
  var blocks = take history, sketches = List.filled(sources.size, Sketch.of([], k))
  block_size = 1 << block_bits

  // Each block is freed as its sketches are made, so the two are never both held in full.
  parallel.each_index(blocks.size, block => {
    make_sketches(
      blocks[block].take(),
      latest.chunk_up_to(block, block_size),
      sources,
      k,
      length,
      edit sketches.chunk_up_to(block, block_size),
    )
  })

  sketches
}

simd fn make_sketches(
  history: [List<u32>],
  latest: [RowId],
  sources: [Source],
  k: Int,
  length: Int,
  edit sketches: [Sketch],
) {
  simd512.enable()
  var chain = List<RowId>(), entries = List<Entry>()
  for place, last in latest {
    var row = last
    chain.clear()
    while row.hop > 0 {
      chain.push(row)
      rows = history[row.hop]
      row = RowId { hop: rows[row.start - 2], start: rows[row.start - 1] }
    }

    own_key = history[0][row.start]
    var count = 0
    for id in reverse chain {
      rest = history[id.hop][id.start..]
      keys = rest[..lowest.count_under(rest, end_mark)]
      if entries.size < count + keys.size {
        entries.grow_to(2 * (count + keys.size), Entry { distance: 0, node: 0, weight: 0.0 })
      }

      count += write_ring(keys, own_key, sources, k, id.hop * length, edit entries[count..])
    }

    sketches[place] = Sketch.of(copy entries[..count], k)
  }
}

// Writes the entries that a row adds, and returns how many there are.
inline fn write_ring(
  keys: [u32],
  own_key: u32,
  sources: [Source],
  k: Int,
  distance: Int,
  edit entries: [Entry],
) -> Size {
  // The threshold comes after k others. The node's own key is never new, so it makes no entry.
  end = if k < keys.size { k + Int(turn_of(own_key) <= turn_of(keys[k])) } else { keys.size }
  threshold = keys.get(end)
  weight: Weight = if threshold is some(key) { sources[turn_of(key)].weight } else { 1.0 }
  var count: Size = 0
  for key in keys[..end] {
    entries[count] = Entry { distance, node: sources[turn_of(key)].node, weight }
    count += Int(is_new(key))
  }

  if threshold is some(key) {
    entries[count] = Entry { distance, node: sources[turn_of(key)].node, weight: 0.0 }
    count += Int(is_new(key))
  }

  count
}
