// Turns the rows that a block's nodes had after each hop into their sketches.

part proofs/readout

import cpu/simd512
import ../ranking { Source }
import ../sketch { Entry, Sketch, Weight }
import ../specs/hop_rows { Reach, counts_hops, reach_of }
import ../specs/truth { Job, View, count_before, is_within }
import ../specs/walks { no_path }
import ./row_merger { end_mark, has_row, is_new, lanes, turn_of }

// Each time that a node's lowest change, they're written as a row of the list for that hop and the
// node's block. A row has the hop and the start of the one before it, its keys, and an end mark.
// Its start is that of its keys.
pub data RowId { hop: u32, start: u32 }

// The sources of keys under this are read so often that they stay in the cache.
const cached_keys = 1 << 14

// `history` has the block's list for each hop, and `length` is that of every edge.
internal simd fn make_sketches(
  history: [List<u32>],
  latest: [RowId],
  sources: [Source],
  k: Int,
  length: Int,
  edit sketches: [Sketch],
  job: ProofOnly<Job>,
  first: Int,
) {
  proved require counts_hops(job)
    and identical(sources, job.sources)
    and k == job.k
    and length == job.graph.longest_length()
  proved require 0 <= first and first + latest.size <= job.size()
  proved require every place, last in latest {
    is_final(history, last, reach_of(job, first + place))
  }

  claim latest.size <= sketches.size
    and every place in 0..latest.size { job.is_sketch(first + place, sketches[place]) }

  simd512.enable()
  var chain = List<RowId>(), entries = List<Entry>()
  for place, last in latest {
    spec owner = first + place
    var row = last
    chain.clear()
    while row.hop > 0 {
      chain.push(row)
      list = history[row.hop]
      row = RowId { hop: list[row.start - 2], start: list[row.start - 1] }
    }

    spec links = chain + [row]
    own_key = history[0][row.start]
    proof first_row_is_empty(job, owner, history, row)
    var count = 0
    for at, id in reverse chain {
      proof link_is_row(job, owner, history, links, last, at)
      rest = history[id.hop][id.start..]
      keys = rest[..row_merger.count_under(rest, end_mark)]
      spec before = entries[..count]
      if entries.size < count + keys.size {
        entries.grow_to(2 * (count + keys.size), Entry { distance: 0, node: 0, weight: 0.0 })
      }

      prefetch_after(rest, keys.size, sources)
      proof keys_are_for_ring(job, owner, keys, id.hop)
      spec start = count
      count += write_ring(
        keys,
        own_key,
        sources,
        k,
        id.hop * length,
        edit entries[count..],
        proof_only(job.view(owner)),
      )
      proof one_more_ring(job, owner, before, entries[start..count], links[at + 1].hop, id.hop)
    }

    proof has_all_rings(job, owner, entries[..count], last.hop)
    sketches[place] = Sketch.of(copy entries[..count], k)
  }
}

// A block's nodes wrote their rows one after another, so this gets ready for those that come next.
inline fn prefetch_after(rest: [u32], size: Size, sources: [Source]) {
  for at in 0..size + lanes by lanes { rest.prefetch(at + size + 8 * lanes) }

  if size > 0 and rest[size - 1] > cached_keys {
    ahead = rest[min(size + lanes, rest.size)..]
    for key in ahead.first_items(size + 3) { sources.prefetch(min(turn_of(key), sources.size)) }
  }
}

// Writes the entries that a row adds, and returns how many there are.
inline fn write_ring(
  keys: [u32],
  own_key: u32,
  sources: [Source],
  k: Int,
  distance: Int,
  edit entries: [Entry],
  view: ProofOnly<View>,
) -> Size {
  proved require are_for_ring(keys, view, own_key / 2, distance)
    and identical(sources, view.sources)
    and k == view.k

  claim result <= entries.size and is_ring(entries[..result], view, distance, sources.size)

  // The threshold comes after k others. The node's own key is never new, so it makes no entry.
  end = if k < keys.size { k + Int(turn_of(own_key) <= turn_of(keys[k])) } else { keys.size }
  threshold = keys.get(end)
  weight: Weight = if threshold is some(key) { sources[turn_of(key)].weight } else { 1.0 }
  proof ends_at_threshold(keys, view, own_key / 2, distance, end)
  var count: Size = 0
  for at, key in keys[..end] {
    invariant count <= entries.size and is_ring(entries[..count], view, distance, turn_at(keys, at))

    entries[count] = Entry { distance, node: sources[turn_of(key)].node, weight }
    count += Int(is_new(key))
  }

  if threshold is some(key) {
    spec before = entries[..count]
    entries[count] = Entry { distance, node: sources[turn_of(key)].node, weight: 0.0 }
    spec entry = entries[count]
    count += Int(is_new(key))
    proof one_more_entry(keys, view, own_key / 2, end, end, before, entry, entries[..count])
  }

  proof ring_is_whole(keys, view, own_key / 2, distance, end, entries[..count])
  count
}

// The claims above are written in terms of these definitions.

// Whether the row that a hop gave a node starts here, and names the one before it.
pub spec fn is_link(list: [u32], start: Int, reach: Reach, hop: Int, previous: RowId) -> Bool {
  opaque

  claim if result {
    start >= 2
      and has_row(list, start, reach.turns(hop))
      and list[start - 2] == previous.hop
      and list[start - 1] == previous.start
  }

  start >= 2
    and has_row(list, start, reach.turns(hop))
    and list[start - 2] == previous.hop
    and list[start - 1] == previous.start
    and every at, turn in reach.turns(hop) {
      list[start + at] == 2 * turn + Int(not reach.has(turn, hop - 1))
    }
}

// Whether a row leads back to the node's first, through each hop that changed it.
pub spec fn is_chain(history: [List<u32>], row: RowId, reach: Reach) -> Bool {
  opaque

  decreases row.hop

  claim if result {
    row.hop < history.size and has_row(history[row.hop], row.start, reach.turns(row.hop))
  }

  list = history.get(row.hop) else return false
  if not has_row(list, row.start, reach.turns(row.hop)) { return false }
  if row.hop == 0 { return true }
  if row.start < 2 { return false }
  previous = RowId { hop: list[row.start - 2], start: list[row.start - 1] }
  previous.hop < row.hop
    and is_link(list, row.start, reach, row.hop, previous)
    and reach.is_still_between(previous.hop, row.hop - 1)
    and is_chain(history, previous, reach)
}

pub spec fn is_final(history: [List<u32>], row: RowId, reach: Reach) -> Bool {
  is_chain(history, row, reach) and reach.is_still_between(row.hop, no_path)
}
