// Turns the rows that a block's nodes had after each hop into their sketches.

import cpu/simd512
import ./lowest { end_mark, is_new, lanes, turn_of }
import ./ranking { Source }
import ./sketch { Entry, Sketch, Weight }

// Each time that a node's lowest change, they're written as a row of the list for that hop and the
// node's block. A row has the hop and the start of the one before it, its keys, and an end mark.
// Its start is that of its keys.
pub data RowId { hop: u32, start: u32 }

// The sources of keys under this are read so often that they stay in the cache.
const cached_keys = 1 << 14

// `history` has the block's list for each hop, and `length` is that of every edge.
pub simd fn make_sketches(
  history: [List<u32>],
  latest: [RowId],
  sources: [Source],
  k: Int,
  length: Int,
  edit sketches: [Sketch],
) {
  simd512.enable()
  var chain = List<RowId>(), entries = List<Entry>()
  for place, last in latest {
    var row = last
    chain.clear()
    while row.hop > 0 {
      chain.push(row)
      rows = history[row.hop]
      row = RowId { hop: rows[row.start - 2], start: rows[row.start - 1] }
    }

    own_key = history[0][row.start]
    var count = 0
    for id in reverse chain {
      rest = history[id.hop][id.start..]
      keys = rest[..lowest.count_under(rest, end_mark)]
      if entries.size < count + keys.size {
        entries.grow_to(2 * (count + keys.size), Entry { distance: 0, node: 0, weight: 0.0 })
      }

      prefetch_after(rest, keys.size, sources)
      count += write_ring(keys, own_key, sources, k, id.hop * length, edit entries[count..])
    }

    sketches[place] = Sketch.of(copy entries[..count], k)
  }
}

// A block's nodes wrote their rows one after another, so this gets ready for those that come next.
inline fn prefetch_after(rest: [u32], size: Size, sources: [Source]) {
  for at in 0..size + lanes by lanes { rest.prefetch(at + size + 8 * lanes) }

  if size > 0 and rest[size - 1] > cached_keys {
    ahead = rest[min(size + lanes, rest.size)..]
    for key in ahead.first_items(size + 3) { sources.prefetch(min(turn_of(key), sources.size)) }
  }
}

// Writes the entries that a row adds, and returns how many there are.
inline fn write_ring(
  keys: [u32],
  own_key: u32,
  sources: [Source],
  k: Int,
  distance: Int,
  edit entries: [Entry],
) -> Size {
  // The threshold comes after k others. The node's own key is never new, so it makes no entry.
  end = if k < keys.size { k + Int(turn_of(own_key) <= turn_of(keys[k])) } else { keys.size }
  threshold = keys.get(end)
  weight: Weight = if threshold is some(key) { sources[turn_of(key)].weight } else { 1.0 }
  var count: Size = 0
  for key in keys[..end] {
    entries[count] = Entry { distance, node: sources[turn_of(key)].node, weight }
    count += Int(is_new(key))
  }

  if threshold is some(key) {
    entries[count] = Entry { distance, node: sources[turn_of(key)].node, weight: 0.0 }
    count += Int(is_new(key))
  }

  count
}
