// Finds the lowest ranked nodes in some sorted rows. A row holds keys: twice a node's turn, plus 1
// if the node is new to the row.

import masks
import sorted/numbers

// Ends a row. Rows are read this many keys at a time, so as many have to follow the last end mark.
pub const end_mark = u32.max_value()
pub const lanes = 16

pub fn key_of(turn: u32) -> u32 { 2 * turn }

pub fn turn_of(key: u32) -> u32 { key >> 1 }

pub fn is_new(key: u32) -> Bool { key & 1 == 1 }

// How many keys at the start of a row are under the limit.
pub inline fn count_under(row: [u32], limit: u32) -> Size {
  var count: Size = 0
  loop {
    keys = row[count..][..lanes]
    under = masks.bitmask_x16(lane => keys[lane] >= limit).trailing_zeros()
    count += under
    if under < lanes { return count }
  }
}

pub type Merger {
  keep: Int,
  // The first `count` keys are those that were offered, and the rest is room.
  keys: List<u32>,
  count: Size,
  // A byte for each key. They're all 0 between uses.
  marks: List<u8>,
}

pub fn Merger.new(keep: Int) -> Merger {
  Merger { keep, keys: List.filled(256, 0), count: 0, marks: [] }
}

// Offers a row's keys that are under the limit, each with `flag` as its low bit.
pub inline fn Merger.offer(edit self, rows: [u32], start: u32, limit: u32, flag: u32) {
  var at: Size = start
  loop {
    if @keys.size < @count + 2 * lanes { @make_room() }
    keys = rows[at..][..lanes]
    edit out = @keys[@count..][..lanes]
    for lane in 0..lanes { out[lane] = (keys[lane] & ~1) | flag }

    under = masks.bitmask_x16(lane => keys[lane] >= limit).trailing_zeros()
    @count += under
    if under < lanes { return }
    at += lanes
  }
}

// A node can have any number of edges, so a long list is cut down to the keys that could be kept.
fn Merger.make_room(edit self) {
  if @count > max(2 * @keep, 1 << 16) {
    @count = by_sorting(edit @keys[..@count], @keep)
  } else {
    @keys.grow_by(@keys.size, 0)
  }
}

// Returns the `keep` lowest nodes on offer, in order. One is new if it was only offered as new.
pub inline fn Merger.lowest(edit self, limit: u32) -> edit [u32] {
  count = replace(edit @count, 0)
  words = Int(limit).ceil_div(64)
  size = if 2 * words <= count {
    if @marks.size < 64 * words { @marks.grow_to(64 * words, 0) }
    by_marks(edit @keys, count, edit @marks[..64 * words], @keep)
  } else {
    by_sorting(edit @keys[..count], @keep)
  }

  @keys[..size]
}

simd fn by_sorting(edit keys: [u32], keep: Int) -> Size {
  numbers.sort_u32s(edit keys)
  var size: Size = 0, previous = end_mark
  for at in 0..keys.size {
    key = keys[at]
    keys[size] = key
    size += Int((key | 1) != previous)
    previous = key | 1
    if size == keep { break }
  }

  size
}

// Faster than sorting, if the keys are many and low.
inline fn by_marks(edit keys: [u32], count: Size, edit marks: [u8], keep: Int) -> Size {
  for key in keys[..count] { marks[key] = 1 }

  var size: Size = 0
  for at in 0..marks.size / 64 {
    some_marks = marks[at * 64..][..64]
    word = masks.bitmask_x64(lane => some_marks[lane] != 0)

    // A node that was already there isn't new.
    var left = word & ~((word & 0x5555_5555_5555_5555) << 1)
    end = size + left.count_ones()
    var next = size
    loop {
      edit out = keys[next..][..4]
      for edit key in out {
        key = u32(at * 64 + left.trailing_zeros())
        left = masks.clear_first_set_bit(left)
      }

      next += 4
      if left == 0 { break }
    }

    size = end
    if size >= keep { break }
  }

  marks.fill(0)
  min(size, keep)
}
