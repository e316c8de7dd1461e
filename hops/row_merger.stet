// Finds the lowest ranked nodes in some sorted rows. A row holds keys: twice a node's turn, plus 1
// if the node is new to the row.

part proofs/row_merger

import masks
import sorted/numbers

// Ends a row. Rows are read this many keys at a time, so as many have to follow the last end mark.
pub const end_mark = u32.max_value()
pub const lanes = 16

// Sorting a key takes about this many times as long as marking it.
const sorting_cost = 4

pub fn key_of(turn: u32) -> u32 { 2 * turn }

pub fn turn_of(key: u32) -> u32 { key >> 1 }

pub fn is_new(key: u32) -> Bool { key & 1 == 1 }

// How many keys at the start of a row are under the limit.
pub inline fn count_under(row: [u32], limit: u32) -> Size {
  claim result < row.size and row[result] >= limit and every at in 0..result { row[at] < limit }

  var count: Size = 0
  loop {
    under = lanes_under(row[count..][..lanes], limit)
    count += under
    if under < lanes { return count }
  }
}

inline fn lanes_under(keys: [u32], limit: u32) -> Size {
  proved require keys.size == lanes

  claim result <= lanes and (result == lanes or keys[result] >= limit)
  claim every lane in 0..result { keys[lane] < limit }

  masks.bitmask_x16(lane => keys[lane] >= limit).trailing_zeros()
}

pub type Merger {
  keep: Int,
  // The first `count` keys are those that were offered, and the rest is room.
  pub readonly keys: List<u32>,
  count: Size,
  // A byte for each key. They're all 0 between uses.
  marks: List<u8>,
  // What all of its merges have cost, in keys marked.
  pub readonly cost: Int = 0,
}

pub fn Merger.new(keep: Int) -> Merger {
  claim result.is_idle(keep)

  Merger { keep, keys: List.filled(256, 0), count: 0, marks: [] }
}

// Offers a row's keys that are under the limit, each with `flag` as its low bit. `turns` is what
// the row holds, and `goal` is what `lowest` will return.
internal inline fn Merger.offer(
  edit self,
  rows: [u32],
  start: u32,
  limit: u32,
  flag: u32,
  turns: ProofOnly<List<Int>>,
  goal: ProofOnly<Goal>,
) {
  proved require flag <= 1 and @aims_at(goal) and has_row(rows, start, turns)
  proved require every turn in turns { goal.covers(2 * turn + flag) }

  claim @aims_at(goal)
  claim every key in goal.keys {
    if (old self).holds(key) { @holds(key) }
  }

  claim every turn in turns {
    if 2 * turn + 1 < limit and goal.keys.has(2 * turn + flag) { @holds(2 * turn + flag) }
  }

  var at: Size = start
  loop {
    invariant @aims_at(goal) and start <= at <= start + turns.size

    invariant every i in 0..at - start {
      if goal.keys.has(2 * turns[i] + flag) { @holds(2 * turns[i] + flag) }
    }

    if @keys.size < @count + 2 * lanes { @make_room(goal) }
    under = @take_lanes(rows[at..][..lanes], limit, flag)

    if under < lanes { return }
    at += lanes
  }
}

// Writes all of the lanes, but only counts those that are under the limit.
inline fn Merger.take_lanes(edit self, keys: [u32], limit: u32, flag: u32) -> Size {
  proved require keys.size == lanes and flag <= 1

  claim result <= lanes and (result == lanes or keys[result] >= limit)
  claim @count == old @count + result
    and @count <= @keys.size
    and @keep == old @keep
    and @marks == old @marks
  claim every at in 0..old @count { @keys[at] == (old @keys)[at] }
  claim every lane in 0..result {
    keys[lane] < limit and @keys[old @count + lane] == keys[lane] / 2 * 2 + flag
  }

  edit out = @keys[@count..][..lanes]
  for lane in 0..lanes { out[lane] = with_flag(keys[lane], flag) }

  under = lanes_under(keys, limit)
  @count += under
  under
}

inline fn with_flag(key: u32, flag: u32) -> u32 {
  claim if flag <= 1 { result == key / 2 * 2 + flag }

  (key & ~1) | flag
}

// A node can have any number of edges, so a long list is cut down to the keys that could be kept.
fn Merger.make_room(edit self, goal: ProofOnly<Goal>) {
  proved require @aims_at(goal)

  claim @aims_at(goal) and every key in goal.keys {
    if (old self).holds(key) { @holds(key) }
  }

  if @count > max(2 * @keep, 1 << 16) {
    spec offered = @keys[..@count]
    @cost += sorting_cost * @count
    @count = by_sorting(edit @keys[..@count], @keep)
    proof keeps_the_goal(@keys[..@count], offered, goal)
  } else {
    @keys.grow_by(@keys.size, 0)
  }
}

// Puts the `keep` lowest nodes on offer first among the keys, in order, and returns how many there
// are. One is new if it was only offered as new.
internal inline fn Merger.lowest(edit self, limit: u32, goal: ProofOnly<Goal>) -> Size {
  proved require @aims_at(goal) and every key in goal.keys { @holds(key) }

  claim @is_idle(goal.keep) and result <= @keys.size and goal.is_met_by(@keys[..result])

  spec offered = @keys[..@count]
  count = replace(edit @count, 0)
  words = Int(limit).ceil_div(64)
  size = if 2 * words <= count {
    if @marks.size < 64 * words { @marks.grow_to(64 * words, 0) }
    @cost += count
    by_marks(edit @keys, count, edit @marks[..64 * words], @keep)
  } else {
    @cost += sorting_cost * count
    by_sorting(edit @keys[..count], @keep)
  }

  proof meets_the_goal(@keys[..size], offered, goal)
  size
}

simd fn by_sorting(edit keys: [u32], keep: Int) -> Size {
  proved require keep >= 1 and every key in keys { key < end_mark - 1 }

  claim result <= keys.size and are_lowest(keys[..result], old keys, keep)

  numbers.sort_u32s(edit keys)
  spec sorted = keys
  var size: Size = 0, previous = end_mark
  for at in 0..keys.size {
    invariant size <= at and size < keep and every i in at..keys.size { keys[i] == sorted[i] }
    invariant if at == 0 {
      previous == end_mark
    } else {
      size > 0
        and previous == sorted[at - 1] / 2 * 2 + 1
        and keys[size - 1] / 2 == sorted[at - 1] / 2
    }

    spec before = keys[..size]
    key = keys[at]
    keys[size] = key
    size += Int(with_flag(key, 1) != previous)
    previous = with_flag(key, 1)
    proof one_more_sorted(before, keys[..size], sorted, at)
    if size == keep {
      proof enough_are_sorted(keys[..size], sorted, at + 1, old keys, keep)
      return size
    }
  }

  size
}

// Faster than sorting, if the keys are many and low.
inline fn by_marks(edit keys: [u32], count: Size, edit marks: [u8], keep: Int) -> Size {
  proved require keep >= 1
    and count <= keys.size
    and marks.size % 64 == 0
    and every mark in marks { mark == 0 }

  claim result <= keys.size and are_lowest(keys[..result], (old keys)[..count], keep)
  claim every mark in marks { mark == 0 }

  spec offered = keys[..count]
  for at, key in keys[..count] {
    invariant every i, mark in marks { (mark != 0) == is_among(offered[..at], i) }

    marks[key] = 1
  }

  var size: Size = 0
  for at in 0..marks.size / 64 {
    // The keys so far are the nodes on offer that come before this word, each once.
    invariant size <= keys.size and are_distinct_under(keys[..size], offered, at * 64)

    some_marks = marks[at * 64..][..64]
    word = masks.bitmask_x64(lane => some_marks[lane] != 0)
    spec before = keys[..size]
    size = write_bits(edit keys, size, at * 64, without_doubles(word))
    proof one_more_word(before, keys[..size], offered, at * 64, word, without_doubles(word))
    if size >= keep {
      marks.fill(0)
      return keep
    }
  }

  proof enough_are_marked(keys[..size], offered, marks.size, keep)
  marks.fill(0)
  min(size, keep)
}

// A node that was already there isn't new.
inline fn without_doubles(word: u64) -> u64 {
  claim is_without_doubles(result, word)

  word & ~((word & 0x5555_5555_5555_5555) << 1)
}

// Writes a key for each bit, from `start` on, and returns where they end. It writes four at a time,
// so there may be a few more after that.
inline fn write_bits(edit keys: [u32], start: Size, first: Int, bits: u64) -> Size {
  proved require start <= keys.size

  claim start <= result <= keys.size and keys[..start] == (old keys)[..start]
  claim spell_bits(keys[start..result], first, bits, 64)

  var left = bits, next = start
  spec var end = Int(start)
  spec var done = 0
  loop {
    invariant has_rest(left, bits, done) and spell_bits(keys[start..end], first, bits, done)

    edit out = keys[next..][..4]
    for at in 0..4 {
      invariant start <= end <= next + at
        and (left == 0 or end == next + at)
        and end + left.count_ones() == start + bits.count_ones()
      invariant has_rest(left, bits, done) and spell_bits(keys[start..end], first, bits, done)

      spec before = keys[start..end]
      out[at] = u32(first + masks.first_set_bit(left))
      proof if left != 0 {
        one_more_bit(before, keys[start..end + 1], first, bits, left, done)
      }

      spec end += Int(left != 0)
      spec done = if left != 0 { masks.first_set_bit(left) + 1 } else { done }
      left = masks.clear_first_set_bit(left)
    }

    next += 4
    if left == 0 { break }
  }

  proof no_bits_are_left(keys[start..end], first, bits, done)
  start + bits.count_ones()
}

// The claims above are written in terms of these definitions.

// Whether a row starts here, and has these turns, which are in order.
pub spec fn has_row(rows: [u32], start: Int, turns: [Int]) -> Bool {
  0 <= start
    and start + turns.size < rows.size
    and rows[start + turns.size] == end_mark
    and turns.strictly_sorted((a, b) => a < b)
    and every at, turn in turns { rows[start + at] / 2 == turn and turn < end_mark / 2 }
}

// The keys that a merge should end with, which are the `keep` lowest of some set.
pub spec data Goal { keys: List<Int>, keep: Int }

pub spec fn Goal.is_valid(self) -> Bool {
  @keep >= 1 and @keys.size <= @keep and @keys.strictly_sorted((a, b) => a / 2 < b / 2)
}

// Whether a key can be offered without changing the outcome.
pub spec fn Goal.covers(self, key: Int) -> Bool {
  opaque
  (any one in @keys { one / 2 == key / 2 and one <= key })
    or (@keys.size == @keep and @keep >= 1 and @keys[@keep - 1] / 2 < key / 2)
}

pub spec fn Goal.is_met_by(self, keys: [u32]) -> Bool {
  keys.size == @keys.size and every at, key in keys { key == @keys[at] }
}

pub spec fn Merger.is_idle(self, keep: Int) -> Bool {
  @keep == keep and @count == 0 and every mark in @marks { mark == 0 }
}

pub spec fn Merger.aims_at(self, goal: Goal) -> Bool {
  goal.is_valid()
    and @keep == goal.keep
    and @count <= @keys.size
    and (every mark in @marks { mark == 0 })
    and every at in 0..@count { @keys[at] < end_mark - 1 and goal.covers(@keys[at]) }
}

pub spec fn Merger.holds(self, key: Int) -> Bool {
  opaque

  claim if result { @count > 0 }

  @count <= @keys.size and any at in 0..@count { @keys[at] == key }
}
