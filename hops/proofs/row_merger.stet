part of row_merger

spec fn is_among(keys: [u32], key: Int) -> Bool {
  any one in keys { one == key }
}

// Whether a list has a key for the same turn, which is only new if this one is.
spec fn stands_for(keys: [u32], key: u32) -> Bool {
  any one in keys { one / 2 == key / 2 and one <= key }
}

spec fn are_in_order(keys: [u32]) -> Bool { keys.strictly_sorted((a, b) => a / 2 < b / 2) }

spec fn are_lowest(keys: [u32], offered: [u32], keep: Int) -> Bool {
  opaque
  keep >= 1
    and keys.size <= keep
    and are_in_order(keys)
    and (every key in keys { offered.has(key) })
    and every key in offered {
      stands_for(keys, key) or (keys.size == keep and keys[keep - 1] / 2 < key / 2)
    }
}

spec fn are_distinct_of(keys: [u32], offered: [u32]) -> Bool {
  opaque
  are_in_order(keys)
    and (every key in keys { offered.has(key) })
    and every key in offered { stands_for(keys, key) }
}

spec fn are_distinct_under(keys: [u32], offered: [u32], limit: Int) -> Bool {
  opaque
  are_in_order(keys)
    and (every key in keys { key < limit and offered.has(key) })
    and every key in offered { key >= limit or stands_for(keys, key) }
}

// No key that's offered can be lower than the goal's key in the same place.
proof fn is_no_lower(keys: [u32], goal: Goal, at: Int) {
  require goal.is_valid(),
    are_in_order(keys),
    keys.size <= goal.keep,
    every key in keys { goal.covers(key) }
  require 0 <= at < keys.size

  claim at < goal.keys.size and goal.keys[at] / 2 <= keys[at] / 2

  if at > 0 { is_no_lower(keys, goal, at - 1) }
}

proof fn keeps_the_goal(keys: [u32], offered: [u32], goal: Goal) {
  require goal.is_valid(),
    are_lowest(keys, offered, goal.keep),
    every key in offered { goal.covers(key) }

  claim every key in keys { offered.has(key) }
  claim every key in goal.keys {
    if is_among(offered, key) { is_among(keys, key) }
  }

  if keys.size > 0 { is_no_lower(keys, goal, keys.size - 1) }
}

proof fn meets_the_goal(keys: [u32], offered: [u32], goal: Goal) {
  require goal.is_valid(),
    are_lowest(keys, offered, goal.keep),
    every key in offered { goal.covers(key) }
  require every key in goal.keys { is_among(offered, key) }

  claim goal.is_met_by(keys)

  keeps_the_goal(keys, offered, goal)
  prove are_in_order(keys) and keys.size <= goal.keep and every key in keys { goal.covers(key) }
  prove every at, key in keys { at < goal.keys.size and goal.keys[at] / 2 <= key / 2 } by {
    is_no_lower(keys, goal, at)
  }

  prove every at, key in goal.keys { at < keys.size and keys[at] == key } by {
    is_in_place(keys, goal, at)
  }
}

proof fn is_in_place(keys: [u32], goal: Goal, at: Int) {
  require goal.is_valid(), are_in_order(keys), 0 <= at < goal.keys.size
  require every key in goal.keys { is_among(keys, key) }
  require every i, key in keys { i < goal.keys.size and goal.keys[i] / 2 <= key / 2 }

  claim at < keys.size and keys[at] == goal.keys[at]

  if at > 0 { is_in_place(keys, goal, at - 1) }
}

proof fn one_more_sorted(before: [u32], after: [u32], sorted: [u32], at: Int) {
  require sorted.sorted((a, b) => a < b),
    0 <= at < sorted.size,
    are_distinct_of(before, sorted[..at])
  require if at == 0 {
    before.size == 0
  } else {
    before.size > 0 and before[before.size - 1] / 2 == sorted[at - 1] / 2
  }

  require after
    == if at > 0 and sorted[at - 1] / 2 == sorted[at] / 2 { before } else { before + [sorted[at]] }

  claim are_distinct_of(after, sorted[..at + 1])
}

proof fn enough_are_sorted(keys: [u32], sorted: [u32], done: Int, offered: [u32], keep: Int) {
  require sorted.sorted((a, b) => a < b), is_permutation(sorted, offered), 0 <= done <= sorted.size
  require are_distinct_of(keys, sorted[..done]),
    keep >= 1,
    keys.size <= keep,
    done == sorted.size or keys.size == keep

  claim are_lowest(keys, offered, keep)
}

spec fn is_without_doubles(bits: u64, word: u64) -> Bool {
  every bit in 0..64 {
    has_bit(bits, bit) == (has_bit(word, bit) and not (bit % 2 == 1 and has_bit(word, bit - 1)))
  }
}

// Whether there's a key for each of the bits before `done`, in order.
spec fn spell_bits(keys: [u32], first: Int, bits: u64, done: Int) -> Bool {
  opaque
  keys.strictly_sorted((a, b) => a < b)
    and (every key in keys { key - first < done and has_bit(bits, key - first) })
    and every bit in 0..done {
      if has_bit(bits, bit) { is_among(keys, first + bit) }
    }
}

pub spec fn has_rest(left: u64, bits: u64, done: Int) -> Bool {
  0 <= done <= 64
    and every bit in 0..64 { has_bit(left, bit) == (bit >= done and has_bit(bits, bit)) }
}

proof fn one_more_bit(before: [u32], after: [u32], first: Int, bits: u64, left: u64, done: Int) {
  spec bit = masks.first_set_bit(left)

  require left != 0, has_rest(left, bits, done), spell_bits(before, first, bits, done)
  require after.size == before.size + 1,
    after[..before.size] == before,
    after[before.size] == first + bit

  claim spell_bits(after, first, bits, bit + 1)
    and has_rest(masks.clear_first_set_bit(left), bits, bit + 1)
  claim masks.clear_first_set_bit(left).count_ones() == left.count_ones() - 1

  one_bit_fewer(left)
  prove done <= bit < 64 and has_bit(bits, bit)
  prove every other in done..bit { not has_bit(left, other) and not has_bit(bits, other) }
}

proof fn one_bit_fewer(bits: u64) {
  require bits != 0

  claim masks.clear_first_set_bit(bits).count_ones() == bits.count_ones() - 1
}

proof fn no_bits_are_left(keys: [u32], first: Int, bits: u64, done: Int) {
  require has_rest(0, bits, done), spell_bits(keys, first, bits, done)

  claim spell_bits(keys, first, bits, 64)
}

proof fn one_more_word(
  before: [u32],
  after: [u32],
  offered: [u32],
  first: Int,
  word: u64,
  bits: u64,
) {
  require first % 64 == 0,
    first >= 0,
    are_distinct_under(before, offered, first),
    is_without_doubles(bits, word)
  require every bit in 0..64 { has_bit(word, bit) == is_among(offered, first + bit) }
  require before.size <= after.size,
    after[..before.size] == before,
    spell_bits(after[before.size..], first, bits, 64)

  claim are_distinct_under(after, offered, first + 64)

  more = after[before.size..]
  prove after == before + more
  prove every key in more {
    first <= key < first + 64
      and has_bit(bits, key - first)
      and has_bit(word, key - first)
      and offered.has(key)
  }

  prove every key in offered {
    if first <= key < first + 64 { stands_for(more, key) }
  } by {
    prove has_bit(word, key - first)
  }
}

proof fn enough_are_marked(keys: [u32], offered: [u32], limit: Int, keep: Int) {
  require keep >= 1, limit % 2 == 0, are_distinct_under(keys, offered, limit)
  require keys.size >= keep or every key in offered { key < limit }

  claim are_lowest(keys[..min(keys.size, keep)], offered, keep)
}

// A full row that misses none of the goal's keys before its last is the goal.
pub proof fn full_row_is_goal(keys: [u32], goal: Goal) {
  require goal.is_valid(),
    keys.size == goal.keep,
    keys.strictly_sorted((a, b) => a / 2 < b / 2),
    every key in keys { goal.covers(key) }
  require every key in goal.keys {
    key / 2 > keys[keys.size - 1] / 2 or any one in keys { one == key }
  }

  claim goal.is_met_by(keys)

  prove every at, key in goal.keys { at < keys.size and keys[at] == key }
}
