// Sets of the lowest turns, as bits. After a few hops, a node has usually found enough of those to
// keep no others, and then its next row comes of ORing its neighbors' sets, without their rows.
//
// A node has two sets, since a hop can't change the one that neighbors read. Both have only turns
// within the node's reach so far. Together they have all of its row's turns that fit, and so does
// the one that's read, if the row is from the last hop.

part proofs/turn_sets

import masks
import ./row_merger { end_mark, has_rest, key_of, turn_of }

// A set is a few of these.
pub type Plane = [u64; 4]
pub const plane_turns = 256

pub fn empty(planes: Size) -> List<Plane> {
  claim result.size == planes and every plane in result { plane == [0; 4] }

  List.filled(planes, [0; 4])
}

// Adds the turns that fit, from keys that are in order. It stops at an end mark.
internal inline fn add(edit set: [Plane], keys: [u32], turns: ProofOnly<List<Int>>) {
  proved require begins_with(keys, turns)

  claim every turn: Int {
    has_turn(set, turn)
      == (has_turn(old set, turn) or (turn < set.size * plane_turns and turns.has(turn)))
  }

  room = min(set.size * plane_turns, turn_of(end_mark))
  for at, key in keys {
    invariant at <= turns.size and every turn in turns[..at] { turn < room }

    turn = turn_of(key)
    if turn >= room { break }
    add_turn(edit set, turn)
  }
}

inline fn add_turn(edit set: [Plane], turn: u32) {
  claim every other: Int {
    has_turn(set, other) == (has_turn(old set, other) or other == turn)
  }

  edit word = set[turn / plane_turns][turn / 64 % 4]
  word = with_bit(word, turn % 64)
}

inline fn with_bit(word: u64, bit: u32) -> u64 {
  claim if bit < 64 {
    every other in 0..64 {
      has_bit(result, other) == (has_bit(word, other) or other == bit)
    }
  }

  word | (u64(1) << bit)
}

// Adds the sets of a node and its neighbors to `own`, the node's other set, and returns whether
// they have enough turns to fill `keys` with the lowest. `linked` begins with the neighbors, and
// the rest of it is only prefetched.
internal inline fn merge(
  sets: [Plane],
  node: Int,
  linked: [u32],
  degree: Int,
  edit own: [Plane],
  edit keys: [u32],
) -> Bool {
  spec union = Union {
    own: old own,
    set: set_of(sets, node, own.size),
    sets,
    others: linked.first_items(degree),
  }

  proved require 0 <= degree <= linked.size
    and has_set(sets, node, own.size)
    and (own.size == 0 or keys.size > 0)
  proved require every other in linked[..degree] { has_set(sets, other, own.size) }

  claim every turn: Int {
    if has_turn(old own, turn) { has_turn(own, turn) }
  }

  claim every turn: Int {
    if has_turn(own, turn) { union.has(turn) }
  }

  claim if result {
    own.size > 0
      and union.is_listed(keys, keys[keys.size - 1] / 2 + 1)
      and every key in keys { has_turn(own, key / 2) }
  }

  planes = own.size
  own.prefetch(4 * planes)
  sets.prefetch((node + 4) * planes)
  for other in linked[min(24, linked.size)..min(24 + degree, linked.size)] {
    sets.prefetch(other * planes)
  }

  var size: Size = 0
  for plane in 0..planes {
    invariant (size < keys.size or planes == 0)
      and size <= keys.size
      and union.is_listed(keys[..size], plane * plane_turns)

    before = either(own[plane], sets[node * planes + plane])
    var after = before
    for at, other in linked[..degree] {
      invariant every word in 0..4 {
        every bit in 0..64 {
          has_bit(after[word], bit)
            == (has_bit(before[word], bit) or any i in 0..at {
              has_turn(set_of(sets, linked[i], planes), plane * plane_turns + word * 64 + bit)
            })
        }
      }

      proof plane_has_turns(sets, other, planes, plane)
      after = either(after, sets[other * planes + plane])
    }

    prove every word in 0..4 {
      union.is_word(plane * plane_turns + word * 64, before[word], after[word])
    } by {
      word_is_merged(
        union,
        plane,
        word,
        sets[node * planes + plane][word],
        before[word],
        after[word],
      )
    }

    spec earlier = own
    own[plane] = after
    proof one_more_plane(union, earlier, own, plane, before)
    for word in 0..4 {
      invariant size < keys.size and union.is_listed(keys[..size], plane * plane_turns + word * 64)

      first = u32(plane * plane_turns + word * 64)
      fresh = ~before[word]
      var left = after[word]
      spec var done = 0
      while left != 0 {
        invariant size < keys.size
          and has_rest(left, after[word], done)
          and union.is_listed(keys[..size], first + done)

        spec listed = keys[..size]
        bit = masks.first_set_bit(left)
        keys[size] = key_with(first + u32(bit), fresh, bit)
        size += 1
        proof one_more_key(
          union,
          listed,
          keys[..size],
          first,
          before[word],
          after[word],
          left,
          done,
        )
        spec done = bit + 1
        left = masks.clear_first_set_bit(left)
        if size == keys.size { return true }
      }
    }
  }

  false
}

inline fn either(a: Plane, b: Plane) -> Plane {
  claim every word in 0..4 {
    every bit in 0..64 {
      has_bit(result[word], bit) == (has_bit(a[word], bit) or has_bit(b[word], bit))
    }
  }

  var both = a
  for word in 0..4 { both[word] |= b[word] }

  both
}

inline fn key_with(turn: u32, fresh: u64, bit: Int) -> u32 {
  claim result == 2 * turn + Int(has_bit(fresh, bit))

  key_of(turn) | u32((fresh >> bit) & 1)
}

// The claims above are written in terms of these definitions.

pub spec fn has_turn(set: [Plane], turn: Int) -> Bool {
  opaque

  claim if result { 0 <= turn < set.size * plane_turns }

  0 <= turn < set.size * plane_turns and has_bit(set[turn / plane_turns][turn / 64 % 4], turn % 64)
}

pub spec fn has_set(sets: [Plane], node: Int, planes: Int) -> Bool {
  0 <= node and 0 <= planes and node * planes + planes <= sets.size
}

pub spec fn set_of(sets: [Plane], node: Int, planes: Int) -> [Plane] {
  opaque

  claim if has_set(sets, node, planes) { result.size == planes }

  if has_set(sets, node, planes) { sets[node * planes..node * planes + planes] } else { [] }
}

// Whether the keys up to their end, or to an end mark, are for these turns, which are in order.
pub spec fn begins_with(keys: [u32], turns: [Int]) -> Bool {
  turns.size <= keys.size
    and (turns.size == keys.size or keys[turns.size] == end_mark)
    and turns.strictly_sorted((a, b) => a < b)
    and every at, turn in turns { keys[at] / 2 == turn and turn < end_mark / 2 }
}

// A node's two sets, and those of its neighbors.
pub spec data Union { own: List<Plane>, set: List<Plane>, sets: List<Plane>, others: List<u32> }

pub spec fn Union.had(self, turn: Int) -> Bool { has_turn(@own, turn) or has_turn(@set, turn) }

pub spec fn Union.has(self, turn: Int) -> Bool {
  @had(turn) or any other in @others { has_turn(set_of(@sets, other, @own.size), turn) }
}

// Whether there's a key for each turn under the limit, in order, which says whether it's new.
pub spec fn Union.is_listed(self, keys: [u32], limit: Int) -> Bool {
  opaque
  keys.strictly_sorted((a, b) => a / 2 < b / 2)
    and (every key in keys {
      key / 2 < limit and @has(key / 2) and key % 2 == Int(not @had(key / 2))
    })
    and every turn in 0..limit {
      if @has(turn) {
        any key in keys { key / 2 == turn }
      }
    }
}
