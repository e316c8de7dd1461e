part of turn_sets

spec fn Union.is_word(self, first: Int, before: u64, after: u64) -> Bool {
  opaque
  every bit in 0..64 {
    has_bit(before, bit) == @had(first + bit) and has_bit(after, bit) == @has(first + bit)
  }
}

// Whether the node's own set has taken in the others, up to a limit.
spec fn Union.is_taken(self, own: [Plane], limit: Int) -> Bool {
  opaque
  own.size == @own.size and every turn: Int {
    has_turn(own, turn) == if turn < limit { @has(turn) } else { has_turn(@own, turn) }
  }
}

proof fn plane_has_turns(sets: [Plane], node: Int, planes: Int, plane: Int) {
  require has_set(sets, node, planes), 0 <= plane < planes

  claim every word in 0..4 {
    every bit in 0..64 {
      has_bit(sets[node * planes + plane][word], bit)
        == has_turn(set_of(sets, node, planes), plane * plane_turns + word * 64 + bit)
    }
  }
}

proof fn one_more_plane(union: Union, earlier: [Plane], own: [Plane], plane: Int, before: Plane) {
  require 0 <= plane < own.size,
    earlier.size == own.size,
    union.is_taken(earlier, plane * plane_turns)
  require every at in 0..own.size { at == plane or own[at] == earlier[at] }
  require every word in 0..4 {
    union.is_word(plane * plane_turns + word * 64, before[word], own[plane][word])
  }

  claim union.is_taken(own, (plane + 1) * plane_turns)

  prove every turn: Int {
    has_turn(own, turn)
      == if turn < (plane + 1) * plane_turns { union.has(turn) } else { has_turn(union.own, turn) }
  } by {
    if not (plane * plane_turns <= turn < (plane + 1) * plane_turns) {
      prove has_turn(own, turn) == has_turn(earlier, turn)
    }
  }
}

proof fn one_more_key(
  union: Union,
  listed: [u32],
  keys: [u32],
  first: Int,
  before: u64,
  after: u64,
  left: u64,
  done: Int,
) {
  spec bit = masks.first_set_bit(left)

  require first >= 0,
    left != 0,
    has_rest(left, after, done),
    union.is_word(first, before, after),
    union.is_listed(listed, first + done)
  require keys.size == listed.size + 1,
    keys[..listed.size] == listed,
    keys[listed.size] == 2 * (first + bit) + Int(has_bit(~before, bit))

  claim union.is_listed(keys, first + bit + 1)
    and has_rest(masks.clear_first_set_bit(left), after, bit + 1)
}

proof fn word_is_merged(union: Union, plane: Int, word: Int, shown: u64, before: u64, after: u64) {
  spec first = plane * plane_turns + word * 64

  require 0 <= plane < union.own.size, 0 <= word < 4
  require every bit in 0..64 { has_bit(shown, bit) == has_turn(union.set, first + bit) }
  require every bit in 0..64 {
    has_bit(before, bit) == (has_bit(union.own[plane][word], bit) or has_bit(shown, bit))
  }

  require every bit in 0..64 {
    has_bit(after, bit)
      == (has_bit(before, bit) or any i in 0..union.others.size {
        has_turn(set_of(union.sets, union.others[i], union.own.size), first + bit)
      })
  }

  claim union.is_word(first, before, after)
}
