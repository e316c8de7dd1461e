// Sets of the lowest turns, as bits. After a few hops, a node has usually found enough of those to
// keep no others, and then its next row comes of ORing its neighbors' sets, without their rows.
//
// A node has two sets, since a hop can't change the one that neighbors read. Both have only turns
// within the node's reach so far. Together they have all of its row's turns that fit, and so does
// the one that's read, if the row is from the last hop.

import masks
import ./lowest { end_mark, key_of, turn_of }

// A set is a few of these.
pub type Plane = [u64; 4]
pub const plane_turns = 256

pub fn empty(planes: Size) -> List<Plane> { List.filled(planes, [0; 4]) }

// Adds the turns that fit, from keys that are in order. It stops at an end mark.
pub inline fn add(edit set: [Plane], keys: [u32]) {
  room = min(set.size * plane_turns, turn_of(end_mark))
  for key in keys {
    turn = turn_of(key)
    if turn >= room { break }
    set[turn / plane_turns][turn / 64 % 4] |= u64(1) << (turn % 64)
  }
}

// Adds the sets of a node and its neighbors to `own`, the node's other set, and returns whether
// they have enough turns to fill `keys` with the lowest. `linked` begins with the neighbors, and
// the rest of it is only prefetched.
pub inline fn merge(
  sets: [Plane],
  node: Int,
  linked: [u32],
  degree: Int,
  edit own: [Plane],
  edit keys: [u32],
) -> Bool {
  planes = own.size
  own.prefetch(4 * planes)
  sets.prefetch((node + 4) * planes)
  for other in linked[min(24, linked.size)..min(24 + degree, linked.size)] {
    sets.prefetch(other * planes)
  }

  var size: Size = 0
  for plane in 0..planes {
    var before = own[plane]
    for word in 0..4 { before[word] |= sets[node * planes + plane][word] }

    var after = before
    for other in linked[..degree] {
      more = sets[other * planes + plane]
      for word in 0..4 { after[word] |= more[word] }
    }

    own[plane] = after
    for word in 0..4 {
      first = u32(plane * plane_turns + word * 64)
      fresh = ~before[word]
      var left = after[word]
      while left != 0 {
        bit = masks.first_set_bit(left)
        left = masks.clear_first_set_bit(left)
        keys[size] = key_of(first + u32(bit)) | u32((fresh >> bit) & 1)
        size += 1
        if size == keys.size { return true }
      }
    }
  }

  false
}
