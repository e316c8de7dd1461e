import random

test "merging sets gives their lowest turns, and says which are new" (seed: u32) {
  var rng = random.new(seed)
  planes = rng.between(1, 3)
  rows = List.filled_by(5, _ => {
    List.filled_by(rng.below(12), _ => u32(rng.below(4 * plane_turns))).sorted()
  })

  // Node 0 has the first and last rows, one in each of its sets, and node 3 is no neighbor.
  var sets = empty(4 * planes), own = empty(planes)
  for node in 0..4 {
    add(edit sets.chunk(node, planes), rows[node].map(turn => key_of(turn)), proof_only([]))
  }

  add(edit own, rows[4].map(turn => key_of(turn)), proof_only([]))

  had = [copy rows[0], copy rows[4]].flatten()
  var turns = [copy had, copy rows[1], copy rows[2]].flatten().sorted()
  turns.dedup()
  expected = turns
    .filter(turn => turn < planes * plane_turns)
    .map(turn => key_of(turn) | u32(not had.has(turn)))

  var keys = List.filled(rng.between(1, 14), u32(0))
  is_full = merge(sets, 0, [2, 1, 3], 2, edit own, edit keys)
  expect is_full == (expected.size >= keys.size)
  if is_full { expect keys == expected[..keys.size] }
}
