import random

// Offers these rows of turns, of which only the first isn't new, and checks what comes out.
fn expect_lowest(edit merger: Merger, rows: [List<u32>], turn_limit: u32, keep: Int) {
  goal: ProofOnly<Goal> = proof_only(Goal { keys: [], keep })  // A run doesn't read it.
  for at, turns in rows {
    var row = turns.map(turn => key_of(turn) | (turn % 2))
    row.grow_by(lanes + 1, end_mark)
    merger.offer(row, 0, key_of(turn_limit), u32(at > 0), proof_only([]), goal)
  }

  var turns = rows.flatten().filter(turn => turn < turn_limit).sorted()
  turns.dedup()
  size = merger.lowest(key_of(turn_limit), goal)
  expect merger.keys[..size]
    == turns.first_items(keep).map(turn => key_of(turn) | u32(not rows[0].has(turn)))
}

fn random_row(edit rng: random.Rng, size: Size, span: Int) -> List<u32> {
  var turns = List.filled_by(size, _ => u32(rng.below(span))).sorted()
  turns.dedup()
  turns
}

test "a merger keeps the lowest under the limit, whether they're dense or sparse" (seed: u32) {
  var rng = random.new(seed)
  keep = rng.between(1, 70)
  var merger = Merger.new(keep)
  for span in [100, 1 << 30, 20, 1000] {
    rows = List.filled_by(rng.between(1, 12), _ => random_row(edit rng, rng.below(50), span))
    expect_lowest(edit merger, rows, u32(rng.between(1, span)), keep)
  }
}

test "a merger doesn't hold on to all that a hub is offered" {
  var rng = random.new(1), merger = Merger.new(40)
  rows = List.filled_by(4000, _ => random_row(edit rng, 40, 2000))
  expect_lowest(edit merger, rows, 2000, 40)
  expect merger.keys.size == 1 << 17
}
