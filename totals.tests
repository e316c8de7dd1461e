import random
import ./plain

fn plain_sum(total: F64, weight: Weight, count: u32) -> F64 {
  var sum = total
  for _ in 0..count { sum += weight }

  sum
}

test "a leap lands where single additions do, through ties and powers of 2" (seed: u32) {
  var rng = random.new(seed)
  for _ in 0..20 {
    // Floats are `spacing` apart just under `power`, and a weight is some quarters of that.
    spacing = 2.0.powi(rng.between(-30, 30))
    power = spacing * F64(1 << 53)
    total = power - spacing * F64(rng.below(200))
    weight = F32(spacing * F64(rng.below(24)) / 4.0)
    count = u32(rng.below(40))
    expect add_repeatedly(total, weight, count) == plain_sum(total, weight, count)
  }
}

test "a leap lands where single additions do, for any weight" (a: Weight, b: Weight, count: u8) {
  total = F64(a) * 1e9
  expect add_repeatedly(total, b, count) == plain_sum(total, b, count)
}

fn listed(totals: [Total]) -> List<(Int, F64)> {
  totals
    .filter(total => total.pairs > 0.0)
    .map(total => (total.distance, total.pairs))
    .sorted_by(total => total.0)
}

// Rings of up to `ring` entries, whose weights are from 1 to 2 to the power of `scale`.
fn random_entries(edit rng: random.Rng, ring: Int, scale: Int) -> List<Entry> {
  var entries = List<Entry>()
  for distance in 0..rng.below(6) {
    weight = F32((1.0 + rng.float()) * 2.0.powi(rng.below(scale)))
    entries.grow_by(rng.below(ring + 1), Entry { distance, node: 0, weight })
    if rng.chance(0.3) { entries.push(Entry { distance, node: 0, weight: 0.0 }) }
  }

  entries
}

test "both ways of adding give the plain version's totals" {
  var rng = random.new(1)
  (ring, scale) = (each(1, 9), each(1, 25, 60))
  all = List.filled_by(400, _ => random_entries(edit rng, ring, scale))
  sketches = all.map(entries => Sketch.of(copy entries, 3))
  expected = plain.pairs_by_distance(all)
  expect listed(by_distance(sketches)) == expected
  expect listed(by_runs(sketches, 3)) == expected
  if by_tables(sketches) is some(totals) {
    expect listed(totals) == expected
  } else {
    expect scale > 1
  }
}

test "one far entry doesn't make a huge table" {
  near = Sketch.of(List.filled(50, Entry { distance: 1, node: 0, weight: 1.0 }), 99)
  var sketches = List.filled(200, near)
  sketches[101] = Sketch.of([Entry { distance: 1 << 60, node: 0, weight: 1.0 }], 99)
  expect by_tables(sketches) is none
  expect listed(by_distance(sketches)) == [(1, 9950.0), (1 << 60, 1.0)]
}
