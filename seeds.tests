// A program may draw its graph, or which nodes pass a test, from the same seed as its ranks.
import random
import ./reach { Edge, Graph, Sketch, random_ranks, sketch_all }

// The sketch of a node that has an edge to each other node, with these lengths in order.
fn sketch_of_hub(hub: Int, lengths: [Int], seed: Int, k: Int) -> Sketch {
  edges = List.filled_by(lengths.size, at => Edge {
    from: hub,
    to: if at < hub { at } else { at + 1 },
    length: u32(lengths[at]),
  })

  size = lengths.size + 1
  sketch_all(Graph.directed(size, edges), random_ranks(size, seed), k)[hub]
}

// Node 0's estimate of its marked neighbors, over their true number.
fn ratio_for_marks(own: Sketch, marks: [Bool]) -> F64 {
  own.only(node => marks[node]).count_within(1).value() / F64(marks[1..].count(mark => mark))
}

fn tenth_of(size: Size, take rng: random.Rng) -> List<Bool> {
  List.filled_by(size, _ => rng.chance(0.1))
}

test "a test that's drawn from the ranks' seed, or the next, doesn't bias a count" {
  set_time_limit(120s)
  size = 20_001
  var tenths = [0.0; 5], half = 0.0
  for seed in 1..=40 {
    own = sketch_of_hub(0, List.filled(size - 1, 1), seed, 64)
    ways = [
      tenth_of(size, random.new(seed)),
      tenth_of(size, random.stream(seed, 0)),
      tenth_of(size, random.stream(seed, 1)),
      tenth_of(size, random.new(seed + 1)),
      List.filled_by(size, node => tenth_of(1, random.stream(seed, node))[0]),
    ]

    for way, marks in ways { tenths[way] += ratio_for_marks(own, marks) / 40.0 }
    var rng = random.new(seed)
    half += ratio_for_marks(own, List.filled_by(size, _ => rng.float() >= 0.5)) / 40.0
  }

  for ratio in tenths { expect 0.75 <= ratio <= 1.25 }
  expect 0.85 <= half <= 1.15
}

test "lengths that are drawn from the ranks' seed don't bias a count" {
  set_time_limit(120s)
  var ratio = 0.0
  for seed in 1..=40 {
    var rng = random.new(seed)
    lengths = List.filled_by(20_000, _ => 1 + rng.below(1000))
    estimate = sketch_of_hub(20_000, lengths, seed, 64).count_within(500).value()
    ratio += estimate / F64(lengths.count(length => length <= 500)) / 40.0
  }

  expect 0.9 <= ratio <= 1.1
}

// Another seed that a program might use beside the ranks'.
type OtherSeed =
  | near(i8)
  | fixed(u16)
  | multiple(i8)
  | flipped_bit(Bit)
  | complement
  | drawn_from_it

type Bit = Int where 0 <= it < 64

fn OtherSeed.beside(self, seed: Int) -> i128 {
  match self {
    :near(step) => i128(seed) + step
    :fixed(other) => other
    :multiple(factor) => i128(seed) * factor
    :flipped_bit(bit) => u64.wrap(seed) ^ (u64(1) << bit)
    :complement => ~seed
    :drawn_from_it => {
      var rng = random.new(seed)
      rng.next()
    }
  }
}

fn floats(take rng: random.Rng, count: Size) -> List<F64> {
  List.filled_by(count, _ => rng.float())
}

test "ranks are unrelated to whatever a program draws from an ordinary seed" (
  seed: Int,
  other: OtherSeed,
  index: i16,
) {
  set_time_limit(120s)
  size = 1500
  ranks = Set.of(random_ranks(size, seed).map(rank => rank.bits()))
  own = sketch_of_hub(0, List.filled(size - 1, 1), seed, 300)
  for data_seed in [i128(seed), other.beside(seed)] {
    ways = [
      floats(random.new(data_seed), size),
      floats(random.stream(data_seed, index), size),
      List.filled_by(size, node => floats(random.stream(data_seed, index + node), 1)[0]),
    ]

    for draws in ways {
      // A program may skip draws, or make several for each node, so none may be any node's rank.
      expect not draws.any(draw => ranks.has(draw.bits()))

      // The typical error is 7%, so bad luck doesn't come near this.
      expect 0.5 <= ratio_for_marks(own, draws.map(draw => draw < 0.5)) <= 1.5
    }
  }
}

test "no small seed's ranks are another's draws" {
  seeds = List.filled_by(20_001, at => at - 10_000)
  first_ranks = Set.of(seeds.map(seed => random_ranks(1, seed)[0].bits()))
  expect first_ranks.size == seeds.size
  expect not seeds.any(seed => first_ranks.has(floats(random.new(seed), 1)[0].bits()))
}
