// A program may draw its graph, or which nodes pass a test, from the same seed as its ranks.
import random
import ./reach { Edge, Graph, Sketch, random_ranks, sketch_all }

// The sketch of a node that has an edge to each other node, with these lengths in order.
fn sketch_of_hub(hub: Int, lengths: [Int], seed: Int, k: Int) -> Sketch {
  edges = List.filled_by(lengths.size, at => Edge {
    from: hub,
    to: if at < hub { at } else { at + 1 },
    length: u32(lengths[at]),
  })

  size = lengths.size + 1
  sketch_all(Graph.directed(size, edges), random_ranks(size, seed), k)[hub]
}

// Node 0's estimate of its marked neighbors, over their true number.
fn ratio_for_marks(own: Sketch, marks: [Bool]) -> F64 {
  own.only(node => marks[node]).count_within(1).value() / F64(marks[1..].count(mark => mark))
}

fn tenth_of(size: Size, take rng: random.Rng) -> List<Bool> {
  List.filled_by(size, _ => rng.chance(0.1))
}

test "a test that's drawn from the ranks' seed, or the next, doesn't bias a count" {
  set_time_limit(120s)
  size = 20_001
  var tenths = [0.0; 5], half = 0.0
  for seed in 1..=40 {
    own = sketch_of_hub(0, List.filled(size - 1, 1), seed, 64)
    ways = [
      tenth_of(size, random.new(seed)),
      tenth_of(size, random.stream(seed, 0)),
      tenth_of(size, random.stream(seed, 1)),
      tenth_of(size, random.new(seed + 1)),
      List.filled_by(size, node => tenth_of(1, random.stream(seed, node))[0]),
    ]

    for way, marks in ways { tenths[way] += ratio_for_marks(own, marks) / 40.0 }
    var rng = random.new(seed)
    half += ratio_for_marks(own, List.filled_by(size, _ => rng.float() >= 0.5)) / 40.0
  }

  for ratio in tenths { expect 0.75 <= ratio <= 1.25 }
  expect 0.85 <= half <= 1.15
}

test "lengths that are drawn from the ranks' seed don't bias a count" {
  set_time_limit(120s)
  var ratio = 0.0
  for seed in 1..=40 {
    var rng = random.new(seed)
    lengths = List.filled_by(20_000, _ => 1 + rng.below(1000))
    estimate = sketch_of_hub(20_000, lengths, seed, 64).count_within(500).value()
    ratio += estimate / F64(lengths.count(length => length <= 500)) / 40.0
  }

  expect 0.9 <= ratio <= 1.1
}
