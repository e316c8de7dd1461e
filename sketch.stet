// One node's sketch, and the questions that it answers.
//
// The estimator is Edith Cohen's "historic inverse probability", in the form for tied distances
// ("All-Distances Sketches, Revisited", 2014). Among the others at some entry's distance or nearer,
// the rank that comes just after the k lowest is that entry's threshold. A node's chance of falling
// below its threshold is the threshold itself, so each one that did stands for 1 / threshold nodes.

import ./answer { Answer, is_exact_within, marked }

pub type Weight = F32 where 0.0 <= it <= 1e31

// A node that a sketch remembers, and its true shortest distance. The weight is the number of nodes
// that it stands for, which is 0 for an entry that's only there as the threshold of others.
pub data Entry { distance: Int, node: u32, weight: Weight }

pub type Sketch {
  // The nearest come first, and of those that are equally near, the lowest ranked.
  pub readonly entries: List<Entry>,
  // The least radius that has more than k others within it, if any does.
  pub readonly estimated_from: Int?,
}
  claim @entries.sorted((a, b) => a.distance < b.distance)

// How many other nodes are at `radius` or nearer.
pub fn Sketch.count_within(self, radius: Int) -> Answer<F64> {
  claim result.value() == total_weight(@entries[..end_of_radius(@entries, radius)])
  claim (result is :exact(_)) == is_exact_within(@estimated_from, radius)

  var count = 0.0
  for at, entry in @entries {
    invariant count == total_weight(@entries[..at]) and at <= end_of_radius(@entries, radius)

    if entry.distance > radius { break }
    count += entry.weight
  }

  marked(count, is_exact_within(@estimated_from, radius))
}

// How many other nodes can be reached at all.
pub fn Sketch.count_reachable(self) -> Answer<F64> { @count_within(Int.max_value()) }

// Harmonic closeness, the sum of 1 / distance over the other nodes. A node that can't be reached
// adds nothing, and nor does one at distance 0, which would make the score infinite.
pub fn Sketch.closeness(self) -> Answer<F64> {
  var score = 0.0
  for entry in @entries {
    if entry.distance > 0 { score += F64(entry.weight) / F64(entry.distance) }
  }

  marked(score, @estimated_from is none)
}

// The sketch with only the nodes that pass a test, which then answers every question about just
// those. Distances don't change, as a path may still go through nodes that fail. Nor does which
// answers are exact, since any node that the sketch left out might have passed.
pub fn Sketch.only(self, passes: fn(Int) -> Bool) -> Sketch {
  Sketch { entries: @entries.filter(entry => passes(entry.node)), estimated_from: @estimated_from }
}

internal fn Sketch.of(take entries: List<Entry>, k: Int) -> Sketch {
  require entries.is_sorted_by(entry => entry.distance)

  Sketch { estimated_from: entries.get(k)?.distance, entries }
}

// The claims above are written in terms of these definitions.

// The position of the first entry that's farther than `radius`.
pub spec fn end_of_radius(entries: [Entry], radius: Int) -> Int {
  entries.find_where(entry => entry.distance > radius) else entries.size
}

pub spec fn total_weight(entries: [Entry]) -> F64 {
  claim result >= 0.0

  last = entries.last() else return 0.0
  total_weight(entries[..entries.size - 1]) + F64(last.weight)
}
