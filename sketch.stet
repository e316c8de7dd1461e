// One node's sketch, and the questions that it answers.
//
// The estimator is Edith Cohen's "historic inverse probability", in the form for tied distances
// ("All-Distances Sketches, Revisited", 2014). Among the others at some entry's distance or nearer,
// the rank that comes just after the k lowest is that entry's threshold. A node's chance of falling
// below its threshold is the threshold itself, so each one that did stands for 1 / threshold nodes.

import ./answer { Answer, is_exact_within, marked }
import ./search { Found }

pub type Weight = F32 where 0.0 <= it <= 1e31

// A node that a sketch remembers, and its true shortest distance. The weight is the number of nodes
// that it stands for, which is 0 for an entry that's only there as the threshold of others.
pub data Entry { distance: Int, node: u32, weight: Weight }

pub type Sketch {
  // The nearest come first, and of those that are equally near, the lowest ranked.
  pub readonly entries: List<Entry>,
  // The least radius that has more than k others within it, if any does.
  pub readonly estimated_from: Int?,
}
  claim @entries.sorted((a, b) => a.distance < b.distance)

// How many other nodes are at `radius` or nearer.
pub fn Sketch.count_within(self, radius: Int) -> Answer<F64> {
  claim result.value() == total_weight(@entries[..end_of_radius(@entries, radius)])
  claim (result is :exact(_)) == is_exact_within(@estimated_from, radius)

  var count = 0.0
  for at, entry in @entries {
    invariant count == total_weight(@entries[..at]) and at <= end_of_radius(@entries, radius)

    if entry.distance > radius { break }
    count += entry.weight
  }

  marked(count, is_exact_within(@estimated_from, radius))
}

// How many other nodes can be reached at all.
pub fn Sketch.count_reachable(self) -> Answer<F64> { @count_within(Int.max_value()) }

// Harmonic closeness, the sum of 1 / distance over the other nodes. A node that can't be reached
// adds nothing, and nor does one at distance 0, which would make the score infinite.
pub fn Sketch.closeness(self) -> Answer<F64> {
  var score = 0.0
  for entry in @entries {
    if entry.distance > 0 { score += F64(entry.weight) / F64(entry.distance) }
  }

  marked(score, @estimated_from is none)
}

// The sketch with only the nodes that pass a test, which then answers every question about just
// those. Distances don't change, as a path may still go through nodes that fail. Nor does which
// answers are exact, since any node that the sketch left out might have passed.
pub fn Sketch.only(self, passes: fn(Int) -> Bool) -> Sketch {
  Sketch { entries: @entries.filter(entry => passes(entry.node)), estimated_from: @estimated_from }
}

// Makes the sketch of `owner` from what the searches found for it, with `keep` at least k + 2.
internal fn Sketch.of_finds(owner: Int, finds: [Found], ranks: [F64], k: Int) -> Sketch {
  require k >= 1
  proved require finds.sorted((a, b) => a.distance > b.distance)
    and finds.all_distinct(found => found.node)

  claim result.entries.all_distinct(entry => entry.node)
  claim come_from(result.entries, owner, finds)
  claim result.estimated_from == result.entries.get(k)?.distance
  claim is_whole_until_estimated(result.entries, owner, finds, k)

  // The estimates start no farther out than the searches' cutoff.
  claim if finds.size >= k + 2 {
    result.entries.size > k and result.entries[k].distance <= finds[finds.size - k - 2].distance
  }

  var entries = List<Entry>()
  entries.reserve(finds.size)

  // The k + 1 lowest ranked so far, with the highest of them on top.
  var lowest = Heap<Found>()

  // Where the entries at the latest distance start. Their threshold isn't known until it's passed.
  var ring = 0
  for at, found in reverse finds {
    invariant lowest.size == min(entries.size, k + 1) and 0 <= ring <= entries.size
    invariant every i in ring..entries.size { entries[i].distance == entries[ring].distance }
    invariant entries.sorted((a, b) => a.distance < b.distance)
      and entries.all_distinct(entry => entry.node)
    invariant come_from(entries, owner, finds[at..])
    invariant is_whole_until_estimated(entries, owner, finds[at..], k)
    invariant entries.size > k
      or entries.size + Int(finds[at..].any(done => done.node == owner)) >= finds.size - at
    invariant if entries.size > k and finds.size >= k + 2 {
      entries[k].distance <= finds[finds.size - k - 2].distance
    }

    if found.node == owner { continue }
    if threshold(lowest, k) is some(limit) and limit.turn < found.turn { continue }
    if ring < entries.size and entries[ring].distance < found.distance {
      weigh(edit entries[ring..], threshold(lowest, k), ranks)
      ring = entries.size
    }

    if lowest.size > k {
      lowest.replace_first(found, is_later)
    } else {
      lowest.push(found, is_later)
    }

    entries.push(Entry { distance: found.distance, node: found.node, weight: 1.0 })
  }

  weigh(edit entries[ring..], threshold(lowest, k), ranks)
  Sketch { estimated_from: entries.get(k)?.distance, entries }
}

fn is_later(a: Found, b: Found) -> Bool { a.turn > b.turn }

fn threshold(lowest: Heap<Found>, k: Int) -> Found? {
  if lowest.size > k { try lowest.peek() } else { none }
}

// With no threshold, no node this near has been left out, so each keeps its weight of 1.
fn weigh(edit ring: [Entry], threshold: Found?, ranks: [F64]) {
  claim every at, entry in ring {
    entry.node == (old ring)[at].node and entry.distance == (old ring)[at].distance
  }

  claim if threshold is none { identical(ring, old ring) }

  limit = threshold else return
  weight = F32(1.0 / ranks[limit.node])
  for edit entry in ring {
    entry.weight = if entry.node == limit.node { 0.0 } else { weight }
  }
}

// The claims above are written in terms of these definitions.

// The position of the first entry that's farther than `radius`.
pub spec fn end_of_radius(entries: [Entry], radius: Int) -> Int {
  entries.find_where(entry => entry.distance > radius) else entries.size
}

pub spec fn total_weight(entries: [Entry]) -> F64 {
  claim result >= 0.0

  last = entries.last() else return 0.0
  total_weight(entries[..entries.size - 1]) + F64(last.weight)
}

pub spec fn come_from(entries: [Entry], owner: Int, finds: [Found]) -> Bool {
  every entry in entries {
    entry.node != owner and any found in finds {
      found.node == entry.node and found.distance == entry.distance
    }
  }
}

// Nearer than the entry that comes after the first k, no find is left out and each has a weight
// of 1.
pub spec fn is_whole_until_estimated(entries: [Entry], owner: Int, finds: [Found], k: Int) -> Bool {
  (every entry in entries {
    entry.weight == 1.0 or (0 <= k < entries.size and entries[k].distance <= entry.distance)
  })
    and every found in finds {
      found.node == owner
        or (0 <= k < entries.size and entries[k].distance <= found.distance)
        or any entry in entries { entry.node == found.node }
    }
}
