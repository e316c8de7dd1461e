// How far apart nodes are, over one sketch or many.

import parallel
import ./answer { Answer, is_exact_within, marked }
import ./sketch { Sketch }
import ./totals

pub type Share = F64 where 0.0 <= it <= 1.0

// How many pairs are just this far apart, and how many are this far apart or nearer.
pub data Step { distance: Int, pairs: F64, pairs_within: F64 }

// A pair is a sketch's node and another that it can reach. So over all the sketches of an
// undirected graph, two nodes make two pairs, one from each end.
pub type Distribution {
  // The nearest come first. A distance with no pairs has no step.
  pub readonly steps: List<Step>,
  // The least radius at which any of the sketches gives an estimate, if any does.
  pub readonly estimated_from: Int?,
}
  claim every step in @steps { step.pairs_within >= 0.0 }
  claim @steps.sorted((a, b) => a.distance < b.distance)
  claim @steps.sorted((a, b) => a.pairs_within < b.pairs_within)

// Pass all the sketches for the whole graph, or some of them for the distances from those nodes.
pub fn Distribution.of(sketches: [Sketch]) -> Distribution {
  var found = totals.by_distance(sketches)
  found.sort_by_int(total => total.distance)
  var steps = List<Step>(), pairs_within = 0.0
  for at, total in found {
    invariant pairs_within >= 0.0
    invariant every step in steps {
      at > 0
        and step.distance <= found[at - 1].distance
        and 0.0 <= step.pairs_within <= pairs_within
    }

    invariant steps.sorted((a, b) => a.distance < b.distance)
    invariant steps.sorted((a, b) => a.pairs_within < b.pairs_within)

    if not (total.pairs > 0.0) { continue }
    pairs_within += total.pairs
    steps.push(Step { distance: total.distance, pairs: total.pairs, pairs_within })
  }

  estimated_from: Int? = parallel.reduce(
    sketches,
    none,
    (so_far, sketch) => least(so_far, sketch.estimated_from),
    (a, b) => least(a, b),
  )

  Distribution { steps, estimated_from }
}

fn least(a: Int?, b: Int?) -> Int? { min(a else return b, b else return a) }

// How many pairs are `radius` apart or nearer.
pub fn Distribution.count_within(self, radius: Int) -> Answer<F64> {
  within = @steps.partition_point(step => step.distance <= radius)
  count = if within == 0 { 0.0 } else { @steps[within - 1].pairs_within }
  marked(count, is_exact_within(@estimated_from, radius))
}

// The average distance, or none if the sketches show no pairs.
pub fn Distribution.mean(self) -> Answer<F64>? {
  farthest = try @steps.last()
  var total = 0.0
  for step in @steps { total += F64(step.distance) * step.pairs }
  marked(total / farthest.pairs_within, @estimated_from is none)
}

// The least distance of a pair that has at least this share of the pairs within it, or none if the
// sketches show no pairs. A share of 0.9 gives what's known as the effective diameter.
pub fn Distribution.quantile(self, share: Share) -> Answer<Int>? {
  farthest = try @steps.last()

  // Multiplying instead would round 0.07 of 100 pairs to a little over 7, and so ask for 8.
  at = @steps.partition_point(step => step.pairs_within / farthest.pairs_within < share)
  marked(@steps[at].distance, @estimated_from is none)
}

pub fn Distribution.median(self) -> Answer<Int>? { @quantile(0.5) }
