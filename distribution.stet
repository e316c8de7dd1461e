// How far apart nodes are, over one sketch or many.

part proofs/distribution

import parallel
import ./answer { Answer, is_exact_within, marked }
import ./sketch { Entry, Sketch }
import ./totals { Total, are_totals, is_exact_total, most_pairs, units_at, units_of }

const sketches_per_part = 1 << 14

pub type Share = F64 where 0.0 <= it <= 1.0

// How many pairs are just this far apart, and how many are this far apart or nearer.
pub data Step { distance: Int, pairs: F64, pairs_within: F64 }

// A pair is a sketch's node and another that it can reach. So over all the sketches of an
// undirected graph, two nodes make two pairs, one from each end.
pub type Distribution {
  // The nearest come first. A distance with no pairs has no step.
  pub readonly steps: List<Step>,
  // The least radius at which any of the sketches gives an estimate, if any does.
  pub readonly estimated_from: Int?,
}
  claim every step in @steps { step.pairs_within >= 0.0 }
  claim @steps.sorted((a, b) => a.distance < b.distance)
  claim @steps.sorted((a, b) => a.pairs_within < b.pairs_within)

// Pass all the sketches for the whole graph, or some of them for the distances from those nodes.
pub fn Distribution.of(sketches: [Sketch]) -> Distribution {
  claim are_steps(result.steps, sketches) and is_least_limit(result.estimated_from, sketches)

  var found = totals.by_distance(sketches)
  spec unsorted = found
  found.sort_by_int(total => total.distance)
  proof sorted_are_totals(unsorted, found, sketches)
  var steps = List<Step>(), pairs_within = 0.0
  for at, total in found {
    // There's a step for each distance so far that has pairs, and `pairs_within` counts them all.
    invariant are_steps_to(steps, sketches, reached(found, at), pairs_within)
    invariant pairs_within >= 0.0
    invariant every step in steps {
      at > 0
        and step.distance <= found[at - 1].distance
        and 0.0 <= step.pairs_within <= pairs_within
    }

    proof one_more_total(steps, sketches, found, at, pairs_within)
    if not (total.pairs > 0.0) { continue }
    pairs_within += total.pairs
    steps.push(Step { distance: total.distance, pairs: total.pairs, pairs_within })
  }

  Distribution { steps, estimated_from: least_limit(sketches) }
}

fn least_limit(sketches: [Sketch]) -> Int? {
  claim is_least_limit(result, sketches)

  limits = parallel.filled_by(sketches.size.ceil_div(sketches_per_part), number => {
    least_limit_in(sketches.chunk_up_to(number, sketches_per_part))
  })

  var limit: Int? = none
  for number, other in limits {
    invariant is_least_limit(limit, sketches.first_items(number * sketches_per_part))

    limit = least(limit, other)
  }

  limit
}

fn least_limit_in(sketches: [Sketch]) -> Int? {
  claim is_least_limit(result, sketches)

  var limit: Int? = none
  for sketch in sketches { limit = least(limit, sketch.estimated_from) }

  limit
}

fn least(a: Int?, b: Int?) -> Int? { min(a else return b, b else return a) }

// How many pairs are `radius` apart or nearer.
pub fn Distribution.count_within(self, radius: Int) -> Answer<F64> {
  claim (result is :exact(_)) == is_exact_within(@estimated_from, radius)
  claim identical(result.value(), pairs_before(@steps, steps_within(@steps, radius)))

  within = @steps.partition_point(step => step.distance <= radius)
  count = if within == 0 { 0.0 } else { @steps[within - 1].pairs_within }
  marked(count, is_exact_within(@estimated_from, radius))
}

// The average distance, which has no value if the sketches show no pairs. If that's an estimate,
// there may be pairs that they missed.
pub fn Distribution.mean(self) -> Answer<F64?> {
  claim (result is :exact(_)) == (@estimated_from is none)
  claim (result.value() is none) == @steps.is_empty()
  claim if result.value() is some(mean) {
    identical(mean, total_distance(@steps) / pairs_before(@steps, @steps.size))
  }

  farthest = @steps.last() else return marked<F64?>(none, @estimated_from is none)
  var total = 0.0
  for at, step in @steps {
    invariant identical(total, total_distance(@steps[..at]))

    total += F64(step.distance) * step.pairs
  }

  marked<F64?>(total / farthest.pairs_within, @estimated_from is none)
}

// The least distance of a pair that has at least this share of the pairs within it. It has a value
// just when the mean does. A share of 0.9 gives what's known as the effective diameter.
pub fn Distribution.quantile(self, share: Share) -> Answer<Int?> {
  claim (result is :exact(_)) == (@estimated_from is none)
  claim (result.value() is none) == @steps.is_empty()
  claim if result.value() is some(quantile) {
    any at, step in @steps {
      step.distance == quantile and is_first_with(@steps, at, share)
    }
  }

  farthest = @steps.last() else return marked<Int?>(none, @estimated_from is none)

  // Multiplying instead would round 0.07 of 100 pairs to a little over 7, and so ask for 8.
  at = @steps.partition_point(step => step.pairs_within / farthest.pairs_within < share)
  marked<Int?>(@steps[at].distance, @estimated_from is none)
}

pub fn Distribution.median(self) -> Answer<Int?> { @quantile(0.5) }

// The claims above are written in terms of these definitions.

pub spec fn units_within(sketches: [Sketch], radius: Int) -> Int {
  opaque

  claim result >= 0

  sketches.sum(own => units_up_to(own.entries, radius))
}

pub spec fn units_up_to(entries: [Entry], radius: Int) -> Int {
  claim result >= 0

  entries.sum(entry => if entry.distance <= radius { units_of(entry.weight) } else { 0 })
}

pub spec fn is_step(step: Step, sketches: [Sketch]) -> Bool {
  step.pairs > 0.0
    and is_exact_total(step.pairs, units_at(sketches, step.distance))
    and is_exact_total(step.pairs_within, units_within(sketches, step.distance))
}

// Whether there's one step for each distance that has pairs, and it's right where all weights
// are 1.
pub spec fn are_steps(steps: [Step], sketches: [Sketch]) -> Bool {
  opaque
  steps.strictly_sorted((a, b) => a.distance < b.distance)
    and (every step in steps { is_step(step, sketches) })
    and every distance: Int {
      is_exact_total(0.0, units_at(sketches, distance))
        or any step in steps { step.distance == distance }
    }
}

pub spec fn is_least_limit(limit: Int?, sketches: [Sketch]) -> Bool {
  if limit is some(least_one) {
    (any own in sketches { own.estimated_from == least_one })
      and every own in sketches { (own.estimated_from else least_one) >= least_one }
  } else {
    every own in sketches { own.estimated_from is none }
  }
}

pub spec fn steps_within(steps: [Step], radius: Int) -> Int {
  steps.find_where(step => step.distance > radius) else steps.size
}

pub spec fn pairs_before(steps: [Step], at: Int) -> F64 { steps.get(at - 1)?.pairs_within else 0.0 }

pub spec fn total_distance(steps: [Step]) -> F64 {
  last = steps.last() else return 0.0
  total_distance(steps[..steps.size - 1]) + F64(last.distance) * last.pairs
}

pub spec fn is_first_with(steps: [Step], at: Int, share: F64) -> Bool {
  all = pairs_before(steps, steps.size)
  not (pairs_before(steps, at + 1) / all < share)
    and (at == 0 or pairs_before(steps, at) / all < share)
}
