// One node's sketch, and the questions that it answers.
//
// The estimator is Edith Cohen's "historic inverse probability", in the form for tied distances
// ("All-Distances Sketches, Revisited", 2014). Among the others at some entry's distance or nearer,
// the rank that comes just after the k lowest is that entry's threshold. A node's chance of falling
// below its threshold is the threshold itself, so each one that did stands for 1 / threshold nodes.

import masks
import ./answer { Answer, is_exact_within, marked }

// Sums take this many entries at a time, which fill two cache lines. They still add them in order.
const chunk_size = 8

pub type Weight = F32 where 0.0 <= it <= 1e31

// A node that a sketch remembers, and its true shortest distance. The weight is the number of nodes
// that it stands for, which is 0 for an entry that's only there as the threshold of others.
pub data Entry { distance: Int, node: u32, weight: Weight }

pub type Sketch {
  // The nearest come first, and of those that are equally near, the lowest ranked.
  pub readonly entries: List<Entry>,
  // The least radius that has more than k others within it, if any does.
  pub readonly estimated_from: Int?,
}
  claim @entries.sorted((a, b) => a.distance < b.distance)

// How many other nodes are at `radius` or nearer.
pub fn Sketch.count_within(self, radius: Int) -> Answer<F64> {
  claim result.value() == total_weight(@entries[..end_of_radius(@entries, radius)])
  claim (result is :exact(_)) == is_exact_within(@estimated_from, radius)

  entries = @entries[..]
  var count = 0.0, at: Size = 0
  while at + chunk_size <= entries.size and entries[at + chunk_size - 1].distance <= radius {
    invariant count == total_weight(entries[..at]) and at <= end_of_radius(entries, radius)

    prefetch_chunk(entries, at + 12 * chunk_size)
    some_entries = entries[at..][..chunk_size]
    for offset in 0..chunk_size {
      invariant count == total_weight(entries[..at + offset])

      count += some_entries[offset].weight
    }

    at += chunk_size
  }

  for more, entry in entries[at..] {
    invariant count == total_weight(entries[..at + more])
    invariant at + more <= end_of_radius(entries, radius)

    if entry.distance > radius { break }
    count += entry.weight
  }

  marked(count, is_exact_within(@estimated_from, radius))
}

// How many other nodes can be reached at all.
pub fn Sketch.count_reachable(self) -> Answer<F64> { @count_within(Int.max_value()) }

pub type AmountError = negative_amount(Int) | too_large

AmountError is Shown {
  fn text(self) -> Text {
    match self {
      :negative_amount(node) => "the node {node} has a negative amount, so a count could fall"
      :too_large => "the amounts add up to more than 2^53, which is too much to give exactly"
    }
  }
}

// The count within `radius`, when each node counts for its amount. It's marked exact just when
// `count_within` is, and only asks for the amounts of the entries within the radius.
//
// A negative amount is refused, since a count never falls as the radius grows. For a net gain,
// count the gains and the losses apart, and subtract. An exact count is refused just when it's over
// 2^53, since a float holds every whole number only up to there.
pub fn Sketch.count_within_by(self, radius: Int, amount_of: fn(Int) -> Int) -> Answer<F64>
    fails AmountError {
  spec within = @entries[..end_of_radius(@entries, radius)]
  spec amounts = within.map(entry => amount_of(entry.node))
  spec total = total_amount(within, amounts)

  claim succeeds
    == (none_negative(amounts)
      and (not is_exact_within(@estimated_from, radius) or amounts.sum() <= 1 << 53))
  claim if succeeds { result.value() == total }
  claim if succeeds and result is :exact(count) and amounts.sum() == 1 << 53 {
    count.to_int() == 1 << 53
  }

  claim if succeeds {
    (result is :exact(_)) == is_exact_within(@estimated_from, radius)
  }

  var count = 0.0, unrounded: i128 = 0
  for at, entry in @entries {
    // Both sums are of the entries so far, and those are all within the radius.
    invariant at <= within.size and are_sums(count, unrounded, within, amounts, at)

    if entry.distance > radius { break }
    amount = amount_of(entry.node)
    if amount < 0 { fail :negative_amount(entry.node) }
    proof adds_next_amount(count, unrounded, within, amounts, at)
    count += F64(entry.weight) * F64(amount)
    unrounded += amount
  }

  prove count == total and unrounded == amounts.sum() and none_negative(amounts)

  is_exact = is_exact_within(@estimated_from, radius)
  if is_exact and unrounded > 1 << 53 { fail :too_large }

  // That a smaller sum isn't rounded is proved, but the prover's facts about floats stop there.
  if is_exact and unrounded == 1 << 53 and count.to_int() != 1 << 53 { panic("a float holds 2^53") }

  marked(count, is_exact)
}

// The count of all that can be reached, when each node counts for its amount.
pub fn Sketch.count_reachable_by(self, amount_of: fn(Int) -> Int) -> Answer<F64> fails AmountError {
  @count_within_by(Int.max_value(), amount_of)
}

// Harmonic closeness, the sum of 1 / distance over the other nodes. A node that can't be reached
// adds nothing, and nor does one at distance 0, which would make the score infinite.
pub fn Sketch.closeness(self) -> Answer<F64> {
  claim identical(result.value(), total_closeness(@entries))
  claim (result is :exact(_)) == (@estimated_from is none)

  entries = @entries[..]
  var score = 0.0, at: Size = entries.find_where(entry => entry.distance > 0) else entries.size
  while at + chunk_size <= entries.size {
    invariant at <= entries.size and identical(score, total_closeness(entries[..at]))

    // Dividing leaves time to fetch what comes next in memory, which is often the next sketch.
    prefetch_chunk(entries, at + entries.size)
    some_entries = entries[at..][..chunk_size]
    for offset in 0..chunk_size {
      invariant identical(score, total_closeness(entries[..at + offset]))

      score += some_entries[offset].closeness()
    }

    at += chunk_size
  }

  for more, entry in entries[at..] {
    invariant identical(score, total_closeness(entries[..at + more]))

    score += entry.closeness()
  }

  marked(score, @estimated_from is none)
}

fn Entry.closeness(self) -> F64 { F64(@weight) / F64(@distance) }

fn prefetch_chunk(entries: [Entry], at: Int) {
  entries.prefetch(at)
  entries.prefetch(at + chunk_size / 2)
}

// The sketch with only the nodes that pass a test, which then answers every question about just
// those. Distances don't change, as a path may still go through nodes that fail. Nor does which
// answers are exact, since any node that the sketch left out might have passed.
pub fn Sketch.only(self, passes: fn(Int) -> Bool) -> Sketch {
  claim identical(result.entries, @entries.filter(entry => passes(entry.node)))
  claim result.estimated_from == @estimated_from

  var entries = List<Entry>()
  entries.reserve(@entries.size / 4)
  for start in 0..@entries.size by 64 {
    invariant identical(
      entries,
      @entries[..min(start, @entries.size)].filter(entry => passes(entry.node)),
    )

    some_entries = @entries[start..min(start + 64, @entries.size)]

    // A bit for each entry that passes, since a branch for each would be hard to predict.
    var passed: u64 = 0
    for at, entry in some_entries {
      invariant every bit in 0..64 {
        has_bit(passed, bit) == (bit < at and passes(some_entries[bit].node))
      }

      passed |= u64(passes(entry.node)) << at
    }

    spec var done = 0
    while passed != 0 {
      invariant 0 <= done <= some_entries.size
      invariant identical(entries, @entries[..start + done].filter(entry => passes(entry.node)))
      invariant every bit in 0..64 {
        has_bit(passed, bit) == (done <= bit < some_entries.size and passes(some_entries[bit].node))
      }

      proof none_pass(@entries, start + done, start + masks.first_set_bit(passed), passes)
      spec done = masks.first_set_bit(passed) + 1
      entries.push(some_entries[masks.first_set_bit(passed)])
      passed = masks.clear_first_set_bit(passed)
    }

    proof none_pass(@entries, start + done, start + some_entries.size, passes)
  }

  Sketch { entries, estimated_from: @estimated_from }
}

internal fn Sketch.of(take entries: List<Entry>, k: Int) -> Sketch {
  require entries.is_sorted_by(entry => entry.distance)

  claim identical(result.entries, entries) and result.estimated_from == entries.get(k)?.distance

  Sketch { estimated_from: entries.get(k)?.distance, entries }
}

// The claims above are written in terms of these definitions.

// The position of the first entry that's farther than `radius`.
pub spec fn end_of_radius(entries: [Entry], radius: Int) -> Int {
  entries.find_where(entry => entry.distance > radius) else entries.size
}

pub spec fn total_weight(entries: [Entry]) -> F64 {
  claim result >= 0.0

  last = entries.last() else return 0.0
  total_weight(entries[..entries.size - 1]) + F64(last.weight)
}

// The sum of each entry's weight times its amount, given an amount from 0 up for each entry.
pub spec fn total_amount(entries: [Entry], amounts: [Int]) -> F64 {
  last = entries.last() else return 0.0
  amount = amounts.last() else return 0.0
  before = total_amount(entries[..entries.size - 1], amounts[..amounts.size - 1])
  if 0 <= amount <= Int.max_value() { before + F64(last.weight) * F64(amount) } else { before }
}

pub spec fn none_negative(amounts: [Int]) -> Bool {
  every amount in amounts { amount >= 0 }
}

pub spec fn total_closeness(entries: [Entry]) -> F64 {
  last = entries.last() else return 0.0
  before = total_closeness(entries[..entries.size - 1])
  if last.distance > 0 { before + F64(last.weight) / F64(last.distance) } else { before }
}

proof fn none_pass(entries: [Entry], from: Int, to: Int, passes: fn(Int) -> Bool) {
  require 0 <= from <= to <= entries.size, every at in from..to { not passes(entries[at].node) }

  claim identical(
    entries[..to].filter(entry => passes(entry.node)),
    entries[..from].filter(entry => passes(entry.node)),
  )

  if from < to { none_pass(entries, from, to - 1, passes) }
}

// Whether these are the sums of the first entries' amounts, with their weights and without.
spec fn are_sums(count: F64, unrounded: Int, entries: [Entry], amounts: [Int], done: Int) -> Bool {
  opaque
  0 <= done <= entries.size
    and amounts.size == entries.size
    and none_negative(amounts[..done])
    and unrounded == amounts[..done].sum()
    and identical(count, total_amount(entries[..done], amounts[..done]))
    and count >= 0.0
}

proof fn adds_next_amount(count: F64, unrounded: Int, entries: [Entry], amounts: [Int], at: Int) {
  require 0 <= at < entries.size, amounts.size == entries.size, 0 <= amounts[at] <= Int.max_value()
  require are_sums(count, unrounded, entries, amounts, at)

  spec more = F64(entries[at].weight) * F64(amounts[at])

  claim are_sums(count + more, unrounded + amounts[at], entries, amounts, at + 1)

  prove more >= 0.0
}
