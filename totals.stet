// Adds up the weights at each distance, over many sketches. Adding floats rounds, so the order can
// matter. These totals are always those of adding each weight in turn, whatever the number of
// cores.

part proofs/totals

import parallel
import ./sketch { Entry, Sketch, Weight }

// The weight of the entries at a distance.
pub data Total { distance: Int, pairs: F64 }

// Entries in a row that have the same distance and weight.
data Run { distance: Int, weight: Weight, count: u32 }

// The total for each distance from 0, and the least weight that wasn't 0.
data Table { pairs: List<F64>, lightest: Weight }

const table_count = 8

// The claims cover up to this many pairs, which floats count exactly. No memory holds more entries.
pub const most_pairs = 1 << 50

// The cores find the runs in this many parts, while one of them adds up the last lot.
const parts_per_wave = 32
const entries_per_part = 1 << 15

// The totals aren't in any order, and some may be 0.
pub fn by_distance(sketches: [Sketch]) -> List<Total> {
  claim are_totals(result, sketches)

  // A sample only decides which way is likely to be faster.
  var size = 0, farthest = 0, count = 0
  for at in 0..sketches.size by sketches.size / 100 + 1 {
    size += sketches[at].entries.size
    farthest = max(farthest, farthest_in(sketches[at]))
    count += 1
  }

  mean_size = size / max(count, 1)
  has_short_runs = mean_size <= farthest
  if has_short_runs and by_tables(sketches) is some(totals) { return totals }
  by_runs(sketches, entries_per_part.ceil_div(mean_size + 1))
}

fn farthest_in(own: Sketch) -> Int { own.entries.last()?.distance else 0 }

// Adds in any order, and returns none if that might have changed a total.
fn by_tables(sketches: [Sketch]) -> List<Total>? {
  claim if result is some(found) { are_totals(found, sketches) }

  size = sketches.size / table_count + 1
  made = parallel.filled_by(
    sketches.size.ceil_div(size),
    number => Table.of(sketches.chunk_up_to(number, size)),
  )
  var pairs = List<F64>(), lightest: Weight = 1.0
  for number, one in made {
    invariant is_table(pairs, sketches.first_items(number * size))

    table = try one
    spec before = pairs
    add_table(edit pairs, table.pairs)
    proof tables_add_up(
      sketches,
      number * size,
      min(number * size + size, sketches.size),
      before,
      table.pairs,
      pairs,
    )
    lightest = min(lightest, table.lightest)
  }

  // A weight has 24 bits and a total has 53, so nothing under this has been rounded.
  limit = F64(lightest) * F64(1 << 29)
  if not pairs.all(total => total < limit) { return none }
  found = List.filled_by(pairs.size, distance => Total { distance, pairs: pairs[distance] })
  found
}

fn add_table(edit pairs: List<F64>, more: [F64]) {
  claim is_sum(old pairs, more, pairs)

  pairs.grow_to(more.size, 0.0)
  for distance, some_pairs in more { pairs[distance] += some_pairs }
}

// Returns none if the table wouldn't be small beside the sketches.
fn Table.of(sketches: [Sketch]) -> Table? {
  claim if result is some(table) { is_table(table.pairs, sketches) }

  room = sketches.sum(own => own.entries.size) / 4
  var pairs = List<F64>(), lightest: Weight = 1.0
  for at, own in sketches {
    invariant is_part_table(pairs, sketches[..at], [])

    farthest = farthest_in(own)
    if farthest >= room { return none }
    if farthest >= pairs.size { pairs.grow_to(farthest + 1, 0.0) }
    coming = sketches[min(at + 1, sketches.size - 1)].entries[..]
    for place, entry in own.entries {
      coming.prefetch(place)
      spec before = pairs
      pairs[entry.distance] += entry.weight
      proof one_more_entry(before, pairs, sketches[..at], own.entries, place)
      if (0.0 < entry.weight) & (entry.weight < lightest) { lightest = entry.weight }
    }

    proof one_more_sketch(pairs, sketches, at)
  }

  Table { pairs, lightest }
}

fn by_runs(sketches: [Sketch], part_size: Size) -> List<Total> {
  claim are_totals(result, sketches)

  var pairs_at = Map<Int, F64>(), found = List<List<Run>>(), done: Size = 0
  spec var added = 0
  while done < sketches.size {
    // The adding is always one lot behind the finding.
    invariant 0 <= added <= done <= sketches.size
      and is_map(pairs_at, sketches[..added])
      and are_parts(found, sketches[added..done])

    end = min(done + part_size * parts_per_wave, sketches.size)
    spec before = pairs_at
    (next, _) = parallel.both_complete(
      () => runs_in_parts(sketches[done..end], part_size),
      () => add_runs(edit pairs_at, found),
    )

    proof runs_add_up(sketches, added, done, before, found, pairs_at)
    spec added = done
    found = next
    done = end
  }

  spec before = pairs_at
  add_runs(edit pairs_at, found)
  proof runs_add_up(sketches, added, done, before, found, pairs_at)
  all = pairs_at.map((distance, pairs) => Total { distance, pairs })
  all
}

fn add_runs(edit pairs_at: Map<Int, F64>, parts: [List<Run>]) {
  claim has_added(old pairs_at, pairs_at, parts, [])

  for number, runs in parts {
    for at, run in runs {
      invariant has_added(old pairs_at, pairs_at, parts[..number], runs[..at])

      spec before = pairs_at
      edit pairs = pairs_at.get_or_insert(run.distance, 0.0)
      pairs = add_repeatedly(pairs, run.weight, run.count)
      proof one_more_run(old pairs_at, before, pairs_at, parts[..number], runs, at)
    }
  }
}

fn runs_in_parts(sketches: [Sketch], part_size: Size) -> List<List<Run>> {
  claim are_parts(result, sketches)

  parts = parallel.filled_by(
    sketches.size.ceil_div(part_size),
    number => runs_in(sketches.chunk_up_to(number, part_size)),
  )
  proof parts_add_up(parts, sketches, part_size, parts.size)
  parts
}

fn runs_in(sketches: [Sketch]) -> List<Run> {
  claim are_runs(result, sketches, [])

  var runs = List<Run>()
  for at, own in sketches {
    invariant are_runs(runs, sketches[..at], [])

    coming = sketches[min(at + 2, sketches.size - 1)].entries[..]
    entries = own.entries[..]
    var start: Size = 0
    while entries.get(start) is some(first) {
      var end = start + 1
      while end < entries.size
          and entries[end].distance == first.distance
          and entries[end].weight == first.weight {
        coming.prefetch(end)
        end += 1
      }

      spec before = runs
      if first.weight > 0.0 {
        runs.push(Run { distance: first.distance, weight: first.weight, count: u32(end - start) })
      }

      proof takes_run(before, runs, sketches[..at], entries, start, end)
      start = end
    }

    proof takes_sketch(runs, sketches, at)
  }

  runs
}

// What comes of adding a weight to a total this many times. Between two powers of 2, floats are
// evenly spaced, so each addition moves a total by as much as the last. Only the first can differ,
// since a tie is rounded to an even float.
fn add_repeatedly(total: F64, weight: Weight, count: u32) -> F64 {
  claim if weight == 1.0 { counts_on(total, count, result) }

  if count > 2 {
    once = total + weight
    step = (once + weight) - once
    leap = once + step * F64(count - 1)
    proof if weight == 1.0 { leaps_by_ones(total, count) }
    if leap.bits() >> 52 == total.bits() >> 52 { return leap }
  }

  var sum = total
  for done in 0..count {
    proof if weight == 1.0 { steps_by_one(total, done, sum) }
    sum += weight
  }

  sum
}

// The claims above are written in terms of these definitions.

// An entry with a weight of 1 is one pair. Any other counts as too many for a claim to cover.
pub spec fn units_of(weight: Weight) -> Int {
  if weight == 1.0 { 1 } else { most_pairs + 1 }
}

pub spec fn units_in(entries: [Entry], distance: Int) -> Int {
  claim result >= 0

  entries.sum(entry => if entry.distance == distance { units_of(entry.weight) } else { 0 })
}

pub spec fn units_at(sketches: [Sketch], distance: Int) -> Int {
  opaque

  claim result >= 0

  sketches.sum(own => units_in(own.entries, distance))
}

pub spec fn is_exact_total(pairs: F64, units: Int) -> Bool {
  units > most_pairs or (units >= 0 and pairs == F64(units))
}

// Whether there's at most one total for each distance, and it's right where all weights are 1.
pub spec fn are_totals(found: [Total], sketches: [Sketch]) -> Bool {
  found.all_distinct(total => total.distance)
    and (every total in found {
      is_exact_total(total.pairs, units_at(sketches, total.distance))
    })
    and every distance: Int {
      is_exact_total(0.0, units_at(sketches, distance))
        or any total in found { total.distance == distance }
    }
}
