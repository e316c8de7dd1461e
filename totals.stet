// Adds up the weights at each distance, over many sketches. Adding floats rounds, so the order can
// matter. These totals are always those of adding each weight in turn, whatever the number of
// cores.

import parallel
import ./sketch { Entry, Sketch, Weight }

// The weight of the entries at a distance.
pub data Total { distance: Int, pairs: F64 }

// Entries in a row that have the same distance and weight.
data Run { distance: Int, weight: Weight, count: u32 }

// The total for each distance from 0, and the least weight that wasn't 0.
data Table { pairs: List<F64>, lightest: Weight }

const table_count = 8

// The cores find the runs in this many parts, while one of them adds up the last lot.
const parts_per_wave = 32
const entries_per_part = 1 << 15

// The totals aren't in any order, and some may be 0.
pub fn by_distance(sketches: [Sketch]) -> List<Total> {
  // A sample only decides which way is likely to be faster.
  var size = 0, farthest = 0, count = 0
  for at in 0..sketches.size by sketches.size / 100 + 1 {
    size += sketches[at].entries.size
    farthest = max(farthest, farthest_in(sketches[at]))
    count += 1
  }

  mean_size = size / max(count, 1)
  has_short_runs = mean_size <= farthest
  if has_short_runs and by_tables(sketches) is some(totals) { return totals }
  by_runs(sketches, entries_per_part.ceil_div(mean_size + 1))
}

fn farthest_in(own: Sketch) -> Int { own.entries.last()?.distance else 0 }

// Adds in any order, and returns none if that might have changed a total.
fn by_tables(sketches: [Sketch]) -> List<Total>? {
  var tables = List<Table>()
  parts = sketches.chunks(sketches.size / table_count + 1).list()
  for table in take parallel.map(parts, part => Table.of(part)) { tables.push(try table) }

  // A weight has 24 bits and a total has 53, so nothing under this has been rounded.
  limit = F64(tables.map(table => table.lightest).min() else 1.0) * F64(1 << 29)
  totals = List.filled_by(tables.map(table => table.pairs.size).max() else 0, distance => {
    Total { distance, pairs: tables.sum(table => table.pairs.get(distance) else 0.0) }
  })

  if totals.all(total => total.pairs < limit) { totals } else { none }
}

// Returns none if the table wouldn't be small beside the sketches.
fn Table.of(sketches: [Sketch]) -> Table? {
  room = sketches.sum(own => own.entries.size) / 4
  var pairs = List<F64>(), lightest: Weight = 1.0
  for at, own in sketches {
    farthest = farthest_in(own)
    if farthest >= room { return none }
    if farthest >= pairs.size { pairs.grow_to(farthest + 1, 0.0) }
    coming = sketches[min(at + 1, sketches.size - 1)].entries[..]
    for place, entry in own.entries {
      coming.prefetch(place)
      pairs[entry.distance] += entry.weight
      if (0.0 < entry.weight) & (entry.weight < lightest) { lightest = entry.weight }
    }
  }

  Table { pairs, lightest }
}

fn by_runs(sketches: [Sketch], part_size: Int) -> List<Total> {
  var pairs_at = Map<Int, F64>(), found = List<List<Run>>()
  for wave in sketches.chunks(part_size * parts_per_wave) {
    (next, _) = parallel.both_complete(
      () => parallel.map(wave.chunks(part_size).list(), part => runs_in(part)),
      () => add_runs(edit pairs_at, found),
    )

    found = next
  }

  add_runs(edit pairs_at, found)
  pairs_at.map((distance, pairs) => Total { distance, pairs })
}

fn add_runs(edit pairs_at: Map<Int, F64>, parts: [List<Run>]) {
  for runs in parts {
    for run in runs {
      edit pairs = pairs_at.get_or_insert(run.distance, 0.0)
      pairs = add_repeatedly(pairs, run.weight, run.count)
    }
  }
}

fn runs_in(sketches: [Sketch]) -> List<Run> {
  var runs = List<Run>()
  for at, own in sketches {
    coming = sketches[min(at + 2, sketches.size - 1)].entries[..]
    entries = own.entries[..]
    var start: Size = 0
    while entries.get(start) is some(first) {
      var end = start + 1
      while end < entries.size
          and entries[end].distance == first.distance
          and entries[end].weight == first.weight {
        coming.prefetch(end)
        end += 1
      }

      if first.weight > 0.0 {
        runs.push(Run { distance: first.distance, weight: first.weight, count: u32(end - start) })
      }

      start = end
    }
  }

  runs
}

// What comes of adding a weight to a total this many times. Between two powers of 2, floats are
// evenly spaced, so each addition moves a total by as much as the last. Only the first can differ,
// since a tie is rounded to an even float.
fn add_repeatedly(total: F64, weight: Weight, count: u32) -> F64 {
  if count > 2 {
    once = total + weight
    step = (once + weight) - once
    leap = once + step * F64(count - 1)
    if leap.bits() >> 52 == total.bits() >> 52 { return leap }
  }

  var sum = total
  for _ in 0..count { sum += weight }

  sum
}
