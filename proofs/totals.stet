part of totals

pub proof fn exact_totals_add_up(a: F64, a_units: Int, b: F64, b_units: Int) {
  require is_exact_total(a, a_units), is_exact_total(b, b_units)

  claim is_exact_total(a + b, a_units + b_units)

  if a_units + b_units <= most_pairs { whole_numbers_add_up(a_units, b_units) }
}

pub proof fn whole_numbers_add_up(a: Int, b: Int) {
  require 0 <= a <= 1 << 53, 0 <= b <= 1 << 53, a + b < 1 << 53

  claim F64(a) + F64(b) == F64(a + b)
}

// Tables.

spec fn pairs_in(table: [F64], distance: Int) -> F64 { table.get(distance) else 0.0 }

spec fn is_part_table(table: [F64], sketches: [Sketch], entries: [Entry]) -> Bool {
  opaque
  every distance: Int {
    is_exact_total(
      pairs_in(table, distance),
      units_at(sketches, distance) + units_in(entries, distance),
    )
  }
}

spec fn is_table(table: [F64], sketches: [Sketch]) -> Bool { is_part_table(table, sketches, []) }

spec fn is_sum(a: [F64], b: [F64], sum: [F64]) -> Bool {
  sum.size == max(a.size, b.size) and every at, total in sum {
    identical(total, if at < b.size { pairs_in(a, at) + b[at] } else { pairs_in(a, at) })
  }
}

proof fn tables_add_up(
  sketches: [Sketch],
  from: Int,
  to: Int,
  before: [F64],
  more: [F64],
  sum: [F64],
) {
  require 0 <= from <= to <= sketches.size,
    is_table(before, sketches[..from]),
    is_table(more, sketches[from..to]),
    is_sum(before, more, sum)

  claim is_table(sum, sketches[..to])

  prove every distance: Int {
    is_exact_total(pairs_in(sum, distance), units_at(sketches[..to], distance))
  } by {
    exact_totals_add_up(
      pairs_in(before, distance),
      units_at(sketches[..from], distance),
      pairs_in(more, distance),
      units_at(sketches[from..to], distance),
    )
  }
}

proof fn one_more_entry(
  before: [F64],
  table: [F64],
  sketches: [Sketch],
  entries: [Entry],
  at: Int,
) {
  require 0 <= at < entries.size,
    is_part_table(before, sketches, entries[..at]),
    0 <= entries[at].distance < before.size

  spec entry = entries[at]

  require identical(
    table,
    before.with_item_at(entry.distance, before[entry.distance] + F64(entry.weight)),
  )

  claim is_part_table(table, sketches, entries[..at + 1])

  prove every distance: Int {
    is_exact_total(
      pairs_in(table, distance),
      units_at(sketches, distance) + units_in(entries[..at + 1], distance),
    )
  } by {
    exact_totals_add_up(
      pairs_in(before, distance),
      units_at(sketches, distance) + units_in(entries[..at], distance),
      F64(entry.weight),
      units_of(entry.weight),
    )
  }
}

proof fn one_more_sketch(table: [F64], sketches: [Sketch], at: Int) {
  require 0 <= at < sketches.size, is_part_table(table, sketches[..at], sketches[at].entries)

  claim is_table(table, sketches[..at + 1])
}

// Runs.

spec fn run_units(runs: [Run], distance: Int) -> Int {
  claim result >= 0

  last = runs.last() else return 0
  run_units(runs[..runs.size - 1], distance)
    + if last.distance != distance {
      0
    } else if last.weight == 1.0 {
      Int(last.count)
    } else {
      most_pairs + 1
    }
}

spec fn part_units(parts: [List<Run>], distance: Int) -> Int {
  claim result >= 0

  last = parts.last() else return 0
  part_units(parts[..parts.size - 1], distance) + run_units(last, distance)
}

spec fn agrees(found: Int, units: Int) -> Bool { units > most_pairs or found == units }

spec fn are_runs(runs: [Run], sketches: [Sketch], entries: [Entry]) -> Bool {
  opaque
  every distance: Int {
    agrees(run_units(runs, distance), units_at(sketches, distance) + units_in(entries, distance))
  }
}

spec fn are_parts(parts: [List<Run>], sketches: [Sketch]) -> Bool {
  opaque
  every distance: Int {
    agrees(part_units(parts, distance), units_at(sketches, distance))
  }
}

spec fn are_alike(entries: [Entry], first: Entry) -> Bool {
  every entry in entries {
    entry.distance == first.distance and entry.weight == first.weight
  }
}

proof fn takes_run(
  before: [Run],
  runs: [Run],
  sketches: [Sketch],
  entries: [Entry],
  start: Int,
  end: Int,
) {
  require 0 <= start < end <= entries.size,
    are_runs(before, sketches, entries[..start]),
    are_alike(entries[start..end], entries[start])

  spec first = entries[start]

  require if first.weight > 0.0 {
    runs.size == before.size + 1
      and identical(runs[..before.size], before)
      and runs[before.size].distance == first.distance
      and runs[before.size].weight == first.weight
      and runs[before.size].count == end - start
  } else {
    identical(runs, before)
  }

  claim are_runs(runs, sketches, entries[..end])
}

proof fn takes_sketch(runs: [Run], sketches: [Sketch], at: Int) {
  require 0 <= at < sketches.size, are_runs(runs, sketches[..at], sketches[at].entries)

  claim are_runs(runs, sketches[..at + 1], [])
}

proof fn parts_add_up(parts: [List<Run>], sketches: [Sketch], size: Int, count: Int) {
  require size > 0, 0 <= count <= parts.size
  require every number, runs in parts {
    number * size <= sketches.size
      and are_runs(runs, sketches[number * size..min(number * size + size, sketches.size)], [])
  }

  spec to = min(count * size, sketches.size)

  claim are_parts(parts[..count], sketches[..to])

  if count > 0 {
    from = (count - 1) * size
    parts_add_up(parts, sketches, size, count - 1)
    prove from <= to and are_runs(parts[count - 1], sketches[from..to], [])
  }
}

// Whether adding to a whole number gave the right one.
spec fn counts_on(before: F64, units: Int, after: F64) -> Bool {
  opaque
  every base in 0..most_pairs + 1 {
    if before == F64(base) { is_exact_total(after, base + units) }
  }
}

proof fn steps_by_one(total: F64, done: Int, sum: F64) {
  require counts_on(total, done, sum)

  claim counts_on(total, done + 1, sum + 1.0)

  prove every base in 0..most_pairs + 1 {
    if total == F64(base) { is_exact_total(sum + 1.0, base + done + 1) }
  } by {
    exact_totals_add_up(sum, base + done, 1.0, 1)
  }
}

proof fn leaps_by_ones(total: F64, count: u32) {
  require count > 2

  spec once = total + 1.0

  claim counts_on(total, count, once + ((once + 1.0) - once) * F64(count - 1))

  prove every base in 0..most_pairs + 1 {
    if total == F64(base) {
      is_exact_total(once + ((once + 1.0) - once) * F64(count - 1), base + count)
    }
  } by {
    if base + count <= most_pairs {
      whole_numbers_add_up(base, 1)
      step_is_one(base + 1, count - 1)
      whole_numbers_add_up(base + 1, count - 1)
    }
  }
}

proof fn step_is_one(once: Int, count: u32) {
  require 0 <= once <= most_pairs

  claim ((F64(once) + 1.0) - F64(once)) * F64(count) == F64(count)

  prove F64(once + 1) - F64(once) == 1.0
  prove (F64(once) + 1.0) - F64(once) == 1.0
}

spec fn pairs_for(map: Map<Int, F64>, distance: Int) -> F64 { map.get(distance) else 0.0 }

spec fn is_map(map: Map<Int, F64>, sketches: [Sketch]) -> Bool {
  opaque
  every distance: Int {
    is_exact_total(pairs_for(map, distance), units_at(sketches, distance))
  }
}

spec fn has_added(
  before: Map<Int, F64>,
  map: Map<Int, F64>,
  parts: [List<Run>],
  runs: [Run],
) -> Bool {
  opaque
  every distance: Int {
    counts_on(
      pairs_for(before, distance),
      part_units(parts, distance) + run_units(runs, distance),
      pairs_for(map, distance),
    )
  }
}

proof fn one_more_run(
  first: Map<Int, F64>,
  before: Map<Int, F64>,
  map: Map<Int, F64>,
  parts: [List<Run>],
  runs: [Run],
  at: Int,
) {
  require 0 <= at < runs.size, has_added(first, before, parts, runs[..at])

  spec run = runs[at]

  require every distance: Int {
    distance == run.distance or identical(pairs_for(map, distance), pairs_for(before, distance))
  }

  require if run.weight == 1.0 {
    counts_on(pairs_for(before, run.distance), run.count, pairs_for(map, run.distance))
  }

  claim has_added(first, map, parts, runs[..at + 1])
}

proof fn runs_add_up(
  sketches: [Sketch],
  from: Int,
  to: Int,
  before: Map<Int, F64>,
  parts: [List<Run>],
  map: Map<Int, F64>,
) {
  require 0 <= from <= to <= sketches.size,
    is_map(before, sketches[..from]),
    are_parts(parts, sketches[from..to]),
    has_added(before, map, parts, [])

  claim is_map(map, sketches[..to])
}
