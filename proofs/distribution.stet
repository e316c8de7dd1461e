part of distribution

pub proof fn units_step(sketches: [Sketch], radius: Int) {
  claim units_within(sketches, radius)
    == units_within(sketches, radius - 1) + units_at(sketches, radius)
}

pub proof fn units_grow(sketches: [Sketch], from: Int, to: Int) {
  require from <= to
  decreases to - from

  claim units_within(sketches, from) <= units_within(sketches, to)

  if from < to { units_grow(sketches, from, to - 1) }
}

// Distances that have no pairs add none.
proof fn gap_adds_nothing(sketches: [Sketch], from: Int, to: Int) {
  require from <= to,
    every distance in from + 1..to + 1 { is_exact_total(0.0, units_at(sketches, distance)) }
  decreases to - from

  claim units_within(sketches, to) > most_pairs
    or units_within(sketches, to) == units_within(sketches, from)

  if from < to {
    gap_adds_nothing(sketches, from, to - 1)
    units_step(sketches, to)
  }
}

spec fn are_sorted_totals(found: [Total], sketches: [Sketch]) -> Bool {
  opaque
  are_totals(found, sketches) and found.strictly_sorted((a, b) => a.distance < b.distance)
}

proof fn sorted_are_totals(unsorted: [Total], found: [Total], sketches: [Sketch]) {
  require are_totals(unsorted, sketches),
    is_permutation(found, unsorted),
    found.sorted((a, b) => a.distance < b.distance)

  claim are_sorted_totals(found, sketches)
}

// The distance of the total before this one, or one that's under any.
spec fn reached(found: [Total], at: Int) -> Int {
  if 0 < at <= found.size { found[at - 1].distance } else { Int.min_value() - 1 }
}

spec fn are_steps_to(steps: [Step], sketches: [Sketch], radius: Int, pairs_within: F64) -> Bool {
  opaque
  is_exact_total(pairs_within, units_within(sketches, radius))
    and steps.strictly_sorted((a, b) => a.distance < b.distance)
    and (every step in steps { step.distance <= radius and is_step(step, sketches) })
    and every distance: Int {
      distance > radius
        or is_exact_total(0.0, units_at(sketches, distance))
        or any step in steps { step.distance == distance }
    }
}

proof fn one_more_total(
  steps: [Step],
  sketches: [Sketch],
  found: [Total],
  at: Int,
  pairs_within: F64,
) {
  require are_sorted_totals(found, sketches),
    0 <= at < found.size,
    are_steps_to(steps, sketches, reached(found, at), pairs_within)

  spec (distance, pairs) = (found[at].distance, found[at].pairs)

  claim if pairs > 0.0 {
    are_steps_to(
      steps + [Step { distance, pairs, pairs_within: pairs_within + pairs }],
      sketches,
      distance,
      pairs_within + pairs,
    )
  } else {
    are_steps_to(steps, sketches, distance, pairs_within)
  }

  from = reached(found, at)
  gap_adds_nothing(sketches, from, distance - 1)
  units_step(sketches, distance)
  if pairs > 0.0 {
    totals.exact_totals_add_up(
      pairs_within,
      units_within(sketches, distance - 1),
      pairs,
      units_at(sketches, distance),
    )
  }
}

// Whether just the first `count` steps are within a radius.
pub spec fn is_between(steps: [Step], count: Int, radius: Int) -> Bool {
  0 <= count <= steps.size and every at, step in steps { (at < count) == (step.distance <= radius) }
}

// The steps within a radius have all of its pairs.
pub proof fn steps_count_units(steps: [Step], sketches: [Sketch], count: Int, radius: Int) {
  require are_steps(steps, sketches),
    is_between(steps, count, radius),
    Int.min_value() - 1 <= radius <= Int.max_value()
  require units_within(sketches, radius) <= most_pairs

  spec from = if count > 0 { steps[count - 1].distance } else { Int.min_value() - 1 }

  claim pairs_before(steps, count) == F64(units_within(sketches, radius))
  claim (count == 0) == (units_within(sketches, radius) == 0)

  unfold are_steps(steps, sketches)
  gap_adds_nothing(sketches, from, radius)
  if count > 0 { units_step(sketches, from) }
}

// A radius has a step of its own just when it has more pairs than the one before.
pub proof fn step_has_units(steps: [Step], sketches: [Sketch], count: Int, radius: Int) {
  require are_steps(steps, sketches),
    is_between(steps, count, radius),
    Int.min_value() <= radius <= Int.max_value()
  require units_within(sketches, radius) <= most_pairs

  spec more = units_within(sketches, radius) - units_within(sketches, radius - 1)

  claim 0 <= more <= most_pairs
    and if more > 0 {
      count > 0
        and steps[count - 1].distance == radius
        and steps[count - 1].pairs == F64(more)
        and is_between(steps, count - 1, radius - 1)
    } else {
      is_between(steps, count, radius - 1)
    }

  units_step(sketches, radius)
}
