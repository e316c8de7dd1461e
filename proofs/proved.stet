part of proved

proof fn more_entries_weigh_more(entries: [Entry], fewer: Int, more: Int) {
  require 0 <= fewer <= more <= entries.size

  claim total_weight(entries[..fewer]) <= total_weight(entries[..more])
}

// What a sketch measures from. The lemmas below cover both, so that each is only proved once.
spec type Origin = node(Int) | group(List<Int>)

// The nodes that an origin counts within a radius, before any test.
spec fn Study.within(self, origin: Origin, radius: Int) -> List<Int> {
  match origin {
    :node(owner) => neighborhood(@graph, owner, radius)
    :group(members) => @group(members).within(radius)
  }
}

spec fn Study.counted(self, origin: Origin, radius: Int) -> List<Int> {
  @within(origin, radius).filter(node => @test.passes(node))
}

spec fn Study.distance_from(self, origin: Origin, node: Int) -> Int {
  match origin {
    :node(owner) => distance(@graph, owner, node)
    :group(members) => @group(members).distance_to(node)
  }
}

// Whether a sketch is marked exact within a radius just when it should be, and then has the nodes
// that pass, once each and with a weight of 1.
spec fn Study.is_answered_within(self, origin: Origin, own: Sketch, radius: Int) -> Bool {
  opaque
  is_small = @within(origin, radius).size <= @k
  (not (own.estimated_from is some(limit) and limit <= radius)) == is_small
    and (not is_small or are_just(own.entries, radius, @counted(origin, radius)))
}

spec fn Study.is_answered_by(self, origin: Origin, own: Sketch) -> Bool {
  opaque
  (every entry in own.entries { entry.distance == @distance_from(origin, entry.node) })
    and every radius: Int { @is_answered_within(origin, own, radius) }
}

// What `sketch_all` or `group` claims of a sketch.
spec fn Study.is_sketch_of(self, origin: Origin, whole: Sketch) -> Bool {
  match origin {
    :node(owner) =>
      has_true_distances(@graph, owner, whole) and is_whole_where_exact(@graph, owner, whole, @k)
    :group(members) => @group(members).is_sketch(whole)
  }
}

// Whether the entries within a radius are these nodes, once each, and each has a weight of 1.
spec fn are_just(entries: [Entry], radius: Int, nodes: [Int]) -> Bool {
  nodes.all_distinct(node => node)
    and entries.all_distinct(entry => entry.node)
    and (every entry in entries {
      entry.distance > radius or (nodes.has(entry.node) and entry.weight == 1.0)
    })
    and every node in nodes {
      any entry in entries { entry.node == node and entry.distance <= radius }
    }
}

proof fn exact_just_when_small(graph: Graph, owner: Int, own: Sketch, k: Int, radius: Int) {
  require has_true_distances(graph, owner, own), is_whole_where_exact(graph, owner, own, k)
  require k >= 1, own.entries.sorted((a, b) => a.distance < b.distance)

  spec others = neighborhood(graph, owner, radius)
  spec is_exact = not (own.estimated_from is some(limit) and limit <= radius)

  claim is_exact == (others.size <= k)
  claim if is_exact { are_just(own.entries, radius, others) }

  prove every entry in own.entries { others.has(entry.node) == (entry.distance <= radius) } by {
    walks.has_its_distance(graph, owner, entry.node, entry.distance)
  }

  walks.neighbors_differ(graph, owner, radius)
  if is_exact {
    prove every node in others {
      any entry in own.entries { entry.node == node }
    } by {
      walks.is_in_neighborhood(graph, owner, node, radius)
      walks.distance_is_shortest(graph, owner, node)
    }

    prove every entry in own.entries { entry.distance < no_path } by {
      walks.has_its_distance(graph, owner, entry.node, entry.distance)
    }

    ones_count_the_nodes(own.entries, radius, others)
  } else {
    pigeonhole(own.entries[..k + 1], entry => Int(entry.node), others)
  }
}

proof fn sketch_answers(study: Study, origin: Origin, whole: Sketch, own: Sketch) {
  require study.k >= 1, study.is_sketch_of(origin, whole)
  require own.estimated_from == whole.estimated_from,
    identical(own.entries, whole.entries.filter(entry => study.test.passes(entry.node)))

  claim study.is_answered_by(origin, own)

  prove every entry in whole.entries { entry.distance == study.distance_from(origin, entry.node) }

  prove every radius: Int { study.is_answered_within(origin, own, radius) } by {
    match origin {
      :node(owner) => exact_just_when_small(study.graph, owner, whole, study.k, radius)
      :group(members) => group.exact_just_when_small(study.group(members), whole, radius)
    }

    nodes = study.within(origin, radius)
    if nodes.size <= study.k { filtered_are_just(whole.entries, radius, nodes, study.test) }
  }
}

proof fn filtered_are_just(entries: [Entry], radius: Int, nodes: [Int], test: Test) {
  require are_just(entries, radius, nodes)

  claim are_just(
    entries.filter(entry => test.passes(entry.node)),
    radius,
    nodes.filter(node => test.passes(node)),
  )
}

proof fn counts_right(study: Study, origin: Origin, own: Sketch, radius: Int) {
  require study.is_answered_by(origin, own), Int.min_value() <= radius <= no_path

  spec is_small = study.within(origin, radius).size <= study.k
  spec counted = study.counted(origin, radius)
  spec within = own.entries[..end_of_radius(own.entries, radius)]

  claim is_exact_within(own.estimated_from, radius) == is_small
  claim if is_small {
    are_just(own.entries, radius, counted)
      and within.size == counted.size
      and total_weight(within) == F64(counted.size)
  }

  prove study.is_answered_within(origin, own, radius)
  if is_small { ones_count_the_nodes(own.entries, radius, counted) }
}

proof fn scores_right(study: Study, origin: Origin, own: Sketch, true_distances: [Int]) {
  spec counted = study.counted(origin, no_path)

  require study.is_answered_by(origin, own)
  require true_distances == counted.map(node => study.distance_from(origin, node))

  claim (own.estimated_from is none) == (study.within(origin, no_path).size <= study.k)
  claim if own.estimated_from is none {
    identical(total_closeness(own.entries), harmonic_sum(true_distances.sorted()))
  }

  counts_right(study, origin, own, no_path)
  if own.estimated_from is none {
    nodes = own.entries.map(entry => Int(entry.node))
    stored = own.entries.map(entry => entry.distance)
    unfold study.is_answered_by(origin, own)
    same_members_are_a_permutation(nodes, counted)
    permutation_map(nodes, counted, node => study.distance_from(origin, node))
    prove stored == nodes.map(node => study.distance_from(origin, node))
    prove stored == true_distances.sorted()
    ones_are_harmonic(own.entries)
  }
}

proof fn same_members_are_a_permutation(a: [Int], b: [Int]) {
  require a.all_distinct(node => node),
    b.all_distinct(node => node),
    every node in a { b.has(node) },
    every node in b { a.has(node) }

  claim is_permutation(a, b)
}

proof fn ones_are_harmonic(entries: [Entry]) {
  require every entry in entries { entry.weight == 1.0 }

  claim identical(total_closeness(entries), harmonic_sum(entries.map(entry => entry.distance)))

  if not entries.is_empty() { ones_are_harmonic(entries[..entries.size - 1]) }
}

proof fn ones_count_the_nodes(entries: [Entry], radius: Int, nodes: [Int]) {
  require entries.sorted((a, b) => a.distance < b.distance), are_just(entries, radius, nodes)

  spec within = entries[..end_of_radius(entries, radius)]

  claim within.size == nodes.size and total_weight(within) == F64(nodes.size)

  pigeonhole(within, entry => Int(entry.node), nodes)
  pigeonhole(nodes, node => node, within.map(entry => Int(entry.node)))
  pigeonhole_in_range(within, entry => Int(entry.node), 0, 1 << 32)
  ones_add_up(within)
}

proof fn ones_add_up(entries: [Entry]) {
  require entries.size <= 1 << 32, every entry in entries { entry.weight == 1.0 }

  claim total_weight(entries) == F64(entries.size)

  if not entries.is_empty() {
    ones_add_up(entries[..entries.size - 1])
    adding_one_is_exact(u32(entries.size - 1))
  }
}

proof fn adding_one_is_exact(count: u32) { claim F64(count) + 1.0 == F64(Int(count) + 1) }

// Distributions.

spec fn Study.are_answered_by(self, owners: [Size], sketches: [Sketch]) -> Bool {
  sketches.size == owners.size
    and every at, own in sketches { @is_answered_by(:node(owners[at]), own) }
}

spec fn Study.is_summed_by(self, owners: [Size], sketches: [Sketch], all: Distribution) -> Bool {
  @are_answered_by(owners, sketches)
    and are_steps(all.steps, sketches)
    and distribution.is_least_limit(all.estimated_from, sketches)
}

proof fn ones_are_units(entries: [Entry], radius: Int, count: Int) {
  require 0 <= count <= entries.size,
    every at, entry in entries {
      if at < count {
        entry.distance <= radius and entry.weight == 1.0
      } else {
        entry.distance > radius
      }
    }

  claim units_up_to(entries, radius) == count

  if not entries.is_empty() {
    ones_are_units(entries[..entries.size - 1], radius, min(count, entries.size - 1))
  }
}

proof fn units_are_pairs(study: Study, owners: [Size], sketches: [Sketch], radius: Int) {
  require study.are_answered_by(owners, sketches),
    Int.min_value() <= radius <= no_path,
    every own in sketches { is_exact_within(own.estimated_from, radius) }

  claim units_within(sketches, radius) == study.pairs(owners, radius)

  if not owners.is_empty() {
    last = owners.size - 1
    units_are_pairs(study, owners[..last], sketches[..last], radius)
    counts_right(study, :node(owners[last]), sketches[last], radius)
    ones_are_units(sketches[last].entries, radius, end_of_radius(sketches[last].entries, radius))
  }
}

proof fn counts_pairs_right(
  study: Study,
  owners: [Size],
  sketches: [Sketch],
  all: Distribution,
  radius: Int,
) {
  require study.is_summed_by(owners, sketches, all), Int.min_value() <= radius <= no_path

  spec pairs = study.pairs(owners, radius)

  claim is_exact_within(all.estimated_from, radius) == study.are_small(owners, radius)
  claim if study.are_small(owners, radius) and pairs <= most_pairs {
    distribution.pairs_before(all.steps, distribution.steps_within(all.steps, radius)) == F64(pairs)
  }

  prove every at, own in sketches {
    is_exact_within(own.estimated_from, radius) == study.is_small(owners[at], radius)
  } by {
    counts_right(study, :node(owners[at]), own, radius)
  }

  if study.are_small(owners, radius) and pairs <= most_pairs {
    units_are_pairs(study, owners, sketches, radius)
    distribution.steps_count_units(
      all.steps,
      sketches,
      distribution.steps_within(all.steps, radius),
      radius,
    )
  }
}

// Whether all of a distribution is exact, and has few enough pairs for floats to count.
spec fn Study.is_whole(self, owners: [Size], sketches: [Sketch], all: Distribution) -> Bool {
  @is_summed_by(owners, sketches, all)
    and all.estimated_from is none
    and @pairs(owners, no_path) <= most_pairs
}

proof fn knows_pairs(
  study: Study,
  owners: [Size],
  sketches: [Sketch],
  all: Distribution,
  radius: Int,
) {
  require study.is_whole(owners, sketches, all), -1 <= radius <= no_path

  claim units_within(sketches, radius) == study.pairs(owners, radius)
    and study.pairs(owners, radius) <= study.pairs(owners, no_path)

  units_are_pairs(study, owners, sketches, radius)
  distribution.units_grow(sketches, radius, no_path)
}

proof fn no_step_is_negative(study: Study, owners: [Size], sketches: [Sketch], all: Distribution) {
  require study.is_whole(owners, sketches, all)

  claim is_between(all.steps, 0, -1)

  prove every owner in owners { study.passing(owner, -1).size == 0 } by {
    if study.passing(owner, -1).first() is some(node) {
      walks.is_in_neighborhood(study.graph, owner, node, -1)
    }
  }

  knows_pairs(study, owners, sketches, all, -1)
  distribution.steps_count_units(all.steps, sketches, distribution.steps_within(all.steps, -1), -1)
}

proof fn adds_true_distances(
  study: Study,
  owners: [Size],
  sketches: [Sketch],
  all: Distribution,
  count: Int,
  radius: Int,
) {
  require study.is_whole(owners, sketches, all),
    -1 <= radius <= no_path,
    is_between(all.steps, count, radius)
  decreases radius + 1

  claim identical(
    distribution.total_distance(all.steps[..count]),
    study.total_distance(owners, radius),
  )

  if radius < 0 {
    no_step_is_negative(study, owners, sketches, all)
  } else {
    knows_pairs(study, owners, sketches, all, radius)
    distribution.step_has_units(all.steps, sketches, count, radius)
    more = study.pairs(owners, radius) - study.pairs(owners, radius - 1)
    adds_true_distances(study, owners, sketches, all, count - Int(more > 0), radius - 1)
  }
}

proof fn has_true_mean(study: Study, owners: [Size], sketches: [Sketch], all: Distribution) {
  require study.is_whole(owners, sketches, all)

  spec pairs = study.pairs(owners, no_path)

  claim all.steps.is_empty() == (pairs == 0)
  claim pairs == 0 or identical(distribution.pairs_before(all.steps, all.steps.size), F64(pairs))
  claim identical(distribution.total_distance(all.steps), study.total_distance(owners, no_path))

  knows_pairs(study, owners, sketches, all, no_path)
  distribution.steps_count_units(all.steps, sketches, all.steps.size, no_path)
  adds_true_distances(study, owners, sketches, all, all.steps.size, no_path)
}

proof fn has_true_quantile(
  study: Study,
  owners: [Size],
  sketches: [Sketch],
  all: Distribution,
  share: Share,
  at: Int,
) {
  require study.is_whole(owners, sketches, all),
    0 <= at < all.steps.size,
    distribution.is_first_with(all.steps, at, share)

  spec radius = all.steps[at].distance

  claim study.is_quantile(owners, share, radius)

  no_step_is_negative(study, owners, sketches, all)
  has_true_mean(study, owners, sketches, all)
  knows_pairs(study, owners, sketches, all, radius)
  knows_pairs(study, owners, sketches, all, radius - 1)
  distribution.steps_count_units(all.steps, sketches, at + 1, radius)
  distribution.steps_count_units(all.steps, sketches, at, radius - 1)
  distribution.step_has_units(all.steps, sketches, at + 1, radius)
  prove identical(distribution.pairs_before(all.steps, at + 1), F64(study.pairs(owners, radius)))
  prove at == 0
    or identical(distribution.pairs_before(all.steps, at), F64(study.pairs(owners, radius - 1)))
}

// Amounts.

spec fn Amounts.of_each(self, entries: [Entry]) -> List<Int> {
  entries.map(entry => @of(entry.node))
}

spec fn Amounts.total(self, entries: [Entry]) -> F64 { total_amount(entries, @of_each(entries)) }

proof fn one_more_amount(entries: [Entry], amounts: Amounts) {
  require not entries.is_empty()

  spec before = entries[..entries.size - 1]
  spec last = entries[entries.size - 1]
  spec amount = amounts.of(last.node)

  claim amounts.of_each(entries) == amounts.of_each(before) + [amount]
  claim identical(
    amounts.total(entries),
    if amount < 0 {
      amounts.total(before)
    } else {
      amounts.total(before) + F64(last.weight) * F64(amount)
    },
  )
}

proof fn more_entries_amount_to_more(entries: [Entry], amounts: Amounts, fewer: Int, more: Int) {
  require 0 <= fewer <= more <= entries.size
  decreases more

  claim 0.0 <= amounts.total(entries[..fewer]) <= amounts.total(entries[..more])

  if more > 0 {
    more_entries_amount_to_more(entries, amounts, min(fewer, more - 1), more - 1)
    one_more_amount(entries[..more], amounts)
  }
}

proof fn ones_amount_to_the_weight(entries: [Entry]) {
  claim total_amount(entries, entries.map(_ => 1)) == total_weight(entries)

  if entries.last() is some(last) {
    before = entries[..entries.size - 1]
    ones_amount_to_the_weight(before)
    one_more_weight(total_amount(before, before.map(_ => 1)), total_weight(before), last.weight)
  }
}

proof fn one_more_weight(total: F64, same: F64, weight: Weight) {
  require total == same

  claim total + F64(weight) * 1.0 == same + F64(weight)
}

proof fn amounts_add_up(entries: [Entry], radius: Int, nodes: [Int], amounts: Amounts) {
  require entries.sorted((a, b) => a.distance < b.distance), are_just(entries, radius, nodes)

  spec within = entries[..end_of_radius(entries, radius)]
  spec sum = amounts.sum_over(nodes)

  claim amounts.of_each(within).sum() == sum
  claim if none_negative(amounts.of_each(within)) and sum < 1 << 53 {
    sum >= 0 and amounts.total(within) == F64(sum)
  }

  counted = within.map(entry => Int(entry.node))
  same_members_are_a_permutation(counted, nodes)
  permutation_sum(counted, nodes, node => amounts.of(node))
  if none_negative(amounts.of_each(within)) and sum < 1 << 53 {
    small_sums_are_exact(within, amounts)
  }
}

proof fn whole_count_is_exact(count: F64, sum: Int) {
  require 0 <= sum <= 1 << 53,
    if sum < 1 << 53 { count == F64(sum) } else { count.to_int() == 1 << 53 }

  claim is_given_exactly(count, sum)
}

proof fn small_sums_are_exact(entries: [Entry], amounts: Amounts) {
  spec sum = amounts.of_each(entries).sum()

  require none_negative(amounts.of_each(entries)), sum < 1 << 53
  require every entry in entries { entry.weight == 1.0 }

  claim sum >= 0 and amounts.total(entries) == F64(sum)

  if entries.last() is some(last) {
    before = entries[..entries.size - 1]
    small_sums_are_exact(before, amounts)
    adding_is_exact(
      amounts.total(before),
      last.weight,
      amounts.of_each(before).sum(),
      amounts.of(last.node),
    )
  }
}

proof fn adding_is_exact(total: F64, weight: Weight, sum: Int, amount: Int) {
  require 0 <= sum, 0 <= amount, sum + amount < 1 << 53, total == F64(sum), weight == 1.0

  claim total + F64(weight) * F64(amount) == F64(sum + amount)

  prove F64(weight) * F64(amount) == F64(amount)

  totals.whole_numbers_add_up(sum, amount)
}

// Picks.

spec fn Study.are_best(
  self,
  radius: Int,
  listed: [Int],
  members: [Int],
  passes: fn(Int) -> Bool,
  all: [Pick],
) -> Bool {
  if picking.is_rare(@graph, passes) {
    picking.are_best_picks(@graph, radius, listed, members, passes, all)
  }
}

proof fn best_for_the_test(study: Study, radius: Int, listed: [Int], members: [Int], all: [Pick]) {
  require match study.test {
    :everyone => study.are_best(radius, listed, members, sketched.is_any_node, all)
    :only(passes) => study.are_best(radius, listed, members, node => passes.get(node) == true, all)
  }

  claim study.are_best(radius, listed, members, node => study.test.passes(node), all)

  match study.test {
    :everyone => same_tests_agree(study, radius, listed, members, sketched.is_any_node, all)
    :only(passes) =>
      same_tests_agree(study, radius, listed, members, node => passes.get(node) == true, all)
  }
}

proof fn same_tests_agree(
  study: Study,
  radius: Int,
  listed: [Int],
  members: [Int],
  passes: fn(Int) -> Bool,
  all: [Pick],
) {
  require study.are_best(radius, listed, members, passes, all)
  require every node in 0..study.graph.node_count() { passes(node) == study.test.passes(node) }

  claim study.are_best(radius, listed, members, node => study.test.passes(node), all)
}
