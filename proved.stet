// The rules that users rely on, stated about the calls that they make. This file is only here for
// its proofs, and the package's users can't import it.

part proofs/proved

import ./answer { Answer, is_exact_within }
import ./distribution { Distribution, Share, are_steps, is_between, units_up_to, units_within }
import ./edges { Graph }
import ./groups_and_picks/group { Group }
import ./groups_and_picks/picking { Pick, are_true_picks, leave_nothing, nodes_of }
import ./groups_and_picks/sketched { SketchedGraph }
import ./ranking
import ./reach { has_true_distances, is_whole_where_exact, sketch_all }
import ./sketch {
  AmountError, Entry, Sketch, Weight, end_of_radius, none_negative, total_amount, total_closeness,
  total_weight,
}
import ./specs/walks { distance, neighborhood, no_path }
import ./totals { most_pairs }

// This is about any sketch at all, so it covers one that `only` returned. Rounding is included.
pub proof fn a_count_never_falls(sketch: Sketch, near: Int, far: Int) {
  require near <= far

  claim sketch.count_within(near).value() <= sketch.count_within(far).value()

  entries = sketch.entries
  more_entries_weigh_more(entries, end_of_radius(entries, near), end_of_radius(entries, far))
}

pub proof fn a_count_of_pairs_never_falls(distribution: Distribution, near: Int, far: Int) {
  require near <= far

  claim distribution.count_within(near).value() <= distribution.count_within(far).value()
}

// Any amounts at all, negative ones included. A node that isn't listed has the amount `others`.
pub data Amounts { listed: List<Int>, others: Int }

// These three are about any sketch at all, and any counts that aren't refused.
pub fn a_count_by_amounts_never_falls(own: Sketch, amounts: Amounts, near: Int, far: Int) -> Bool {
  require near <= far

  claim if succeeds { result }

  nearer = own.count_within_by(near, node => amounts.listed.get(node) else amounts.others)
  farther = own.count_within_by(far, node => amounts.listed.get(node) else amounts.others)
  proof more_entries_amount_to_more(
    own.entries,
    amounts,
    end_of_radius(own.entries, near),
    end_of_radius(own.entries, far),
  )
  nearer.value() <= farther.value()
}

pub fn amounts_of_one_change_nothing(own: Sketch, radius: Int) -> Bool {
  claim if succeeds { result }

  proof ones_amount_to_the_weight(own.entries[..end_of_radius(own.entries, radius)])
  own.count_within_by(radius, _ => 1) == own.count_within(radius)
}

pub fn all_is_within_the_largest_radius(own: Sketch, amounts: Amounts) -> Bool {
  claim if succeeds { result }

  own.count_reachable_by(node => amounts.listed.get(node) else amounts.others)
    == own.count_within_by(Int.max_value(), node => amounts.listed.get(node) else amounts.others)
}

// No test, or any test at all, which is given as its answer for each node.
pub type Test = everyone | only(List<Bool>)

// What a user asks about.
pub data Study { graph: Graph, ranks: List<F64>, k: Int, test: Test }

// The calls that a user makes to get the sketches of some nodes. Nothing else in a study can fail.
fn Study.sketches(self, owners: [Size]) -> List<Sketch> {
  claim succeeds == (@k >= 1 and ranking.are_usable(@ranks, @graph.node_count(), @k))
  claim if succeeds {
    result.size == owners.size
      and every at, own in result { @is_answered_by(:node(owners[at]), own) }
  }

  all = sketch_all(@graph, @ranks, @k)
  var chosen = List<Sketch>()
  for at, owner in owners {
    invariant chosen.size == at
      and every done, own in chosen { @is_answered_by(:node(owners[done]), own) }

    own = match @test {
      :everyone => all[owner]
      :only(passes) => all[owner].only(node => passes.get(node) == true)
    }

    proof sketch_answers(self, :node(owner), all[owner], own)
    chosen.push(own)
  }

  chosen
}

// A count is marked exact just when the neighborhood has at most k nodes, and then it's right.
pub fn Study.count(self, owner: Size, radius: Int) -> Answer<F64> {
  claim if succeeds { (result is :exact(_)) == @is_small(owner, radius) }
  claim if succeeds and result is :exact(count) { count == F64(@passing(owner, radius).size) }

  sketches = @sketches([owner])
  proof counts_right(self, :node(owner), sketches[0], radius)
  sketches[0].count_within(radius)
}

pub fn Study.count_reachable(self, owner: Size) -> Answer<F64> {
  claim if succeeds { (result is :exact(_)) == @is_small(owner, no_path) }
  claim if succeeds and result is :exact(count) { count == F64(@passing(owner, no_path).size) }

  sketches = @sketches([owner])
  proof counts_right(self, :node(owner), sketches[0], no_path)
  sketches[0].count_reachable()
}

// So too with amounts, and it's then their true sum. Unless an amount is negative, it's refused
// just when it would be exact and that sum is over 2^53.
pub fn Study.count_by(self, owner: Size, radius: Int, amounts: Amounts) -> Answer<F64> {
  spec passing = @passing(owner, radius)

  claim if succeeds { (result is :exact(_)) == @is_small(owner, radius) }
  claim if succeeds and result is :exact(count) {
    is_given_exactly(count, amounts.sum_over(passing))
  }

  claim if fails AmountError(_) { amounts.may_be_refused(passing, @is_small(owner, radius)) }

  sketches = @sketches([owner])
  proof counts_right(self, :node(owner), sketches[0], radius)
  count_by_amounts(sketches[0], radius, amounts, proof_only(passing))
}

// The call that a user makes, on a node's sketch or a group's. An exact count is of these nodes.
fn count_by_amounts(
  own: Sketch,
  radius: Int,
  amounts: Amounts,
  nodes: ProofOnly<List<Int>>,
) -> Answer<F64> {
  spec is_exact = is_exact_within(own.estimated_from, radius)
  spec within = own.entries[..end_of_radius(own.entries, radius)]

  proved require if is_exact { are_just(own.entries, radius, nodes) }

  claim if succeeds { (result is :exact(_)) == is_exact }
  claim if succeeds and result is :exact(count) { is_given_exactly(count, amounts.sum_over(nodes)) }
  claim if fails AmountError(_) { amounts.may_be_refused(nodes, is_exact) }

  proof if is_exact { amounts_add_up(own.entries, radius, nodes, amounts) }
  prove within.map(entry => amounts.listed.get(entry.node) else amounts.others)
    == amounts.of_each(within)
  counted = own.count_within_by(radius, node => amounts.listed.get(node) else amounts.others)
  proof if counted is :exact(count) { whole_count_is_exact(count, amounts.sum_over(nodes)) }
  counted
}

// An exact closeness is what comes of adding 1 / distance over the true distances, nearest first.
pub fn Study.closeness(self, owner: Size) -> Answer<F64> {
  claim if succeeds { (result is :exact(_)) == @is_small(owner, no_path) }
  claim if succeeds and result is :exact(score) {
    identical(score, harmonic_sum(@distances(owner, no_path).sorted()))
  }

  sketches = @sketches([owner])
  proof scores_right(self, :node(owner), sketches[0], @distances(owner, no_path))
  sketches[0].closeness()
}

// A count of pairs is marked exact just when each node's count is, and then it's right.
pub fn Study.count_pairs(self, owners: [Size], radius: Int) -> Answer<F64> {
  spec pairs = @pairs(owners, radius)

  claim if succeeds { (result is :exact(_)) == @are_small(owners, radius) }
  claim if succeeds and result is :exact(count) and pairs <= most_pairs { count == F64(pairs) }

  sketches = @sketches(owners)
  all = Distribution.of(sketches)
  proof counts_pairs_right(self, owners, sketches, all, radius)
  all.count_within(radius)
}

// A mean is marked exact just when no node can reach more than k others. It's then worked out from
// the true number of pairs at each distance, and has no value just when there are none.
pub fn Study.mean(self, owners: [Size]) -> Answer<F64?> {
  spec pairs = @pairs(owners, no_path)

  claim if succeeds { (result is :exact(_)) == @are_small(owners, no_path) }
  claim if succeeds and result is :exact(none) and pairs <= most_pairs { pairs == 0 }
  claim if succeeds and result is :exact(some(mean)) and pairs <= most_pairs {
    pairs > 0 and identical(mean, @total_distance(owners, no_path) / F64(pairs))
  }

  sketches = @sketches(owners)
  all = Distribution.of(sketches)
  proof counts_pairs_right(self, owners, sketches, all, no_path)
  proof if @are_small(owners, no_path) and pairs <= most_pairs {
    has_true_mean(self, owners, sketches, all)
  }

  all.mean()
}

// So too a quantile, which is then the least distance of a pair that has that share within it.
pub fn Study.quantile(self, owners: [Size], share: Share) -> Answer<Int?> {
  spec pairs = @pairs(owners, no_path)

  claim if succeeds { (result is :exact(_)) == @are_small(owners, no_path) }
  claim if succeeds and result is :exact(none) and pairs <= most_pairs { pairs == 0 }
  claim if succeeds and result is :exact(some(quantile)) and pairs <= most_pairs {
    @is_quantile(owners, share, quantile)
  }

  sketches = @sketches(owners)
  all = Distribution.of(sketches)
  proof counts_pairs_right(self, owners, sketches, all, no_path)
  proof if @are_small(owners, no_path) and pairs <= most_pairs {
    prove every at, step in all.steps {
      if distribution.is_first_with(all.steps, at, share) {
        @is_quantile(owners, share, step.distance)
      }
    } by {
      has_true_quantile(self, owners, sketches, all, share, at)
    }
  }

  all.quantile(share)
}

// The calls that a user makes to get a group's sketch.
fn Study.group_sketch(self, members: [Int]) -> Sketch {
  claim if succeeds { @is_answered_by(:group(members), result) }

  whole = SketchedGraph.new(@graph, @ranks, @k).group(members)
  own = match @test {
    :everyone => copy whole
    :only(passes) => whole.only(node => passes.get(node) == true)
  }

  proof sketch_answers(self, :group(members), whole, own)
  own
}

// A group's count is marked exact just when at most k nodes are within the radius, members
// included, and then it's right.
pub fn Study.group_count(self, members: [Int], radius: Int) -> Answer<F64> {
  claim if succeeds {
    (result is :exact(_)) == (@group(members).within(radius).size <= @k)
  }

  claim if succeeds and result is :exact(count) {
    count == F64(@group_passing(members, radius).size)
  }

  own = @group_sketch(members)
  proof counts_right(self, :group(members), own, radius)
  own.count_within(radius)
}

pub fn Study.group_count_by(self, members: [Int], radius: Int, amounts: Amounts) -> Answer<F64> {
  spec passing = @group_passing(members, radius)
  spec is_small = @group(members).within(radius).size <= @k

  claim if succeeds { (result is :exact(_)) == is_small }
  claim if succeeds and result is :exact(count) {
    is_given_exactly(count, amounts.sum_over(passing))
  }

  claim if fails AmountError(_) { amounts.may_be_refused(passing, is_small) }

  own = @group_sketch(members)
  proof counts_right(self, :group(members), own, radius)
  count_by_amounts(own, radius, amounts, proof_only(passing))
}

pub fn Study.group_closeness(self, members: [Int]) -> Answer<F64> {
  spec distances = @group_passing(members, no_path).map(node => @group(members).distance_to(node))

  claim if succeeds {
    (result is :exact(_)) == (@group(members).within(no_path).size <= @k)
  }

  claim if succeeds and result is :exact(score) {
    identical(score, harmonic_sum(distances.sorted()))
  }

  own = @group_sketch(members)
  proof scores_right(self, :group(members), own, distances)
  own.closeness()
}

// Each pick is a candidate, and adds just what it says. There are fewer than were wanted only if no
// candidate could add anything.
pub fn Study.picks(
  self,
  radius: Int,
  count: Int,
  candidates: [Int]?,
  members: [Int],
) -> List<Pick> {
  spec listed = sketched.listed(@graph, candidates)

  claim if succeeds {
    are_true_picks(@graph, radius, members, node => @test.passes(node), result)
  }

  claim if succeeds {
    every pick in result { pick.adds > 0 and listed.has(pick.node) }
  }

  claim if succeeds {
    result.size == count
      or (result.size < count
        and leave_nothing(
          @graph,
          radius,
          listed,
          members + nodes_of(result),
          node => @test.passes(node),
        ))
  }

  // When at most 500 nodes pass, each pick adds the most, and is the lowest numbered of equals.
  claim if succeeds and picking.is_rare(@graph, node => @test.passes(node)) {
    picking.are_best_picks(@graph, radius, listed, members, node => @test.passes(node), result)
  }

  // However the picks overlap, they add up to the number of nodes that they cover between them.
  claim if succeeds {
    result.sum(pick => pick.adds)
      == picking.gain(@graph, radius, members, node => @test.passes(node), nodes_of(result))
  }

  whole = SketchedGraph.new(@graph, @ranks, @k)
  picks = match @test {
    :everyone => whole.pick(radius, count, candidates, members)
    :only(passes) =>
      whole.pick(radius, count, candidates, members, node => passes.get(node) == true)
  }

  prove are_true_picks(@graph, radius, members, node => @test.passes(node), picks)
  proof best_for_the_test(self, radius, listed, members, picks)
  proof picking.none_is_counted_twice(@graph, radius, members, node => @test.passes(node), picks)
  picks
}

// The claims above are written in terms of these definitions.

// Whether at most k others are within a radius, whether or not they pass the test.
pub spec fn Study.is_small(self, owner: Int, radius: Int) -> Bool {
  neighborhood(@graph, owner, radius).size <= @k
}

pub spec fn Test.passes(self, node: Int) -> Bool {
  if self is :only(passes) { passes.get(node) == true } else { true }
}

pub spec fn Study.passing(self, owner: Int, radius: Int) -> List<Int> {
  neighborhood(@graph, owner, radius).filter(node => @test.passes(node))
}

pub spec fn Study.distances(self, owner: Int, radius: Int) -> List<Int> {
  @passing(owner, radius).map(node => distance(@graph, owner, node))
}

pub spec fn Amounts.of(self, node: Int) -> Int { @listed.get(node) else @others }

pub spec fn Amounts.sum_over(self, nodes: [Int]) -> Int { nodes.sum(node => @of(node)) }

pub spec fn Amounts.may_be_refused(self, nodes: [Int], is_exact: Bool) -> Bool {
  @others < 0 or @listed.any(amount => amount < 0) or (is_exact and @sum_over(nodes) > 1 << 53)
}

pub spec fn is_given_exactly(count: F64, sum: Int) -> Bool {
  sum <= 1 << 53 and count.to_int() is some(whole) and whole == sum
}

pub spec fn harmonic_sum(distances: [Int]) -> F64 {
  last = distances.last() else return 0.0
  before = harmonic_sum(distances[..distances.size - 1])
  if 0 < last <= no_path { before + 1.0 / F64(last) } else { before }
}

pub spec fn Study.are_small(self, owners: [Size], radius: Int) -> Bool {
  every owner in owners { @is_small(owner, radius) }
}

pub spec fn Study.pairs(self, owners: [Size], radius: Int) -> Int {
  claim result >= 0

  owners.sum(owner => @passing(owner, radius).size)
}

// The sum of each distance up to a radius times its number of pairs, nearest first.
pub spec fn Study.total_distance(self, owners: [Size], radius: Int) -> F64 {
  decreases radius + 1

  if not (0 <= radius <= no_path) { return 0.0 }
  before = @total_distance(owners, radius - 1)
  pairs = @pairs(owners, radius) - @pairs(owners, radius - 1)
  if 0 < pairs <= most_pairs { before + F64(radius) * F64(pairs) } else { before }
}

pub spec fn Study.is_quantile(self, owners: [Size], share: F64, radius: Int) -> Bool {
  (nearer, within, all) =
    (@pairs(owners, radius - 1), @pairs(owners, radius), @pairs(owners, no_path))
  nearer < within <= all <= most_pairs
    and F64(within) / F64(all) >= share
    and (nearer == 0 or F64(nearer) / F64(all) < share)
}

pub spec fn Study.group(self, members: [Int]) -> Group {
  Group { graph: @graph, members, ranks: @ranks, k: @k }
}

pub spec fn Study.group_passing(self, members: [Int], radius: Int) -> List<Int> {
  @group(members).within(radius).filter(node => @test.passes(node))
}
