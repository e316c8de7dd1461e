// The rules that users rely on, stated about the calls that they make. This file is only here for
// its proofs, and the package's users can't import it.

part proofs/proved

import ./answer { Answer, is_exact_within }
import ./distribution { Distribution }
import ./edges { Graph }
import ./reach { has_true_distances, is_whole_where_exact, sketch_all }
import ./sketch { Entry, Sketch, end_of_radius, total_closeness, total_weight }
import ./walks { distance, neighborhood, no_path }

// This is about any sketch at all, so it covers one that `only` returned. Rounding is included.
pub proof fn a_count_never_falls(sketch: Sketch, near: Int, far: Int) {
  require near <= far

  claim sketch.count_within(near).value() <= sketch.count_within(far).value()

  entries = sketch.entries
  more_entries_weigh_more(entries, end_of_radius(entries, near), end_of_radius(entries, far))
}

pub proof fn a_count_of_pairs_never_falls(distribution: Distribution, near: Int, far: Int) {
  require near <= far

  claim distribution.count_within(near).value() <= distribution.count_within(far).value()
}

// No test, or any test at all, which is given as its answer for each node.
pub type Test = everyone | only(List<Bool>)

// What a user asks about.
pub data Study { graph: Graph, ranks: List<F64>, k: Int, test: Test }

// The calls that a user makes to get the sketches of some nodes.
fn Study.sketches(self, owners: [Size]) -> List<Sketch> {
  claim if succeeds {
    result.size == owners.size and every at, own in result { @is_answered_by(owners[at], own) }
  }

  all = sketch_all(@graph, @ranks, @k)
  var chosen = List<Sketch>()
  for at, owner in owners {
    invariant chosen.size == at and every done, own in chosen { @is_answered_by(owners[done], own) }

    own = match @test {
      :everyone => all[owner]
      :only(passes) => all[owner].only(node => passes.get(node) == true)
    }

    proof sketch_answers(self, owner, all[owner], own)
    chosen.push(own)
  }

  chosen
}

// A count is marked exact just when the neighborhood has at most k nodes, and then it's right.
pub fn Study.count(self, owner: Size, radius: Int) -> Answer<F64> {
  claim if succeeds { (result is :exact(_)) == @is_small(owner, radius) }
  claim if succeeds and result is :exact(count) { count == F64(@passing(owner, radius).size) }

  sketches = @sketches([owner])
  proof counts_right(self, owner, sketches[0], radius)
  sketches[0].count_within(radius)
}

pub fn Study.count_reachable(self, owner: Size) -> Answer<F64> {
  claim if succeeds { (result is :exact(_)) == @is_small(owner, no_path) }
  claim if succeeds and result is :exact(count) { count == F64(@passing(owner, no_path).size) }

  sketches = @sketches([owner])
  proof counts_right(self, owner, sketches[0], no_path)
  sketches[0].count_reachable()
}

// An exact closeness is what comes of adding 1 / distance over the true distances, nearest first.
pub fn Study.closeness(self, owner: Size) -> Answer<F64> {
  claim if succeeds { (result is :exact(_)) == @is_small(owner, no_path) }
  claim if succeeds and result is :exact(score) {
    identical(score, harmonic_sum(@distances(owner, no_path).sorted()))
  }

  sketches = @sketches([owner])
  proof scores_right(self, owner, sketches[0])
  sketches[0].closeness()
}

// The claims above are written in terms of these definitions.

// Whether at most k others are within a radius, whether or not they pass the test.
pub spec fn Study.is_small(self, owner: Int, radius: Int) -> Bool {
  neighborhood(@graph, owner, radius).size <= @k
}

pub spec fn Test.passes(self, node: Int) -> Bool {
  if self is :only(passes) { passes.get(node) == true } else { true }
}

pub spec fn Study.passing(self, owner: Int, radius: Int) -> List<Int> {
  neighborhood(@graph, owner, radius).filter(node => @test.passes(node))
}

pub spec fn Study.distances(self, owner: Int, radius: Int) -> List<Int> {
  @passing(owner, radius).map(node => distance(@graph, owner, node))
}

pub spec fn harmonic_sum(distances: [Int]) -> F64 {
  last = distances.last() else return 0.0
  before = harmonic_sum(distances[..distances.size - 1])
  if 0 < last <= no_path { before + 1.0 / F64(last) } else { before }
}
