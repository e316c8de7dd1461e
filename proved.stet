// The rules that users rely on, stated about the calls that they make. This file is only here for
// its proofs, and the package's users can't import it.
import ./answer { Answer }
import ./distribution { Distribution }
import ./edges { Graph }
import ./reach { has_true_distances, is_whole_where_exact }
import ./sketch { Entry, Sketch, end_of_radius, total_weight }
import ./walks { neighborhood }

// This is about any sketch at all, so it covers one that `only` returned. Rounding is included.
pub proof fn a_count_never_falls(sketch: Sketch, near: Int, far: Int) {
  require near <= far

  claim sketch.count_within(near).value() <= sketch.count_within(far).value()

  entries = sketch.entries
  more_entries_weigh_more(entries, end_of_radius(entries, near), end_of_radius(entries, far))
}

pub proof fn a_count_of_pairs_never_falls(distribution: Distribution, near: Int, far: Int) {
  require near <= far

  claim distribution.count_within(near).value() <= distribution.count_within(far).value()
}

// A count is marked exact just when the neighborhood has at most k nodes, and then it's right. This
// is about a sketch that meets the claims of `sketch_all`, which are only tested.
pub fn count(graph: Graph, owner: Size, own: Sketch, k: Int, radius: Int) -> Answer<F64> {
  require k >= 1, owner < graph.node_count(), radius < Int.max_value()
  proved require has_true_distances(graph, owner, own), is_whole_where_exact(graph, owner, own, k)

  spec others = neighborhood(graph, owner, radius)

  claim (result is :exact(_)) == (others.size <= k)
  claim if result is :exact(count) { count == F64(others.size) }

  proof exact_just_when_small(graph, owner, own, k, radius)
  proof if others.size <= k { ones_count_the_nodes(own.entries, radius, others) }
  own.count_within(radius)
}

// The same, for any test, which is given here as its answer for each node. `passing` is what `only`
// should return, which is only tested too.
pub fn count_passing(
  graph: Graph,
  owner: Size,
  own: Sketch,
  k: Int,
  radius: Int,
  passes: [Bool],
  passing: Sketch,
) -> Answer<F64> {
  require k >= 1, owner < graph.node_count(), radius < Int.max_value()
  require passes.size == graph.node_count()
  proved require has_true_distances(graph, owner, own), is_whole_where_exact(graph, owner, own, k)
  proved require passing.entries == own.entries.filter(entry => passes[entry.node])
  proved require passing.estimated_from == own.estimated_from

  spec others = neighborhood(graph, owner, radius)

  claim (result is :exact(_)) == (others.size <= k)
  claim if result is :exact(count) { count == F64(others.filter(node => passes[node]).size) }

  proof exact_just_when_small(graph, owner, own, k, radius)
  proof if others.size <= k {
    ones_count_the_nodes(passing.entries, radius, others.filter(node => passes[node]))
  }

  passing.count_within(radius)
}

proof fn more_entries_weigh_more(entries: [Entry], fewer: Int, more: Int) {
  require 0 <= fewer <= more <= entries.size

  claim total_weight(entries[..fewer]) <= total_weight(entries[..more])
}

// Whether the entries within a radius are these nodes, once each, and each has a weight of 1.
spec fn are_just(entries: [Entry], radius: Int, nodes: [Int]) -> Bool {
  nodes.all_distinct(node => node)
    and entries.all_distinct(entry => entry.node)
    and (every entry in entries {
      entry.distance > radius or (nodes.has(entry.node) and entry.weight == 1.0)
    })
    and every node in nodes {
      any entry in entries { entry.node == node and entry.distance <= radius }
    }
}

proof fn exact_just_when_small(graph: Graph, owner: Int, own: Sketch, k: Int, radius: Int) {
  require has_true_distances(graph, owner, own), is_whole_where_exact(graph, owner, own, k)
  require k >= 1, radius < Int.max_value()

  spec others = neighborhood(graph, owner, radius)
  spec is_exact = not (own.estimated_from is some(limit) and limit <= radius)

  claim is_exact == (others.size <= k)
  claim if is_exact { are_just(own.entries, radius, others) }

  prove every entry in own.entries { others.has(entry.node) == (entry.distance <= radius) } by {
    is_in_neighborhood(graph, owner, entry.node, radius)
  }

  if is_exact {
    ones_count_the_nodes(own.entries, radius, others)
  } else {
    pigeonhole(own.entries[..k + 1], entry => Int(entry.node), others)
  }
}

proof fn is_in_neighborhood(graph: Graph, owner: Int, node: Int, radius: Int) {
  claim neighborhood(graph, owner, radius).has(node)
    == (0 <= node < graph.node_count()
      and node != owner
      and not walks.is_at_least(graph, owner, node, radius + 1))
}

proof fn ones_count_the_nodes(entries: [Entry], radius: Int, nodes: [Int]) {
  require entries.sorted((a, b) => a.distance < b.distance), are_just(entries, radius, nodes)

  spec within = entries[..end_of_radius(entries, radius)]

  claim within.size == nodes.size and total_weight(within) == F64(nodes.size)

  pigeonhole(within, entry => Int(entry.node), nodes)
  pigeonhole(nodes, node => node, within.map(entry => Int(entry.node)))
  pigeonhole_in_range(within, entry => Int(entry.node), 0, 1 << 32)
  ones_add_up(within)
}

proof fn ones_add_up(entries: [Entry]) {
  require entries.size <= 1 << 32, every entry in entries { entry.weight == 1.0 }

  claim total_weight(entries) == F64(entries.size)

  if not entries.is_empty() {
    ones_add_up(entries[..entries.size - 1])
    adding_one_is_exact(u32(entries.size - 1))
  }
}

proof fn adding_one_is_exact(count: u32) { claim F64(count) + 1.0 == F64(Int(count) + 1) }
