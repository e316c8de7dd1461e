// Estimates how many nodes lie within any distance of each node of a graph, from a small sketch for
// each node.

pub module

part proofs/reach

import random
import ./answer
import ./distribution
import ./edges
import ./groups_and_picks/group
import ./groups_and_picks/picking
import ./groups_and_picks/sketched
import ./method
import ./ranking { Source, is_lower, turn_of }
import ./sketch
import ./specs/truth { Job, count_before }
import ./specs/walks { distance, is_at_least, is_distance, neighborhood, no_path }

pub type Answer<T: Plain> = answer.Answer<T>
pub type Edge = edges.Edge
pub type Graph = edges.Graph
pub type GraphError = edges.GraphError
pub type RankError = ranking.RankError
pub type Sketch = sketch.Sketch
pub type Entry = sketch.Entry
pub type Weight = sketch.Weight
pub type AmountError = sketch.AmountError
pub type Distribution = distribution.Distribution
pub type Step = distribution.Step
pub type Share = distribution.Share
pub type SketchedGraph = sketched.SketchedGraph
pub type GroupError = sketched.GroupError
pub type Pick = picking.Pick

// Returns each node's sketch, in the order of the nodes.
//
// `ranks` has a number from 0 to 1 for each node, drawn uniformly and independently at random.
// Counts of up to `k` nodes will be exact, and larger ones are typically off by at most
// 1 / sqrt(k - 1) of their size. Memory grows in proportion to `k`. So does time, until `k` is in
// the hundreds. Beyond that it grows as the square, unless edges are equally long and paths short.
pub fn sketch_all(graph: Graph, ranks: [F64], k: Int) -> List<Sketch> fails RankError | KTooSmall {
  claim succeeds == (k >= 1 and ranking.are_usable(ranks, graph.node_count(), k))
  claim if succeeds { result.size == graph.node_count() }
  claim if succeeds {
    every owner, own in result { has_true_distances(graph, owner, own) }
  }

  claim if succeeds {
    every owner, own in result { is_whole_where_exact(graph, owner, own, k) }
  }

  claim if succeeds {
    every owner, own in result {
      has_lowest_ranks(graph, ranks, owner, own, k)
        and has_right_weights(graph, ranks, owner, own, k)
    }
  }

  if k < 1 { fail KTooSmall { k } }
  ranking.check(ranks, graph.node_count(), k)
  sources = ranking.sources(ranks)
  sketches = method.sketch_all(graph, sources, k)
  proof sketches_keep_the_rules(Job { graph, sources, k }, ranks, sketches)
  sketches
}

pub data KTooSmall { k: Int }

KTooSmall is Shown {
  fn text(self) -> Text { "the sketch parameter k has to be at least 1, and not {@k}" }
}

// Which of a seed's streams the ranks come from. It's arbitrary, and far from any index that a
// program would count to or choose, such as -1 or a power of 2. Changing it would change the
// estimates that users repeat from a seed.
const rank_stream = 0x1c6b_93e4_f52d_08a7

// Returns a rank for each node. The same seed always gives the same ranks, and a larger node count
// only adds more. They're unrelated to what you draw from `random.new` or `random.stream`, so the
// graph and any test may come from the same seed.
pub fn random_ranks(node_count: Size, seed: Int) -> List<F64> {
  claim result.size == node_count and every rank in result { 0.0 <= rank <= 1.0 }

  var rng = random.stream(seed, rank_stream)
  List.filled_by(node_count, _ => rng.float())
}

// The claims above are written in terms of these definitions.

// It's only for claims. A group's answers come from `SketchedGraph.group`.
pub type Group = group.Group

// Each entry is a different node, isn't the owner, and is at its true shortest distance.
pub spec fn has_true_distances(graph: Graph, owner: Int, own: Sketch) -> Bool {
  own.entries.all_distinct(entry => entry.node) and every entry in own.entries {
    entry.node != owner
      and entry.node < graph.node_count()
      and is_distance(graph, owner, entry.node, entry.distance)
  }
}

// Estimates start at the entry after the first k. Nearer than that, no node is left out, and each
// stands for just itself.
pub spec fn is_whole_where_exact(graph: Graph, owner: Int, own: Sketch, k: Int) -> Bool {
  limit = own.estimated_from else Int.max_value()
  own.estimated_from == own.entries.get(k)?.distance
    and (every entry in own.entries { entry.weight == 1.0 or entry.distance >= limit })
    and every node in 0..graph.node_count() {
      node == owner
        or own.entries.any(entry => entry.node == node)
        or is_at_least(graph, owner, node, limit)
    }
}

// How many of the others within a radius are ranked lower than a node.
pub spec fn count_lower(graph: Graph, ranks: [F64], owner: Int, radius: Int, node: Int) -> Int {
  neighborhood(graph, owner, radius).count(other => is_lower(ranks, other, node))
}

// The entries are just the others that are among the k + 1 lowest ranked at their own distance or
// nearer. Of two that are equally near, the lower ranked comes first.
pub spec fn has_lowest_ranks(graph: Graph, ranks: [F64], owner: Int, own: Sketch, k: Int) -> Bool {
  (every node in 0..graph.node_count() {
    radius = distance(graph, owner, node)
    own.entries.any(entry => entry.node == node)
      == (node != owner
        and radius < no_path
        and count_lower(graph, ranks, owner, radius, node) <= k)
  }) and own.entries.sorted((a, b) => a.distance == b.distance and is_lower(ranks, a.node, b.node))
}

// An entry stands for itself if at most k others are as near. Otherwise one of those has just k
// ranked lower, and is the threshold. It stands for none, and the rest for 1 / its rank.
pub spec fn has_right_weights(graph: Graph, ranks: [F64], owner: Int, own: Sketch, k: Int) -> Bool {
  every entry in own.entries { has_right_weight(graph, ranks, owner, entry, k) }
}

pub spec fn has_right_weight(graph: Graph, ranks: [F64], owner: Int, entry: Entry, k: Int) -> Bool {
  as_near = neighborhood(graph, owner, entry.distance)
  if as_near.size <= k { return entry.weight == 1.0 }
  any threshold in 0..ranks.size {
    as_near.has(threshold)
      and count_lower(graph, ranks, owner, entry.distance, threshold) == k
      and entry.weight == if threshold == entry.node { 0.0 } else { F32(1.0 / ranks[threshold]) }
  }
}
