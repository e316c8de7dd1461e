// Estimates how many nodes lie within any distance of each node of a graph, from a small sketch for
// each node.

pub module

import random
import ./answer
import ./distribution
import ./edges
import ./ranking
import ./search
import ./sketch
import ./walks { is_at_least, is_distance }

pub type Answer<T: Plain> = answer.Answer<T>
pub type Edge = edges.Edge
pub type Graph = edges.Graph
pub type GraphError = edges.GraphError
pub type RankError = ranking.RankError
pub type Sketch = sketch.Sketch
pub type Entry = sketch.Entry
pub type Weight = sketch.Weight
pub type Distribution = distribution.Distribution
pub type Step = distribution.Step
pub type Share = distribution.Share

// Returns each node's sketch, in the order of the nodes.
//
// `ranks` has a number from 0 to 1 for each node, drawn uniformly and independently at random.
// Counts of up to `k` nodes will be exact, and larger ones are typically off by at most
// 1 / sqrt(k - 1) of their size. Time and memory grow in proportion to `k`.
pub fn sketch_all(graph: Graph, ranks: [F64], k: Int) -> List<Sketch> fails RankError | KTooSmall {
  claim succeeds == (k >= 1 and ranking.are_usable(ranks, graph.node_count(), k))
  claim if succeeds { result.size == graph.node_count() }
  tested claim if succeeds {
    every owner, own in result { has_true_distances(graph, owner, own) }
  }

  tested claim if succeeds {
    every owner, own in result { is_whole_where_exact(graph, owner, own, k) }
  }

  if k < 1 { fail KTooSmall { k } }
  ranking.check(ranks, graph.node_count(), k)
  search.sketch_all(graph, ranking.sources(ranks), k)
}

pub data KTooSmall { k: Int }

KTooSmall is Shown {
  fn text(self) -> Text { "the sketch parameter k has to be at least 1, and not {@k}" }
}

// Returns a rank for each node. The same seed always gives the same ranks.
pub fn random_ranks(node_count: Size, seed: Int) -> List<F64> {
  var rng = random.new(seed)
  List.filled_by(node_count, _ => rng.float())
}

// The claims above are written in terms of these definitions.

// Each entry is a different node, isn't the owner, and is at its true shortest distance.
pub spec fn has_true_distances(graph: Graph, owner: Int, own: Sketch) -> Bool {
  own.entries.all_distinct(entry => entry.node) and every entry in own.entries {
    entry.node != owner
      and entry.node < graph.node_count()
      and is_distance(graph, owner, entry.node, entry.distance)
  }
}

// Estimates start at the entry after the first k. Nearer than that, no node is left out, and each
// stands for just itself.
pub spec fn is_whole_where_exact(graph: Graph, owner: Int, own: Sketch, k: Int) -> Bool {
  limit = own.estimated_from else Int.max_value()
  own.estimated_from == own.entries.get(k)?.distance
    and (every entry in own.entries { entry.weight == 1.0 or entry.distance >= limit })
    and every node in 0..graph.node_count() {
      node == owner
        or own.entries.any(entry => entry.node == node)
        or is_at_least(graph, owner, node, limit)
    }
}
