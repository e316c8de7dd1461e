// Estimates how many nodes lie within any distance of each node of a graph, from a small sketch for
// each node.

pub module

import random
import ./edges
import ./ranking

pub type Edge = edges.Edge
pub type Graph = edges.Graph
pub type GraphError = edges.GraphError
pub type RankError = ranking.RankError

// Returns a rank for each node. The same seed always gives the same ranks.
pub fn random_ranks(node_count: Size, seed: Int) -> List<F64> {
  var rng = random.new(seed)
  List.filled_by(node_count, _ => rng.float())
}
