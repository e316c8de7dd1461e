// A graph together with its sketches, for the questions that are about several nodes at once.

import ./edges { Graph }
import ./group
import ./ranking { RankError }
import ./reach { KTooSmall, sketch_all }
import ./sketch { Sketch }

// It makes its own sketches, and nobody else can replace a field, so its parts belong together.
pub type SketchedGraph {
  // Each node's sketch, as `sketch_all` gives them.
  pub readonly sketches: List<Sketch>,
  ranks: List<F64>,
  k: Int,
}

pub type GroupError = no_such_member(Int)

GroupError is Shown {
  fn text(self) -> Text {
    match self {
      :no_such_member(node) => "the member {node} is outside the graph"
    }
  }
}

// Sketches a graph just as `sketch_all` does, and keeps what groups and picks need as well.
pub fn SketchedGraph.new(graph: Graph, take ranks: List<F64>, k: Int) -> SketchedGraph
    fails RankError | KTooSmall {
  SketchedGraph { sketches: sketch_all(graph, ranks, k), ranks, k }
}

// The sketch of a group, from which a node is as far as it is from the nearest member. The members
// are at distance 0, and are counted. It takes time in line with the size of their sketches.
pub fn SketchedGraph.group(self, members: [Int]) -> Sketch fails GroupError {
  if @first_outside(members) is some(node) { fail :no_such_member(node) }
  group.sketch_of(members, @sketches, @ranks, @k)
}

fn SketchedGraph.first_outside(self, nodes: [Int]) -> Int? {
  try nodes.first_where(node => not (0 <= node < @sketches.size))
}
