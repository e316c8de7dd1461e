// A graph together with its sketches, for the questions that are about several nodes at once.

import ./edges { Graph }
import ./group
import ./picking { Pick }
import ./ranking { RankError }
import ./reach { KTooSmall, sketch_all }
import ./sketch { Sketch }

// It makes its own sketches, and nobody else can replace a field, so its parts belong together.
pub type SketchedGraph {
  // Each node's sketch, as `sketch_all` gives them.
  pub readonly sketches: List<Sketch>,
  graph: Graph,
  // For searching outward, unless the graph is undirected.
  reversed: Graph?,
  ranks: List<F64>,
  k: Int,
}

pub type GroupError = no_such_member(Int) | no_such_candidate(Int) | negative_count(Int)

GroupError is Shown {
  fn text(self) -> Text {
    match self {
      :no_such_member(node) => "the member {node} is outside the graph"
      :no_such_candidate(node) => "the candidate {node} is outside the graph"
      :negative_count(count) => "the number of picks has to be at least 0, and not {count}"
    }
  }
}

// Sketches a graph just as `sketch_all` does, and keeps what groups and picks need as well.
pub fn SketchedGraph.new(take graph: Graph, take ranks: List<F64>, k: Int) -> SketchedGraph
    fails RankError | KTooSmall {
  // This comes first, so that the memory that it works in is free again for the sketches.
  reversed = graph.reversed()
  SketchedGraph { sketches: sketch_all(graph, ranks, k), graph, reversed, ranks, k }
}

// The sketch of a group, from which a node is as far as it is from the nearest member. The members
// are at distance 0, and are counted. It takes time in line with the size of their sketches.
pub fn SketchedGraph.group(self, members: [Int]) -> Sketch fails GroupError {
  if @first_outside(members) is some(node) { fail :no_such_member(node) }
  group.sketch_of(members, @sketches, @ranks, @k)
}

// Picks up to `count` nodes, each to cover as much as it can that nothing before it did. A node
// covers itself and all that it reaches within `radius`. There are fewer picks only if no candidate
// could add anything.
//
// The candidates are all the nodes, unless you list them. What `members` cover is taken from the
// start. Only nodes that pass the test count, but any node may be picked, or lie on a path.
pub fn SketchedGraph.pick(
  self,
  radius: Int,
  count: Int,
  candidates: [Int]? = none,
  members: [Int] = [],
  passes: fn(Int) -> Bool = is_any_node,
) -> List<Pick> fails GroupError {
  if count < 0 { fail :negative_count(count) }
  if @first_outside(members) is some(node) { fail :no_such_member(node) }
  var allowed = if candidates is some(given) {
    copy given
  } else {
    List.filled_by(@sketches.size, node => node)
  }

  if @first_outside(allowed) is some(node) { fail :no_such_candidate(node) }
  allowed.sort()
  allowed.dedup()
  reversed = @reversed else @graph
  picking.picks(@graph, reversed, @sketches, @ranks, radius, count, allowed, members, passes)
}

pub fn is_any_node(_node: Int) -> Bool { true }

fn SketchedGraph.first_outside(self, nodes: [Int]) -> Int? {
  try nodes.first_where(node => not (0 <= node < @sketches.size))
}
