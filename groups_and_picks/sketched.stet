// A graph together with its sketches, for the questions that are about several nodes at once.

import ../edges { Graph }
import ../ranking { RankError }
import ../reach { KTooSmall, sketch_all }
import ../sketch { Sketch }
import ./group { Group }
import ./picking { Pick }

// It makes its own sketches, and nobody else can replace a field, so its parts belong together.
pub type SketchedGraph {
  // Each node's sketch, as `sketch_all` gives them.
  pub readonly sketches: List<Sketch>,
  graph: Graph,
  // For searching outward, unless the graph is undirected.
  reversed: Graph?,
  ranks: List<F64>,
  k: Int,
}
  claim @k >= 1 and ranking.are_usable(@ranks, @graph.node_count(), @k)
  claim group.are_sketches(@graph, @ranks, @k, @sketches)
  claim @graph.is_reversed_in(@reversed else @graph)

pub type GroupError = no_such_member(Int) | no_such_candidate(Int) | negative_count(Int)

GroupError is Shown {
  fn text(self) -> Text {
    match self {
      :no_such_member(node) => "the member {node} is outside the graph"
      :no_such_candidate(node) => "the candidate {node} is outside the graph"
      :negative_count(count) => "the number of picks has to be at least 0, and not {count}"
    }
  }
}

// Sketches a graph just as `sketch_all` does, and keeps what groups and picks need as well.
pub fn SketchedGraph.new(take graph: Graph, take ranks: List<F64>, k: Int) -> SketchedGraph
    fails RankError | KTooSmall {
  claim succeeds == (k >= 1 and ranking.are_usable(old ranks, (old graph).node_count(), k))
  claim if succeeds { result.is_of(old graph, old ranks, k) }
  claim if succeeds { result.has_right_sketches() }

  // This comes first, so that the memory that it works in is free again for the sketches.
  reversed = graph.reversed()
  SketchedGraph { sketches: sketch_all(graph, ranks, k), graph, reversed, ranks, k }
}

// The sketch of a group, from which a node is as far as it is from the nearest member. The members
// are at distance 0, and are counted. It takes time in line with the size of their sketches.
pub fn SketchedGraph.group(self, members: [Int]) -> Sketch fails GroupError {
  claim succeeds == @has_all(members)
  claim if succeeds { @group_of(members).is_sketch(result) }

  if @first_outside(members) is some(node) { fail :no_such_member(node) }
  group.sketch_of(members, @sketches, @ranks, @k, proof_only(@group_of(members)))
}

// Picks up to `count` nodes, each to cover as much as it can that nothing before it did. A node
// covers itself and all that it reaches within `radius`. There are fewer picks only if no candidate
// could add anything.
//
// The candidates are all the nodes, unless you list them. What `members` cover is taken from the
// start. Only nodes that pass the test count, but any node may be picked, or lie on a path. When at
// most 500 nodes pass, each pick adds the most, and is the lowest numbered of equals.
pub fn SketchedGraph.pick(
  self,
  radius: Int,
  count: Int,
  candidates: [Int]? = none,
  members: [Int] = [],
  passes: fn(Int) -> Bool = is_any_node,
) -> List<Pick> fails GroupError {
  spec choices = listed(@graph, candidates)

  claim succeeds == (count >= 0 and @has_all(members) and @has_all(choices))
  claim if succeeds {
    picking.are_true_picks(@own_graph(), radius, members, passes, result)
  }

  claim if succeeds {
    every pick in result { pick.adds > 0 and choices.has(pick.node) }
  }

  claim if succeeds {
    result.size == count
      or (result.size < count
        and picking.leave_nothing(
          @own_graph(),
          radius,
          choices,
          members + picking.nodes_of(result),
          passes,
        ))
  }

  claim if succeeds and picking.is_rare(@own_graph(), passes) {
    picking.are_best_picks(@own_graph(), radius, choices, members, passes, result)
  }

  if count < 0 { fail :negative_count(count) }
  if @first_outside(members) is some(node) { fail :no_such_member(node) }
  var allowed = if candidates is some(given) {
    copy given
  } else {
    List.filled_by(@sketches.size, node => node)
  }

  if @first_outside(allowed) is some(node) { fail :no_such_candidate(node) }
  allowed.sort()
  allowed.dedup()
  prove every node: Int { allowed.has(node) == choices.has(node) }
  reversed = @reversed else @graph
  picking.picks(@graph, reversed, @sketches, @ranks, radius, count, allowed, members, passes)
}

pub fn is_any_node(_node: Int) -> Bool { true }

fn SketchedGraph.first_outside(self, nodes: [Int]) -> Int? {
  try nodes.first_where(node => not (0 <= node < @sketches.size))
}

// The claims above are written in terms of these definitions.

pub spec fn SketchedGraph.is_of(self, graph: Graph, ranks: [F64], k: Int) -> Bool {
  identical(@graph, graph) and identical(@ranks, ranks) and @k == k
}

// All that `sketch_all` claims of its sketches.
pub spec fn SketchedGraph.has_right_sketches(self) -> Bool {
  @sketches.size == @graph.node_count() and every owner, own in @sketches {
    reach.has_true_distances(@graph, owner, own)
      and reach.is_whole_where_exact(@graph, owner, own, @k)
      and reach.has_lowest_ranks(@graph, @ranks, owner, own, @k)
      and reach.has_right_weights(@graph, @ranks, owner, own, @k)
  }
}

pub spec fn SketchedGraph.has_all(self, nodes: [Int]) -> Bool {
  every node in nodes { 0 <= node < @graph.node_count() }
}

pub spec fn SketchedGraph.group_of(self, members: [Int]) -> Group {
  Group { graph: @graph, members, ranks: @ranks, k: @k }
}

pub spec fn SketchedGraph.own_graph(self) -> Graph { @graph }

pub spec fn listed(graph: Graph, candidates: [Int]?) -> List<Int> {
  if candidates is some(given) { given } else { range_list(0, graph.node_count()) }
}
