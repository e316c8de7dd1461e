// Picks a group one node at a time. The strategy only proposes each node. What it adds, and whether
// anything is left to add, come from the cover.

part proofs/picking

import ../edges { Graph }
import ../sketch { Sketch }
import ./cover { Cover, covers }
import ./explorer { Explorer }
import ./strategy { Strategy }
import ./tally

// A node, and the true number of nodes worth covering that it covers and nothing before it did.
pub data Pick { node: Int, adds: Int }

// `reversed` is the graph with its edges turned around. The candidates are in order, once each.
internal fn picks(
  graph: Graph,
  reversed: Graph,
  sketches: [Sketch],
  ranks: [F64],
  radius: Int,
  count: Int,
  candidates: [Int],
  members: [Int],
  passes: fn(Int) -> Bool,
) -> List<Pick> {
  proved require graph.is_reversed_in(reversed)
  proved require every node in candidates { 0 <= node < graph.node_count() }

  claim are_true_picks(graph, radius, members, passes, result)
  claim result.size <= max(count, 0)
    and every pick in result { pick.adds > 0 and candidates.has(pick.node) }
  claim result.size >= count
    or leave_nothing(graph, radius, candidates, members + nodes_of(result), passes)
  claim if is_rare(graph, passes) {
    are_best_picks(graph, radius, candidates, members, passes, result)
  }

  var explorer = Explorer.new(graph.node_count())
  var cover = Cover.new(graph, reversed, radius, candidates, passes, edit explorer)
  are_few = strategy.do_few_pass(graph, cover, passes)
  _ = cover.add(members, edit explorer)
  var proposer = Strategy.new(
    are_few,
    graph,
    reversed,
    sketches,
    ranks,
    radius,
    candidates,
    cover,
    edit explorer,
  )

  var found = List<Pick>(), tightened_at = explorer.work
  while found.size < count and cover.open_count > 0 {
    invariant cover.is_for(graph, radius) and found.size <= max(count, 0)
    invariant are_open(graph, radius, candidates, members + nodes_of(found), passes, cover.is_open)
    invariant are_true_picks(graph, radius, members, passes, found)
    invariant every pick in found { pick.adds > 0 and candidates.has(pick.node) }
    invariant if is_rare(graph, passes) {
      proposer.is_tally_for(graph, radius, candidates)
        and are_best_picks(graph, radius, candidates, members, passes, found)
    }

    cover.tighten_if_due(edit tightened_at, edit explorer)
    node = proposer.propose(cover, edit explorer)
    spec was_open = cover.is_open
    pick = Pick { node, adds: cover.add([node], edit explorer) }
    check(pick, candidates)
    proof one_more_pick(
      graph, radius, candidates, members, passes, found, pick, was_open, cover.is_open,
    )
    proof if is_rare(graph, passes) {
      one_more_best_pick(graph, radius, candidates, members, passes, found, pick, was_open)
    }

    found.push(pick)
  }

  found
}

// That either strategy keeps to this isn't proved, so the claims rest on checking it.
fn check(pick: Pick, candidates: [Int]) {
  claim pick.adds > 0 and candidates.has(pick.node)

  at = candidates.partition_point(other => other < pick.node)
  if candidates.get(at) != pick.node { panic("each pick is a candidate") }
  if pick.adds <= 0 { panic("each pick adds something") }
}

// The claims above are written in terms of these definitions.

pub spec fn nodes_of(all: [Pick]) -> List<Int> { all.map(pick => pick.node) }

// How many passing nodes some nodes cover that the earlier ones don't.
pub spec fn gain(
  graph: Graph,
  radius: Int,
  earlier: [Int],
  passes: fn(Int) -> Bool,
  picked: [Int],
) -> Int {
  range_list(0, graph.node_count()).count(node => {
    passes(node)
      and covers(graph, radius, picked, node)
      and not covers(graph, radius, earlier, node)
  })
}

pub spec fn are_true_picks(
  graph: Graph,
  radius: Int,
  members: [Int],
  passes: fn(Int) -> Bool,
  all: [Pick],
) -> Bool {
  every at, pick in all {
    pick.adds == gain(graph, radius, members + nodes_of(all[..at]), passes, [pick.node])
  }
}

// Whether each passing node that a candidate covers is covered by a member.
pub spec fn leave_nothing(
  graph: Graph,
  radius: Int,
  candidates: [Int],
  members: [Int],
  passes: fn(Int) -> Bool,
) -> Bool {
  every node in 0..graph.node_count() {
    if passes(node) and covers(graph, radius, candidates, node) {
      covers(graph, radius, members, node)
    }
  }
}

// Whether no candidate would have added more than a pick did, or as much with a lower number.
pub spec fn are_best_picks(
  graph: Graph,
  radius: Int,
  candidates: [Int],
  members: [Int],
  passes: fn(Int) -> Bool,
  all: [Pick],
) -> Bool {
  every at, pick in all {
    every other in candidates {
      would_add = gain(graph, radius, members + nodes_of(all[..at]), passes, [other])
      would_add < pick.adds or (would_add == pick.adds and pick.node <= other)
    }
  }
}

// The limit is written out, so that a change to the code's constant can't change the claims.
pub spec fn is_rare(graph: Graph, passes: fn(Int) -> Bool) -> Bool {
  range_list(0, graph.node_count()).count(node => passes(node)) <= 500
}
