// Chooses how a graph is sketched. Hops and batches give the very same sketches, so only the time
// is at stake.
//
// Batches take any graph. Hops need all of its edges to be equally long, and are then many times
// faster if its paths are short. But where they're long, each hop finds little and still has its
// price. Nothing cheap tells in advance how long the paths are, so hops are tried first, on a
// budget. If they overrun it, what they found is thrown away, and batches start afresh.

import ./batches/batches
import ./edges { Graph }
import ./hops/hops { Effort }
import ./ranking { Source }
import ./sketch { Sketch }
import ./specs/truth { Job }
import ./task { Task }

// Hops have to stay within both of a budget's limits, which catch different graphs.
// - They may handle `keys_per_find` keys for each one that's new. On a road or a ring, whole rows
//   are written again and again for the sake of a key or two.
// - They have to be `speedup` times as fast as batches would have been in finding as much. Beside a
//   long chain, a dense part has its edges read at each hop, though it makes few rows. This limit
//   is why equal lengths never take more than a few times as long as unequal ones.
table Budget | keys_per_find: Int | speedup: Int {
  tight      | 3                  | 4
  loose      | 12                 | 1
}

// A hop looks at each node even if it makes no row, and that's charged as a quarter of a key.
// Otherwise hops that change only a few nodes of a large graph would seem to be free.
const nodes_per_key = 4

// These were measured, in the time to mark a key or to OR a plane. A hop pays for each block and
// node, and for each edge whose news it reads.
const block_cost = 256
const node_cost = 2
const news_cost = 8

// Batches without cells pay to lay out each edge, for each find, and to follow each edge back from
// a find.
const layout_cost = 48
const find_cost = 192
const follow_cost = 6

internal fn sketch_all(graph: Graph, sources: [Source], k: Int) -> List<Sketch> {
  spec job = Job { graph, sources, k }

  proved require job.is_valid()

  claim job.are_sketches(result)

  task = Task.new(graph, sources, k)
  var budget = Budget.tight
  hops.sketch_all(task, effort => should_go_on(edit budget, effort, graph))
    else batches.sketch_all(task)
}

// Batches are far faster than their costs above if they can use cells, so hops then only get the
// tight budget. Finding that out takes time too, so it waits until that budget is overrun.
fn should_go_on(edit budget: Budget, effort: Effort, graph: Graph) -> Bool {
  if budget is :tight and not budget.allows(effort, graph) and not batches.can_use_cells(graph) {
    budget = :loose
  }

  budget.allows(effort, graph)
}

fn Budget.allows(self, effort: Effort, graph: Graph) -> Bool {
  effort.keys + effort.nodes / nodes_per_key <= @keys_per_find * effort.found
    and @speedup * cost_by_hops(effort) <= cost_by_batches(effort, graph)
}

fn cost_by_hops(effort: Effort) -> Int {
  block_cost * effort.blocks
    + node_cost * effort.nodes
    + news_cost * effort.news_read
    + effort.merging
}

fn cost_by_batches(effort: Effort, graph: Graph) -> Int {
  layout_cost * graph.edge_count() + find_cost * effort.found + follow_cost * effort.edges_to_finds
}
