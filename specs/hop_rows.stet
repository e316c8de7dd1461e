// What a node's row should hold after each hop, and how that follows from its neighbors' rows.
// Nothing here is compiled.

import ../edges { Edge }
import ../hops/row_merger { Goal }
import ../ranking { turn_of }
import ./truth { Job, count_before, count_is_no_more, is_within }
import ./walks { distance, no_path }

// How many hops away each turn's node is, from one node, and how many turns a row holds.
pub spec data Reach { hops: List<Int>, keep: Int }

pub spec fn Reach.has(self, turn: Int, hop: Int) -> Bool {
  0 <= turn < @hops.size and is_within(@hops[turn], hop)
}

// The lowest turns within so many hops.
pub spec fn Reach.turns(self, hop: Int) -> List<Int> {
  opaque
  @turns_before(@hops.size, hop)
}

spec fn Reach.turns_before(self, end: Int, hop: Int) -> List<Int> {
  if end <= 0 { return [] }
  before = @turns_before(end - 1, hop)
  if @has(end - 1, hop) and before.size < @keep { before + [end - 1] } else { before }
}

// The row that comes after this many hops.
pub spec fn Reach.goal(self, hop: Int) -> Goal {
  opaque

  claim result.keep == @keep and result.keys.size == @turns(hop + 1).size
  claim every at, turn in @turns(hop + 1) { result.keys[at] == 2 * turn + Int(not @has(turn, hop)) }

  Goal { keys: @turns(hop + 1).map(turn => 2 * turn + Int(not @has(turn, hop))), keep: @keep }
}

pub spec fn Reach.limit(self, hop: Int) -> Int {
  turns = @turns(hop)
  if turns.size == @keep and @keep > 0 { 2 * turns[@keep - 1] + 2 } else { 2 * @hops.size + 1 }
}

// Whether the next hop adds nothing to the row.
pub spec fn Reach.is_still(self, hop: Int) -> Bool {
  opaque
  every turn in @turns(hop + 1) { @has(turn, hop) }
}

pub spec fn Reach.is_still_between(self, from: Int, to: Int) -> Bool {
  every hop in from..to { @is_still(hop) }
}

// Whether all that's within `hop` hops of one node is within one more of another.
pub spec fn Reach.feeds(self, other: Reach, hop: Int) -> Bool {
  opaque
  @keep == other.keep and @hops.size == other.hops.size and every turn in 0..@hops.size {
    if @has(turn, hop) { other.has(turn, hop + 1) }
  }
}

spec fn Reach.are_lowest(self, turns: [Int], end: Int, hop: Int) -> Bool {
  turns.size == min(@keep, count_before(@hops, end, hop))
    and turns.strictly_sorted((a, b) => a < b)
    and (every at, turn in turns {
      turn < end and @has(turn, hop) and count_before(@hops, turn, hop) == at
    })
    and every turn in 0..end {
      if @has(turn, hop) and count_before(@hops, turn, hop) < @keep {
        count_before(@hops, turn, hop) < turns.size
          and turns[count_before(@hops, turn, hop)] == turn
      }
    }
}

proof fn turns_before_are_lowest(reach: Reach, end: Int, hop: Int) {
  require reach.keep >= 1, 0 <= end <= reach.hops.size

  claim reach.are_lowest(reach.turns_before(end, hop), end, hop)

  if end > 0 { turns_before_are_lowest(reach, end - 1, hop) }
}

pub proof fn turns_are_lowest(reach: Reach, hop: Int) {
  require reach.keep >= 1

  spec turns = reach.turns(hop)

  claim turns.size == min(reach.keep, count_before(reach.hops, reach.hops.size, hop))
  claim turns.strictly_sorted((a, b) => a < b)
  claim every at, turn in turns {
    reach.has(turn, hop) and count_before(reach.hops, turn, hop) == at
  }

  turns_before_are_lowest(reach, reach.hops.size, hop)
}

pub proof fn place_in_row(reach: Reach, hop: Int, turn: Int) {
  require reach.keep >= 1, reach.has(turn, hop)

  spec turns = reach.turns(hop)
  spec at = count_before(reach.hops, turn, hop)

  claim if at < reach.keep {
    at < turns.size and turns[at] == turn
  } else {
    turns.size == reach.keep and turns[reach.keep - 1] < turn
  }

  turns_before_are_lowest(reach, reach.hops.size, hop)
}

pub proof fn goal_is_valid(reach: Reach, hop: Int) {
  require reach.keep >= 1

  claim reach.goal(hop).is_valid()

  turns_are_lowest(reach, hop + 1)
}

pub proof fn goal_covers(reach: Reach, hop: Int, turn: Int) {
  require reach.keep >= 1, reach.has(turn, hop + 1)

  claim reach.goal(hop).covers(2 * turn + 1)
  claim if reach.has(turn, hop) { reach.goal(hop).covers(2 * turn) }

  place_in_row(reach, hop + 1, turn)
}

// A turn that's among a node's lowest was under each neighbor's limit, and in its row if it had it.
pub proof fn was_passed_on(other: Reach, reach: Reach, hop: Int, turn: Int) {
  require reach.keep >= 1, other.feeds(reach, hop), reach.turns(hop + 1).has(turn)

  claim 2 * turn + 1 < other.limit(hop) and reach.has(turn, hop + 1)
  claim if other.has(turn, hop) { other.turns(hop).has(turn) }

  turns_are_lowest(reach, hop + 1)
  turns_are_lowest(other, hop)
  count_is_no_more(other.hops, hop, reach.hops, hop + 1, turn)
}

pub proof fn still_row_stays(reach: Reach, hop: Int) {
  require reach.keep >= 1, reach.is_still(hop)

  claim reach.turns(hop + 1) == reach.turns(hop)

  still_before(reach, hop, reach.hops.size)
}

proof fn still_before(reach: Reach, hop: Int, end: Int) {
  require reach.keep >= 1, reach.is_still(hop), 0 <= end <= reach.hops.size

  claim reach.turns_before(end, hop + 1) == reach.turns_before(end, hop)

  if end > 0 { still_before(reach, hop, end - 1) }
}

pub proof fn still_rows_stay(reach: Reach, from: Int, to: Int) {
  require reach.keep >= 1, from <= to, reach.is_still_between(from, to)
  decreases to - from

  claim reach.turns(to) == reach.turns(from)

  if from < to {
    still_rows_stay(reach, from, to - 1)
    still_row_stays(reach, to - 1)
  }
}

pub proof fn rows_do_not_shrink(reach: Reach, hop: Int) {
  require reach.keep >= 1

  claim reach.turns(hop).size <= reach.turns(hop + 1).size <= reach.keep

  turns_are_lowest(reach, hop)
}

// A node that has the lowest turns of all has no use for others.
pub proof fn lowest_of_all_is_still(reach: Reach, hop: Int) {
  require reach.keep >= 1, reach.limit(hop) == 2 * reach.keep

  claim reach.is_still(hop)

  turns_are_lowest(reach, hop)
  prove every turn in reach.turns(hop + 1) { reach.has(turn, hop) } by {
    was_passed_on(reach, reach, hop, turn)
  }
}

// From here on, the hops are those of a graph whose edges are all equally long.

pub spec fn counts_hops(job: Job) -> Bool {
  opaque

  claim if result { job.is_valid() and job.graph.longest_length() > 0 }

  job.is_valid() and job.graph.longest_length() > 0 and every edge: Edge {
    if job.graph.has_link(edge) { edge.length == job.graph.longest_length() }
  }
}

spec fn in_hops(length: Int, step: Int) -> Int {
  opaque
  if length < no_path and step > 0 { length / step } else { no_path }
}

pub spec fn reach_of(job: Job, node: Int) -> Reach {
  opaque

  claim result.keep == job.keep() and result.hops.size == job.size()

  Reach {
    hops: job.distances_from(node).map(length => in_hops(length, job.graph.longest_length())),
    keep: job.keep(),
  }
}

spec fn is_multiple(length: Int, step: Int) -> Bool {
  opaque
  length == in_hops(length, step) * step and 0 <= in_hops(length, step) <= length
}

proof fn distance_is_multiple(job: Job, from: Int, to: Int) {
  require counts_hops(job), distance(job.graph, from, to) < no_path

  spec step = job.graph.longest_length()

  claim is_multiple(distance(job.graph, from, to), step)

  walks.distance_to_itself(job.graph, to)

  walks.holds_all_the_way(
    job.graph,
    from,
    to,
    node => is_multiple(distance(job.graph, node, to), step),
  )
}

pub proof fn hops_are_distances(job: Job, node: Int, turn: Int) {
  require counts_hops(job), 0 <= turn < job.size()

  spec length = job.distances_from(node)[turn]
  spec hops = reach_of(job, node).hops[turn]

  claim if length < no_path {
    0 <= hops <= length and length == hops * job.graph.longest_length()
  } else {
    hops == no_path
  }

  if length < no_path { distance_is_multiple(job, node, job.sources[turn].node) }
}

pub proof fn hops_compare_as_distances(job: Job, node: Int, turn: Int, hop: Int) {
  require counts_hops(job), 0 <= turn < job.size()

  claim reach_of(job, node).has(turn, hop)
    == is_within(job.distances_from(node)[turn], hop * job.graph.longest_length())

  hops_are_distances(job, node, turn)
}

// Whether these are the nodes that a node has an edge to.
pub spec fn are_neighbors(job: Job, node: Int, others: [u32]) -> Bool {
  opaque
  every edge: Edge {
    if edge.from == node and edge.length == job.graph.longest_length() {
      job.graph.has_link(edge) == any other in others { other == edge.to }
    }
  }
}

pub proof fn neighbor_feeds(job: Job, node: Int, others: [u32], other: u32, hop: Int) {
  require counts_hops(job),
    0 <= node < job.size(),
    are_neighbors(job, node, others),
    others.has(other)

  claim other < job.size() and reach_of(job, other).feeds(reach_of(job, node), hop)

  edge = Edge { from: node, to: other, length: u32(job.graph.longest_length()) }
  prove every turn in 0..job.size() {
    if reach_of(job, other).has(turn, hop) { reach_of(job, node).has(turn, hop + 1) }
  } by {
    walks.one_edge_farther(job.graph, edge, job.sources[turn].node)
  }
}

// Whether a node's row has a turn, and has just changed.
pub spec fn Reach.passes_on(self, turn: Int, hop: Int) -> Bool {
  @turns(hop).has(turn) and (hop == 0 or not @is_still(hop - 1))
}

pub proof fn new_turn_was_passed_on(job: Job, node: Int, others: [u32], hop: Int, turn: Int) {
  require counts_hops(job), 0 <= node < job.size(), are_neighbors(job, node, others), hop >= 0
  require reach_of(job, node).turns(hop + 1).has(turn), not reach_of(job, node).has(turn, hop)

  claim any other in others { reach_of(job, other).passes_on(turn, hop) }

  turns_are_lowest(reach_of(job, node), hop + 1)
  source = job.sources[turn].node
  walks.distance_to_itself(job.graph, source)
  walks.has_a_first_edge(job.graph, node, source)
  prove every edge: Edge {
    if edge.from == node and walks.is_on_the_way(job.graph, edge, source) {
      others.has(u32.of(edge.to) else 0)
        and reach_of(job, u32.of(edge.to) else 0).passes_on(turn, hop)
    }
  } by {
    first_edge_passes_on(job, edge, others, hop, turn)
  }
}

proof fn first_edge_passes_on(job: Job, edge: Edge, others: [u32], hop: Int, turn: Int) {
  require counts_hops(job), are_neighbors(job, edge.from, others), hop >= 0, 0 <= turn < job.size()
  require reach_of(job, edge.from).turns(hop + 1).has(turn),
    reach_of(job, edge.from).hops[turn] == hop + 1
  require walks.is_on_the_way(job.graph, edge, job.sources[turn].node)

  claim 0 <= edge.to < job.size()
    and others.has(u32(edge.to))
    and reach_of(job, edge.to).passes_on(turn, hop)

  hops_are_distances(job, edge.to, turn)
  neighbor_feeds(job, edge.from, others, u32(edge.to), hop)
  was_passed_on(reach_of(job, edge.to), reach_of(job, edge.from), hop, turn)
}

pub proof fn starts_with_itself(job: Job, node: Int) {
  require counts_hops(job), 0 <= node < job.size()

  spec own = turn_of(job.sources, node)
  spec reach = reach_of(job, node)

  claim reach.turns(0) == [own] and reach.has(own, 0)

  truth.has_one_turn(job, node)
  prove every turn in 0..job.size() { reach.has(turn, 0) == (turn == own) } by {
    if turn != own and job.distances_from(node)[turn] < no_path {
      walks.has_a_first_edge(job.graph, node, job.sources[turn].node)
    }
  }

  turns_are_lowest(reach, 0)
  prove reach.turns(0).size >= 1
    and reach.turns(0)[0] == own
    and reach.turns(0)[reach.turns(0).size - 1] == own
}
