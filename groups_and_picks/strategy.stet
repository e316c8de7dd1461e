// The two ways of proposing the next pick, and the choice between them. A tally always proposes the
// best, but searches from every node that passes the test. A shortlist takes a few dozen searches
// for each pick however many pass, but may miss the best.

import ../edges { Graph }
import ../sketch { Sketch }
import ./cover { Cover }
import ./explorer { Explorer }
import ./picking { is_rare }
import ./shortlist { Shortlist }
import ./tally { Tally, is_best }

// With no more passing nodes than this, a search from each is affordable.
const max_passing_for_tally = 500

pub type Strategy = tally(Tally) | shortlist(Shortlist)

// Whether few enough of the graph's nodes pass for a tally, counting those that no candidate
// covers.
internal fn do_few_pass(graph: Graph, cover: Cover, passes: fn(Int) -> Bool) -> Bool {
  proved require cover.is_open.size == graph.node_count() and all_pass(cover.is_open, passes)

  claim result == is_rare(graph, passes)

  // The open nodes are known to pass. If they're too many already, as they usually are, the user's
  // test needn't be asked again.
  proof open_ones_pass(cover.is_open, passes)
  if cover.open_count > max_passing_for_tally { return false }

  var count = 0
  for node in 0..graph.node_count() {
    invariant count == range_list(0, node).count(other => passes(other)) and count <= 500

    count += Int(passes(node))
    if count > max_passing_for_tally { return false }
  }

  true
}

// `are_few` is the answer of `do_few_pass`.
internal fn Strategy.new(
  are_few: Bool,
  graph: Graph,
  reversed: Graph,
  sketches: [Sketch],
  ranks: [F64],
  radius: Int,
  candidates: [Int],
  cover: Cover,
  edit explorer: Explorer,
) -> Strategy {
  from graph, sketches, candidates

  proved require graph.is_reversed_in(reversed)
  proved require every node in candidates { 0 <= node < graph.node_count() }

  claim if are_few { result.is_tally_for(graph, radius, candidates) }

  if are_few {
    return :tally(Tally.new(graph, reversed, radius, candidates, edit explorer))
  }

  :shortlist(
    Shortlist.new(graph, reversed, sketches, ranks, radius, candidates, cover, edit explorer)
  )
}

// Returns a candidate that covers an open node. There has to be one.
internal fn Strategy.propose(edit self, cover: Cover, edit explorer: Explorer) -> Int {
  claim if old self is :tally(was) {
    @is_tally_for(was.graph, was.radius, was.candidates)
      and is_best(was.graph, was.radius, was.candidates, cover.is_open, result)
  }

  match edit self {
    :tally(own) => own.choose(cover.is_open, edit explorer)
    :shortlist(own) => own.choose(cover, edit explorer)
  }
}

// The claims above are written in terms of these definitions.

pub spec fn Strategy.is_tally_for(self, graph: Graph, radius: Int, candidates: [Int]) -> Bool {
  self is :tally(own) and own.is_for(graph, radius, candidates)
}

pub spec fn all_pass(is_open: [Bool], passes: fn(Int) -> Bool) -> Bool {
  every node, each in is_open {
    if each { passes(node) }
  }
}

proof fn open_ones_pass(is_open: [Bool], passes: fn(Int) -> Bool) {
  require all_pass(is_open, passes)

  claim is_open.count(each => each) <= range_list(0, is_open.size).count(node => passes(node))

  if not is_open.is_empty() { open_ones_pass(is_open[..is_open.size - 1], passes) }
}
