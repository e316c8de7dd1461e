// Chooses the next pick without searching from every candidate, when too many pass for a tally.
//
// The choice is truly the best of the contenders, whose gains are never estimated. A candidate with
// at most k others in the radius is one from the start, since its sketch lists all that it covers.
// The rest need a search each, so before each pick just a few join: those whose sketches promise
// the most, and those that cover the most of a sample of what's left. The sample finds what the
// sketches can't see, such as the nodes that pass a rare test.

import ../answer
import ../edges { Graph }
import ../sketch { Sketch }
import ./cover { Cover }
import ./explorer { Explorer }

// These set how many searches a pick takes.
const joining_by_sketch = 24
const sample_size = 16
const joining_by_sample = 8

// What a candidate would have gained when it was last looked at. That only falls as the cover
// grows, so it's only worked out again when it's the highest.
data Bid { gain: F64, node: Int }

pub type Shortlist {
  graph: read Graph,
  sketches: [Sketch],
  radius: Int,
  contenders: Heap<Bid>,
  // The candidates that haven't joined, and the estimates of those whose sketches promise anything.
  is_waiting: List<Bool>,
  waiting_count: Int,
  estimates: Heap<Bid>,
  // The open nodes, in the order that they'll be sampled, and some that are covered by now.
  to_sample: Deque<Int>,
  // These keep a search back from a sampled node to the paths that lead from a waiting candidate.
  limits: List<Int>,
}

internal fn Shortlist.new(
  graph: Graph,
  reversed: Graph,
  sketches: [Sketch],
  ranks: [F64],
  radius: Int,
  candidates: [Int],
  cover: Cover,
  edit explorer: Explorer,
) -> Shortlist {
  from graph, sketches

  var exact = List<Bid>(), estimated = List<Bid>(), is_waiting = List.filled(sketches.size, false)
  for node in candidates {
    bid = Bid { gain: sketched_gain(sketches, node, radius, cover.is_open), node }
    is_waiting[node] = not is_exact(sketches[node], radius)
    if is_waiting[node] { estimated.push(bid) } else { exact.push(bid) }
  }

  // The highest ranked come first, since the fewest sketches list them.
  var to_sample = Deque<Int>()
  for node in cover.open_nodes().sorted_by(node => -ranks[node]) { to_sample.push_back(node) }

  Shortlist {
    graph,
    limits: explorer.slack(reversed, estimated.map(bid => bid.node), radius),
    sketches,
    radius,
    contenders: Heap.of(exact, is_better),
    is_waiting,
    waiting_count: estimated.size,
    estimates: Heap.of(estimated, is_better),
    to_sample,
  }
}

// Returns a candidate that covers an open node. There has to be an open node, and each has to have
// a candidate that covers it. So the sample always leaves a contender that gains something.
internal fn Shortlist.choose(edit self, cover: Cover, edit explorer: Explorer) -> Int {
  if @waiting_count > 0 {
    @join_by_sketch(cover)
    @join_by_sample(cover, edit explorer)
  }

  (sketches, radius) = (@sketches, @radius)
  take_best(edit @contenders, node => if is_exact(sketches[node], radius) {
    sketched_gain(sketches, node, radius, cover.is_open)
  } else {
    F64(cover.gain_of(node, edit explorer))
  }) else panic("some contender covers an open node")
}

fn Shortlist.join_by_sketch(edit self, cover: Cover) {
  (sketches, radius) = (@sketches, @radius)
  for _ in 0..joining_by_sketch {
    best = take_best(edit @estimates, node => sketched_gain(sketches, node, radius, cover.is_open))
    @join(best else return, cover)
  }
}

fn Shortlist.join_by_sample(edit self, cover: Cover, edit explorer: Explorer) {
  var sample = List<Int>(), hits = Map<Int, Int>()
  while sample.size < sample_size and @to_sample.pop_front() is some(node) {
    if cover.is_open[node] { sample.push(node) }
  }

  for node in sample {
    @to_sample.push_back(node)
    for found in explorer.search(@graph, [node], @radius, @limits) {
      if @is_waiting[found.node] { hits.increment(found.node) }
    }
  }

  // A fraction breaks ties in favor of those that reach the most, and so may cover more unseen.
  bids = hits.map((node, count) => {
    size = @sketches[node].count_within(@radius).value()
    Bid { gain: F64(count) + size / (size + 1.0), node }
  })

  var best = Heap.of(bids, is_better)
  for _ in 0..joining_by_sample { @join(best.pop(is_better)?.node else return, cover) }
}

fn Shortlist.join(edit self, node: Int, cover: Cover) {
  if not @is_waiting[node] { return }
  @is_waiting[node] = false
  @waiting_count -= 1
  @contenders.push(Bid { gain: F64(cover.open_count), node }, is_better)
}

// Takes out the node with the highest gain, and of equals the lowest numbered, or returns none if
// none gains anything. No node's gain may be more than its bid.
fn take_best(edit bids: Heap<Bid>, gain_of: fn(Int) -> F64) -> Int? {
  loop {
    bid = try bids.pop(is_better)
    gain = gain_of(bid.node)
    if gain == 0.0 { continue }
    if gain == bid.gain { return bid.node }
    bids.push(Bid { gain, node: bid.node }, is_better)
  }
}

fn is_better(a: Bid, b: Bid) -> Bool { a.gain > b.gain or (a.gain == b.gain and a.node < b.node) }

fn is_exact(own: Sketch, radius: Int) -> Bool { answer.is_exact_within(own.estimated_from, radius) }

// How many open nodes a node covers, going by its sketch.
fn sketched_gain(sketches: [Sketch], node: Int, radius: Int, is_open: [Bool]) -> F64 {
  var gain = if is_open[node] { 1.0 } else { 0.0 }
  for entry in sketches[node].entries {
    if entry.distance > radius { break }
    if is_open[entry.node] { gain += entry.weight }
  }

  gain
}
