// Chooses the candidate that adds the most. What one adds can only fall as the cover grows, so an
// old figure is a limit, and it's only worked out again when it's the highest.

import ./answer
import ./cover { Cover }
import ./sketch { Sketch }

// The most that a candidate can add.
data Bid { adds: F64, node: Int }

pub type Chooser { sketches: [Sketch], radius: Int, contenders: Heap<Bid> }

internal fn Chooser.new(
  sketches: [Sketch],
  radius: Int,
  candidates: [Int],
  is_open: [Bool],
) -> Chooser {
  bids = candidates.map(node => Bid {
    adds: if is_exact(sketches[node], radius) {
      sketched_gain(sketches, node, radius, is_open)
    } else {
      F64.infinity()
    },
    node,
  })

  Chooser { sketches, radius, contenders: Heap.of(bids, is_better) }
}

// Returns a candidate that covers an open node. There has to be one.
internal fn Chooser.choose(edit self, edit cover: Cover, is_open: [Bool]) -> Int {
  (sketches, radius) = (@sketches, @radius)
  take_best(edit @contenders, node => if is_exact(sketches[node], radius) {
    sketched_gain(sketches, node, radius, is_open)
  } else {
    F64(cover.try_out([node]).count(covered => is_open[covered]))
  }) else panic("some contender covers an open node")
}

// Takes out the node with the highest gain, and of equals the lowest numbered, or returns none if
// none gains anything. No node's gain may be more than its bid.
fn take_best(edit bids: Heap<Bid>, gain_of: fn(Int) -> F64) -> Int? {
  loop {
    bid = try bids.pop(is_better)
    adds = gain_of(bid.node)
    if adds == 0.0 { continue }
    if adds == bid.adds { return bid.node }
    bids.push(Bid { adds, node: bid.node }, is_better)
  }
}

fn is_better(a: Bid, b: Bid) -> Bool { a.adds > b.adds or (a.adds == b.adds and a.node < b.node) }

fn is_exact(own: Sketch, radius: Int) -> Bool { answer.is_exact_within(own.estimated_from, radius) }

// How many open nodes a node covers, going by its sketch.
fn sketched_gain(sketches: [Sketch], node: Int, radius: Int, is_open: [Bool]) -> F64 {
  var gain = if is_open[node] { 1.0 } else { 0.0 }
  for entry in sketches[node].entries {
    if entry.distance > radius { break }
    if is_open[entry.node] { gain += entry.weight }
  }

  gain
}
