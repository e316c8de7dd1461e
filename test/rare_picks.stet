// Picks for a test that few nodes pass, on rings too large for a test that isn't optimized.
import reach { Edge, Graph, Pick, SketchedGraph }

const size = 200_000

fn passes(node: Int) -> Bool {
  node % 1000 == 0 or (100_300 <= node <= 100_699 and node % 40 == 0)
}

fn check(picks: [Pick], expected: Str) {
  written = picks.map(pick => "{pick.node} ({pick.adds})").join(", ")
  if written != expected { panic("the picks are {written}, and not {expected}") }
}

fn main() {
  edges = List.filled_by(size, from => Edge { from, to: (from + 1) % size })
  odd = List.filled_by(size / 2, at => 2 * at + 1)
  for seed in 1..=5 {
    ring = SketchedGraph.new(Graph.undirected(size, edges), reach.random_ranks(size, seed), 16)
    check(ring.pick(200, 3, passes: passes), "100480 (10), 0 (1), 800 (1)")
    check(ring.pick(200, 3, candidates: odd, passes: passes), "100481 (10), 1 (1), 801 (1)")
    check(ring.pick(200, 3, members: [100_300], passes: passes), "100480 (5), 0 (1), 800 (1)")
  }

  one_way = SketchedGraph.new(Graph.directed(size, edges), reach.random_ranks(size, 1), 16)
  check(one_way.pick(400, 3, passes: passes), "100280 (10), 0 (1), 600 (1)")

  // Searching from every candidate would take an hour, since each covers half of the ring.
  start = Clock.monotonic()
  picks = one_way.pick(size / 2, 3, passes: passes)
  elapsed = Clock.monotonic() - start
  Console.print("picked within half of a ring in {elapsed}")
  check(picks, "1000 (111), 100000 (99)")
  if elapsed > 30s { panic("the picks took too long") }
}
