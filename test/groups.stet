// Times groups and picks at the sizes that they're meant for, and checks their answers.
import graph { Network }
import random
import reach { Graph, SketchedGraph }
import ./graphs { grid_edges, social_edges }

const k = 16

// Sketches a grid, and counts within 50 hops of 10,000 groups of five.
fn compare_groups() {
  width = 300
  var rng = random.new(1)
  edges = grid_edges(width * width)
  groups = List.filled_by(10_000, _ => List.filled_by(5, _ => rng.below(width * width)))
  start = Clock.monotonic()
  grid = Graph.undirected(width * width, edges)
  sketched = SketchedGraph.new(grid, reach.random_ranks(width * width, seed: 1), k)
  counts = groups.map(members => sketched.group(members).count_within(50).value())
  elapsed = Clock.monotonic() - start
  Console.print("sketched a grid and counted for {groups.size} groups in {elapsed}")
  if elapsed > 10s { panic("the groups took too long") }

  nodes = List.filled_by(width * width, node => node)
  var squared_errors = 0.0
  for at, members in groups[..100] {
    truth = nodes.count(node => members.any(member => {
      (node / width - member / width).abs() + (node % width - member % width).abs() <= 50
    }))

    squared_errors += (counts[at] / F64(truth) - 1.0).powi(2)
  }

  // The groups share their ranks, so their errors don't average out. This is twice the usual one.
  typical_error = (squared_errors / 100.0).sqrt()
  Console.print("  counts are typically off by {(typical_error * 100.0).to_fixed(0)}%")
  if typical_error > 2.0 / F64(k - 1).sqrt() { panic("the estimates are too far off") }
}

// Makes fifty picks within 2 hops, and checks each by the standard graph library's lists.
fn pick_from_a_million() {
  node_count = 1_000_000
  edges = social_edges(node_count, 5 * node_count)
  ranks = reach.random_ranks(node_count, seed: 2)
  sketched = SketchedGraph.new(Graph.undirected(node_count, edges), ranks, k)

  start = Clock.monotonic()
  picks = sketched.pick(radius: 2, count: 50)
  elapsed = Clock.monotonic() - start
  Console.print("{picks.size} picks cover {picks.sum(pick => pick.adds)} nodes, and took {elapsed}")
  if picks.size != 50 { panic("there are too few picks") }
  if elapsed > 20s { panic("the picks took too long") }

  network = Network.undirected(node_count, edges.map(edge => (edge.from, edge.to)))
    else panic("the edges are valid")

  var covered = Set<Int>()
  for pick in picks {
    before = covered.size
    covered.add(pick.node)
    for friend in network.successors(pick.node) {
      covered.add(friend)
      for other in network.successors(friend) { covered.add(other) }
    }

    if pick.adds != covered.size - before { panic("a pick's number is wrong") }
  }
}

fn main() {
  compare_groups()
  pick_from_a_million()
}
