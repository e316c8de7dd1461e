// Counts by amounts on grids that are too large for a test that isn't optimized.
import reach
import ./graphs { grid }

const k = 16

fn average_over_seeds() {
  graph = grid(60)
  var total = 0.0
  for seed in 1..=300 {
    sketches = reach.sketch_all(graph, reach.random_ranks(3600, seed), k)
    :estimate(count) = sketches[1830].count_within_by(10, node => node % 7)
      else panic("an estimate is marked as exact")

    total += count
  }

  mean = total / 300.0
  Console.print("the estimates of 660 average {mean.to_fixed(1)}")
  if (mean / 660.0 - 1.0).abs() >= 0.05 { panic("the estimates are biased") }
}

// This would take minutes if a count looked at the whole graph.
fn count_for_every_node() {
  width = 500
  sketches = reach.sketch_all(grid(width), reach.random_ranks(width * width, seed: 1), k)
  amounts = List.filled_by(width * width, node => node % 7)

  start = Clock.monotonic()
  counts = sketches.map(own => own.count_reachable_by(node => amounts[node]).value())
  elapsed = Clock.monotonic() - start
  Console.print("counted by amounts for {counts.size} nodes in {elapsed}")
  if elapsed > 10s { panic("the counts took too long") }

  // The sketches share their ranks, so their errors don't average out. This is twice the usual one.
  error = counts.sum() / F64(counts.size) / F64(amounts.sum()) - 1.0
  Console.print("  their mean is off by {(error * 100.0).to_fixed(0)}%")
  if error.abs() > 2.0 / F64(k - 1).sqrt() { panic("the estimates are too far off") }
}

fn main() {
  average_over_seeds()
  count_for_every_node()
}
