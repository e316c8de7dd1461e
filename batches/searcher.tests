import random
import ../model
import ../specs/batch_charts { Chart }
import ../specs/truth { Job }

test "an unpruned search finds the true distances, wherever a heap takes over" (seed: u32) {
  var rng = random.new(seed)
  world = model.varied_world(rng.between(1, 50), edit rng)
  graph = world.graph()
  nodes = cells.cluster(graph, 16)

  // A run doesn't read this.
  chart: ProofOnly<Chart> =
    proof_only(Chart { job: Job { graph, sources: [], k: 1 }, nodes, endless: 0 })
  layout = Cells<u64, 16>.new(graph, nodes, chart)
  cutoffs = List.filled(layout.count() * 16, u64(Int.max_value()))
  distances = world.distances()
  var searcher = Searcher<u64, 16>.new(cutoffs, [-1, 0, 7, 1000][rng.below(4)])
  for source, slot in layout.slots {
    var found = copy cutoffs
    count = searcher.search(layout, cutoffs, slot, u64(rng.below(4)), chart)
    for at in 0..count {
      found.chunk(searcher.visited[at], 16).copy_from(searcher.collect(cutoffs, at, count))
    }

    expect layout.slots.map(from => Int(found[from]))
      == distances.map(row => row[source] else Int.max_value())
  }
}
