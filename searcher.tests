import random
import ./model

test "an unpruned search finds the true distances, wherever a heap takes over" (seed: u32) {
  var rng = random.new(seed)
  world = model.varied_world(rng.between(1, 50), edit rng)
  graph = world.graph()
  layout = Cells<u64, 16>.new(graph, cells.cluster(graph, 16))
  cutoffs = List.filled(layout.count() * 16, u64(Int.max_value()))
  distances = world.distances()
  var searcher = Searcher<u64, 16>.new(cutoffs, [-1, 0, 7, 1000][rng.below(4)])
  for source, slot in layout.slots {
    var found = copy cutoffs
    _ = searcher.search(layout, cutoffs, slot, u64(rng.below(4)), (cell, row) => {
      found.chunk(cell, 16).copy_from(row)
    })

    expect layout.slots.map(from => Int(found[from]))
      == distances.map(row => row[source] else Int.max_value())
  }
}
