import random
import ../model { telling_radii }

test "a node's gain is true, however the cover grows and whenever it's tightened" (seed: u32) {
  var rng = random.new(seed)
  world = model.random_world(edit rng)
  (size, graph, distances) = (world.node_count, world.graph(), world.distances())
  reversed = graph.reversed() else graph
  radii = telling_radii(distances[0])
  radius = radii[rng.below(radii.size)]
  nodes = List.filled_by(size, node => node)
  candidates = nodes.filter(_ => rng.chance(0.5))

  var explorer = Explorer.new(size)
  var cover = Cover.new(graph, reversed, radius, candidates, node => node % 3 > 0, edit explorer)
  var open = nodes.filter(node => {
    node % 3 > 0 and candidates.any(from => model.is_within(distances[from][node], radius))
  })

  for _ in 0..12 {
    expect cover.open_nodes() == open and cover.open_count == open.size
    node = rng.below(size)
    left = open.filter(other => not model.is_within(distances[node][other], radius))
    expect cover.gain_of(node, edit explorer) == open.size - left.size
    if rng.chance(0.5) {
      expect cover.add([node], edit explorer) == open.size - left.size
      open = left
    }

    if rng.chance(0.2) { cover.tighten(edit explorer) }
  }
}
