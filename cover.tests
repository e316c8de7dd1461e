import random
import ./model { SmallEdge, SmallNode, World, is_within, telling_radii }

// Each step's members are tried out, which must change nothing, and then added if it says so.
fn expect_true_covers(world: World, radius: Int, is_outward: Bool, steps: [(List<Int>, Bool)]) {
  distances = world.distances()
  graph = if is_outward { world.graph().reversed() else world.graph() } else { world.graph() }
  var cover = Cover.new(graph, radius), left = List.filled_by(world.node_count, node => u32(node))
  for (members, is_added) in steps {
    expected = left.filter(node => members.any(member => {
      is_within(if is_outward { distances[member][node] } else { distances[node][member] }, radius)
    }))

    expect cover.try_out(members).sorted() == expected
    if is_added {
      expect cover.add(members).sorted() == expected
      left.retain(node => not expected.has(node))
    }
  }
}

type SmallRadius = Int where -1 <= it <= 6

test "members cover just what's newly within the radius, on small graphs" (
  edges: List<SmallEdge>,
  is_directed: Bool,
  is_outward: Bool,
  radius: SmallRadius,
  steps: List<(SmallNode, Bool)>,
) {
  expect_true_covers(
    model.small_world(edges, is_directed),
    radius,
    is_outward,
    steps.map(((member, is_added)) => (List.filled(1, Int(member)), is_added)),
  )
}

test "members cover just what's newly within the radius, on larger graphs" (seed: u32) {
  var rng = random.new(seed)
  world = model.random_world(edit rng)
  radii = telling_radii(world.distances()[0])
  steps = List.filled_by(12, _ => {
    (List.filled_by(rng.below(3), _ => rng.below(world.node_count)), rng.chance(0.5))
  })

  expect_true_covers(world, radii[rng.below(radii.size)], rng.chance(0.5), steps)
}
