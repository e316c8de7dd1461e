// The plain version: a slow, simple model that the package has to agree with to the last bit. It
// searches from one node at a time, and adds up every number in order.
import random
import ./edges { Edge }
import ./model { SmallEdge, SmallK, World, is_within }
import ./sketch { Entry }

// A node that some other node can reach. `turn` is its position in the order of the ranks.
data Found { distance: Int, node: u32, turn: Int }
data Arrival { from: Int, length: Int }
data Visit { distance: Int, node: Int }

// The entries of each node's sketch.
pub fn entries(world: World, ranks: [F64], k: Int) -> List<List<Entry>> {
  order = List.filled_by(ranks.size, node => u32(node)).sorted_by(node => ranks[node])

  // A sketch needs k + 1 others, and the searches count a node among its own finds.
  finds = find_all(world, order, min(k, world.node_count) + 2)
  List.filled_by(world.node_count, owner => entries_of(owner, finds[owner], ranks, k))
}

// Each node that a node can reach, itself included, unless `keep` that come earlier in `order` are
// at least as near. The farthest come first, and of those that are equally far, the latest.
fn find_all(world: World, order: [u32], keep: Int) -> List<List<Found>> {
  var arrivals = List.filled(world.node_count, List<Arrival>())
  for edge in world.edges {
    arrivals[edge.to].push(Arrival { from: edge.from, length: edge.length })
    if not world.is_directed {
      arrivals[edge.from].push(Arrival { from: edge.to, length: edge.length })
    }
  }

  var finds = List.filled(world.node_count, List<Found>())
  var bounds = List.filled(world.node_count, Int.max_value())
  for turn, source in order {
    for node in search(arrivals, source, edit bounds) {
      edit own = finds[node]
      var at = own.size
      while at > 0 and own[at - 1].distance <= bounds[node] { at -= 1 }

      own.insert(at, Found { distance: bounds[node], node: source, turn })
      bounds[node] = if own.size < keep { Int.max_value() } else { own[own.size - keep].distance }
    }
  }

  finds
}

// Dijkstra's search, backward from `source`, which only enters a node at less than its bound. It
// returns the nodes that it enters, and lowers the bound of each to its distance.
fn search(arrivals: [List<Arrival>], source: Int, edit bounds: [Int]) -> List<Int> {
  var reached = List<Int>(), waiting = Heap<Visit>()
  if bounds[source] <= 0 { return reached }
  bounds[source] = 0
  waiting.push(Visit { distance: 0, node: source }, is_nearer)
  while waiting.pop(is_nearer) is some(visit) {
    if visit.distance > bounds[visit.node] { continue }
    reached.push(visit.node)
    for arrival in arrivals[visit.node] {
      distance = visit.distance + arrival.length
      if distance < bounds[arrival.from] {
        bounds[arrival.from] = distance
        waiting.push(Visit { distance, node: arrival.from }, is_nearer)
      }
    }
  }

  reached
}

fn is_nearer(a: Visit, b: Visit) -> Bool { a.distance < b.distance }

fn entries_of(owner: Int, finds: [Found], ranks: [F64], k: Int) -> List<Entry> {
  var kept = List<Entry>()

  // The k + 1 lowest ranked so far, with the highest of them on top.
  var lowest = Heap<Found>()

  // Where the entries at the latest distance start. Their threshold isn't known until it's passed.
  var ring = 0
  for found in reverse finds {
    if found.node == owner { continue }
    if threshold(lowest, k) is some(limit) and limit.turn < found.turn { continue }
    if ring < kept.size and kept[ring].distance < found.distance {
      weigh(edit kept[ring..], threshold(lowest, k), ranks)
      ring = kept.size
    }

    if lowest.size > k {
      lowest.replace_first(found, is_later)
    } else {
      lowest.push(found, is_later)
    }

    kept.push(Entry { distance: found.distance, node: found.node, weight: 1.0 })
  }

  weigh(edit kept[ring..], threshold(lowest, k), ranks)
  kept
}

fn is_later(a: Found, b: Found) -> Bool { a.turn > b.turn }

fn threshold(lowest: Heap<Found>, k: Int) -> Found? {
  if lowest.size > k { try lowest.peek() } else { none }
}

fn weigh(edit ring: [Entry], threshold: Found?, ranks: [F64]) {
  limit = threshold else return
  weight = F32(1.0 / ranks[limit.node])
  for edit entry in ring {
    entry.weight = if entry.node == limit.node { 0.0 } else { weight }
  }
}

pub fn count_within(own: [Entry], radius: Int) -> F64 {
  var count = 0.0
  for entry in own {
    if entry.distance <= radius { count += entry.weight }
  }

  count
}

pub fn count_within_by(own: [Entry], radius: Int, amounts: [Int]) -> F64 {
  own
    .filter(entry => entry.distance <= radius)
    .sum(entry => F64(entry.weight) * F64(amounts[entry.node]))
}

pub fn closeness(own: [Entry]) -> F64 {
  var score = 0.0
  for entry in own {
    if entry.distance > 0 { score += F64(entry.weight) / F64(entry.distance) }
  }

  score
}

// Each distance that has pairs, nearest first, and how many it has.
pub fn pairs_by_distance(all: [List<Entry>]) -> List<(Int, F64)> {
  var pairs_at = Map<Int, F64>()
  for own in all {
    for entry in own {
      if entry.weight > 0.0 { pairs_at.get_or_insert(entry.distance, 0.0) += entry.weight }
    }
  }

  pairs_at.map((distance, pairs) => (distance, pairs)).sorted_by(total => total.0)
}

// What `find_all` promises for one node, given that node's true distances.
fn defined_finds(distances: [Int?], order: [u32], keep: Int) -> List<Found> {
  var finds = List<Found>()
  for turn, node in order {
    distance = distances[node] else continue
    if order[..turn].count(earlier => is_within(distances[earlier], distance)) < keep {
      finds.push(Found { distance, node, turn })
    }
  }

  finds.sorted_by(found => (found.distance, found.turn)).reversed()
}

fn expect_defined_finds(world: World, keep: Int, edit rng: random.Rng) {
  var order = List.filled_by(world.node_count, node => u32(node))
  rng.shuffle(edit order)
  expect find_all(world, order, keep)
    == world.distances().map(distances => defined_finds(distances, order, keep))
}

test "pruning loses nothing on small graphs" (
  edges: List<SmallEdge>,
  is_directed: Bool,
  keep: SmallK,
  seed: u32,
) {
  var rng = random.new(seed)
  expect_defined_finds(model.small_world(edges, is_directed), keep, edit rng)
}

test "pruning loses nothing on larger graphs" (keep: SmallK, seed: u32) {
  var rng = random.new(seed)
  world = model.random_world(edit rng)
  expect_defined_finds(world, keep, edit rng)
}

test "a search that's stopped on the short way doesn't record the long way" {
  // 0 reaches 3 in two steps through 1, where the search from 3 is stopped, and directly in nine.
  edges = [
    Edge { from: 0, to: 1 },
    Edge { from: 1, to: 2 },
    Edge { from: 1, to: 3 },
    Edge { from: 0, to: 3, length: 9 },
  ]

  expect find_all(World { node_count: 4, edges, is_directed: true }, [2, 3], 1)[0]
    == [Found { distance: 2, node: 2, turn: 0 }]
}
