// Small graphs to test with, and their true distances, worked out without any of the package's
// code.
import random
import ./edges { Edge, Graph }

pub const node_count = 8

// With so few nodes and lengths, loops, repeated edges, ties and zero lengths are all common.
pub type SmallNode = Int where 0 <= it < node_count
pub type SmallLength = u32 where it <= 3
pub type SmallK = Int where 1 <= it <= node_count
pub type Quarter = Int where 1 <= it <= 4
pub data SmallEdge { from: SmallNode, to: SmallNode, length: SmallLength }

pub data World { node_count: Int, edges: List<Edge>, is_directed: Bool }

pub fn small_world(edges: [SmallEdge], is_directed: Bool) -> World {
  World {
    node_count,
    edges: edges.map(edge => Edge { from: edge.from, to: edge.to, length: edge.length }),
    is_directed,
  }
}

// A world that's large enough for most searches to be pruned, with lengths of one of several kinds.
pub fn random_world(edit rng: random.Rng) -> World {
  size = rng.between(20, 40)
  (shortest, longest) = [(1, 1), (7, 7), (0, 2), (1, 5), (1, 0xffff_ffff)][rng.below(5)]
  var edges = List<Edge>()
  for _ in 0..rng.between(size, 3 * size) {
    length = u32(rng.between(shortest, longest))
    edges.push(Edge { from: rng.below(size), to: rng.below(size), length })
  }

  World { node_count: size, edges, is_directed: rng.chance(0.5) }
}

pub fn World.graph(self) -> Graph {
  if @is_directed { return Graph.directed(@node_count, @edges) }
  Graph.undirected(@node_count, @edges)
}

// The distance from each node to each, or none if there's no way, by Floyd and Warshall's method.
pub fn World.distances(self) -> List<List<Int?>> {
  var table = List.filled(@node_count, List<Int?>.filled(@node_count, none))
  for node in 0..@node_count { table[node][node] = 0 }
  for edge in @edges {
    shorten(edit table[edge.from][edge.to], edge.length)
    if not @is_directed { shorten(edit table[edge.to][edge.from], edge.length) }
  }

  for via in 0..@node_count {
    for from in 0..@node_count {
      first = table[from][via] else continue
      for to in 0..@node_count {
        second = table[via][to] else continue
        shorten(edit table[from][to], first + second)
      }
    }
  }

  table
}

fn shorten(edit best: Int?, length: Int) { best = min(best else length, length) }

pub fn is_within(distance: Int?, radius: Int) -> Bool {
  distance is some(known) and known <= radius
}

// Nodes in a row, each one hop from the next.
pub fn path(size: Size) -> Graph {
  Graph.undirected(size, List.filled_by(size - 1, at => Edge { from: at, to: at + 1 }))
}

pub fn one_way_streets() -> Graph {
  Graph.directed(5, [
    Edge { from: 0, to: 2, length: 5 },
    Edge { from: 1, to: 2, length: 3 },
    Edge { from: 2, to: 3 },
    Edge { from: 4, to: 0 },
  ])
}

// Ranks for `path(10)`, by which some sketches were worked out by hand.
pub const ten_ranks = [0.5, 0.25, 0.8, 0.1, 0.4, 0.9, 0.2, 0.7, 0.05, 0.6]

// Ranks for a small world, of which many tie.
pub fn tied_ranks(quarters: [Quarter]) -> List<F64> { quarters.map(quarter => F64(quarter) / 4.0) }

// The nodes other than `owner` that are within a radius of it, given its distances.
pub fn neighborhood(owner: Int, distances: [Int?], radius: Int) -> List<Int> {
  nodes = List.filled_by(distances.size, node => node)
  nodes.filter(node => node != owner and is_within(distances[node], radius))
}

// The radii on both sides of each place where a count can change, and the extremes, in order.
pub fn telling_radii(distances: [Int?]) -> List<Int> {
  var radii: List<Int> = [Int.min_value(), Int.max_value()]
  for distance in distances {
    if distance is some(known) { radii.extend([known - 1, known]) }
  }

  radii.sort()
  radii.dedup()
  radii
}

type Shape = scattered | hubs | grid | chain | islands

// A world of any of the shapes and kinds of length that the searches treat differently.
pub fn varied_world(size: Size, edit rng: random.Rng) -> World {
  shape = Shape.all[rng.below(Shape.all.size)]
  width = size.isqrt()
  var ends = List<(Int, Int)>()
  for node in 1..size {
    match shape {
      :scattered => for _ in 0..rng.below(5) { ends.push((node, rng.below(size))) }
      :hubs => for _ in 0..3 {
        ends.push((node, rng.below(1 + rng.below(1 + rng.below(node)))))
      }
      :grid => ends.extend([(node, node - 1), (node, max(node - width, 0))])
      :chain => ends.push((node, node - 1))
      :islands => for _ in 0..2 { ends.push((node, node - rng.below(1 + node % 40))) }
    }
  }

  longest: Int = 0xffff_ffff
  kinds = [(1, 1), (1, 1), (1, 1), (0, 0), (longest, longest), (0, 2), (1, 1000), (1, longest)]
  (low, high) = kinds[rng.below(kinds.size)]
  is_skewed = low < high and rng.chance(0.3)
  edges = ends.map(pair => {
    length = u32(rng.between(low, high) >> if is_skewed { rng.below(32) } else { 0 })
    (from, to) = if rng.chance(0.3) { (pair.1, pair.0) } else { pair }
    Edge { from, to, length }
  })

  World { node_count: size, edges, is_directed: rng.chance(0.4) }
}

// Ranks that are random, or that are accepted though they aren't: tied, following the nodes'
// numbers, or so small that the weights are huge and their sums are rounded.
pub fn varied_ranks(size: Size, edit rng: random.Rng) -> List<F64> {
  kind = rng.below(6)
  List.filled_by(size, node => match kind {
    0 => F64(rng.between(1, 8)) / 8.0
    1 => (F64(node / 50) + rng.float()) / F64(size / 50 + 1)
    2 => (0.001 + 0.999 * rng.float()).powi(8)
    else => rng.float()
  })
}

// A varied world, or a plain road, with a few hubs added. Each hub has a route to each of the first
// nodes, at a length that rises or falls along them, and as many edges again lead to it.
pub fn hub_world(size: Size, edit rng: random.Rng) -> World {
  (hub_count, feeder_count) = (rng.between(1, 3), rng.between(1, 60))
  towns = size - hub_count - feeder_count
  var edges = if rng.chance(0.5) { varied_world(towns, edit rng).edges } else { road(towns) }
  for hub in towns..towns + hub_count {
    (slope, is_rising) = (rng.between(0, 3), rng.chance(0.5))
    for town in 0..towns {
      length = u32(1 + slope * if is_rising { town } else { towns - town })
      edges.push(Edge { from: hub, to: town, length })
    }

    for _ in 0..rng.between(1, 6) * towns {
      edges.push(Edge { from: size - 1 - rng.below(feeder_count), to: hub, length: u32(8 * size) })
    }
  }

  World { node_count: size, edges, is_directed: rng.chance(0.8) }
}

fn road(size: Size) -> List<Edge> {
  var edges = List<Edge>()
  for to in 1..size {
    edges.extend([Edge { from: to - 1, to }, Edge { from: to, to: to - 1 }])
  }

  edges
}
