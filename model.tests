// Small graphs to test with, and their true distances, worked out without any of the package's
// code.
import random
import ./edges { Edge, Graph }

pub const node_count = 8

// With so few nodes and lengths, loops, repeated edges, ties and zero lengths are all common.
pub type SmallNode = Int where 0 <= it < node_count
pub type SmallLength = u32 where it <= 3
pub type SmallK = Int where 1 <= it <= node_count
pub data SmallEdge { from: SmallNode, to: SmallNode, length: SmallLength }

pub data World { node_count: Int, edges: List<Edge>, is_directed: Bool }

pub fn small_world(edges: [SmallEdge], is_directed: Bool) -> World {
  World {
    node_count,
    edges: edges.map(edge => Edge { from: edge.from, to: edge.to, length: edge.length }),
    is_directed,
  }
}

// A world that's large enough for most searches to be pruned, with lengths of one of several kinds.
pub fn random_world(edit rng: random.Rng) -> World {
  size = rng.between(20, 40)
  (shortest, longest) = [(1, 1), (7, 7), (0, 2), (1, 5), (1, 0xffff_ffff)][rng.below(5)]
  var edges = List<Edge>()
  for _ in 0..rng.between(size, 3 * size) {
    length = u32(rng.between(shortest, longest))
    edges.push(Edge { from: rng.below(size), to: rng.below(size), length })
  }

  World { node_count: size, edges, is_directed: rng.chance(0.5) }
}

pub fn World.graph(self) -> Graph {
  if @is_directed { return Graph.directed(@node_count, @edges) }
  Graph.undirected(@node_count, @edges)
}

// The distance from each node to each, or none if there's no way, by Floyd and Warshall's method.
pub fn World.distances(self) -> List<List<Int?>> {
  var table = List.filled(@node_count, List<Int?>.filled(@node_count, none))
  for node in 0..@node_count { table[node][node] = 0 }
  for edge in @edges {
    shorten(edit table[edge.from][edge.to], edge.length)
    if not @is_directed { shorten(edit table[edge.to][edge.from], edge.length) }
  }

  for via in 0..@node_count {
    for from in 0..@node_count {
      first = table[from][via] else continue
      for to in 0..@node_count {
        second = table[via][to] else continue
        shorten(edit table[from][to], first + second)
      }
    }
  }

  table
}

fn shorten(edit best: Int?, length: Int) { best = min(best else length, length) }

pub fn is_within(distance: Int?, radius: Int) -> Bool {
  distance is some(known) and known <= radius
}

// Nodes in a row, each one hop from the next.
pub fn path(size: Size) -> Graph {
  Graph.undirected(size, List.filled_by(size - 1, at => Edge { from: at, to: at + 1 }))
}

// The nodes other than `owner` that are within a radius of it, given its distances.
pub fn neighborhood(owner: Int, distances: [Int?], radius: Int) -> List<Int> {
  nodes = List.filled_by(distances.size, node => node)
  nodes.filter(node => node != owner and is_within(distances[node], radius))
}

// The radii on both sides of each place where a count can change, and the extremes, in order.
pub fn telling_radii(distances: [Int?]) -> List<Int> {
  var radii: List<Int> = [Int.min_value(), Int.max_value()]
  for distance in distances {
    if distance is some(known) { radii.extend([known - 1, known]) }
  }

  radii.sort()
  radii.dedup()
  radii
}
