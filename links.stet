// A graph's edges, listed under one of their ends. They're sorted in two steps, so that all cores
// can work at once and each writes within its cache: first into ranges of nodes, and then by node.

import parallel
import ./edges { Edge }

// Node i is linked to `others[starts[i]..starts[i + 1]]`, in the order that the edges were given.
// `lengths` matches `others`, or is empty if they weren't asked for.
pub data Links { starts: List<Int>, others: List<u32>, lengths: List<u32> }

pub type Under = from | to | both

data Link { node: u32, other: u32, length: u32 }

// Some of the links. Range i has `links[starts[i]..starts[i + 1]]`.
data Pile { starts: List<Int>, links: List<Link> }

const edges_per_pile = 1 << 15

// Both ends of each edge have to be nodes.
pub fn Links.of(node_count: Size, edges: [Edge], under: Under, with_lengths: Bool) -> Links {
  // There are at most 256 ranges, and they have at least 1,024 nodes.
  shift = max(u64(node_count).bit_width() - 8, 10)
  range_count = node_count.ceil_div(1 << shift)
  piles = parallel.map(edges.chunks(edges_per_pile).list(), some_edges => {
    Pile.of(some_edges, under, shift, range_count)
  })

  var bounds: List<Int> = [0]
  for range in 0..range_count {
    bounds.push(bounds[range] + piles.sum(pile => pile.links_in(range).size))
  }

  total = bounds[range_count]
  var starts = List.filled(node_count + 1, total)
  starts[..node_count].parallel_chunks(1 << shift, (first, edit own) => {
    own.fill(0)
    for pile in piles {
      for link in pile.links_in(first >> shift) { own[link.node - first] += 1 }
    }

    var next = bounds[first >> shift]
    for edit start in own { (start, next) = (next, next + start) }
  })

  Links {
    others: in_order(piles, starts, bounds, shift, link => link.other),
    lengths: if with_lengths {
      in_order(piles, starts, bounds, shift, link => link.length)
    } else {
      []
    },
    starts,
  }
}

pub fn Links.of_node(self, node: Int) -> [u32] { @others[@starts[node]..@starts[node + 1]] }

fn Pile.of(edges: [Edge], under: Under, shift: Int, range_count: Size) -> Pile {
  var starts = List.filled(range_count + 1, 0)
  each_link(edges, under, link => { starts[(Int(link.node) >> shift) + 1] += 1 })
  for range in 0..range_count { starts[range + 1] += starts[range] }

  var links = List.filled(starts[range_count], Link { node: 0, other: 0, length: 0 })
  var next = copy starts
  each_link(edges, under, link => {
    edit at = next[Int(link.node) >> shift]
    links[at] = link
    at += 1
  })

  Pile { starts, links }
}

fn Pile.links_in(self, range: Int) -> [Link] { @links[@starts[range]..@starts[range + 1]] }

inline fn each_link(edges: [Edge], under: Under, f: fn(Link)) {
  for edge in edges {
    (from, to) = (u32(edge.from), u32(edge.to))
    if under is not :from { f(Link { node: to, other: from, length: edge.length }) }
    if under is not :to { f(Link { node: from, other: to, length: edge.length }) }
  }
}

// One field of every link, in the order of the nodes.
inline fn in_order(
  piles: [Pile],
  starts: [Int],
  bounds: [Int],
  shift: Int,
  field: pure fn(Link) -> u32,
) -> List<u32> {
  var all = List.filled(bounds[bounds.size - 1], u32(0))
  parallel.parts(edit all, bounds, (range, edit own) => {
    first = range << shift
    var next = starts.chunk_up_to(range, 1 << shift).map(start => start - bounds[range])
    for pile in piles {
      for link in pile.links_in(range) {
        edit at = next[link.node - first]
        own[at] = field(link)
        at += 1
      }
    }
  })

  all
}
