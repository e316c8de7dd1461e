// A graph's edges, listed under one of their ends. They're sorted in two steps, so that all cores
// can work at once and each writes within its cache: first into ranges of nodes, and then by node.

part proofs/links

import parallel
import ./buckets { are_rising, are_starts, bucket, joined }
import ./edges { Edge, fits }

// Node i is linked to `others[starts[i]..starts[i + 1]]`, in the order that the edges were given.
// Loops are left out. `lengths` matches `others`, or is empty if they weren't asked for.
pub data Links { starts: List<Int>, others: List<u32>, lengths: List<u32> }

pub type Under = from | to | both

pub data Link { node: u32, other: u32, length: u32 }

// Some of the links. Range i has `links[starts[i]..starts[i + 1]]`.
data Pile { starts: List<Int>, links: List<Link> }

// The nodes from `first` on, each pile's links for them, and where each node's will start.
data Range { first: Size, parts: List<[Link]>, starts: List<Int> }

// A range has 2 to this power of nodes.
type Shift = Int where 0 <= it < 64

pub const edges_per_pile = 1 << 15

internal fn Links.of(node_count: Size, edges: [Edge], under: Under, with_lengths: Bool) -> Links {
  proved require fits(node_count, edges)

  claim result.is_laid_out(node_count, with_lengths)
  claim every node in 0..node_count { result.lists(node, edges, under, with_lengths) }

  // There are at most 256 ranges, and they have at least 1,024 nodes.
  shift = max(u64(node_count).bit_width() - 8, 10)
  range_count = (node_count >> shift) + 1
  piles = parallel.filled_by(edges.size.ceil_div(edges_per_pile), number => {
    Pile.of(edges.chunk_up_to(number, edges_per_pile), under, shift, range_count)
  })

  ranges = parallel.filled_by(range_count, number => Range.of(piles, number, shift, node_count))
  prove every number, range in ranges { range.is_range(number, shift, node_count) }
  prove every number, range in ranges { range.has_links(number, shift, edges, under) } by {
    piles_have_all(piles, range, number, shift, edges, under)
  }

  var bounds: List<Int> = [0]
  for number, range in ranges {
    // Each range's links start where those of the last one end.
    invariant are_bounds(bounds, ranges[..number])

    bounds.push(bounds[number] + range.size())
  }

  links = Links {
    starts: parallel.filled_by(node_count + 1, node => {
      range = ranges[node >> shift]
      bounds[node >> shift] + range.starts[node - range.first]
    }),
    others: in_order(ranges, bounds, :other),
    lengths: if with_lengths { in_order(ranges, bounds, :length) } else { [] },
  }

  proof ranges_make_links(links, ranges, bounds, shift, node_count, edges, under, with_lengths)
  links
}

pub fn Links.of_node(self, node: Int) -> [u32] { @others[@starts[node]..@starts[node + 1]] }

fn Pile.of(edges: [Edge], under: Under, shift: Shift, range_count: Size) -> Pile {
  claim result.holds(edges, under, shift, range_count)

  unsorted = links_of(edges, under)
  parts = [unsorted[..]]
  starts = buckets.starts_of(parts, range_count, link => Int(link.node) >> shift)
  var links = List.filled(starts[range_count], Link { node: 0, other: 0, length: 0 })
  buckets.deal(parts, starts, link => Int(link.node) >> shift, link => link, edit links)
  prove every range in 0..range_count {
    links[starts[range]..starts[range + 1]]
      == unsorted.filter(link => Int(link.node) >> shift == range)
  }

  Pile { starts, links }
}

fn links_of(edges: [Edge], under: Under) -> List<Link> {
  claim every link: Link { result.has(link) == is_given(link, edges, under) }

  var links = List<Link>()
  links.reserve(if under is :both { 2 * edges.size } else { edges.size })
  for edge in edges {
    if edge.from == edge.to { continue }
    (from, to) = (u32(edge.from), u32(edge.to))
    if under is not :from {
      links.push(Link { node: to, other: from, length: edge.length })
    }

    if under is not :to {
      links.push(Link { node: from, other: to, length: edge.length })
    }
  }

  links
}

fn Range.of(piles: [Pile], number: Int, shift: Shift, node_count: Size) -> Range {
  proved require every pile in piles {
    every link in pile.links_in(number) { Int(link.node) >> shift == number }
  }

  claim result.is_range(number, shift, node_count)
  claim result.parts.size == piles.size
    and every at, pile in piles { result.parts[at] == pile.links_in(number) }

  first: Size = number << shift
  parts = piles.map(pile => pile.links[pile.starts[number]..pile.starts[number + 1]])
  starts = buckets.starts_of(parts, min(1 << shift, node_count - first), link => link.node - first)
  Range { first, parts, starts }
}

fn Range.size(self) -> Int { @starts[@starts.size - 1] }

type Field = other | length

fn Link.get(self, field: Field) -> u32 {
  if field is :other { @other } else { @length }
}

// One field of every link, in the order of the nodes.
inline fn in_order(ranges: [Range], bounds: [Int], field: Field) -> List<u32> {
  proved require are_bounds(bounds, ranges) and every range in ranges { range.is_counted() }

  claim is_in_order(result, ranges, bounds, field)

  var all = List.filled(bounds[ranges.size], u32(0))
  parallel.parts(edit all, bounds, (number, edit own) => {
    invariant every done in 0..number {
      ranges[done].is_dealt(all[bounds[done]..bounds[done + 1]], field)
    }

    ranges[number].deal(field, edit own)
  })

  all
}

inline fn Range.deal(self, field: Field, edit out: [u32]) {
  proved require @is_counted() and out.size == @size()

  claim @is_dealt(out, field)

  first = @first
  buckets.deal(@parts, @starts, link => link.node - first, link => link.get(field), edit out)
}

// The claims above are written in terms of these definitions.

pub spec fn is_given(link: Link, edges: [Edge], under: Under) -> Bool {
  Link { node, other, length } = link
  node != other
    and ((under is not :from and edges.has(Edge { from: other, to: node, length }))
      or (under is not :to and edges.has(Edge { from: node, to: other, length })))
}

pub spec fn Links.is_laid_out(self, node_count: Int, with_lengths: Bool) -> Bool {
  @starts.size == node_count + 1
    and @lengths.size == (if with_lengths { @others.size } else { 0 })
    and (every start in @starts { 0 <= start <= @others.size })
    and (every node in 0..node_count { @starts[node] <= @starts[node + 1] })
    and every other in @others { other < node_count }
}

// Whether a link is listed. If lengths aren't, any length will do.
pub spec fn Links.has(self, link: Link) -> Bool {
  link.node + 1 < @starts.size and any at in @starts[link.node]..@starts[link.node + 1] {
    @others.get(at) == link.other and (@lengths.get(at) else link.length) == link.length
  }
}

// Whether a node has just the links that the edges give it.
pub spec fn Links.lists(self, node: Int, edges: [Edge], under: Under, with_lengths: Bool) -> Bool {
  opaque
  every link: Link {
    if link.node == node {
      @has(link)
        == if with_lengths {
          is_given(link, edges, under)
        } else {
          any length: u32 { is_given(Link { ..link, length }, edges, under) }
        }
    }
  }
}
