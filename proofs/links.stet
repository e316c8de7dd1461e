part of links

spec fn Pile.links_in(self, range: Int) -> [Link] {
  if 0 <= range < @starts.size - 1 and 0 <= @starts[range] <= @starts[range + 1] <= @links.size {
    @links[@starts[range]..@starts[range + 1]]
  } else {
    []
  }
}

spec fn Pile.holds(self, edges: [Edge], under: Under, shift: Int, range_count: Int) -> Bool {
  0 <= shift < 64 and every range in 0..range_count {
    every link: Link {
      @links_in(range).has(link)
        == (Int(link.node) >> shift == range and is_given(link, edges, under))
    }
  }
}

spec fn Range.links_under(self, place: Int) -> List<Link> {
  bucket(joined(@parts), link => link.node - @first, place)
}

spec fn Range.is_counted(self) -> Bool {
  opaque

  claim if result {
    @starts.size >= 1 and @starts[0] == 0 and @starts[@starts.size - 1] >= 0
  }

  are_starts(@starts, joined(@parts), link => link.node - @first)
}

spec fn Range.is_range(self, number: Int, shift: Int, node_count: Int) -> Bool {
  0 <= shift < 64
    and @first == number << shift
    and @starts.size == min(1 << shift, node_count - @first) + 1
    and @is_counted()
}

spec fn Range.has_links(self, number: Int, shift: Int, edges: [Edge], under: Under) -> Bool {
  opaque
  0 <= shift < 64 and every link: Link {
    joined(@parts).has(link) == (Int(link.node) >> shift == number and is_given(link, edges, under))
  }
}

spec fn Range.is_dealt(self, out: [u32], field: Field) -> Bool {
  opaque
  every place in 0..@starts.size - 1 {
    0 <= @starts[place] <= @starts[place + 1] <= out.size
      and out[@starts[place]..@starts[place + 1]]
        == @links_under(place).map(link => link.get(field))
  }
}

spec fn are_bounds(bounds: [Int], ranges: [Range]) -> Bool {
  bounds.size == ranges.size + 1
    and bounds[0] == 0
    and are_rising(bounds)
    and every number, range in ranges {
      range.starts.size >= 1
        and bounds[number + 1] == bounds[number] + range.starts[range.starts.size - 1]
    }
}

spec fn is_in_order(all: [u32], ranges: [Range], bounds: [Int], field: Field) -> Bool {
  are_bounds(bounds, ranges) and all.size == bounds[ranges.size] and every number, range in ranges {
    range.is_dealt(all[bounds[number]..bounds[number + 1]], field)
  }
}

spec fn are_ranges(ranges: [Range], shift: Int, node_count: Int) -> Bool {
  0 <= shift < 64
    and 0 <= node_count <= 1 << 31
    and ranges.size == (node_count >> shift) + 1
    and every number, range in ranges { range.is_range(number, shift, node_count) }
}

// A node's links end where the next one's start, whether or not that's in the same range.
spec fn is_in_its_range(ranges: [Range], node: Int, shift: Int, node_count: Int) -> Bool {
  if not (0 <= shift < 64 and 0 <= node <= 1 << 31 and 0 <= node >> shift < ranges.size) {
    return false
  }

  range = ranges[node >> shift]
  place = node - range.first
  0 <= place < range.starts.size and (node == node_count or place + 1 < range.starts.size)
}

proof fn shifts(node: u32, last: u32, shift: u32) {
  require node <= last, shift < 64

  spec number = Int(node) >> shift
  spec next = (Int(node) + 1) >> shift

  claim 0 <= number <= Int(last) >> shift
  claim number << shift <= node < (number << shift) + (1 << shift)
  claim next == number
    or (next == number + 1
      and next << shift == node + 1
      and node + 1 == (number << shift) + (1 << shift))
}

proof fn piles_have_all(
  piles: [Pile],
  range: Range,
  number: Int,
  shift: Int,
  edges: [Edge],
  under: Under,
) {
  require 0 <= shift < 64,
    piles.size == edges.size.ceil_div(edges_per_pile),
    range.parts.size == piles.size
  require every at, part in range.parts {
    every link: Link {
      part.has(link)
        == (Int(link.node) >> shift == number and is_given(link, pile_edges(edges, at), under))
    }
  }

  claim range.has_links(number, shift, edges, under)

  prove every link: Link {
    joined(range.parts).has(link)
      == (Int(link.node) >> shift == number and is_given(link, edges, under))
  } by {
    buckets.is_in_a_part(range.parts, link)
    is_in_a_pile(edges, Edge { from: link.node, to: link.other, length: link.length })
  }
}

spec fn pile_edges(edges: [Edge], number: Int) -> [Edge] {
  start = number * edges_per_pile
  if 0 <= start <= edges.size { edges[start..min(start + edges_per_pile, edges.size)] } else { [] }
}

proof fn is_in_a_pile(edges: [Edge], edge: Edge) {
  claim edges.has(edge)
    == any number in 0..edges.size.ceil_div(edges_per_pile) { pile_edges(edges, number).has(edge) }

  if edges.find(edge) is some(at) {
    prove pile_edges(edges, at / edges_per_pile)[at % edges_per_pile] == edge
  }
}

spec fn are_joined(
  links: Links,
  ranges: [Range],
  bounds: [Int],
  shift: Int,
  node_count: Int,
  edges: [Edge],
  under: Under,
  with_lengths: Bool,
) -> Bool {
  are_ranges(ranges, shift, node_count)
    and (every number, range in ranges { range.has_links(number, shift, edges, under) })
    and is_in_order(links.others, ranges, bounds, :other)
    and (if with_lengths {
      is_in_order(links.lengths, ranges, bounds, :length)
    } else {
      links.lengths.is_empty()
    })
    and links.starts.size == node_count + 1
    and every node in 0..node_count + 1 {
      is_in_its_range(ranges, node, shift, node_count)
        and links.starts[node]
          == bounds[node >> shift]
            + ranges[node >> shift].starts[node - ranges[node >> shift].first]
    }
}

// Whether a node's part of the lists has just these links.
spec fn Links.spell(self, node: Int, own: [Link], with_lengths: Bool) -> Bool {
  0 <= node < @starts.size - 1
    and 0 <= @starts[node]
    and @starts[node + 1] == @starts[node] + own.size
    and @starts[node + 1] <= @others.size
    and @lengths.size == (if with_lengths { @others.size } else { 0 })
    and every at in @starts[node]..@starts[node + 1] {
      @others[at] == own[at - @starts[node]].other
        and (not with_lengths or @lengths[at] == own[at - @starts[node]].length)
    }
}

spec fn are_given(own: [Link], node: Int, edges: [Edge], under: Under) -> Bool {
  every link: Link {
    own.has(link) == (link.node == node and is_given(link, edges, under))
  }
}

proof fn ranges_make_links(
  links: Links,
  ranges: [Range],
  bounds: [Int],
  shift: Int,
  node_count: Int,
  edges: [Edge],
  under: Under,
  with_lengths: Bool,
) {
  require are_joined(links, ranges, bounds, shift, node_count, edges, under, with_lengths),
    fits(node_count, edges)

  claim links.is_laid_out(node_count, with_lengths)
  claim every node in 0..node_count { links.lists(node, edges, under, with_lengths) }

  prove every node in 0..node_count {
    links.lists(node, edges, under, with_lengths) and links.is_sound_at(node, node_count)
  } by {
    node_is_spelled(links, ranges, bounds, shift, node_count, edges, under, with_lengths, node)
    spelled_is_listed(
      links,
      node,
      ranges[node >> shift].links_under(node - ranges[node >> shift].first),
      node_count,
      edges,
      under,
      with_lengths,
    )
  }

  prove links.starts[0] == 0 and links.starts[node_count] == links.others.size
}

spec fn Links.is_sound_at(self, node: Int, node_count: Int) -> Bool {
  0 <= node < @starts.size - 1
    and 0 <= @starts[node] <= @starts[node + 1] <= @others.size
    and every at in @starts[node]..@starts[node + 1] { @others[at] < node_count }
}

proof fn node_is_spelled(
  links: Links,
  ranges: [Range],
  bounds: [Int],
  shift: Int,
  node_count: Int,
  edges: [Edge],
  under: Under,
  with_lengths: Bool,
  node: Int,
) {
  require are_joined(links, ranges, bounds, shift, node_count, edges, under, with_lengths),
    0 <= node < node_count

  spec number = node >> shift
  spec range = ranges[number]
  spec place = node - range.first
  spec own = range.links_under(place)

  claim links.spell(node, own, with_lengths) and are_given(own, node, edges, under)

  shifts(u32(node), u32(node_count), u32(shift))
  prove range.is_range(number, shift, node_count) and range.has_links(number, shift, edges, under)
  prove links.starts[node] == bounds[number] + range.starts[place]
  prove links.starts[node + 1] == bounds[number] + range.starts[place + 1]
  dealt_at(range, links.others, bounds[number], bounds[number + 1], :other, place)
  if with_lengths {
    dealt_at(range, links.lengths, bounds[number], bounds[number + 1], :length, place)
  }
}

proof fn dealt_at(range: Range, all: [u32], from: Int, to: Int, field: Field, place: Int) {
  require 0 <= from <= to <= all.size,
    range.is_dealt(all[from..to], field),
    0 <= place < range.starts.size - 1

  spec start = from + range.starts[place]
  spec own = range.links_under(place)

  claim 0 <= start and start + own.size == from + range.starts[place + 1] <= to
  claim every at in start..start + own.size { all[at] == own[at - start].get(field) }
}

proof fn spelled_is_listed(
  links: Links,
  node: Int,
  own: [Link],
  node_count: Int,
  edges: [Edge],
  under: Under,
  with_lengths: Bool,
) {
  require links.spell(node, own, with_lengths),
    are_given(own, node, edges, under),
    fits(node_count, edges)

  claim links.lists(node, edges, under, with_lengths) and links.is_sound_at(node, node_count)
}
