part of edges

spec fn are_inside(node_count: Int, edges: [Edge]) -> Bool {
  every edge in edges { 0 <= edge.from < node_count and 0 <= edge.to < node_count }
}

spec fn Lengths.cover(self, edges: [Edge]) -> Bool {
  every edge in edges { edge.from == edge.to or @shortest <= edge.length <= @longest }
}

spec fn is_to_list(edge: Edge, edges: [Edge], under: Under) -> Bool {
  edge.from != edge.to and (edges.has(edge) or (under is :both and edges.has(edge.turned())))
}

spec fn is_list_of(
  links: Links,
  node_count: Int,
  edges: [Edge],
  under: Under,
  lengths: Lengths,
) -> Bool {
  fits(node_count, edges)
    and lengths.cover(edges)
    and links.is_laid_out(node_count, lengths.differ())
    and every node in 0..node_count { links.lists(node, edges, under, lengths.differ()) }
}

proof fn lists_what_is_given(
  links: Links,
  node_count: Int,
  edges: [Edge],
  under: Under,
  lengths: Lengths,
  link: Link,
) {
  require is_list_of(links, node_count, edges, under, lengths)

  claim is_given(link, edges, under)
    == (links.has(link) and (lengths.differ() or link.length == lengths.longest))

  if link.node < node_count { prove links.lists(link.node, edges, under, lengths.differ()) }
}

proof fn arrives_if_given(
  arrivals: Links,
  node_count: Int,
  edges: [Edge],
  under: Under,
  lengths: Lengths,
  edge: Edge,
) {
  require is_list_of(arrivals, node_count, edges, under, lengths), under is not :from

  claim arrives(arrivals, lengths, edge) == is_to_list(edge, edges, under)

  if u32.of(edge.to) is some(node) and u32.of(edge.from) is some(other) {
    link = Link { node, other, length: edge.length }
    lists_what_is_given(arrivals, node_count, edges, under, lengths, link)
  }
}

proof fn lists_are_in_step(
  arrivals: Links,
  departures: Links?,
  lengths: Lengths,
  node_count: Int,
  edges: [Edge],
  under: Under,
) {
  spec onward = departures else arrivals

  require is_list_of(arrivals, node_count, edges, under, lengths), under is not :from
  require lengths.differ()
    or is_list_of(onward, node_count, edges, if under is :to { :from } else { :both }, lengths)

  claim are_in_step(arrivals, departures, lengths)
  claim every edge: Edge {
    arrives(arrivals, lengths, edge) == is_to_list(edge, edges, under)
  }

  prove every edge: Edge {
    arrives(arrivals, lengths, edge) == is_to_list(edge, edges, under)
  } by {
    arrives_if_given(arrivals, node_count, edges, under, lengths, edge)
  }

  if not lengths.differ() {
    prove every link: Link {
      arrives(arrivals, lengths, Edge { from: link.node, to: link.other, length: link.length })
        == (onward.has(link) and link.length == lengths.longest)
    } by {
      lists_what_is_given(
        onward,
        node_count,
        edges,
        if under is :to { :from } else { :both },
        lengths,
        link,
      )
    }
  }
}

pub proof fn arrives_at_its_end(graph: Graph, node: Int) {
  claim every edge: Edge {
    graph.edges_into(node).has(edge) == (graph.has_link(edge) and edge.to == node)
  }

  if 0 <= node < graph.node_count() {
    start = graph.arrivals.starts[node]
    prove every at in start..graph.arrivals.starts[node + 1] {
      graph.edges_into(node)[at - start] == Edge {
        from: graph.arrivals.others[at],
        to: node,
        length: graph.arrivals.lengths.get(at) else graph.lengths.longest,
      }
    }
  }
}
