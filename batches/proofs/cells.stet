part of cells

spec fn are_placed(nodes: [u32], is_placed: [Bool]) -> Bool {
  nodes.all_distinct(node => Int(node))
    and every node in nodes { node < is_placed.size and is_placed[node] }
}

spec fn are_candidates(candidates: [u32], is_placed: [Bool], links: [Int]) -> Bool {
  links.size == is_placed.size
    and (every count in links { count >= 0 })
    and candidates.all_distinct(node => node)
    and every node in candidates {
      node < is_placed.size and not is_placed[node] and links[node] > 0
    }
}

spec fn are_slots(chart: Chart, graph: Graph, nodes: [u32], slots: [u32]) -> Bool {
  chart.is_valid()
    and identical(graph, chart.job.graph)
    and nodes == chart.nodes
    and slots.size == nodes.size
    and every node, slot in slots { slot == chart.slot_of(node) }
}

proof fn finds_slots(chart: Chart, slots: [u32]) {
  require chart.is_valid(), slots.size == chart.size()
  require if chart.nodes.all_distinct(node => Int(node)) {
    every slot, node in chart.nodes { node < slots.size and slots[node] == slot }
  }

  claim every node, slot in slots { slot == chart.slot_of(node) }

  prove every node, slot in slots { slot == chart.slot_of(node) } by {
    batch_charts.has_one_slot(chart, node)
  }
}

proof fn knows_arrival(chart: Chart, to: Int, at: Int) {
  spec into = chart.job.graph.edges_into(chart.node_at(to))

  require chart.is_valid(), 0 <= to < chart.size(), 0 <= at < into.size

  claim chart.slot_of(into[at].to) == to
    and chart.gap(chart.slot_of(into[at].from), to) <= into[at].length

  batch_charts.edge_spans_gap(chart, into[at])
}

proof fn is_an_arrival(chart: Chart, edge: Edge) {
  require chart.is_valid(), chart.job.graph.has_link(edge)

  claim chart.slot_of(edge.to) < chart.size()
    and chart.job.graph.edges_into(chart.node_at(chart.slot_of(edge.to))).has(edge)

  batch_charts.edge_spans_gap(chart, edge)
  edges.arrives_at_its_end(chart.job.graph, edge.to)
}

// The exits.

spec fn are_real(chart: Chart, first: Int, size: Int, crossings: [Crossing]) -> Bool {
  every one in crossings {
    one.lane < size and chart.gap(one.slot, first + one.lane) <= one.length
  }
}

spec fn is_crossed(chart: Chart, first: Int, size: Int, edge: Edge, crossings: [Crossing]) -> Bool {
  first <= chart.slot_of(edge.from) < first + size or any one in crossings {
    one.lane == chart.slot_of(edge.to) - first
      and one.slot == chart.slot_of(edge.from)
      and one.length == edge.length
  }
}

spec fn are_crossed(
  chart: Chart,
  first: Int,
  size: Int,
  into: [Edge],
  crossings: [Crossing],
) -> Bool {
  opaque
  every edge in into { is_crossed(chart, first, size, edge, crossings) }
}

spec fn are_crossings(chart: Chart, first: Int, size: Int, crossings: [Crossing]) -> Bool {
  opaque
  are_real(chart, first, size, crossings) and every edge: Edge {
    if chart.job.graph.has_link(edge) and first <= chart.slot_of(edge.to) < first + size {
      is_crossed(chart, first, size, edge, crossings)
    }
  }
}

proof fn all_are_crossed(chart: Chart, first: Int, size: Int, crossings: [Crossing]) {
  require chart.is_valid(), are_real(chart, first, size, crossings)
  require every to in first..min(first + size, chart.size()) {
    are_crossed(chart, first, size, chart.job.graph.edges_into(chart.node_at(to)), crossings)
  }

  claim are_crossings(chart, first, size, crossings)

  prove every edge: Edge {
    if chart.job.graph.has_link(edge) and first <= chart.slot_of(edge.to) < first + size {
      is_crossed(chart, first, size, edge, crossings)
    }
  } by {
    is_an_arrival(chart, edge)
  }
}

spec fn is_packed<D: Distance, n>(crossing: Crossing?, exits: Exits<D, n>, at: Int) -> Bool {
  0 <= at < n
    and if crossing is some(one) {
      exits.lanes[at] == one.lane
        and exits.slots[at] == one.slot
        and exits.lengths[at].number() == one.length
    } else {
      exits.lengths[at] == D.endless
    }
}

spec fn is_pack<D: Distance, n>(crossings: [Crossing], number: Int, exits: Exits<D, n>) -> Bool {
  opaque
  every at in 0..n { is_packed(crossings.get(number * n + at), exits, at) }
}

spec fn are_packed<D: Distance, n>(crossings: [Crossing], exits: [Exits<D, n>]) -> Bool {
  exits.size == crossings.size.ceil_div(n)
    and every number, one in exits { is_pack(crossings, number, one) }
}

proof fn packed_are_exits<D: Distance, n>(
  chart: Chart,
  first: Int,
  crossings: [Crossing],
  exits: [Exits<D, n>],
) {
  require are_crossings(chart, first, n, crossings), are_packed(crossings, exits)

  claim are_exits(chart, first, exits)

  prove every number, one in exits { one.are_real(chart, first) } by {
    unfold is_pack(crossings, number, one)
    unfold one.are_real(chart, first)
  }

  prove every at, crossing in crossings {
    any one in exits { one.have(crossing.lane, crossing.slot, crossing.length) }
  } by {
    unfold is_pack(crossings, at / n, exits[at / n])
  }
}

proof fn one_more_cell<D: Distance, n>(
  chart: Chart,
  cell: Int,
  crossings: [Crossing],
  starts: [Int],
  before: [Exits<D, n>],
  exits: [Exits<D, n>],
) {
  require starts.size == cell + 1,
    cell >= 0,
    starts[cell] == before.size,
    every done in 0..cell { has_exits(chart, done, starts, before) }
  require are_crossings(chart, cell * n, n, crossings),
    before.is_prefix_of(exits),
    are_packed(crossings, exits[before.size..])

  claim every done in 0..cell + 1 { has_exits(chart, done, starts + [exits.size], exits) }

  packed_are_exits(chart, cell * n, crossings, exits[before.size..])
}

// The tables.

spec fn has_edges<D: Distance, n>(
  chart: Chart,
  first: Int,
  lane: Int,
  into: [Edge],
  row: [D; n],
) -> Bool {
  opaque
  0 <= lane < n
    and row[lane] == 0
    and (every from in 0..n {
      chart.gap(first + from, first + lane) <= row[from].number() <= chart.endless
    })
    and every edge in into {
      from = chart.slot_of(edge.from) - first
      if 0 <= from < n { row[from].number() <= edge.length }
    }
}

proof fn starts_row<D: Distance, n>(chart: Chart, first: Int, lane: Int, row: [D; n]) {
  require 0 <= lane < n,
    chart.endless == D.endless.number(),
    row[lane] == 0,
    every from in 0..n { from == lane or row[from] == D.endless }

  claim has_edges(chart, first, lane, [], row)

  batch_charts.gap_to_itself(chart, first + lane)
}

proof fn ends_row<D: Distance, n>(chart: Chart, first: Int, lane: Int, row: [D; n]) {
  spec into = if first + lane < chart.size() {
    chart.job.graph.edges_into(chart.node_at(first + lane))
  } else {
    []
  }

  require chart.is_valid(), has_edges(chart, first, lane, into, row)

  claim is_row(chart, first, lane, row)

  prove every edge: Edge {
    if chart.job.graph.has_link(edge) and chart.slot_of(edge.to) == first + lane { into.has(edge) }
  } by {
    is_an_arrival(chart, edge)
  }
}

proof fn one_more_via<D: Distance, n>(
  chart: Chart,
  first: Int,
  before: [[D; n]; n],
  table: [[D; n]; n],
  via: Int,
) {
  require chart.is_valid(),
    chart.endless == D.endless.number(),
    0 <= via < n,
    is_closed(before, via)
  require every lane in 0..n {
    is_row(chart, first, lane, before[lane])
      and is_through(before[lane], before[via], before[lane][via], table[lane])
  }

  claim is_closed(table, via + 1) and every lane, row in table { is_row(chart, first, lane, row) }

  prove every lane in 0..n { is_row(chart, first, lane, table[lane]) } by {
    stays_row(chart, first, lane, via, before[lane], before[via], table[lane])
  }
}

proof fn stays_row<D: Distance, n>(
  chart: Chart,
  first: Int,
  lane: Int,
  via: Int,
  before: [D; n],
  to_via: [D; n],
  row: [D; n],
) {
  require chart.is_valid(),
    chart.endless == D.endless.number(),
    0 <= via < n,
    is_row(chart, first, lane, before),
    is_row(chart, first, via, to_via)
  require is_through(before, to_via, before[via], row)

  claim is_row(chart, first, lane, row)

  prove every from in 0..n {
    chart.gap(first + from, first + lane) <= row[from].number() <= before[from].number()
  } by {
    batch_charts.gaps_add_up(chart, first + from, first + via, first + lane)
  }
}
