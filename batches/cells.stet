// A graph cut into cells of n nodes, so that a search can handle a cell as one vector. A node's
// slot is its cell's number times n, plus its lane.

part proofs/cells

import parallel
import ../edges { Edge, Graph }
import ../specs/batch_charts { Chart, is_arrangement }
import ./distance { Distance }

// Edges that lead into a cell from outside, which a search, since it runs backward, leaves by. Each
// has the lane that it leads to and the slot that it comes from. Spare ones are endless.
pub data Exits<D: Distance, n> { lanes: [u32; n], slots: [u32; n], lengths: [D; n] }

pub data Cells<D: Distance, n> {
  // Each node's slot.
  slots: List<u32>,
  // For each cell, the distance to each lane from each lane, without leaving the cell.
  within: List<[[D; n]; n]>,
  // Cell i has `exits[exit_starts[i]..exit_starts[i + 1]]`.
  exit_starts: List<Int>,
  exits: List<Exits<D, n>>,
}

pub fn Cells.count(self) -> Size { @within.size }

pub fn Cells.exit_count(self, cell: Int) -> Int { @exit_starts[cell + 1] - @exit_starts[cell] }

// The nodes in an order in which each run of `size` is closely linked. A cell starts beside earlier
// ones, and grows by the node that has the most edges into it.
pub fn cluster(graph: Graph, size: Int) -> List<u32> {
  claim is_arrangement(result, graph.node_count())

  var nodes = List<u32>(), is_placed = List.filled(graph.node_count(), false)
  var links = List.filled(graph.node_count(), 0), candidates = List<u32>()
  var passed_over = Deque<u32>(), lowest = 0
  while nodes.size < graph.node_count() {
    invariant nodes.size <= graph.node_count()
      and are_placed(nodes, is_placed)
      and are_candidates(candidates, is_placed, links)

    var next: u32? = none
    if candidates.find_max_by(node => links[node]) is some(at) { next = candidates.remove(at) }
    while next is none and passed_over.pop_front() is some(node) {
      invariant if next is some(one) {
        one < is_placed.size and not is_placed[one] and not candidates.has(one)
      } else {
        candidates.is_empty()
      }

      if not is_placed[node] { next = node }
    }

    while is_placed[lowest] { lowest += 1 }

    node = next else u32(lowest)
    nodes.push(node)
    is_placed[node] = true
    for from in graph.arrivals_at(node) {
      if is_placed[from] { continue }
      if links[from] == 0 { candidates.push(from) }
      links[from] += 1
    }

    if nodes.size % size == 0 {
      for candidate in candidates {
        invariant every count in links { count >= 0 }

        links[candidate] = 0
        passed_over.push_back(candidate)
      }

      candidates.clear()
    }
  }

  nodes
}

// How many edges have both ends in one cell.
pub fn inner_edge_count(graph: Graph, nodes: [u32], size: Int) -> Int {
  slots = slots_of(nodes)
  nodes.sum(node => {
    graph.arrivals_at(node).count(from => slots[from] / size == slots[node] / size)
  })
}

fn slots_of(nodes: [u32]) -> List<u32> {
  claim result.size == nodes.size
  claim if nodes.all_distinct(node => Int(node)) {
    every slot, node in nodes { node < result.size and result[node] == slot }
  }

  var slots = List.filled(nodes.size, u32(0))
  for slot, node in nodes { slots[node] = u32(slot) }

  slots
}

// `nodes` has each slot's node.
internal fn Cells.new(graph: Graph, nodes: [u32], chart: ProofOnly<Chart>) -> Cells<D, n> {
  proved require chart.is_valid()
    and identical(graph, chart.job.graph)
    and nodes == chart.nodes
    and chart.endless == D.endless.number()

  claim result.is_for(chart)

  slots = slots_of(nodes)
  proof finds_slots(chart, slots)
  within = parallel.filled_by(
    nodes.size.ceil_div(n),
    cell => table_of<D, n>(graph, nodes, slots, cell, chart),
  )
  var exit_starts: List<Int> = [0], exits = List<Exits<D, n>>(), crossings = List<Crossing>()
  for cell in 0..within.size {
    list_crossings(graph, nodes, slots, cell, n, edit crossings, chart)
    spec (starts_before, before) = (exit_starts, exits)
    pack(crossings, edit exits)
    exit_starts.push(exits.size)
    proof one_more_cell(chart, cell, crossings, starts_before, before, exits)
  }

  Cells { slots, within, exit_starts, exits }
}

// An edge into a cell from outside.
data Crossing { lane: u32, slot: u32, length: u32 }

inline fn list_crossings(
  graph: Graph,
  nodes: [u32],
  slots: [u32],
  cell: Size,
  size: Size,
  edit crossings: List<Crossing>,
  chart: ProofOnly<Chart>,
) {
  proved require are_slots(chart, graph, nodes, slots) and size > 0

  claim are_crossings(chart, cell * size, size, crossings)

  crossings.clear()
  first = cell * size
  for to in first..min(first + size, nodes.size) {
    invariant are_real(chart, first, size, crossings) and every done in first..to {
      are_crossed(chart, first, size, graph.edges_into(chart.node_at(done)), crossings)
    }

    node = nodes[to]
    spec into = graph.edges_into(node)
    spec earlier = crossings
    for at, from in graph.arrivals_at(node) {
      invariant are_real(chart, first, size, crossings)
        and earlier.is_prefix_of(crossings)
        and are_crossed(chart, first, size, into[..at], crossings)

      proof knows_arrival(chart, to, at)
      slot = slots[from]
      if not (first <= slot < first + size) {
        crossings.push(Crossing { lane: u32(to - first), slot, length: graph.length_of(node, at) })
      }
    }
  }

  proof all_are_crossed(chart, first, size, crossings)
}

inline fn pack<D: Distance, n>(crossings: [Crossing], edit exits: List<Exits<D, n>>) {
  claim (old exits).is_prefix_of(exits) and are_packed(crossings, exits[(old exits).size..])

  for number in 0..crossings.size.ceil_div(n) {
    var one = Exits<D, n> { lanes: [0; n], slots: [0; n], lengths: [D.endless; n] }
    for at in 0..n {
      crossing = crossings.get(number * n + at) else continue
      (one.lanes[at], one.slots[at]) = (crossing.lane, crossing.slot)
      one.lengths[at] = D.from_int(crossing.length)
    }

    exits.push(one)
  }
}

// The shortest paths inside a cell.
fn table_of<D: Distance, n>(
  graph: Graph,
  nodes: [u32],
  slots: [u32],
  cell: Size,
  chart: ProofOnly<Chart>,
) -> [[D; n]; n] {
  proved require are_slots(chart, graph, nodes, slots) and chart.endless == D.endless.number()

  claim is_table(chart, cell * n, result)

  first = cell * n
  var table = [[D.endless; n]; n]
  for lane in 0..n {
    var row = [D.endless; n]
    row[lane] = 0
    proof starts_row(chart, first, lane, row)
    if nodes.get(first + lane) is some(node) {
      spec into = graph.edges_into(node)
      for at, from in graph.arrivals_at(node) {
        invariant has_edges(chart, first, lane, into[..at], row)

        proof knows_arrival(chart, first + lane, at)
        slot = slots[from]
        if first <= slot < first + n {
          row[slot - first] = min(row[slot - first], D.from_int(graph.length_of(node, at)))
        }
      }
    }

    proof ends_row(chart, first, lane, row)
    table[lane] = row
  }

  shorten(edit table, chart, first)
  table
}

// Turns a table of a cell's edges into one of its shortest paths, by Floyd and Warshall's method.
simd fn shorten<D: Distance, n>(edit table: [[D; n]; n], chart: ProofOnly<Chart>, first: Int) {
  proved require chart.is_valid()
    and chart.endless == D.endless.number()
    and every lane, row in table { is_row(chart, first, lane, row) }

  claim is_table(chart, first, table)

  for via in 0..n {
    invariant is_closed(table, via) and every lane, row in table { is_row(chart, first, lane, row) }

    spec before = table
    to_via = table[via]
    for to in 0..n {
      rest = table[to][via]
      shorten_by(edit table[to], to_via, rest)
    }

    proof one_more_via(chart, first, before, table, via)
  }
}

// Lowers each lane's distance to that of a way through another lane, which is `rest` from the end.
pub inline fn shorten_by<D: Distance, n>(edit row: [D; n], to_via: [D; n], rest: D) {
  claim is_through(old row, to_via, rest, row)

  for lane in 0..n { row[lane] = min(row[lane], to_via[lane].plus(rest)) }
}

// The claims above are written in terms of these definitions.

pub spec fn is_through<D: Distance, n>(
  before: [D; n],
  to_via: [D; n],
  rest: D,
  after: [D; n],
) -> Bool {
  opaque
  every lane in 0..n {
    after[lane].number()
      == min(before[lane].number(), min(to_via[lane].number() + rest.number(), D.endless.number()))
  }
}

// Whether the distances to a lane are those of real ways, and no edge inside the cell is shorter.
pub spec fn is_row<D: Distance, n>(chart: Chart, first: Int, lane: Int, row: [D; n]) -> Bool {
  opaque
  0 <= lane < n
    and row[lane] == 0
    and (every from in 0..n {
      chart.gap(first + from, first + lane) <= row[from].number() <= chart.endless
    })
    and every edge: Edge {
      from = chart.slot_of(edge.from) - first
      if chart.job.graph.has_link(edge)
          and chart.slot_of(edge.to) == first + lane
          and 0 <= from < n {
        row[from].number() <= edge.length
      }
    }
}

// Whether no way through one of the first `count` lanes is shorter.
pub spec fn is_closed<D: Distance, n>(table: [[D; n]; n], count: Int) -> Bool {
  opaque
  every to in 0..n {
    every via in 0..min(count, n) {
      every from in 0..n {
        table[to][from].number() <= table[via][from].number() + table[to][via].number()
      }
    }
  }
}

pub spec fn is_table<D: Distance, n>(chart: Chart, first: Int, table: [[D; n]; n]) -> Bool {
  is_closed(table, n) and every lane, row in table { is_row(chart, first, lane, row) }
}

pub spec fn Exits.are_real(self, chart: Chart, first: Int) -> Bool {
  opaque
  every at in 0..n {
    @lengths[at] == D.endless
      or (@lanes[at] < n and chart.gap(@slots[at], first + @lanes[at]) <= @lengths[at].number())
  }
}

pub spec fn Exits.have(self, lane: Int, slot: Int, length: Int) -> Bool {
  opaque
  any at in 0..n {
    @lanes[at] == lane and @slots[at] == slot and @lengths[at].number() == length
  }
}

// Whether these are just the edges into a cell from outside.
pub spec fn are_exits<D: Distance, n>(chart: Chart, first: Int, exits: [Exits<D, n>]) -> Bool {
  opaque
  (every one in exits { one.are_real(chart, first) }) and every edge: Edge {
    (from, to) = (chart.slot_of(edge.from), chart.slot_of(edge.to))
    if chart.job.graph.has_link(edge)
        and first <= to < first + n
        and not (first <= from < first + n) {
      any one in exits { one.have(to - first, from, edge.length) }
    }
  }
}

pub spec fn has_exits<D: Distance, n>(
  chart: Chart,
  cell: Int,
  starts: [Int],
  exits: [Exits<D, n>],
) -> Bool {
  0 <= cell < starts.size - 1
    and 0 <= starts[cell] <= starts[cell + 1] <= exits.size
    and are_exits(chart, cell * n, exits[starts[cell]..starts[cell + 1]])
}

pub spec fn Cells.is_for(self, chart: Chart) -> Bool {
  opaque

  claim if result {
    chart.is_valid()
      and chart.endless == D.endless.number()
      and @within.size == chart.size().ceil_div(n)
      and @slots.size == chart.size()
  }

  chart.is_valid()
    and chart.endless == D.endless.number()
    and @within.size == chart.size().ceil_div(n)
    and @slots.size == chart.size()
    and (every node, slot in @slots { slot == chart.slot_of(node) })
    and every cell, table in @within {
      is_table(chart, cell * n, table) and has_exits(chart, cell, @exit_starts, @exits)
    }
}
