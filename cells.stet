// A graph cut into cells of n nodes, so that a search can handle a cell as one vector. A node's
// slot is its cell's number times n, plus its lane.

import ./distance { Distance }
import ./edges { Graph }

// Edges that lead into a cell from outside, which a search, since it runs backward, leaves by. Each
// has the lane that it leads to and the slot that it comes from. Spare ones are endless.
pub data Exits<D: Distance, n> { lanes: [u32; n], slots: [u32; n], lengths: [D; n] }

pub data Cells<D: Distance, n> {
  // Each node's slot.
  slots: List<u32>,
  // For each slot, the distance to it from each lane of its cell, without leaving the cell.
  within: List<[D; n]>,
  // Cell i has `exits[exit_starts[i]..exit_starts[i + 1]]`.
  exit_starts: List<Int>,
  exits: List<Exits<D, n>>,
}

pub fn Cells.count(self) -> Size { @within.size / n }

// The nodes in an order in which each run of `size` is closely linked. A cell starts beside earlier
// ones, and grows by the node that has the most edges into it.
pub fn cluster(graph: Graph, size: Int) -> List<u32> {
  var nodes = List<u32>(), is_placed = List.filled(graph.node_count(), false)
  var links = List.filled(graph.node_count(), 0), candidates = List<u32>()
  var passed_over = Deque<u32>(), lowest = 0
  while nodes.size < graph.node_count() {
    var next = candidates.find_max_by(node => links[node]).map(at => candidates.remove(at))
    while next is none and passed_over.pop_front() is some(node) {
      if not is_placed[node] { next = node }
    }

    while is_placed[lowest] { lowest += 1 }

    node = next else u32(lowest)
    nodes.push(node)
    is_placed[node] = true
    for from in graph.arrivals_at(node) {
      if is_placed[from] { continue }
      if links[from] == 0 { candidates.push(from) }
      links[from] += 1
    }

    if nodes.size % size == 0 {
      for candidate in candidates {
        links[candidate] = 0
        passed_over.push_back(candidate)
      }

      candidates.clear()
    }
  }

  nodes
}

// How many edges have both ends in one cell.
pub fn inner_edge_count(graph: Graph, nodes: [u32], size: Int) -> Int {
  slots = slots_of(nodes)
  nodes.sum(node => {
    graph.arrivals_at(node).count(from => slots[from] / size == slots[node] / size)
  })
}

fn slots_of(nodes: [u32]) -> List<u32> {
  var slots = List.filled(nodes.size, u32(0))
  for slot, node in nodes { slots[node] = u32(slot) }

  slots
}

// `nodes` has each slot's node.
pub fn Cells.new(graph: Graph, nodes: [u32]) -> Cells<D, n> {
  slots = slots_of(nodes)
  var within = List.filled(nodes.size.round_up(n), [D.endless; n])
  var exit_starts: List<Int> = [0], exits = List<Exits<D, n>>()
  for cell in 0..within.size / n {
    var exit_count = 0
    for lane, node in nodes.chunk_up_to(cell, n) {
      within[cell * n + lane][lane] = 0
      for at, from in graph.arrivals_at(node) {
        slot = slots[from]
        length = D.from_int(graph.length_of(node, at))
        if slot / n == cell {
          edit known = within[cell * n + lane][slot % n]
          known = min(known, length)
          continue
        }

        if exit_count % n == 0 {
          exits.push(Exits { lanes: [0; n], slots: [0; n], lengths: [D.endless; n] })
        }

        edit last = exits[exits.size - 1]
        last.lanes[exit_count % n] = u32(lane)
        last.slots[exit_count % n] = slot
        last.lengths[exit_count % n] = length
        exit_count += 1
      }
    }

    exit_starts.push(exits.size)
  }

  within.parallel_chunks(n, (_, edit table) => shorten(edit table))
  Cells { slots, within, exit_starts, exits }
}

// Turns a table of a cell's edges into one of its shortest paths, by Floyd and Warshall's method.
simd fn shorten<D: Distance, n>(edit table: [[D; n]]) {
  for via in 0..n {
    to_via = table[via]
    for edit row in table {
      rest = row[via]
      for lane in 0..n { row[lane] = min(row[lane], to_via[lane].plus(rest)) }
    }
  }
}
