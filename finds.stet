// What the searches have found for a block of cells, and the sketches that come of it. The nodes of
// a cell are handled side by side, one in each lane.

import cpu/simd512
import ./distance { Distance }
import ./ranking { Source }
import ./sketch { Entry, Sketch, Weight }

// The slots in a block, which is small enough to stay in the cache while it's worked on.
pub const block_size = 128

// Finds are put in order this many at a time, in one pass over a cell's nearest.
const group = 4

// A search's distances for a cell. A lane that it didn't reach has the lane's cutoff.
pub data Find<D: Distance, n> { distances: [D; n], source: Source }

// A find, and which of a block's cells it's for.
pub data Report<D: Distance, n> { find: Find<D, n>, cell: u32 }

// Cell i has `finds[starts[i]..starts[i + 1]]`, in the order of the searches.
data Batch<D: Distance, n> { finds: List<Find<D, n>>, starts: List<u32> }

pub type Block<D: Distance, n> {
  // For each cell, the distances of each lane's nearest finds, in order.
  nearest: List<List<[D; n]>>,
  batches: List<Batch<D, n>>,
}

pub fn Block.new(cell_count: Size) -> Block<D, n> {
  Block { nearest: List.filled(cell_count, []), batches: [] }
}

// Adds a batch's reports, which are in the order of the searches, and lowers each node's cutoff to
// the distance of its `keep`th nearest.
pub simd fn Block.add(edit self, reports: [[Report<D, n>]], keep: Int, edit cutoffs: [D]) {
  simd512.enable()
  if reports.all(some_reports => some_reports.is_empty()) { return }
  batch = Batch<D, n>.of(reports, @nearest.size)
  for cell in 0..@nearest.size {
    if @nearest.get(cell + 1) is some(next) {
      for at in 0..min(next.size, 64) by 16 / n { next.prefetch(at) }
    }

    edit nearest = @nearest[cell]
    finds = batch.finds_for(cell)
    nearest.grow_to(min(nearest.size + finds.size, keep), [D.endless; n])
    for some_finds in finds.chunks(group) { insert_distances(edit nearest, some_finds) }

    if nearest.size == keep { cutoffs.chunk(cell, n).copy_from(nearest[keep - 1]) }
  }

  @batches.push(batch)
}

inline fn Batch.of(reports: [[Report<D, n>]], cell_count: Size) -> Batch<D, n> {
  var starts = List.filled(cell_count + 1, u32(0))
  for some_reports in reports {
    for report in some_reports { starts[report.cell] += 1 }
  }

  for cell in 0..cell_count { starts[cell + 1] += starts[cell] }

  blank = Find<D, n> { distances: [0; n], source: Source { node: 0, weight: 0.0 } }
  var finds = List.filled(starts[cell_count], blank)
  for some_reports in reverse reports {
    for report in reverse some_reports {
      starts[report.cell] -= 1
      finds[starts[report.cell]] = report.find
    }
  }

  Batch { finds, starts }
}

fn Batch.finds_for(self, cell: Int) -> [Find<D, n>] { @finds[@starts[cell]..@starts[cell + 1]] }

// Puts a group's distances in order among the rows, in each lane, and drops the farthest.
inline fn insert_distances<D: Distance, n>(edit rows: [[D; n]], finds: [Find<D, n>]) {
  var carried = [[D.endless; n]; group]
  for member in 0..group {
    if finds.get(member) is some(find) { carried[member] = find.distances }
  }

  for edit row in rows {
    var here = row
    for member in 0..group {
      for lane in 0..n {
        moving = carried[member][lane]
        (here[lane], carried[member][lane]) = (min(here[lane], moving), max(here[lane], moving))
      }
    }

    row = here
  }
}

// A node for each lane, or an endless distance if the lane has none.
data Row<D: Distance, n> { distances: [D; n], nodes: [u32; n] }
data Weighed<D: Distance, n> { row: Row<D, n>, weights: [Weight; n] }

// The sketch for each of the block's slots, whose nodes are `owners`.
pub fn Block.into_sketches(take self, owners: [u32], k: Int) -> List<Sketch> {
  var sketches = List<Sketch>(), finds = List<Find<D, n>>(), rows = List<Weighed<D, n>>()
  for cell in 0..@nearest.size {
    finds.clear()
    for batch in @batches { finds.extend(batch.finds_for(cell)) }

    own = owners.chunk_up_to(cell, n)
    var lanes = [u32(0); n]
    lanes[..own.size].copy_from(own)
    counts = weigh(finds, lanes, k, edit rows)
    blank = Entry { distance: 0, node: 0, weight: 0.0 }
    var lists = counts[..own.size].map(count => List.filled(count, blank))
    deal_out(rows, edit lists)
    for entries in take lists { sketches.push(Sketch.of(entries, k)) }
  }

  sketches
}

// Fills `rows` with a cell's entries, farthest first, and returns how many each lane has.
//
// It goes through the finds, lowest rank first, holding the k nearest others so far. Each later one
// that's near enough pushes out the farthest of those, or is itself pushed out. So the entries come
// out sorted, and the find that first pushes one out at some distance is that distance's threshold.
simd fn weigh<D: Distance, n>(
  finds: [Find<D, n>],
  owners: [u32; n],
  k: Int,
  edit rows: List<Weighed<D, n>>,
) -> [u32; n] {
  simd512.enable()
  rows.clear()
  blank = Row<D, n> { distances: [D.endless; n], nodes: [0; n] }
  var nearest = List<Row<D, n>>(), counts = [u32(0); n]

  // The distance and the weight of the entries that were pushed out last.
  var edges = [D.endless; n], weights = [Weight(1.0); n]
  for some_finds in finds.chunks(group) {
    var found = [[D.endless; n]; group], sources = [Source { node: 0, weight: 0.0 }; group]
    for member in 0..group {
      if some_finds.get(member) is some(find) {
        sources[member] = find.source
        for lane in 0..n {
          is_own = owners[lane] == find.source.node
          found[member][lane] = if is_own { D.endless } else { find.distances[lane] }
        }
      }
    }

    nearest.grow_to(min(nearest.size + some_finds.size, k), blank)
    (distances, nodes) = insert(edit nearest, found, sources)
    for member in 0..group {
      source = sources[member]
      var out = Weighed<D, n> {
        row: Row { distances: distances[member], nodes: nodes[member] },
        weights,
      }

      for lane in 0..n {
        distance = distances[member][lane]
        is_kept = found[member][lane] < edges[lane]
        counts[lane] += u32(is_kept)
        weights[lane] = if distance < edges[lane] { source.weight } else { weights[lane] }
        edges[lane] = min(edges[lane], distance)
        out.row.distances[lane] = if is_kept { distance } else { D.endless }
        out.weights[lane] = if nodes[member][lane] == source.node { 0.0 } else { weights[lane] }
      }

      rows.push(out)
    }
  }

  // Nearer than the edge, no node has been left out, so each stands for just itself.
  for row in reverse nearest {
    var out = Weighed { row, weights }
    for lane in 0..n {
      out.weights[lane] = if row.distances[lane] == edges[lane] { weights[lane] } else { 1.0 }
    }

    rows.push(out)
  }

  counts
}

// Like `insert_distances`, and returns the distances and nodes that each find pushed out. A node
// goes after any that are just as near, which have lower ranks.
inline fn insert<D: Distance, n>(
  edit rows: [Row<D, n>],
  found: [[D; n]; group],
  sources: [Source; group],
) -> ([[D; n]; group], [[u32; n]; group]) {
  var carried = copy found, carried_nodes = [[u32(0); n]; group]
  for member in 0..group { carried_nodes[member] = [sources[member].node; n] }

  for edit row in rows {
    var here = row.distances, nodes = row.nodes
    for member in 0..group {
      for lane in 0..n {
        moves = found[member][lane] < here[lane]
        (moving, node) = (carried[member][lane], carried_nodes[member][lane])
        carried_nodes[member][lane] = if moves { nodes[lane] } else { node }
        nodes[lane] = if moves { node } else { nodes[lane] }
        carried[member][lane] = if moves { here[lane] } else { moving }
        here[lane] = if moves { moving } else { here[lane] }
      }
    }

    row.distances = here
    row.nodes = nodes
  }

  (carried, carried_nodes)
}

// Gives each lane's entries to its list, which is just long enough, a cacheful of rows at a time.
fn deal_out<D: Distance, n>(rows: [Weighed<D, n>], edit lists: [List<Entry>]) {
  var left = lists.map(list => list.size)
  for some_rows in rows.chunks(96) {
    for lane, edit list in lists {
      left[lane] = deal_lane(some_rows, lane, edit list[..left[lane]])
    }
  }
}

// Fills the list from its end, and returns how much of it is left. A row with nothing for the lane
// is written too, and then overwritten, which is faster than a branch.
fn deal_lane<D: Distance, n>(rows: [Weighed<D, n>], lane: Int, edit list: [Entry]) -> Size {
  require 0 <= lane < n

  var left = list.size
  for weighed in rows {
    if left == 0 { break }
    distance = weighed.row.distances[lane]
    list[left - 1] = Entry {
      distance: distance.as_int(),
      node: weighed.row.nodes[lane],
      weight: weighed.weights[lane],
    }

    left -= Int(distance < D.endless)
  }

  left
}
