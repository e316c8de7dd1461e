// What the searches have found for a block of cells, and the sketches that come of it. The nodes of
// a cell are handled side by side, one in each lane.

part proofs/finds

import cpu/simd512
import ../buckets { bucket, joined }
import ../ranking { Source, turn_of }
import ../sketch { Entry, Sketch, Weight }
import ../specs/batch_charts { Chart }
import ../specs/batch_lanes { Lane, Near, Scope, carried, entry_for, inserted }
import ../specs/truth
import ../specs/walks { no_path }
import ./distance { Distance }

// The slots in a block, which is small enough to stay in the cache while it's worked on.
pub const block_size = 128

// Finds are put in order this many at a time, in one pass over a cell's nearest.
const bundle_size = 4

const rows_per_deal = 96

// A search's distances for a cell. A lane that it didn't reach has the lane's cutoff.
pub data Find<D: Distance, n> { distances: [D; n], source: Source }

// A find, and which of a block's cells it's for.
pub data Report<D: Distance, n> { find: Find<D, n>, cell: u32 }

// Cell i has `finds[starts[i]..starts[i + 1]]`, in the order of the searches.
data Batch<D: Distance, n> { finds: List<Find<D, n>>, starts: List<u32> }

pub type Block<D: Distance, n> {
  // For each cell, the distances of each lane's nearest finds, in order.
  nearest: List<List<[D; n]>>,
  batches: List<Batch<D, n>>,
}

pub fn Block.new(cell_count: Size) -> Block<D, n> {
  claim result.is_new(cell_count)

  Block { nearest: List.filled(cell_count, []), batches: [] }
}

// Adds a batch's reports, which are in the order of the searches, and lowers each node's cutoff to
// the distance of its `keep`th nearest.
internal simd fn Block.add(
  edit self,
  reports: [[Report<D, n>]],
  keep: Int,
  edit cutoffs: [D],
  span: ProofOnly<Span>,
) {
  proved require span.fits<D>()
    and keep == span.chart.job.keep()
    and @is_at(span.chart, span.first, span.from)
    and span.has_reports(joined(reports))

  claim @is_at(span.chart, span.first, span.to) and span.has_lowered(old cutoffs, cutoffs)

  simd512.enable()
  if reports.all(some_reports => some_reports.is_empty()) {
    proof nothing_is_added(span, self, reports)
    return
  }

  batch = Batch<D, n>.of(reports, @nearest.size)
  for cell in 0..@nearest.size {
    if @nearest.get(cell + 1) is some(next) {
      for at in 0..min(next.size, 64) by 16 / n { next.prefetch(at) }
    }

    edit nearest = @nearest[cell]
    add_distances(edit nearest, batch.finds_for(cell), keep, proof_only(span.of_cell(cell, n)))
    if nearest.size == keep {
      spec before = cutoffs
      cutoffs.chunk(cell, n).copy_from(nearest[keep - 1])
      proof lowers_cutoffs(span, old cutoffs, before, cutoffs, cell, nearest)
    }
  }

  @batches.push(batch)
  proof one_more_batch(span, old self, self, joined(reports))
}

inline fn Batch.of(reports: [[Report<D, n>]], cell_count: Size) -> Batch<D, n> {
  claim every cell in 0..cell_count {
    identical(result.listed(cell), finds_in(joined(reports), cell))
  }

  starts = buckets.starts_of(reports, cell_count, report => Int(report.cell))
  blank = Find<D, n> { distances: [0; n], source: Source { node: 0, weight: 0.0 } }
  var finds = List.filled(starts[cell_count], blank)
  buckets.deal(reports, starts, report => Int(report.cell), report => report.find, edit finds)
  Batch { finds, starts: starts.map(start => u32(start)) }
}

fn Batch.finds_for(self, cell: Int) -> [Find<D, n>] {
  claim identical(result, @listed(cell))

  @finds[@starts[cell]..@starts[cell + 1]]
}

inline fn add_distances<D: Distance, n>(
  edit nearest: List<[D; n]>,
  finds: [Find<D, n>],
  keep: Int,
  span: ProofOnly<Span>,
) {
  proved require span.fits<D>()
    and span.has(finds)
    and are_backed(span.chart, span.first, nearest, span.from)

  claim are_backed(span.chart, span.first, nearest, span.to)

  nearest.grow_to(min(nearest.size + finds.size, keep), [D.endless; n])
  for number in 0..finds.size.ceil_div(bundle_size) {
    insert_distances(edit nearest, finds, number * bundle_size, span)
  }

  proof ends_backed(span, finds, nearest)
}

// Puts the distances of the bundle that begins at `start` in order among the rows, in each lane,
// and drops the farthest.
inline fn insert_distances<D: Distance, n>(
  edit rows: [[D; n]],
  finds: [Find<D, n>],
  start: Size,
  span: ProofOnly<Span>,
) {
  proved require span.fits<D>()
    and span.has(finds)
    and are_backed(span.chart, span.first, rows, span.after(finds, start))

  claim are_backed(span.chart, span.first, rows, span.after(finds, start + bundle_size))

  var moving = [[D.endless; n]; bundle_size]
  for member in 0..bundle_size {
    if finds.get(start + member) is some(find) { moving[member] = find.distances }
    proof starts_carrying(span, finds, start + member, moving[member])
  }

  for at in 0..rows.size {
    invariant every i, row in rows {
      is_backed(
        span.chart,
        span.first,
        row,
        span.after(finds, if i < at { start + bundle_size } else { start }),
        i + 1,
      )
    }

    invariant every i in 0..bundle_size { span.carries(finds, start + i, moving[i], at + 1) }

    var here = rows[at]
    for member in 0..bundle_size {
      invariant is_backed(span.chart, span.first, here, span.after(finds, start + member), at + 1)
      invariant every i in 0..bundle_size {
        span.carries(finds, start + i, moving[i], at + 1 + Int(i < member))
      }

      spec (old_here, old_moving) = (here, moving[member])
      put_in_order(edit here, edit moving[member])
      proof carries_on(
        span,
        finds,
        start + member,
        at + 1,
        old_here,
        old_moving,
        here,
        moving[member],
      )
    }

    rows[at] = here
  }
}

inline fn put_in_order<D: Distance, n>(edit low: [D; n], edit high: [D; n]) {
  claim are_in_order(old low, old high, low, high)

  for lane in 0..n {
    (low[lane], high[lane]) = (min(low[lane], high[lane]), max(low[lane], high[lane]))
  }
}

// A node for each lane, or an endless distance if the lane has none.
data Row<D: Distance, n> { distances: [D; n], nodes: [u32; n] }
data Weighed<D: Distance, n> { row: Row<D, n>, weights: [Weight; n] }

// The sketch for each of the block's slots, whose nodes are `owners`.
internal fn Block.into_sketches(
  take self,
  owners: [u32],
  k: Int,
  span: ProofOnly<Span>,
) -> List<Sketch> {
  proved require span.fits<D>()
    and span.is_whole(k)
    and @is_at(span.chart, span.first, span.to)
    and span.has_owners(owners, block_size)

  claim result.size == owners.size
    and every at, own in result { span.chart.job.is_sketch(owners[at], own) }

  proof unfold @is_at(span.chart, span.first, span.to)
  var sketches = List<Sketch>(), finds = List<Find<D, n>>(), rows = List<Weighed<D, n>>()
  for cell in 0..@nearest.size {
    invariant sketches.size == min(cell * n, owners.size)
      and every at, own in sketches { span.chart.job.is_sketch(owners[at], own) }

    finds.clear()
    for at, batch in @batches {
      invariant identical(finds, all_finds(@batches[..at], cell))

      finds.extend(batch.finds_for(cell))
    }

    sketch_cell(
      finds,
      owners.chunk_up_to(cell, n),
      k,
      edit rows,
      edit sketches,
      proof_only(span.of_cell(cell, n)),
    )
  }

  sketches
}

// Adds a sketch for each of a cell's owners. `rows` is scratch space.
inline fn sketch_cell<D: Distance, n>(
  finds: [Find<D, n>],
  owners: [u32],
  k: Int,
  edit rows: List<Weighed<D, n>>,
  edit sketches: List<Sketch>,
  span: ProofOnly<Span>,
) {
  spec first = (old sketches).size

  proved require span.fits<D>()
    and span.is_whole(k)
    and span.has(finds)
    and span.has_owners(owners, n)

  claim sketches.size == first + owners.size and identical(sketches[..first], old sketches)
  claim every at in first..sketches.size {
    span.chart.job.is_sketch(owners[at - first], sketches[at])
  }

  var padded = [u32(0); n]
  padded[..owners.size].copy_from(owners)
  counts = weigh(finds, padded, k, edit rows, span)
  blank = Entry { distance: 0, node: 0, weight: 0.0 }
  var lists = counts[..owners.size].map(count => List.filled(count, blank))
  deal_out(rows, edit lists)
  for lane, entries in take lists {
    invariant sketches.size == first + lane and identical(sketches[..first], old sketches)

    sketches.push(Sketch.of(entries, k))
  }
}

// Fills `rows` with a cell's entries, farthest first, and returns how many each lane has.
//
// It goes through the finds, lowest rank first, holding the k nearest others so far. Each later one
// that's near enough pushes out the farthest of those, or is itself pushed out. So the entries come
// out sorted, and the find that first pushes one out at some distance is that distance's threshold.
simd fn weigh<D: Distance, n>(
  finds: [Find<D, n>],
  owners: [u32; n],
  k: Int,
  edit rows: List<Weighed<D, n>>,
  span: ProofOnly<Span>,
) -> [u32; n] {
  proved require span.fits<D>() and span.is_whole(k) and span.has(finds) and span.has_lanes(owners)

  claim every lane in 0..span.lane_count(n) {
    dealt(rows, lane).size == result[lane]
      and span.scope(lane).view.has_entries(dealt(rows, lane), no_path)
  }

  simd512.enable()
  rows.clear()
  blank = Row<D, n> { distances: [D.endless; n], nodes: [0; n] }
  var nearest = List<Row<D, n>>()
  var fringe = Fringe<D, n> { distances: [D.endless; n], weights: [Weight(1.0); n], counts: [0; n] }
  proof starts_lanes(span, finds, nearest, fringe, rows)
  for number in 0..finds.size.ceil_div(bundle_size) {
    invariant nearest.size == min(min(number * bundle_size, finds.size), k)
    invariant span.are_lanes(finds, number * bundle_size, columns(nearest), fringe, rows)

    start = number * bundle_size
    sighted = Bundle.of(finds, start, owners)
    spec shorter = nearest
    nearest.grow_to(min(min(start + bundle_size, finds.size), k), blank)
    proof lanes_take_blanks(span, finds, start, shorter, nearest, fringe, rows)
    spec before = nearest
    pushed = insert(edit nearest, sighted)
    for member in 0..bundle_size {
      invariant span.are_lanes(finds, start + member, sighted.stages(before, member), fringe, rows)

      spec (fringe_before, rows_before) = (fringe, rows)
      out = fringe.pass(sighted.found[member], pushed[member], sighted.sources[member])
      rows.push(out)
      proof lanes_take_find(
        span,
        finds,
        start,
        member,
        owners,
        sighted,
        before,
        pushed[member],
        fringe_before,
        fringe,
        rows_before,
        out,
      )
    }
  }

  // Nearer than the fringe, no node has been left out, so each stands for just itself.
  spec pushed_out = rows
  for at, row in reverse nearest {
    invariant span.are_finished(nearest, fringe, pushed_out, at, rows)

    spec before = rows
    var out = Weighed { row, weights: fringe.weights }
    for lane in 0..n {
      out.weights[lane] = if row.distances[lane] == fringe.distances[lane] {
        fringe.weights[lane]
      } else {
        1.0
      }
    }

    rows.push(out)
    proof finishes_row(span, nearest, fringe, pushed_out, at, before, out)
  }

  proof lanes_are_sketches(span, finds, nearest, fringe, pushed_out, rows)
  fringe.counts
}

// The distance and the weight of the entries that were pushed out last, and how many finds have
// been kept.
data Fringe<D: Distance, n> { distances: [D; n], weights: [Weight; n], counts: [u32; n] }

// Returns the entries that a find pushed out.
inline fn Fringe.pass(
  edit self,
  found: [D; n],
  pushed: Row<D, n>,
  source: Source,
) -> Weighed<D, n> {
  claim every lane in 0..n {
    has_passed(old self, self, found, pushed, source, result, lane)
  }

  var out = Weighed<D, n> { row: pushed, weights: @weights }
  for lane in 0..n {
    distance = pushed.distances[lane]
    is_kept = found[lane] < @distances[lane]
    @counts[lane] += u32(is_kept)
    @weights[lane] = if distance < @distances[lane] { source.weight } else { @weights[lane] }
    @distances[lane] = min(@distances[lane], distance)
    out.row.distances[lane] = if is_kept { distance } else { D.endless }
    out.weights[lane] = if pushed.nodes[lane] == source.node { 0.0 } else { @weights[lane] }
  }

  out
}

// Some finds in a row. A lane's own node is left out, and so are any past the last.
data Bundle<D: Distance, n> { found: [[D; n]; bundle_size], sources: [Source; bundle_size] }

inline fn Bundle.of(finds: [Find<D, n>], start: Size, owners: [u32; n]) -> Bundle<D, n> {
  claim every member in 0..bundle_size {
    is_sighted(finds.get(start + member), owners, result.found[member], result.sources[member])
  }

  var found = [[D.endless; n]; bundle_size]
  var sources = [Source { node: 0, weight: 0.0 }; bundle_size]
  for member in 0..bundle_size {
    if finds.get(start + member) is some(find) {
      sources[member] = find.source
      found[member] = find.without(owners)
    }
  }

  Bundle { found, sources }
}

inline fn Find.without(self, owners: [u32; n]) -> [D; n] {
  claim is_sighted(self, owners, result, @source)

  var found = @distances
  for lane in 0..n {
    found[lane] = if owners[lane] == @source.node { D.endless } else { @distances[lane] }
  }

  found
}

// Like `insert_distances`, and returns what each find pushed out. A node goes after any that are
// just as near, which have lower ranks.
inline fn insert<D: Distance, n>(
  edit rows: [Row<D, n>],
  sighted: Bundle<D, n>,
) -> [Row<D, n>; bundle_size] {
  claim columns(rows) == sighted.stages(old rows, bundle_size)
  claim every member in 0..bundle_size {
    sighted.carries(old rows, member, rows.size, result[member])
  }

  var moving = [Row<D, n> { distances: [D.endless; n], nodes: [0; n] }; bundle_size]
  for member in 0..bundle_size {
    moving[member] = Row {
      distances: sighted.found[member],
      nodes: [sighted.sources[member].node; n],
    }
  }

  for at in 0..rows.size {
    invariant every i, row in rows {
      if i < at { sighted.leaves(old rows, bundle_size, i, row) } else { row == (old rows)[i] }
    }

    var here = rows[at]
    for member in 0..bundle_size {
      invariant sighted.leaves(old rows, member, at, here)
      invariant every i in 0..bundle_size {
        sighted.carries(old rows, i, at + Int(i < member), moving[i])
      }

      spec (old_here, old_moving) = (here, moving[member])
      make_way(sighted.found[member], edit here, edit moving[member])
      proof moves_on(sighted, old rows, member, at, old_here, old_moving, here, moving[member])
    }

    rows[at] = here
  }

  proof ends_inserted(sighted, old rows, rows)
  moving
}

// Swaps the lanes in which a find is nearer than what's here.
inline fn make_way<D: Distance, n>(found: [D; n], edit here: Row<D, n>, edit moving: Row<D, n>) {
  claim every lane in 0..n {
    has_made_way(found, old here, old moving, here, moving, lane)
  }

  for lane in 0..n {
    moves = found[lane] < here.distances[lane]
    (distance, node) = (moving.distances[lane], moving.nodes[lane])
    moving.nodes[lane] = if moves { here.nodes[lane] } else { node }
    here.nodes[lane] = if moves { node } else { here.nodes[lane] }
    moving.distances[lane] = if moves { here.distances[lane] } else { distance }
    here.distances[lane] = if moves { distance } else { here.distances[lane] }
  }
}

// Gives each lane's entries to its list, which is just long enough, a cacheful of rows at a time.
fn deal_out<D: Distance, n>(rows: [Weighed<D, n>], edit lists: [List<Entry>]) {
  proved require every lane, list in lists { list.size == dealt(rows, lane).size }

  claim every lane, list in lists { identical(list, dealt(rows, lane)) }

  var left = lists.map(list => list.size)
  for number in 0..rows.size.ceil_div(rows_per_deal) {
    invariant every lane, list in lists {
      is_dealt(rows, min(number * rows_per_deal, rows.size), lane, list, left[lane])
    }

    start = number * rows_per_deal
    end = min(start + rows_per_deal, rows.size)
    for lane in 0..lists.size {
      invariant every i, list in lists {
        is_dealt(rows, if i < lane { end } else { start }, i, list, left[i])
      }

      spec (before, room) = (lists[lane], left[lane])
      left[lane] = deal_lane(rows[start..end], lane, edit lists[lane][..left[lane]])
      proof deals_more(rows, start, end, lane, before, room, lists[lane], left[lane])
    }
  }
}

// Fills the list from its end, and returns how much of it is left. A row with nothing for the lane
// is written too, and then overwritten, which is faster than a branch.
fn deal_lane<D: Distance, n>(rows: [Weighed<D, n>], lane: Int, edit list: [Entry]) -> Size {
  require 0 <= lane < n

  claim if dealt(rows, lane).size <= list.size {
    result <= list.size and identical(list[result..], dealt(rows, lane))
  }

  var left = list.size
  for at, weighed in rows {
    invariant left <= list.size and identical(list[left..], dealt(rows[..at], lane))

    if left == 0 {
      proof dealt_splits(rows, at, rows.size, lane)
      return 0
    }

    distance = weighed.row.distances[lane]
    list[left - 1] = Entry {
      distance: distance.as_int(),
      node: weighed.row.nodes[lane],
      weight: weighed.weights[lane],
    }

    left -= Int(distance < D.endless)
  }

  left
}

// The claims above are written in terms of these definitions.

// The slots from `first` on, and the searches of the turns `from..to`.
pub spec data Span { chart: Chart, first: Int, from: Int, to: Int }

pub spec fn Span.fits<D: Distance>(self) -> Bool {
  @chart.is_valid()
    and @chart.endless == D.endless.number()
    and 0 <= @first
    and 0 <= @from <= @to <= @chart.size()
}

pub spec fn Span.is_whole(self, k: Int) -> Bool {
  @from == 0 and @to == @chart.size() and k == @chart.job.k
}

pub spec fn Span.of_cell(self, cell: Int, size: Int) -> Span {
  Span { ..self, first: @first + cell * size }
}

pub spec fn Span.has_owners(self, owners: [u32], most: Int) -> Bool {
  0 <= @first <= @chart.nodes.size
    and owners == @chart.nodes[@first..max(@first, min(@first + most, @chart.nodes.size))]
}

// The turn that comes after the first `count` finds.
pub spec fn Span.after<D: Distance, n>(self, finds: [Find<D, n>], count: Int) -> Int {
  opaque
  done = min(count, finds.size)
  if done <= 0 { @from } else { turn_of(@chart.job.sources, finds[done - 1].source.node) + 1 }
}

// Whether none of a cell's slots has to be found by these turns.
pub spec fn is_unwanted(chart: Chart, first: Int, size: Int, from: Int, to: Int) -> Bool {
  opaque

  claim if result { from <= to }

  from <= to and every turn in from..to {
    every lane in 0..size { not chart.wants(first + lane, turn) }
  }
}

pub spec fn Find.is_fair(self, chart: Chart, first: Int, turn: Int) -> Bool {
  opaque

  claim if result {
    0 <= turn < chart.size() and turn == turn_of(chart.job.sources, @source.node)
  }

  0 <= turn < chart.size()
    and turn == turn_of(chart.job.sources, @source.node)
    and identical(@source, chart.job.sources[turn])
    and every lane in 0..n { chart.is_fair(first + lane, turn, @distances[lane].number()) }
}

// Whether these are fair finds for a cell, in order, with none missing that it wants.
pub spec fn Span.has<D: Distance, n>(self, finds: [Find<D, n>]) -> Bool {
  opaque
  is_unwanted(@chart, @first, n, @after(finds, finds.size), @to)
    and every at in 0..finds.size { @is_next(finds, at) }
}

pub spec fn Span.is_next<D: Distance, n>(self, finds: [Find<D, n>], at: Int) -> Bool {
  find = finds.get(at) else return false
  turn = turn_of(@chart.job.sources, find.source.node)
  find.is_fair(@chart, @first, turn) and is_unwanted(@chart, @first, n, @after(finds, at), turn)
}

pub spec fn finds_in<D: Distance, n>(reports: [Report<D, n>], cell: Int) -> List<Find<D, n>> {
  opaque
  bucket(reports, report => Int(report.cell), cell).map(report => report.find)
}

pub spec fn Span.has_reports<D: Distance, n>(self, reports: [Report<D, n>]) -> Bool {
  opaque
  every cell in 0..block_size / n { @of_cell(cell, n).has(finds_in(reports, cell)) }
}

pub spec fn Span.has_lowered<D: Distance>(self, before: [D], cutoffs: [D]) -> Bool {
  cutoffs.size == before.size and every at, cutoff in cutoffs {
    cutoff == before[at] or @chart.is_backed(@first + at, @to, cutoff.number(), @chart.job.keep())
  }
}

pub spec fn Block.is_new(self, cell_count: Int) -> Bool {
  @nearest.size == cell_count and @batches.is_empty() and every rows in @nearest { rows.is_empty() }
}

// Whether the block whose slots begin at `first` has the finds of all the turns before this one.
pub spec fn Block.is_at(self, chart: Chart, first: Int, turn: Int) -> Bool {
  opaque
  @nearest.size == min(block_size, chart.size() - first).ceil_div(n)
    and every cell, rows in @nearest {
      Span { chart, first: first + cell * n, from: 0, to: turn }.has(all_finds(@batches, cell))
        and are_backed(chart, first + cell * n, rows, turn)
    }
}
