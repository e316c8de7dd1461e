part of finds

// Lists of finds.

proof fn knows_find<D: Distance, n>(span: Span, finds: [Find<D, n>], at: Int) {
  require span.has(finds), span.from >= 0, at >= 0

  claim span.after(finds, at) >= 0
  claim if at < finds.size {
    span.is_next(finds, at)
      and span.after(finds, at + 1) == turn_of(span.chart.job.sources, finds[at].source.node) + 1
  } else {
    span.after(finds, at + 1) == span.after(finds, at)
      and is_unwanted(span.chart, span.first, n, span.after(finds, at), span.to)
  }
}

pub proof fn has_none<D: Distance, n>(span: Span, finds: [Find<D, n>]) {
  require finds.is_empty()

  claim span.has(finds) == is_unwanted(span.chart, span.first, n, span.from, span.to)
}

pub proof fn goes_on_without<D: Distance, n>(span: Span, finds: [Find<D, n>], to: Int) {
  require span.has(finds), is_unwanted(span.chart, span.first, n, span.to, to)

  spec longer = Span { ..span, to }

  claim longer.has(finds)
}

pub proof fn goes_on_with<D: Distance, n>(span: Span, finds: [Find<D, n>], find: Find<D, n>) {
  require span.has(finds), find.is_fair(span.chart, span.first, span.to)

  spec longer = Span { ..span, to: span.to + 1 }
  spec more = finds + [find]

  claim longer.has(more)
}

proof fn finds_join<D: Distance, n>(span: Span, finds: [Find<D, n>], to: Int, more: [Find<D, n>]) {
  spec later = Span { ..span, from: span.to, to }

  require span.has(finds), later.has(more)
  decreases more.size

  claim Span { ..span, to }.has(finds + more)

  if more.last() is some(last) {
    rest = more[..more.size - 1]
    turn = turn_of(span.chart.job.sources, last.source.node)
    finds_join(span, finds, turn, rest)
  }
}

// Reports.

pub proof fn one_more_report<D: Distance, n>(
  reports: [Report<D, n>],
  report: Report<D, n>,
  cell: Int,
) {
  claim identical(
    finds_in(reports + [report], cell),
    if report.cell == cell {
      finds_in(reports, cell) + [report.find]
    } else {
      finds_in(reports, cell)
    },
  )
}

pub proof fn reports_join<D: Distance, n>(
  span: Span,
  reports: [Report<D, n>],
  to: Int,
  more: [Report<D, n>],
) {
  spec later = Span { ..span, from: span.to, to }
  spec both = Span { ..span, to }

  require span.has_reports(reports), later.has_reports(more)

  claim both.has_reports(reports + more)

  prove every cell in 0..block_size / n {
    both.of_cell(cell, n).has(finds_in(reports + more, cell))
  } by {
    finds_join(span.of_cell(cell, n), finds_in(reports, cell), to, finds_in(more, cell))
  }
}

// Blocks.

spec fn Batch.listed(self, cell: Int) -> [Find<D, n>] {
  if 0 <= cell < @starts.size - 1 and @starts[cell] <= @starts[cell + 1] <= @finds.size {
    @finds[@starts[cell]..@starts[cell + 1]]
  } else {
    []
  }
}

spec fn all_finds<D: Distance, n>(batches: [Batch<D, n>], cell: Int) -> List<Find<D, n>> {
  last = batches.last() else return []
  all_finds(batches[..batches.size - 1], cell) + last.listed(cell)
}

// Whether, in each lane, so many of the turns before this one are within the row's distance.
spec fn is_backed<D: Distance, n>(
  chart: Chart,
  first: Int,
  row: [D; n],
  turn: Int,
  count: Int,
) -> Bool {
  opaque
  every lane in 0..n {
    chart.is_backed(first + lane, turn, row[lane].number(), count)
  }
}

spec fn are_backed<D: Distance, n>(chart: Chart, first: Int, rows: [[D; n]], turn: Int) -> Bool {
  every at, row in rows { is_backed(chart, first, row, turn, at + 1) }
}

proof fn nothing_is_added<D: Distance, n>(
  span: Span,
  block: Block<D, n>,
  reports: [[Report<D, n>]],
) {
  require span.fits<D>(),
    block.is_at(span.chart, span.first, span.from),
    span.has_reports(joined(reports)),
    every some_reports in reports { some_reports.is_empty() }

  claim block.is_at(span.chart, span.first, span.to)

  buckets.empty_parts_join(reports)
  unfold block.is_at(span.chart, span.first, span.from)
  prove every cell, rows in block.nearest {
    Span { chart: span.chart, first: span.first + cell * n, from: 0, to: span.to }.has(
      all_finds(block.batches, cell)
    ) and are_backed(span.chart, span.first + cell * n, rows, span.to)
  } by {
    has_none(span.of_cell(cell, n), finds_in(joined(reports), cell))
    goes_on_without(
      Span { chart: span.chart, first: span.first + cell * n, from: 0, to: span.from },
      all_finds(block.batches, cell),
      span.to,
    )
  }
}

proof fn one_more_batch<D: Distance, n>(
  span: Span,
  before: Block<D, n>,
  block: Block<D, n>,
  reports: [Report<D, n>],
) {
  require before.is_at(span.chart, span.first, span.from),
    span.has_reports(reports),
    block.nearest.size == before.nearest.size
  require block.batches.size == before.batches.size + 1,
    identical(block.batches[..before.batches.size], before.batches)
  require every cell, rows in block.nearest {
    identical(block.batches[before.batches.size].listed(cell), finds_in(reports, cell))
      and are_backed(span.chart, span.first + cell * n, rows, span.to)
  }

  claim block.is_at(span.chart, span.first, span.to)

  prove every cell in 0..block.nearest.size {
    Span { chart: span.chart, first: span.first + cell * n, from: 0, to: span.to }.has(
      all_finds(block.batches, cell)
    )
  } by {
    finds_join(
      Span { chart: span.chart, first: span.first + cell * n, from: 0, to: span.from },
      all_finds(before.batches, cell),
      span.to,
      finds_in(reports, cell),
    )
  }
}

proof fn lowers_cutoffs<D: Distance, n>(
  span: Span,
  first: [D],
  before: [D],
  cutoffs: [D],
  cell: Int,
  rows: [[D; n]],
) {
  require span.has_lowered(first, before),
    rows.size == span.chart.job.keep(),
    rows.size > 0,
    are_backed(span.chart, span.first + cell * n, rows, span.to)
  require cutoffs.size == before.size,
    every at, cutoff in cutoffs {
      cutoff == if at / n == cell { rows[rows.size - 1][at % n] } else { before[at] }
    }

  claim span.has_lowered(first, cutoffs)
}

proof fn ends_backed<D: Distance, n>(span: Span, finds: [Find<D, n>], rows: [[D; n]]) {
  spec count = finds.size.ceil_div(bundle_size) * bundle_size

  require span.fits<D>(),
    span.has(finds),
    are_backed(span.chart, span.first, rows, span.after(finds, count))

  claim are_backed(span.chart, span.first, rows, span.to)
}

// What a find is moving down the rows is no nearer than the find itself.
spec fn Span.carries<D: Distance, n>(
  self,
  finds: [Find<D, n>],
  at: Int,
  moving: [D; n],
  count: Int,
) -> Bool {
  opaque
  every lane in 0..n {
    @chart.is_backed(@first + lane, @after(finds, at + 1), moving[lane].number(), count)
      and if finds.get(at) is some(find) {
        find.distances[lane] <= moving[lane]
      } else {
        moving[lane] == D.endless
      }
  }
}

spec fn are_in_order<D: Distance, n>(a: [D; n], b: [D; n], low: [D; n], high: [D; n]) -> Bool {
  every lane in 0..n {
    low[lane] == min(a[lane], b[lane]) and high[lane] == max(a[lane], b[lane])
  }
}

proof fn find_backs_one_more(
  chart: Chart,
  slot: Int,
  from: Int,
  turn: Int,
  found: Int,
  radius: Int,
  count: Int,
) {
  require chart.is_valid(),
    0 <= from <= turn,
    chart.is_fair(slot, turn, found),
    found <= radius <= chart.endless,
    slot >= 0
  require slot >= chart.size()
    or radius == chart.endless
    or truth.count_before(chart.distances(slot), from, radius) >= min(count, chart.job.keep())

  claim chart.is_backed(slot, turn + 1, radius, count + 1)

  unfold chart.is_fair(slot, turn, found)
}

proof fn starts_carrying<D: Distance, n>(span: Span, finds: [Find<D, n>], at: Int, moving: [D; n]) {
  require span.fits<D>(),
    span.has(finds),
    at >= 0,
    moving == if at < finds.size { finds[at].distances } else { [D.endless; n] }

  claim span.carries(finds, at, moving, 1)

  knows_find(span, finds, at)
}

proof fn carries_on<D: Distance, n>(
  span: Span,
  finds: [Find<D, n>],
  at: Int,
  count: Int,
  old_here: [D; n],
  old_moving: [D; n],
  here: [D; n],
  moving: [D; n],
) {
  spec (from, to) = (span.after(finds, at), span.after(finds, at + 1))

  require span.fits<D>(),
    span.has(finds),
    at >= 0,
    is_backed(span.chart, span.first, old_here, from, count),
    span.carries(finds, at, old_moving, count)
  require are_in_order(old_here, old_moving, here, moving)

  claim is_backed(span.chart, span.first, here, to, count)
    and span.carries(finds, at, moving, count + 1)

  knows_find(span, finds, at)
  unfold is_backed(span.chart, span.first, old_here, from, count)
  prove every lane in 0..n {
    span.chart.is_backed(span.first + lane, to, here[lane].number(), count)
  }

  prove every lane in 0..n {
    span.chart.is_backed(span.first + lane, to, moving[lane].number(), count + 1)
  } by {
    if at < finds.size {
      find_backs_one_more(
        span.chart,
        span.first + lane,
        from,
        to - 1,
        finds[at].distances[lane].number(),
        moving[lane].number(),
        count,
      )
    }
  }
}

// Weighing. batch_lanes.stet has the reasons, and these lemmas read each lane out of the vectors.

spec fn Span.lane_count(self, size: Int) -> Int { min(size, @chart.size() - @first) }

spec fn Span.has_lanes<n>(self, owners: [u32; n]) -> Bool {
  every lane in 0..@lane_count(n) { owners[lane] == @chart.node_at(@first + lane) }
}

spec fn Span.scope(self, lane: Int) -> Scope {
  Scope { view: @chart.job.view(@chart.node_at(@first + lane)), endless: @chart.endless }
}

spec fn Row.near(self, lane: Int) -> Near {
  if 0 <= lane < n {
    Near { distance: @distances[lane].number(), node: @nodes[lane] }
  } else {
    Near { distance: 0, node: 0 }
  }
}

spec fn column<D: Distance, n>(rows: [Row<D, n>], lane: Int) -> List<Near> {
  opaque

  claim result.size == rows.size and every at, row in rows { result[at] == row.near(lane) }

  rows.map(row => row.near(lane))
}

spec fn columns<D: Distance, n>(rows: [Row<D, n>]) -> List<List<Near>> {
  opaque

  claim result.size == n and every lane in 0..n { result[lane] == column(rows, lane) }

  range_list(0, n).map(lane => column(rows, lane))
}

spec fn Weighed.entry(self, lane: Int) -> List<Entry> {
  if 0 <= lane < n {
    entry_for(@row.near(lane), @weights[lane], D.endless.number())
  } else {
    []
  }
}

// A lane's entries, nearest first.
spec fn dealt<D: Distance, n>(rows: [Weighed<D, n>], lane: Int) -> List<Entry> {
  opaque
  last = rows.last() else return []
  last.entry(lane) + dealt(rows[..rows.size - 1], lane)
}

proof fn dealt_splits<D: Distance, n>(rows: [Weighed<D, n>], from: Int, to: Int, lane: Int) {
  require 0 <= from <= to <= rows.size
  decreases to

  claim identical(dealt(rows[..to], lane), dealt(rows[from..to], lane) + dealt(rows[..from], lane))

  if from < to { dealt_splits(rows, from, to - 1, lane) }
}

spec fn is_dealt<D: Distance, n>(
  rows: [Weighed<D, n>],
  done: Int,
  lane: Int,
  list: [Entry],
  left: Int,
) -> Bool {
  opaque

  claim if result and done == rows.size { identical(list, dealt(rows, lane)) }

  0 <= done <= rows.size
    and list.size == dealt(rows, lane).size
    and 0 <= left <= list.size
    and identical(list[left..], dealt(rows[..done], lane))
}

proof fn deals_more<D: Distance, n>(
  rows: [Weighed<D, n>],
  from: Int,
  to: Int,
  lane: Int,
  before: [Entry],
  room: Int,
  list: [Entry],
  left: Int,
) {
  require 0 <= from <= to <= rows.size,
    is_dealt(rows, from, lane, before, room),
    list.size == before.size,
    0 <= room <= list.size,
    identical(list[room..], before[room..])
  require if dealt(rows[from..to], lane).size <= room {
    0 <= left <= room and identical(list[left..room], dealt(rows[from..to], lane))
  }

  claim is_dealt(rows, to, lane, list, left)

  dealt_splits(rows, from, to, lane)
  dealt_splits(rows, to, rows.size, lane)
}

spec fn Bundle.near(self, member: Int, lane: Int) -> Near {
  if 0 <= member < bundle_size and 0 <= lane < n {
    Near { distance: @found[member][lane].number(), node: @sources[member].node }
  } else {
    Near { distance: 0, node: 0 }
  }
}

// A lane of the rows once the first `count` members have been put in.
spec fn Bundle.stage(self, rows: [Row<D, n>], count: Int, lane: Int) -> List<Near> {
  opaque

  claim result.size == rows.size

  if count <= 0 {
    column(rows, lane)
  } else {
    inserted(@stage(rows, count - 1, lane), @near(count - 1, lane))
  }
}

spec fn Bundle.stages(self, rows: [Row<D, n>], count: Int) -> List<List<Near>> {
  opaque

  claim result.size == n and every lane in 0..n { result[lane] == @stage(rows, count, lane) }
  claim if count == 0 { result == columns(rows) }

  range_list(0, n).map(lane => @stage(rows, count, lane))
}

spec fn Bundle.leaves(self, rows: [Row<D, n>], count: Int, at: Int, row: Row<D, n>) -> Bool {
  opaque
  0 <= at < rows.size and every lane in 0..n { row.near(lane) == @stage(rows, count, lane)[at] }
}

spec fn Bundle.carries(self, rows: [Row<D, n>], member: Int, at: Int, moving: Row<D, n>) -> Bool {
  opaque
  every lane in 0..n {
    moving.near(lane) == carried(@stage(rows, member, lane), @near(member, lane), at)
  }
}

spec fn has_made_way<D: Distance, n>(
  found: [D; n],
  old_here: Row<D, n>,
  old_moving: Row<D, n>,
  here: Row<D, n>,
  moving: Row<D, n>,
  lane: Int,
) -> Bool {
  0 <= lane < n
    and if found[lane] < old_here.distances[lane] {
      here.near(lane) == old_moving.near(lane) and moving.near(lane) == old_here.near(lane)
    } else {
      here.near(lane) == old_here.near(lane) and moving.near(lane) == old_moving.near(lane)
    }
}

proof fn moves_on<D: Distance, n>(
  sighted: Bundle<D, n>,
  rows: [Row<D, n>],
  member: Int,
  at: Int,
  old_here: Row<D, n>,
  old_moving: Row<D, n>,
  here: Row<D, n>,
  moving: Row<D, n>,
) {
  require 0 <= member < bundle_size,
    0 <= at < rows.size,
    sighted.leaves(rows, member, at, old_here),
    sighted.carries(rows, member, at, old_moving)
  require every lane in 0..n {
    has_made_way(sighted.found[member], old_here, old_moving, here, moving, lane)
  }

  claim sighted.leaves(rows, member + 1, at, here) and sighted.carries(rows, member, at + 1, moving)
}

proof fn ends_inserted<D: Distance, n>(
  sighted: Bundle<D, n>,
  before: [Row<D, n>],
  rows: [Row<D, n>],
) {
  require rows.size == before.size,
    every at, row in rows { sighted.leaves(before, bundle_size, at, row) }

  claim columns(rows) == sighted.stages(before, bundle_size)
}

spec fn is_sighted<D: Distance, n>(
  find: Find<D, n>?,
  owners: [u32; n],
  found: [D; n],
  source: Source,
) -> Bool {
  opaque
  if find is some(one) {
    identical(source, one.source) and every lane in 0..n {
      found[lane] == if owners[lane] == source.node { D.endless } else { one.distances[lane] }
    }
  } else {
    found == [D.endless; n]
  }
}

spec fn has_passed<D: Distance, n>(
  before: Fringe<D, n>,
  fringe: Fringe<D, n>,
  found: [D; n],
  pushed: Row<D, n>,
  source: Source,
  out: Weighed<D, n>,
  lane: Int,
) -> Bool {
  0 <= lane < n
    and fringe.counts[lane] == before.counts[lane] + Int(found[lane] < before.distances[lane])
    and identical(
      fringe.weights[lane],
      if pushed.distances[lane] < before.distances[lane] {
        source.weight
      } else {
        before.weights[lane]
      },
    )
    and fringe.distances[lane] == min(before.distances[lane], pushed.distances[lane])
    and out.row.distances[lane]
      == (if found[lane] < before.distances[lane] { pushed.distances[lane] } else { D.endless })
    and out.row.nodes[lane] == pushed.nodes[lane]
    and identical(
      out.weights[lane],
      if pushed.nodes[lane] == source.node { 0.0 } else { fringe.weights[lane] },
    )
}

spec fn Fringe.lane(self, nearest: [Near], rows: [Weighed<D, n>], lane: Int) -> Lane {
  at = lane.clamp(0, n - 1)
  Lane {
    nearest,
    fringe: @distances[at].number(),
    weight: @weights[at],
    count: @counts[at],
    out: dealt(rows, lane),
  }
}

// Whether each lane is right for the first `count` finds.
spec fn Span.are_lanes<D: Distance, n>(
  self,
  finds: [Find<D, n>],
  count: Int,
  nearest: [List<Near>],
  fringe: Fringe<D, n>,
  rows: [Weighed<D, n>],
) -> Bool {
  opaque
  nearest.size == n and every lane in 0..@lane_count(n) {
    fringe.counts[lane] <= count
      and @scope(lane).is_lane(fringe.lane(nearest[lane], rows, lane), @after(finds, count))
  }
}

proof fn scope_is_valid(span: Span, lane: Int) {
  require span.chart.is_valid(), 0 <= span.first + lane < span.chart.size()

  spec (job, owner) = (span.chart.job, span.chart.node_at(span.first + lane))

  claim span.scope(lane).is_valid() and 0 <= owner < job.size()

  prove every turn, source in job.sources {
    turn_of(job.sources, source.node) == turn
      and (0 <= job.view(owner).distances[turn] < span.chart.endless
        or job.view(owner).distances[turn] == no_path)
  } by {
    if job.distances_from(owner)[turn] < no_path {
      batch_charts.distance_fits(span.chart, owner, source.node)
    }
  }
}

proof fn starts_lanes<D: Distance, n>(
  span: Span,
  finds: [Find<D, n>],
  nearest: [Row<D, n>],
  fringe: Fringe<D, n>,
  rows: [Weighed<D, n>],
) {
  require nearest.is_empty(), rows.is_empty()
  require span.fits<D>(),
    span.from == 0,
    every lane in 0..n {
      fringe.distances[lane] == D.endless and fringe.counts[lane] == 0
    }

  claim span.are_lanes(finds, 0, columns(nearest), fringe, rows)
}

proof fn lanes_take_blanks<D: Distance, n>(
  span: Span,
  finds: [Find<D, n>],
  count: Int,
  shorter: [Row<D, n>],
  nearest: [Row<D, n>],
  fringe: Fringe<D, n>,
  rows: [Weighed<D, n>],
) {
  require span.fits<D>(),
    span.are_lanes(finds, count, columns(shorter), fringe, rows),
    shorter.is_prefix_of(nearest),
    nearest.size <= span.chart.job.k
  require every at in shorter.size..nearest.size { nearest[at].distances == [D.endless; n] }

  claim span.are_lanes(finds, count, columns(nearest), fringe, rows)

  prove every lane in 0..span.lane_count(n) {
    span.scope(lane)
      .is_lane(fringe.lane(column(nearest, lane), rows, lane), span.after(finds, count))
  } by {
    scope_is_valid(span, lane)
    batch_lanes.takes_blanks(
      span.scope(lane),
      fringe.lane(column(shorter, lane), rows, lane),
      span.after(finds, count),
      column(nearest, lane),
    )
  }
}

proof fn lane_skips(span: Span, size: Int, lane: Int, state: Lane, from: Int, to: Int) {
  require span.chart.is_valid(),
    span.first >= 0,
    0 <= lane < span.lane_count(size),
    is_unwanted(span.chart, span.first, size, from, to)
  require 0 <= from, to <= span.chart.size(), span.scope(lane).is_lane(state, from)

  claim span.scope(lane).is_lane(state, to)

  scope_is_valid(span, lane)
  prove every turn in from..to { not span.scope(lane).view.keeps(turn) } by {
    if span.scope(lane).view.keeps(turn) {
      truth.kept_is_searched_for(span.chart.job, span.chart.node_at(span.first + lane), turn)
    }
  }

  batch_lanes.skips(span.scope(lane), state, from, to)
}

// What's fair among all the nodes is fair among the others.
proof fn is_fair_for_others(span: Span, lane: Int, turn: Int, found: Int) {
  spec (chart, slot) = (span.chart, span.first + lane)
  spec (job, owner) = (chart.job, chart.node_at(slot))

  require chart.is_valid(),
    0 <= slot < chart.size(),
    0 <= turn < chart.size(),
    found >= 0,
    chart.is_fair(slot, turn, found)

  claim span.scope(lane)
    .is_fair(turn, if job.sources[turn].node == owner { chart.endless } else { found })

  truth.counts_without_owner(job, owner, turn, found)
  if span.scope(lane).view.keeps(turn) { truth.kept_is_searched_for(job, owner, turn) }
}

proof fn lanes_take_find<D: Distance, n>(
  span: Span,
  finds: [Find<D, n>],
  start: Int,
  member: Int,
  owners: [u32; n],
  sighted: Bundle<D, n>,
  nearest: [Row<D, n>],
  pushed: Row<D, n>,
  old_fringe: Fringe<D, n>,
  fringe: Fringe<D, n>,
  rows: [Weighed<D, n>],
  out: Weighed<D, n>,
) {
  spec at = start + member

  require span.fits<D>(),
    span.has(finds),
    span.has_lanes(owners),
    start >= 0,
    0 <= member < bundle_size
  require nearest.size == min(min(start + bundle_size, finds.size), span.chart.job.k)
  require is_sighted(finds.get(at), owners, sighted.found[member], sighted.sources[member]),
    sighted.carries(nearest, member, nearest.size, pushed)
  require span.are_lanes(finds, at, sighted.stages(nearest, member), old_fringe, rows)
  require every lane in 0..n {
    has_passed(
      old_fringe,
      fringe,
      sighted.found[member],
      pushed,
      sighted.sources[member],
      out,
      lane,
    )
  }

  claim span.are_lanes(finds, at + 1, sighted.stages(nearest, member + 1), fringe, rows + [out])

  prove every lane in 0..span.lane_count(n) {
    fringe.counts[lane] <= at + 1
      and span.scope(lane).is_lane(
        fringe.lane(sighted.stage(nearest, member + 1, lane), rows + [out], lane),
        span.after(finds, at + 1),
      )
  } by {
    lane_takes_find(
      span,
      finds,
      at,
      owners,
      sighted.found[member],
      sighted.sources[member],
      old_fringe.lane(sighted.stage(nearest, member, lane), rows, lane),
      lane,
    )
  }
}

proof fn lane_takes_find<D: Distance, n>(
  span: Span,
  finds: [Find<D, n>],
  at: Int,
  owners: [u32; n],
  found: [D; n],
  source: Source,
  state: Lane,
  lane: Int,
) {
  spec scope = span.scope(lane)

  require span.fits<D>(),
    span.has(finds),
    span.has_lanes(owners),
    at >= 0,
    0 <= lane < span.lane_count(n),
    is_sighted(finds.get(at), owners, found, source)
  require scope.is_lane(state, span.after(finds, at)),
    at >= finds.size or state.nearest.size == span.chart.job.k or state.count < state.nearest.size

  claim scope.is_lane(scope.step(state, found[lane].number(), source), span.after(finds, at + 1))

  knows_find(span, finds, at)
  scope_is_valid(span, lane)
  if at < finds.size {
    turn = span.after(finds, at + 1) - 1
    lane_skips(span, n, lane, state, span.after(finds, at), turn)
    is_fair_for_others(span, lane, turn, finds[at].distances[lane].number())
    batch_lanes.takes_find(scope, state, turn, found[lane].number())
  } else {
    batch_lanes.far_find_changes_nothing(
      scope,
      state,
      span.after(finds, at),
      found[lane].number(),
      source,
    )
  }
}

spec fn Span.are_finished<D: Distance, n>(
  self,
  nearest: [Row<D, n>],
  fringe: Fringe<D, n>,
  pushed_out: [Weighed<D, n>],
  at: Int,
  rows: [Weighed<D, n>],
) -> Bool {
  every lane in 0..n {
    identical(
      dealt(rows, lane),
      @scope(lane).entries_from(fringe.lane(column(nearest, lane), pushed_out, lane), at),
    )
  }
}

proof fn finishes_row<D: Distance, n>(
  span: Span,
  nearest: [Row<D, n>],
  fringe: Fringe<D, n>,
  pushed_out: [Weighed<D, n>],
  at: Int,
  rows: [Weighed<D, n>],
  out: Weighed<D, n>,
) {
  require span.fits<D>(),
    0 <= at < nearest.size,
    span.are_finished(nearest, fringe, pushed_out, at + 1, rows),
    identical(out.row, nearest[at])
  require every lane in 0..n {
    identical(
      out.weights[lane],
      if out.row.distances[lane] == fringe.distances[lane] { fringe.weights[lane] } else { 1.0 },
    )
  }

  claim span.are_finished(nearest, fringe, pushed_out, at, rows + [out])
}

proof fn lanes_are_sketches<D: Distance, n>(
  span: Span,
  finds: [Find<D, n>],
  nearest: [Row<D, n>],
  fringe: Fringe<D, n>,
  pushed_out: [Weighed<D, n>],
  rows: [Weighed<D, n>],
) {
  spec count = finds.size.ceil_div(bundle_size) * bundle_size

  require span.fits<D>(),
    span.to == span.chart.size(),
    span.has(finds),
    span.are_lanes(finds, count, columns(nearest), fringe, pushed_out)
  require span.are_finished(nearest, fringe, pushed_out, 0, rows)

  claim every lane in 0..span.lane_count(n) {
    dealt(rows, lane).size == fringe.counts[lane]
      and span.scope(lane).view.has_entries(dealt(rows, lane), no_path)
  }

  prove every lane in 0..span.lane_count(n) {
    dealt(rows, lane).size == fringe.counts[lane]
      and span.scope(lane).view.has_entries(dealt(rows, lane), no_path)
  } by {
    state = fringe.lane(column(nearest, lane), pushed_out, lane)
    scope_is_valid(span, lane)
    lane_skips(span, n, lane, state, span.after(finds, count), span.to)
    batch_lanes.ends_as_sketch(span.scope(lane), state)
  }
}
