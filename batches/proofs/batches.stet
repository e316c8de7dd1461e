part of batches

spec fn are_at<D: Distance, n>(chart: Chart, blocks: [Block<D, n>], turn: Int) -> Bool {
  blocks.size == chart.size().ceil_div(block_size)
    and every at, block in blocks { block.is_at(chart, at * block_size, turn) }
}

spec fn are_made(chart: Chart, block: Int, sketches: [Sketch]) -> Bool {
  block >= 0
    and sketches.size == min(block_size, chart.nodes.size - block * block_size)
    and every at, own in sketches {
      chart.job.is_sketch(chart.nodes[block * block_size + at], own)
    }
}

// Whether there are the right reports for each block, on the turns `from..to`.
spec fn are_reported<D: Distance, n>(
  chart: Chart,
  reports: [List<Report<D, n>>],
  from: Int,
  to: Int,
) -> Bool {
  opaque

  claim if result { reports.size >= chart.size().ceil_div(block_size) }

  reports.size >= chart.size().ceil_div(block_size) and every at, own in reports {
    Span { chart, first: at * block_size, from, to }.has_reports(own)
  }
}

spec fn Worker.has_searched(self, chart: Chart, first: Int, share: Int) -> Bool {
  @searched <= share
    and first + @searched <= chart.size()
    and are_reported(chart, @reports, first, first + @searched)
}

spec fn reports_for<D: Distance, n>(crew: [Worker<D, n>], block: Int) -> List<[Report<D, n>]> {
  opaque

  claim result.size == crew.size
  claim every at, worker in crew {
    if 0 <= block < worker.reports.size { identical(result[at], worker.reports[block]) }
  }

  crew.map(worker => worker.reports_on(block))
}

spec fn Worker.reports_on(self, block: Int) -> [Report<D, n>] {
  if 0 <= block < @reports.size { @reports[block] } else { [] }
}

// The workers up to the first that stopped early have searched a run of turns with no gap.
proof fn crew_has_searched<D: Distance, n>(
  chart: Chart,
  crew: [Worker<D, n>],
  done: Int,
  share: Int,
  last: Int,
) {
  require 0 <= last < crew.size,
    0 <= done <= chart.size(),
    share >= 0,
    every at in 0..last { crew[at].searched >= share }
  require every at, worker in crew {
    worker.has_searched(chart, min(done + at * share, chart.size()), share)
  }

  spec from = done + last * share
  spec to = from + crew[last].searched

  claim done <= to <= chart.size()
  claim every at in 0..chart.size().ceil_div(block_size) {
    Span { chart, first: at * block_size, from: done, to }.has_reports(
      joined(reports_for(crew[..last + 1], at))
    )
  }

  if last > 0 { crew_has_searched(chart, crew, done, share, last - 1) }
  prove every at in 0..chart.size().ceil_div(block_size) {
    Span { chart, first: at * block_size, from: done, to }.has_reports(
      joined(reports_for(crew[..last + 1], at))
    )
  } by {
    earlier = joined(reports_for(crew[..last], at))

    finds.reports_join(
      Span { chart, first: at * block_size, from: done, to: from },
      earlier,
      to,
      crew[last].reports[at],
    )
  }
}

proof fn starts_reports<D: Distance, n>(chart: Chart, reports: [List<Report<D, n>>], first: Int) {
  require reports.size >= chart.size().ceil_div(block_size), every own in reports { own.is_empty() }

  claim are_reported(chart, reports, first, first)
}

proof fn knows_source<D: Distance, n>(
  chart: Chart,
  layout: Cells<D, n>,
  cutoffs: [Int],
  done: Int,
  turn: Int,
) {
  require layout.is_for(chart), 0 <= done <= turn < chart.size(), chart.are_cutoffs(cutoffs, done)

  spec node = chart.job.sources[turn].node

  claim node < layout.slots.size
    and layout.slots[node] == chart.slot_of(node)
    and chart.slot_of(node) < chart.size()
    and chart.are_cutoffs(cutoffs, turn)

  batch_charts.has_one_slot(chart, node)
}

proof fn find_is_fair<D: Distance, n>(
  chart: Chart,
  cutoffs: [Int],
  turn: Int,
  found: [Int],
  cell: u32,
  find: Find<D, n>,
) {
  require chart.is_valid(),
    0 <= turn < chart.size(),
    identical(find.source, chart.job.sources[turn]),
    chart.are_cutoffs(cutoffs, turn)
  require chart.is_searched(cutoffs, chart.slot_of(find.source.node), found),
    cell * n + n <= found.size
  require every lane in 0..n { find.distances[lane].number() == found[cell * n + lane] }

  claim find.is_fair(chart, cell * n, turn)

  prove every lane in 0..n {
    chart.is_fair(cell * n + lane, turn, find.distances[lane].number())
  } by {
    batch_charts.search_is_fair(chart, cutoffs, turn, found, cell * n + lane)
  }
}

spec fn is_cell_reported<D: Distance, n>(
  chart: Chart,
  reports: [List<Report<D, n>>],
  cell: Int,
  from: Int,
  to: Int,
) -> Bool {
  per_block = block_size / n
  0 <= cell < reports.size * per_block
    and Span { chart, first: cell * n, from, to }.has(
      finds_in(reports[cell / per_block], cell % per_block)
    )
}

// Whether these cells have a report on this turn, and the others are still at the one before.
spec fn are_partly_reported<D: Distance, n>(
  chart: Chart,
  reports: [List<Report<D, n>>],
  from: Int,
  turn: Int,
  done: [u32],
) -> Bool {
  opaque
  reports.size >= chart.size().ceil_div(block_size)
    and every cell in 0..reports.size * (block_size / n) {
      is_cell_reported(chart, reports, cell, from, turn + Int(is_among(done, cell)))
    }
}

spec fn is_among(list: [u32], cell: Int) -> Bool {
  any one in list { one == cell }
}

proof fn starts_reporting<D: Distance, n>(
  chart: Chart,
  reports: [List<Report<D, n>>],
  from: Int,
  turn: Int,
) {
  require are_reported(chart, reports, from, turn)

  claim are_partly_reported(chart, reports, from, turn, [])
}

proof fn one_more_cell<D: Distance, n>(
  chart: Chart,
  before: [List<Report<D, n>>],
  reports: [List<Report<D, n>>],
  from: Int,
  turn: Int,
  done: [u32],
  cell: u32,
  find: Find<D, n>,
) {
  spec per_block = block_size / n
  spec added = Report { find, cell: u32(cell % per_block) }

  require are_partly_reported(chart, before, from, turn, done),
    not is_among(done, cell),
    find.is_fair(chart, cell * n, turn)
  require cell / per_block < before.size,
    identical(reports, before.with_item_at(cell / per_block, before[cell / per_block] + [added]))

  claim are_partly_reported(chart, reports, from, turn, done + [cell])

  unfold are_partly_reported(chart, before, from, turn, done)
  prove every other in 0..reports.size * per_block {
    is_cell_reported(chart, reports, other, from, turn + Int(is_among(done + [cell], other)))
  } by {
    prove is_cell_reported(chart, before, other, from, turn + Int(is_among(done, other)))
    prove is_among(done + [cell], other) == (other == cell or is_among(done, other))
    finds.one_more_report(before[cell / per_block], added, other % per_block)
    if other == cell {
      finds.goes_on_with(
        Span { chart, first: cell * n, from, to: turn },
        finds_in(before[cell / per_block], cell % per_block),
        find,
      )
    }
  }
}

proof fn ends_reporting<D: Distance, n>(
  chart: Chart,
  reports: [List<Report<D, n>>],
  from: Int,
  turn: Int,
  visited: [u32],
  cutoffs: [Int],
  found: [Int],
) {
  require chart.is_valid(),
    0 <= turn < chart.size(),
    chart.are_cutoffs(cutoffs, turn),
    are_partly_reported(chart, reports, from, turn, visited)
  require chart.is_searched(cutoffs, chart.slot_of(chart.job.sources[turn].node), found),
    chart.size() <= found.size,
    found.size == cutoffs.size
  require every slot, own in found { own == cutoffs[slot] or is_among(visited, slot / n) }

  claim are_reported(chart, reports, from, turn + 1)

  per_block = block_size / n
  prove every cell in 0..reports.size * per_block {
    is_cell_reported(chart, reports, cell, from, turn + 1)
  } by {
    prove is_cell_reported(chart, reports, cell, from, turn + Int(is_among(visited, cell)))
    if not is_among(visited, cell) {
      prove every lane in 0..n { not chart.wants(cell * n + lane, turn) } by {
        if cell * n + lane < chart.size() {
          batch_charts.search_is_fair(chart, cutoffs, turn, found, cell * n + lane)
        }
      }

      finds.goes_on_without(
        Span { chart, first: cell * n, from, to: turn },
        finds_in(reports[cell / per_block], cell % per_block),
        turn + 1,
      )
    }
  }

  prove every at, own in reports {
    Span { chart, first: at * block_size, from, to: turn + 1 }.has_reports(own)
  }
}
