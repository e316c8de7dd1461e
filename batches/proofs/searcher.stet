// A search keeps two things true. Each bound that it has lowered is the length of a real way. And
// no edge can lower a bound, unless it leads to a slot that's been entered since its cell's last
// visit, or to one that the search hasn't reached. The order of the visits doesn't matter to
// either.

part of searcher

spec fn is_listed(list: [u32], from: Int, to: Int, cell: Int) -> Bool {
  any at in from..to { list.get(at) is some(one) and one == cell }
}

spec fn is_entered<D: Distance>(marks: [Mark<D>], slot: Int, size: Int) -> Bool {
  size > 0
    and 0 <= slot
    and slot / size < marks.size
    and has_bit(marks[slot / size].entered, slot % size)
}

// `size` is that of a cell.
spec fn Goal.slot_is_sound<D: Distance>(
  self,
  bounds: [D],
  marks: [Mark<D>],
  slot: Int,
  size: Int,
) -> Bool {
  if not (size > 0
      and 0 <= slot < bounds.size
      and slot < @cutoffs.size
      and slot / size < marks.size) {
    return false
  }

  bound = bounds[slot].number()
  bound <= @cutoffs[slot] <= @chart.endless
    and if bound == @cutoffs[slot] {
      not is_entered(marks, slot, size)
    } else {
      bound >= @chart.gap(slot, @source)
        and (is_entered(marks, slot, size) or marks[slot / size].is_visited)
    }
}

spec fn Goal.is_sound<D: Distance>(self, bounds: [D], marks: [Mark<D>], size: Int) -> Bool {
  opaque

  claim if result {
    size > 0 and bounds.size == @cutoffs.size and bounds.size == marks.size * size
  }

  size > 0
    and bounds.size == @cutoffs.size
    and bounds.size == marks.size * size
    and (every mark in marks {
      every bit in size..64 { not has_bit(mark.entered, bit) }
    })
    and every slot in 0..bounds.size { @slot_is_sound(bounds, marks, slot, size) }
}

spec fn Goal.is_settled<D: Distance>(
  self,
  bounds: [D],
  marks: [Mark<D>],
  edge: Edge,
  size: Int,
) -> Bool {
  (from, to) = (@chart.slot_of(edge.from), @chart.slot_of(edge.to))
  from < bounds.size
    and to < bounds.size
    and to < @cutoffs.size
    and (bounds[to].number() >= @cutoffs[to]
      or is_entered(marks, to, size)
      or bounds[from].number() <= bounds[to].number() + edge.length)
}

spec fn Goal.are_settled<D: Distance>(self, bounds: [D], marks: [Mark<D>], size: Int) -> Bool {
  opaque
  every edge: Edge {
    if @chart.job.graph.has_link(edge) { @is_settled(bounds, marks, edge, size) }
  }
}

spec fn Goal.is_under_way<D: Distance>(self, bounds: [D], marks: [Mark<D>], size: Int) -> Bool {
  @is_sound(bounds, marks, size)
    and @are_settled(bounds, marks, size)
    and 0 <= @source < bounds.size
    and bounds[@source] == 0
}

spec fn Goal.is_at_start<D: Distance>(self, bounds: [D], marks: [Mark<D>], size: Int) -> Bool {
  @is_sound(bounds, marks, size)
    and @are_settled(bounds, marks, size)
    and (every slot, bound in bounds { bound.number() == @cutoffs[slot] })
    and every mark in marks { mark.entered == 0 and not mark.is_visited }
}

spec fn are_visited<D: Distance>(marks: [Mark<D>], visited: [u32], count: Int) -> Bool {
  opaque

  claim if result { 0 <= count <= visited.size }

  0 <= count <= visited.size
    and visited[..count].all_distinct(cell => cell)
    and (every cell in visited[..count] { cell < marks.size and marks[cell].is_visited })
    and every at, mark in marks {
      not mark.is_visited or any cell in visited[..count] { cell == at }
    }
}

spec fn Goal.is_met<D: Distance>(
  self,
  bounds: [D],
  marks: [Mark<D>],
  visited: [u32],
  count: Int,
  size: Int,
) -> Bool {
  @is_under_way(bounds, marks, size)
    and are_visited(marks, visited, count)
    and every mark in marks { mark.entered == 0 }
}

proof fn starts_clean<D: Distance, n>(
  goal: Goal,
  layout: Cells<D, n>,
  own: Searcher<D, n>,
  cutoffs: [D],
) {
  require goal.fits(layout), goal.cutoffs == numbers(cutoffs), own.has_left(cutoffs, [])

  claim goal.is_at_start(own.bounds, own.marks, n) and are_visited(own.marks, own.visited, 0)

  prove every edge: Edge {
    if goal.chart.job.graph.has_link(edge) { goal.is_settled(own.bounds, own.marks, edge, n) }
  } by {
    batch_charts.edge_spans_gap(goal.chart, edge)
  }
}

proof fn ends_searched<D: Distance, n>(
  goal: Goal,
  layout: Cells<D, n>,
  own: Searcher<D, n>,
  cutoffs: [D],
  count: Int,
) {
  require goal.fits(layout),
    goal.cutoffs == numbers(cutoffs),
    goal.is_met(own.bounds, own.marks, own.visited, count, n)

  claim own.has_left(cutoffs, own.visited[..count])
    and goal.chart.is_searched(goal.cutoffs, goal.source, numbers(own.bounds))
}

// Entering a slot.

spec fn has_entered<D: Distance>(
  old_bounds: [D],
  old_marks: [Mark<D>],
  bounds: [D],
  marks: [Mark<D>],
  slot: Int,
  distance: D,
  size: Int,
) -> Bool {
  size > 0
    and 0 <= slot < bounds.size
    and slot / size < marks.size
    and bounds.size == old_bounds.size
    and marks.size == old_marks.size
    and (every at, bound in bounds {
      bound == if at == slot { min(old_bounds[at], distance) } else { old_bounds[at] }
    })
    and (every at, mark in marks { at == slot / size or mark == old_marks[at] })
    and marks[slot / size].is_visited == old_marks[slot / size].is_visited
    and every bit in 0..64 {
      has_bit(marks[slot / size].entered, bit)
        == (bit == slot % size or has_bit(old_marks[slot / size].entered, bit))
    }
}

spec fn slot_has_grown<D: Distance>(
  old_bounds: [D],
  old_marks: [Mark<D>],
  bounds: [D],
  marks: [Mark<D>],
  slot: Int,
  size: Int,
) -> Bool {
  0 <= slot < bounds.size
    and slot < old_bounds.size
    and bounds[slot] <= old_bounds[slot]
    and (is_entered(marks, slot, size)
      or (bounds[slot] == old_bounds[slot] and not is_entered(old_marks, slot, size)))
}

// Whether the only change is that some slots have been entered, by real ways.
spec fn Goal.has_grown<D: Distance>(
  self,
  old_bounds: [D],
  old_marks: [Mark<D>],
  bounds: [D],
  marks: [Mark<D>],
  size: Int,
) -> Bool {
  opaque

  claim if result {
    @is_sound(bounds, marks, size)
      and bounds.size == old_bounds.size
      and marks.size == old_marks.size
  }

  @is_sound(bounds, marks, size)
    and bounds.size == old_bounds.size
    and marks.size == old_marks.size
    and (every at, mark in marks { mark.is_visited == old_marks[at].is_visited })
    and every slot in 0..bounds.size {
      slot_has_grown(old_bounds, old_marks, bounds, marks, slot, size)
    }
}

proof fn knows_growth<D: Distance>(
  goal: Goal,
  old_bounds: [D],
  old_marks: [Mark<D>],
  bounds: [D],
  marks: [Mark<D>],
  slot: Int,
  size: Int,
) {
  require goal.has_grown(old_bounds, old_marks, bounds, marks, size), 0 <= slot < bounds.size

  claim slot_has_grown(old_bounds, old_marks, bounds, marks, slot, size)
}

proof fn grows_again<D: Distance>(
  goal: Goal,
  first_bounds: [D],
  first_marks: [Mark<D>],
  old_bounds: [D],
  old_marks: [Mark<D>],
  bounds: [D],
  marks: [Mark<D>],
  size: Int,
) {
  require goal.has_grown(first_bounds, first_marks, old_bounds, old_marks, size),
    goal.has_grown(old_bounds, old_marks, bounds, marks, size)

  claim goal.has_grown(first_bounds, first_marks, bounds, marks, size)
}

proof fn entering_grows<D: Distance, n>(
  goal: Goal,
  _layout: Cells<D, n>,
  old_bounds: [D],
  old_marks: [Mark<D>],
  bounds: [D],
  marks: [Mark<D>],
  slot: Int,
  distance: D,
) {
  require goal.is_sound(old_bounds, old_marks, n),
    has_entered(old_bounds, old_marks, bounds, marks, slot, distance, n)
  require goal.chart.gap(slot, goal.source) <= distance.number() < goal.cutoffs[slot]

  claim goal.has_grown(old_bounds, old_marks, bounds, marks, n)
}

proof fn enters_source<D: Distance, n>(
  goal: Goal,
  layout: Cells<D, n>,
  old_bounds: [D],
  old_marks: [Mark<D>],
  bounds: [D],
  marks: [Mark<D>],
  visited: [u32],
  waiting: Waiting,
) {
  require goal.fits(layout),
    goal.is_at_start(old_bounds, old_marks, n),
    goal.cutoffs[goal.source] > 0
  require has_entered(old_bounds, old_marks, bounds, marks, goal.source, 0, n),
    waiting.count == 1,
    waiting.cells.size > 0,
    waiting.cells[0] == goal.source / n

  claim goal.is_under_way(bounds, marks, n)
    and are_visited(marks, visited, 0)
    and are_queued(marks, waiting, [], 0, 0)

  batch_charts.gap_to_itself(goal.chart, goal.source)
}

// The queues.

spec fn keeps_all<Q: Queue>(before: Q, after: Q) -> Bool {
  every cell: u32 {
    every least: Int {
      if before.has(cell, least) { after.has(cell, least) }
    }
  }
}

spec fn holds<D: Distance, Q: Queue>(queue: Q, cell: Int, mark: Mark<D>) -> Bool {
  u32.of(cell) is some(id) and queue.has(id, if Q.is_ordered { mark.least.number() } else { 0 })
}

// Whether a cell waits as it did before, as far as a queue has to know.
spec fn is_as_before<D: Distance>(before: Mark<D>, mark: Mark<D>, is_ordered: Bool) -> Bool {
  before.entered != 0 and (not is_ordered or before.least == mark.least)
}

spec fn has_queued<D: Distance, Q: Queue>(
  old_marks: [Mark<D>],
  before: Q,
  marks: [Mark<D>],
  queue: Q,
) -> Bool {
  opaque
  marks.size == old_marks.size and keeps_all(before, queue) and every cell, mark in marks {
    mark.entered == 0
      or holds(queue, cell, mark)
      or is_as_before(old_marks[cell], mark, Q.is_ordered)
  }
}

proof fn queues_again<D: Distance, Q: Queue>(
  first_marks: [Mark<D>],
  first: Q,
  old_marks: [Mark<D>],
  before: Q,
  marks: [Mark<D>],
  queue: Q,
) {
  require has_queued(first_marks, first, old_marks, before),
    has_queued(old_marks, before, marks, queue)

  claim has_queued(first_marks, first, marks, queue)
}

spec fn has_visited<D: Distance, Q: Queue>(
  old_marks: [Mark<D>],
  before: Q,
  marks: [Mark<D>],
  queue: Q,
  cell: u32,
) -> Bool {
  marks.size == old_marks.size
    and cell < marks.size
    and keeps_all(before, queue)
    and (every at, mark in marks { mark.is_visited == (at == cell or old_marks[at].is_visited) })
    and every at, mark in marks {
      mark.entered == 0
        or holds(queue, at, mark)
        or (at != cell and is_as_before(old_marks[at], mark, Q.is_ordered))
    }
}

spec fn is_cleared<D: Distance>(old_marks: [Mark<D>], marks: [Mark<D>], cell: Int) -> Bool {
  marks.size == old_marks.size
    and 0 <= cell < marks.size
    and marks[cell].entered == 0
    and marks[cell].is_visited
    and every at, mark in marks { at == cell or mark == old_marks[at] }
}

// Whether each cell that waits is in the list, or in `due[from..to]`.
spec fn are_queued<D: Distance>(
  marks: [Mark<D>],
  waiting: Waiting,
  due: [u32],
  from: Int,
  to: Int,
) -> Bool {
  opaque
  every cell, mark in marks {
    mark.entered == 0
      or is_listed(waiting.cells, 0, waiting.count, cell)
      or is_listed(due, from, to, cell)
  }
}

// Whether each cell that waits is in the heap at its least distance, apart from one.
spec fn are_in_heap<D: Distance>(marks: [Mark<D>], queue: Nearest, except: Int) -> Bool {
  opaque
  every cell, mark in marks {
    mark.entered == 0 or cell == except or holds(queue, cell, mark)
  }
}

// A visit.

spec fn Goal.are_entered<D: Distance>(self, first: Int, entered: u16, bounds: [D]) -> Bool {
  every lane, bound in bounds {
    if has_bit(entered, lane) { @chart.gap(first + lane, @source) <= bound.number() }
  }
}

spec fn Goal.are_real<D: Distance, n>(self, first: Int, distances: [D; n]) -> Bool {
  every lane in 0..n {
    @chart.gap(first + lane, @source) <= distances[lane].number() <= @chart.endless
  }
}

// Whether no way inside the cell can lower any of these.
spec fn Goal.is_spread<D: Distance, n>(
  self,
  first: Int,
  table: [[D; n]; n],
  distances: [D; n],
) -> Bool {
  opaque

  claim if result { @are_real(first, distances) }

  @are_real(first, distances) and every to in 0..n {
    every from in 0..n {
      distances[from].number() <= table[to][from].number() + distances[to].number()
    }
  }
}

proof fn one_more_lane<D: Distance, n>(
  goal: Goal,
  first: Int,
  table: [[D; n]; n],
  before: [D; n],
  lane: Int,
  rest: D,
  after: [D; n],
) {
  require goal.chart.is_valid(),
    goal.chart.endless == D.endless.number(),
    is_table(goal.chart, first, table),
    0 <= lane < n
  require goal.is_spread(first, table, before),
    is_through(before, table[lane], rest, after),
    goal.chart.gap(first + lane, goal.source) <= rest.number()

  claim goal.is_spread(first, table, after)
    and after[lane] <= rest
    and every at in 0..n { after[at] <= before[at] }

  prove every at in 0..n {
    goal.chart.gap(first + at, goal.source) <= after[at].number() <= before[at].number()
  } by {
    batch_charts.gaps_add_up(goal.chart, first + at, first + lane, goal.source)
  }
}

spec fn is_lowered<D: Distance, n>(
  old_bounds: [D],
  bounds: [D],
  cell: Int,
  distances: [D; n],
) -> Bool {
  bounds.size == old_bounds.size and every slot, bound in bounds {
    bound
      == if slot / n == cell {
        min(old_bounds[slot], distances[slot % n])
      } else {
        old_bounds[slot]
      }
  }
}

proof fn stays_sound<D: Distance, n>(
  goal: Goal,
  old_bounds: [D],
  old_marks: [Mark<D>],
  bounds: [D],
  marks: [Mark<D>],
  cell: Int,
  distances: [D; n],
) {
  require goal.is_sound(old_bounds, old_marks, n),
    is_cleared(old_marks, marks, cell),
    is_lowered(old_bounds, bounds, cell, distances),
    goal.are_real(cell * n, distances)

  claim goal.is_sound(bounds, marks, n) and goal.has_grown(bounds, marks, bounds, marks, n)
}

spec fn way_out<D: Distance, n>(exits: Exits<D, n>, distances: [D; n], at: Int) -> Int {
  if not (0 <= at < n) { return 0 }
  min(distances[exits.lanes[at] % n].number() + exits.lengths[at].number(), D.endless.number())
}

spec fn are_ways<D: Distance, n>(
  exits: Exits<D, n>,
  distances: [D; n],
  bounds: [D],
  beyond: [D; n],
  shorter: u16,
) -> Bool {
  (every at in 0..n {
    beyond[at].number() == way_out(exits, distances, at) and exits.slots[at] < bounds.size
  })
    and every bit in 0..64 {
      has_bit(shorter, bit) == (bit < n and beyond[bit] < bounds[exits.slots[bit]])
    }
}

spec fn is_left_by<D: Distance, n>(exits: Exits<D, n>, distances: [D; n], bounds: [D]) -> Bool {
  opaque
  every at in 0..n {
    exits.slots[at] < bounds.size
      and bounds[exits.slots[at]].number() <= way_out(exits, distances, at)
  }
}

proof fn starts_leaving<D: Distance, n>(
  goal: Goal,
  exits: Exits<D, n>,
  distances: [D; n],
  first: Int,
  beyond: [D; n],
  shorter: u16,
  bounds: [D],
  marks: [Mark<D>],
) {
  require goal.chart.is_valid(),
    goal.chart.endless == D.endless.number(),
    goal.is_sound(bounds, marks, n)
  require exits.are_real(goal.chart, first),
    goal.are_real(first, distances),
    are_ways(exits, distances, bounds, beyond, shorter)

  claim goal.has_grown(bounds, marks, bounds, marks, n)
  claim every at in 0..n {
    if has_bit(shorter, at) {
      goal.chart.gap(exits.slots[at], goal.source)
        <= beyond[at].number()
        < goal.cutoffs[exits.slots[at]]
    }
  }

  prove every at in 0..n {
    if has_bit(shorter, at) {
      goal.chart.gap(exits.slots[at], goal.source)
        <= beyond[at].number()
        < goal.cutoffs[exits.slots[at]]
    }
  } by {
    batch_charts.gaps_add_up(goal.chart, exits.slots[at], first + exits.lanes[at], goal.source)
  }
}

proof fn stays_left<D: Distance, n>(
  goal: Goal,
  exits: Exits<D, n>,
  distances: [D; n],
  old_bounds: [D],
  old_marks: [Mark<D>],
  bounds: [D],
  marks: [Mark<D>],
) {
  require is_left_by(exits, distances, old_bounds),
    goal.has_grown(old_bounds, old_marks, bounds, marks, n)

  claim is_left_by(exits, distances, bounds)
}

// Whether an edge into the cell can't lower the bound at its far end.
proof fn follows_edge<D: Distance, n>(
  goal: Goal,
  table: [[D; n]; n],
  all_exits: [Exits<D, n>],
  cell: Int,
  distances: [D; n],
  bounds: [D],
  edge: Edge,
) {
  spec from = goal.chart.slot_of(edge.from)
  spec to = goal.chart.slot_of(edge.to)

  require goal.chart.job.graph.has_link(edge), to / n == cell, from < bounds.size
  require is_table(goal.chart, cell * n, table),
    are_exits(goal.chart, cell * n, all_exits),
    goal.is_spread(cell * n, table, distances)
  require every exits in all_exits { is_left_by(exits, distances, bounds) }
  require from / n != cell or bounds[from] <= distances[from % n]

  claim bounds[from].number() <= distances[to % n].number() + edge.length

  if from / n != cell { unfold are_exits(goal.chart, cell * n, all_exits) }
}

proof fn ends_visit<D: Distance, n>(
  goal: Goal,
  table: [[D; n]; n],
  all_exits: [Exits<D, n>],
  cell: Int,
  distances: [D; n],
  old_bounds: [D],
  old_marks: [Mark<D>],
  inner_bounds: [D],
  inner_marks: [Mark<D>],
  bounds: [D],
  marks: [Mark<D>],
) {
  require goal.is_under_way(old_bounds, old_marks, n),
    is_cleared(old_marks, inner_marks, cell),
    is_lowered(old_bounds, inner_bounds, cell, distances)
  require is_table(goal.chart, cell * n, table),
    are_exits(goal.chart, cell * n, all_exits),
    goal.is_spread(cell * n, table, distances)
  require every lane in 0..n {
    if has_bit(old_marks[cell].entered, lane) { distances[lane] <= old_bounds[cell * n + lane] }
  }

  require goal.has_grown(inner_bounds, inner_marks, bounds, marks, n),
    every exits in all_exits { is_left_by(exits, distances, bounds) }

  claim goal.is_under_way(bounds, marks, n)

  prove every edge: Edge {
    if goal.chart.job.graph.has_link(edge) { goal.is_settled(bounds, marks, edge, n) }
  } by {
    (from, to) = (goal.chart.slot_of(edge.from), goal.chart.slot_of(edge.to))
    knows_growth(goal, inner_bounds, inner_marks, bounds, marks, to, n)
    if to / n == cell {
      follows_edge(goal, table, all_exits, cell, distances, bounds, edge)
    }
  }
}
