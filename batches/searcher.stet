// One pruned search at a time, backward from a source to the nodes that can reach it.

part proofs/searcher

import masks
import cpu/simd
import cpu/simd512
import ../edges { Edge }
import ../frontier { Frontier, Visit }
import ../specs/batch_charts { Chart }
import ./cells { Cells, Exits, are_exits, is_table, is_through, shorten_by }
import ./distance { Distance }

// What a search has done to a cell.
data Mark<D: Distance> {
  // A bit for each lane that has been entered from outside since the cell's last visit, and the
  // least distance that any was entered at.
  entered: u16,
  is_visited: Bool,
  least: D,
}

// A sweep's work is 1 for each look at a waiting cell, this much more for a visit, and 1 for each
// of the exits that it goes over again. It may do as much as the tolerance, on average, for each
// cell that it reaches.
const visit_cost = 4
const tolerance = 40

pub type Searcher<D: Distance, n> {
  // A search only enters a slot at less than its bound. Between searches, that's the node's cutoff.
  // During one it's also the best distance so far, so following an edge reads just one number.
  pub readonly bounds: List<D>,
  marks: List<Mark<D>>,
  // The work that sweeps may still do. Once it's negative, searches use a heap.
  pub readonly allowance: Int,
  // Scratch lists of cells, each with room for all of them and one more.
  waiting: List<u32>,
  due: List<u32>,
  pub readonly visited: List<u32>,
}

pub fn first_allowance(cell_count: Size) -> Int { tolerance * cell_count }

pub fn Searcher.new(cutoffs: [D], allowance: Int) -> Searcher<D, n> {
  claim if cutoffs.size % n == 0 { result.has_left(cutoffs, []) }

  cell_count = cutoffs.size / n
  Searcher {
    bounds: copy cutoffs,
    marks: List.filled(cell_count, Mark<D> { entered: 0, is_visited: false, least: D.endless }),
    allowance,
    waiting: List.filled(cell_count + 1, 0),
    due: List.filled(cell_count + 1, 0),
    visited: List.filled(cell_count + 1, 0),
  }
}

// Returns how many cells have a node that's nearer to the source than its cutoff. They come first
// in `visited`, and each has to be collected before the next search.
internal inline fn Searcher.search(
  edit self,
  cells: Cells<D, n>,
  cutoffs: [D],
  source: u32,
  stride: D,
  chart: ProofOnly<Chart>,
) -> Size {
  spec goal = Goal { chart, cutoffs: numbers(cutoffs), source }

  proved require goal.fits(cells) and @has_left(cutoffs, [])

  claim result <= @visited.size and @has_left(cutoffs, @visited[..result])
  claim chart.is_searched(numbers(cutoffs), source, numbers(@bounds))

  proof starts_clean(goal, cells, self, cutoffs)
  if cutoffs[source] <= 0 { return 0 }

  count = @sweep(cells, source, stride, proof_only(goal))
  proof ends_searched(goal, cells, self, cutoffs, count)
  if @allowance >= 0 { @allowance += tolerance * count }
  count
}

// Returns the distance from each lane of `visited[at]`, or its cutoff if that's less, and puts the
// cell back as it was before the search. The cells from there up to `count` are still to collect.
internal inline fn Searcher.collect(edit self, cutoffs: [D], at: Size, count: Size) -> [D; n] {
  proved require at < count <= @visited.size and @has_left(cutoffs, @visited[at..count])

  spec first = (old @visited)[at] * n

  claim @visited == old @visited and @has_left(cutoffs, @visited[at + 1..count])
  claim first + n <= cutoffs.size
    and @bounds.size == cutoffs.size
    and (old @bounds).size == cutoffs.size
  claim every lane, found in result { found == (old @bounds)[first + lane] }
  claim every slot, bound in @bounds { first <= slot < first + n or bound == (old @bounds)[slot] }

  cell = @visited[at]
  @marks[cell].is_visited = false
  edit bounds = @bounds.chunk(cell, n)
  own_cutoffs = cutoffs.chunk(cell, n)
  var distances = [D.endless; n]
  for lane in 0..n { distances[lane] = bounds[lane] }
  for lane in 0..n { bounds[lane] = own_cutoffs[lane] }

  distances
}

// The cells that wait for a visit.
trait Queue {
  // Whether it has to hear of every change in a cell's least distance.
  const is_ordered: Bool

  add(edit self, cell: u32, least: Int, was_waiting: Bool)
  spec has(self, cell: u32, least: Int) -> Bool
}

// The first `count` of these.
data Waiting { cells: List<u32>, count: Size }

Waiting is Queue {
  is_ordered = false

  inline fn add(edit self, cell: u32, _least: Int, was_waiting: Bool) {
    @cells[@count] = cell
    @count += Int(not was_waiting)
  }

  spec fn has(self, cell: u32, _least: Int) -> Bool { is_listed(@cells, 0, @count, cell) }
}

data Nearest { frontier: Frontier }

Nearest is Queue {
  is_ordered = true

  fn add(edit self, cell: u32, least: Int, _was_waiting: Bool) {
    @frontier.push(Visit { distance: least, target: cell })
  }

  spec fn has(self, cell: u32, least: Int) -> Bool {
    Int.min_value() <= least <= Int.max_value()
      and @frontier.copies(Visit { distance: least, target: cell }) > 0
  }
}

// Visits cells roughly in order of distance: each round takes all that wait within a stride of the
// nearest. Some are then visited again by a shorter way, but that costs less than a heap would.
// Lengths can be chosen to make it very slow, so a heap takes over if the allowance runs out.
// Returns the number of cells that were visited.
simd fn Searcher.sweep(
  edit self,
  cells: Cells<D, n>,
  source: u32,
  stride: D,
  goal: ProofOnly<Goal>,
) -> Size {
  proved require goal.fits(cells)
    and goal.source == source
    and goal.cutoffs[source] > 0
    and goal.is_at_start(@bounds, @marks, n)

  claim goal.is_met(@bounds, @marks, @visited, result, n)

  simd512.enable()
  simd.enable_gathers()
  var waiting = Waiting { cells: @waiting.take(), count: 1 }
  edit bounds = @bounds[..]
  edit marks = @marks[..]
  edit due = @due[..]
  edit visited = @visited[..]
  spec (first_bounds, first_marks) = (bounds, marks)
  _ = enter(cells, source, 0, edit bounds, edit marks)
  waiting.cells[0] = u32(source / n)
  proof enters_source(goal, cells, first_bounds, first_marks, bounds, marks, visited, waiting)
  var count: Size = 0, allowance = @allowance
  while waiting.count > 0 and allowance >= 0 {
    invariant goal.is_under_way(bounds, marks, n)
      and are_visited(marks, visited, count)
      and are_queued(marks, waiting, [], 0, 0)

    looks = waiting.count
    due_count = waiting.take_due(marks, stride, edit due)
    allowance -= looks + visit_cost * due_count
    for at in 0..due_count {
      invariant goal.is_under_way(bounds, marks, n)
        and are_visited(marks, visited, count)
        and are_queued(marks, waiting, due, at, due_count)

      cell = due[at]
      visited[count] = cell
      count += Int(not marks[cell].is_visited)
      allowance -= Int(marks[cell].is_visited) * cells.exit_count(cell)
      visit(cells, cell, edit bounds, edit marks, edit waiting, goal)
    }
  }

  @allowance = allowance
  if waiting.count > 0 { count = @finish_with_heap(cells, waiting, count, goal) }
  @waiting = take waiting.cells
  count
}

// Moves the cells that are within a stride of the nearest to `due`, and returns how many there are.
inline fn Waiting.take_due<D: Distance>(
  edit self,
  marks: [Mark<D>],
  stride: D,
  edit due: [u32],
) -> Size {
  claim every cell: u32 {
    if (old self).has(cell, 0) { @has(cell, 0) or is_listed(due, 0, result, cell) }
  }

  edit cells = @cells[..@count]
  var nearest = D.endless
  for cell in cells { nearest = min(nearest, marks[cell].least) }

  limit = nearest.plus(stride)
  var due_count: Size = 0
  for at in 0..cells.size {
    cell = cells[at]
    due[due_count] = cell
    cells[at - due_count] = cell
    due_count += Int(marks[cell].least <= limit)
  }

  @count -= due_count
  due_count
}

// Dijkstra's search, in which each visit settles at least one of a cell's nodes.
fn Searcher.finish_with_heap(
  edit self,
  cells: Cells<D, n>,
  waiting: Waiting,
  visited_count: Size,
  goal: ProofOnly<Goal>,
) -> Size {
  proved require goal.fits(cells)
    and goal.is_under_way(@bounds, @marks, n)
    and are_visited(@marks, @visited, visited_count)
  proved require every cell, mark in @marks {
    mark.entered == 0 or is_listed(waiting.cells, 0, waiting.count, cell)
  }

  claim goal.is_met(@bounds, @marks, @visited, result, n)

  var queue = Nearest { frontier: Frontier() }, count = visited_count
  for at, cell in waiting.cells[..waiting.count] {
    invariant every one in waiting.cells[..at] {
      one < @marks.size and queue.has(one, @marks[one].least.number())
    }

    queue.add(cell, @marks[cell].least.as_int(), false)
  }

  loop {
    invariant goal.is_under_way(@bounds, @marks, n)
      and are_visited(@marks, @visited, count)
      and are_in_heap(@marks, queue, -1)

    next = queue.frontier.pop() else return count

    mark = @marks[next.target]
    if mark.least != D.from_int(next.distance) { continue }  // It has been visited since.
    @visited[count] = next.target
    count += Int(not mark.is_visited)
    visit(cells, next.target, edit @bounds, edit @marks, edit queue, goal)
  }
}

// Spreads a search through a cell from the lanes that it entered, and out by the cell's exits.
inline fn visit<D: Distance, n, Q: Queue>(
  cells: Cells<D, n>,
  cell: u32,
  edit bounds: [D],
  edit marks: [Mark<D>],
  edit queue: Q,
  goal: ProofOnly<Goal>,
) {
  proved require goal.fits(cells) and goal.is_under_way(bounds, marks, n)

  claim goal.is_under_way(bounds, marks, n)
    and has_visited(old marks, old queue, marks, queue, cell)

  entered = marks[cell].entered
  marks[cell] = Mark { entered: 0, is_visited: true, least: D.endless }
  distances = spread(cells.within[cell], entered, bounds.chunk(cell, n), goal, Int(cell) * n)
  edit own = bounds.chunk(cell, n)
  for lane in 0..n { own[lane] = min(own[lane], distances[lane]) }

  spec (inner_bounds, inner_marks) = (bounds, marks)
  proof stays_sound(goal, old bounds, old marks, bounds, marks, cell, distances)
  all_exits = cells.exits[cells.exit_starts[cell]..cells.exit_starts[Int(cell) + 1]]
  for at, exits in all_exits {
    invariant every done in 0..at { is_left_by(all_exits[done], distances, bounds) }

    spec (bounds_before, marks_before, queue_before) = (bounds, marks, queue)
    leave(cells, exits, distances, edit bounds, edit marks, edit queue, goal, Int(cell) * n)
    proof queues_again(inner_marks, old queue, marks_before, queue_before, marks, queue)
    prove every done in 0..at { is_left_by(all_exits[done], distances, bounds) } by {
      stays_left(goal, all_exits[done], distances, bounds_before, marks_before, bounds, marks)
    }
  }

  proof ends_visit(
    goal,
    cells.within[cell],
    all_exits,
    cell,
    distances,
    old bounds,
    old marks,
    inner_bounds,
    inner_marks,
    bounds,
    marks,
  )
}

// The distance from each lane of a cell, by way of those that were entered.
inline fn spread<D: Distance, n>(
  table: [[D; n]; n],
  entered: u16,
  bounds: [D],
  goal: ProofOnly<Goal>,
  first: Int,
) -> [D; n] {
  proved require bounds.size == n
    and goal.chart.is_valid()
    and goal.chart.endless == D.endless.number()
    and is_table(goal.chart, first, table)
  proved require goal.are_entered(first, entered, bounds)

  claim goal.is_spread(first, table, result) and every lane in 0..n {
    if has_bit(entered, lane) { result[lane] <= bounds[lane] }
  }

  var left = u64(entered), distances = [D.endless; n]
  while left != 0 {
    invariant goal.is_spread(first, table, distances) and every bit in 0..64 {
      if has_bit(left, bit) { has_bit(entered, bit) }
    }

    invariant every lane in 0..n {
      if has_bit(entered, lane) and not has_bit(left, lane) { distances[lane] <= bounds[lane] }
    }

    lane = masks.first_set_bit(left)
    left = masks.clear_first_set_bit(left)
    spec before = distances
    shorten_by(edit distances, table[lane], bounds[lane])
    proof one_more_lane(goal, first, table, before, lane, bounds[lane], distances)
  }

  distances
}

// Enters each slot that these exits give a shorter way.
inline fn leave<D: Distance, n, Q: Queue>(
  cells: Cells<D, n>,
  exits: Exits<D, n>,
  distances: [D; n],
  edit bounds: [D],
  edit marks: [Mark<D>],
  edit queue: Q,
  goal: ProofOnly<Goal>,
  first: Int,
) {
  proved require goal.chart.is_valid()
    and goal.chart.endless == D.endless.number()
    and goal.is_sound(bounds, marks, n)
  proved require exits.are_real(goal.chart, first) and goal.are_real(first, distances)

  claim goal.has_grown(old bounds, old marks, bounds, marks, n)
    and has_queued(old marks, old queue, marks, queue)
  claim is_left_by(exits, distances, bounds)

  (beyond, shorter) = shorter_ways(exits, distances, bounds)
  proof starts_leaving(goal, exits, distances, first, beyond, shorter, bounds, marks)
  var left = u64(shorter)
  while left != 0 {
    invariant every bit in 0..64 {
      if has_bit(left, bit) { has_bit(shorter, bit) }
    }

    invariant every at in 0..n { has_bit(left, at) or bounds[exits.slots[at]] <= beyond[at] }

    at = masks.first_set_bit(left)
    left = masks.clear_first_set_bit(left)
    slot = exits.slots[at]
    spec (bounds_before, marks_before, queue_before) = (bounds, marks, queue)
    was_waiting = enter(cells, slot, beyond[at], edit bounds, edit marks)
    offer(edit queue, u32(slot / n), marks[slot / n].least, was_waiting)
    proof entering_grows(goal, cells, bounds_before, marks_before, bounds, marks, slot, beyond[at])
    proof grows_again(goal, old bounds, old marks, bounds_before, marks_before, bounds, marks, n)
    proof queues_again(old marks, old queue, marks_before, queue_before, marks, queue)
  }
}

// The distance from the far end of each exit, and a bit for each that's under the slot's bound.
inline fn shorter_ways<D: Distance, n>(
  exits: Exits<D, n>,
  distances: [D; n],
  bounds: [D],
) -> ([D; n], u16) {
  claim are_ways(exits, distances, bounds, result.0, result.1)

  var beyond = [D.endless; n], known = [D.endless; n], shorter: u16 = 0
  for at in 0..n {
    beyond[at] = distances[exits.lanes[at] % n].plus(exits.lengths[at])
  }

  for at in 0..n {
    invariant every i in 0..at {
      exits.slots[i] < bounds.size and known[i] == bounds[exits.slots[i]]
    }

    known[at] = bounds[exits.slots[at]]
  }

  for at in 0..n {
    invariant every bit in 0..64 {
      has_bit(shorter, bit) == (bit < at and beyond[bit] < known[bit])
    }

    shorter = with_bit(shorter, at, beyond[at] < known[at])
  }

  (beyond, shorter)
}

inline fn with_bit(bits: u16, at: Int, is_set: Bool) -> u16 {
  claim every bit in 0..64 {
    has_bit(result, bit) == (has_bit(bits, bit) or (is_set and bit == at))
  }

  bits | if is_set { u16(1) << at } else { 0 }
}

inline fn offer<D: Distance, Q: Queue>(edit queue: Q, cell: u32, least: D, was_waiting: Bool) {
  claim keeps_all(old queue, queue)
    and (queue.has(cell, if Q.is_ordered { least.number() } else { 0 })
      or (was_waiting and not Q.is_ordered))

  queue.add(cell, if Q.is_ordered { least.as_int() } else { 0 }, was_waiting)
}

// Returns whether the slot's cell was already waiting for a visit.
inline fn enter<D: Distance, n>(
  cells: Cells<D, n>,
  slot: u32,
  distance: D,
  edit bounds: [D],
  edit marks: [Mark<D>],
) -> Bool {
  claim has_entered(old bounds, old marks, bounds, marks, slot, distance, n)
    and result == ((old marks)[slot / n].entered != 0)

  cells.within[slot / n].prefetch(slot % n)
  cells.exits.prefetch(cells.exit_starts[slot / n])
  bounds[slot] = min(bounds[slot], distance)
  edit mark = marks[slot / n]
  was_waiting = mark.entered != 0
  mark.entered = with_bit(mark.entered, slot % n, true)
  mark.least = min(mark.least, distance)
  was_waiting
}

// The claims above are written in terms of these definitions.

pub spec fn numbers<D: Distance>(distances: [D]) -> List<Int> {
  opaque

  claim result.size == distances.size and every at, one in distances { result[at] == one.number() }

  distances.map(one => one.number())
}

// Whether all is as it should be between searches, apart from these cells.
pub spec fn Searcher.has_left(self, cutoffs: [D], left: [u32]) -> Bool {
  opaque

  claim if result {
    @bounds.size == cutoffs.size and left.all_distinct(cell => cell)
  }

  claim if result {
    every slot, bound in @bounds {
      bound == cutoffs[slot] or any cell in left { cell == slot / n }
    }
  }

  @bounds.size == cutoffs.size
    and @marks.size * n == cutoffs.size
    and left.all_distinct(cell => cell)
    and (every slot, bound in @bounds {
      bound == cutoffs[slot] or any cell in left { cell == slot / n }
    })
    and every at, mark in @marks {
      mark.entered == 0 and (not mark.is_visited or any cell in left { cell == at })
    }
}

// What a search is for.
pub spec data Goal { chart: Chart, cutoffs: List<Int>, source: Int }

pub spec fn Goal.fits<D: Distance, n>(self, cells: Cells<D, n>) -> Bool {
  cells.is_for(@chart)
    and 0 <= @source < @chart.size()
    and @cutoffs.size == cells.within.size * n
    and every cutoff in @cutoffs { 0 <= cutoff <= @chart.endless }
}
