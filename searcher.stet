// One pruned search at a time, backward from a source to the nodes that can reach it.

import masks
import cpu/simd
import cpu/simd512
import ./cells { Cells }
import ./distance { Distance }
import ./frontier { Frontier, Visit }

// What a search has done to a cell.
data Mark<D: Distance> {
  // A bit for each lane that has been entered from outside since the cell's last visit, and the
  // least distance that any was entered at.
  entered: u16,
  is_visited: Bool,
  least: D,
}

// A sweep's work is 1 for each look at a waiting cell, and this much more for a visit. It may do as
// much as the tolerance, on average, for each cell that it reaches.
const visit_cost = 4
const tolerance = 40

pub type Searcher<D: Distance, n> {
  // A search only enters a slot at less than its bound. Between searches, that's the node's cutoff.
  // During one it's also the best distance so far, so following an edge reads just one number.
  bounds: List<D>,
  marks: List<Mark<D>>,
  // The work that sweeps may still do. Once it's negative, searches use a heap.
  pub readonly allowance: Int,
  // Scratch lists of cells, each with room for all of them and one more.
  waiting: List<u32>,
  due: List<u32>,
  visited: List<u32>,
}

pub fn first_allowance(cell_count: Size) -> Int { tolerance * cell_count }

pub fn Searcher.new(cutoffs: [D], allowance: Int) -> Searcher<D, n> {
  cell_count = cutoffs.size / n
  Searcher {
    bounds: copy cutoffs,
    marks: List.filled(cell_count, Mark<D> { entered: 0, is_visited: false, least: D.endless }),
    allowance,
    waiting: List.filled(cell_count + 1, 0),
    due: List.filled(cell_count + 1, 0),
    visited: List.filled(cell_count + 1, 0),
  }
}

// Calls `found` for each cell that has a node which is nearer to the source than its cutoff, with
// the distance from each lane, or its cutoff if that's less. Returns how many such cells there are.
pub inline fn Searcher.search(
  edit self,
  cells: Cells<D, n>,
  cutoffs: [D],
  source: u32,
  stride: D,
  found: fn(u32, [D; n]),
) -> Int {
  if cutoffs[source] <= 0 { return 0 }
  count = @sweep(cells, source, stride)
  for cell in @visited[..count] {
    @marks[cell].is_visited = false
    edit bounds = @bounds.chunk(cell, n)
    own_cutoffs = cutoffs.chunk(cell, n)
    var distances = [D.endless; n]
    for lane in 0..n { distances[lane] = bounds[lane] }
    for lane in 0..n { bounds[lane] = own_cutoffs[lane] }

    found(cell, distances)
  }

  if @allowance >= 0 { @allowance += tolerance * count }
  count
}

// Visits cells roughly in order of distance: each round takes all that wait within a stride of the
// nearest. Some are then visited again by a shorter way, but that costs less than a heap would.
// Lengths can be chosen to make it very slow, so a heap takes over if the allowance runs out.
// Returns the number of cells that were visited.
simd fn Searcher.sweep(edit self, cells: Cells<D, n>, source: u32, stride: D) -> Size {
  simd512.enable()
  simd.enable_gathers()
  edit bounds = @bounds[..]
  edit marks = @marks[..]
  edit waiting = @waiting[..]
  edit due = @due[..]
  edit visited = @visited[..]
  _ = enter(cells, source, 0, edit bounds, edit marks)
  waiting[0] = u32(source / n)
  var waiting_count = 1, count = 0, allowance = @allowance
  while waiting_count > 0 and allowance >= 0 {
    var nearest = D.endless
    for cell in waiting[..waiting_count] { nearest = min(nearest, marks[cell].least) }

    limit = nearest.plus(stride)
    var due_count = 0
    for at in 0..waiting_count {
      cell = waiting[at]
      due[due_count] = cell
      waiting[at - due_count] = cell
      due_count += Int(marks[cell].least <= limit)
    }

    allowance -= waiting_count + visit_cost * due_count
    waiting_count -= due_count
    for cell in due[..due_count] {
      visited[count] = cell
      count += Int(not marks[cell].is_visited)
      visit(cells, cell, edit bounds, edit marks, (next, _, was_waiting) => {
        waiting[waiting_count] = next
        waiting_count += Int(not was_waiting)
      })
    }
  }

  @allowance = allowance
  if waiting_count > 0 { @finish_with_heap(cells, waiting_count, count) } else { count }
}

// Dijkstra's search, in which each visit settles at least one of a cell's nodes.
fn Searcher.finish_with_heap(
  edit self,
  cells: Cells<D, n>,
  waiting_count: Int,
  visited_count: Int,
) -> Size {
  var queue = Frontier(), count = visited_count
  for cell in @waiting[..waiting_count] {
    queue.push(Visit { distance: @marks[cell].least.as_int(), cell })
  }

  while queue.pop() is some(next) {
    mark = @marks[next.cell]
    if mark.least != D.from_int(next.distance) { continue }  // It has been visited since.
    @visited[count] = next.cell
    count += Int(not mark.is_visited)
    visit(cells, next.cell, edit @bounds, edit @marks, (cell, distance, _) => {
      queue.push(Visit { distance: distance.as_int(), cell })
    })
  }

  count
}

// Spreads a search through a cell from the lanes that it entered, and out by the cell's exits.
// `on_entry` gets each cell that's entered, its least distance, and whether it was already waiting.
inline fn visit<D: Distance, n>(
  cells: Cells<D, n>,
  cell: u32,
  edit bounds: [D],
  edit marks: [Mark<D>],
  on_entry: fn(u32, D, Bool),
) {
  var entered = u64(marks[cell].entered), distances = [D.endless; n]
  marks[cell] = Mark { entered: 0, is_visited: true, least: D.endless }
  while entered != 0 {
    slot = Int(cell) * n + masks.first_set_bit(entered)
    entered = masks.clear_first_set_bit(entered)
    rest = bounds[slot]
    to_slot = cells.within[cell][slot % n]
    for lane in 0..n {
      distances[lane] = min(distances[lane], to_slot[lane].plus(rest))
    }
  }

  edit own = bounds[Int(cell) * n..][..n]
  for lane in 0..n { own[lane] = min(own[lane], distances[lane]) }

  for exits in cells.exits[cells.exit_starts[cell]..cells.exit_starts[Int(cell) + 1]] {
    var beyond = [D.endless; n], known = [D.endless; n], shorter: u16 = 0
    for at in 0..n {
      beyond[at] = distances[exits.lanes[at] % n].plus(exits.lengths[at])
    }

    for at in 0..n { known[at] = bounds[exits.slots[at]] }
    for at in 0..n {
      shorter |= if beyond[at] < known[at] { u16(1) << at } else { 0 }
    }

    var left = u64(shorter)
    while left != 0 {
      at = masks.first_set_bit(left)
      left = masks.clear_first_set_bit(left)
      slot = exits.slots[at]
      was_waiting = enter(cells, slot, beyond[at], edit bounds, edit marks)
      on_entry(u32(slot / n), marks[slot / n].least, was_waiting)
    }
  }
}

// Returns whether the slot's cell was already waiting for a visit.
inline fn enter<D: Distance, n>(
  cells: Cells<D, n>,
  slot: u32,
  distance: D,
  edit bounds: [D],
  edit marks: [Mark<D>],
) -> Bool {
  cells.within[slot / n].prefetch(slot % n)
  cells.exits.prefetch(cells.exit_starts[slot / n])
  bounds[slot] = min(bounds[slot], distance)
  edit mark = marks[slot / n]
  was_waiting = mark.entered != 0
  mark.entered |= u16(1) << (slot % n)
  mark.least = min(mark.least, distance)
  was_waiting
}
