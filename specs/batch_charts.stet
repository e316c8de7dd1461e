// What the searches in batches should find, for each slot of a graph that's cut into cells. Nothing
// here is compiled.

import ../edges { Edge }
import ./truth { Job, count_before, is_among_lowest }
import ./walks { distance, no_path }

// A job, the node in each slot, and the number that stands for no path.
pub spec data Chart { job: Job, nodes: List<u32>, endless: Int }

pub spec fn Chart.size(self) -> Int { @job.size() }

// The last cell may have spare slots. Each stands for a node outside the graph, which has no edges.
pub spec fn Chart.node_at(self, slot: Int) -> Int {
  if 0 <= slot < @nodes.size { @nodes[slot] } else { slot }
}

pub spec fn Chart.slot_of(self, node: Int) -> Int {
  opaque

  claim 0 <= result <= @nodes.size and (result == @nodes.size or @nodes[result] == node)

  @nodes.find_where(one => one == node) else @nodes.size
}

pub spec fn is_arrangement(nodes: [u32], size: Int) -> Bool {
  nodes.size == size
    and nodes.all_distinct(node => Int(node))
    and every node in nodes { node < size }
}

pub spec fn Chart.is_valid(self) -> Bool {
  opaque

  claim if result {
    @job.is_valid() and @nodes.size == @size() and 0 < @endless <= no_path
  }

  @job.is_valid()
    and is_arrangement(@nodes, @size())
    and 0 < @endless <= no_path
    and @job.graph.longest_length() * (@size() - 1) < @endless
}

// The distance from one slot to another.
pub spec fn Chart.gap(self, from: Int, to: Int) -> Int {
  opaque

  claim result <= @endless

  min(distance(@job.graph, @node_at(from), @node_at(to)), @endless)
}

pub spec fn Chart.distances(self, slot: Int) -> List<Int> { @job.distances_from(@node_at(slot)) }

// Whether a slot's node has to be found by this turn's search.
pub spec fn Chart.wants(self, slot: Int, turn: Int) -> Bool {
  0 <= slot < @size() and is_among_lowest(@distances(slot), turn, @job.keep())
}

// Whether so many of the turns before this one really are within a radius of a slot.
pub spec fn Chart.is_backed(self, slot: Int, turn: Int, radius: Int, count: Int) -> Bool {
  radius <= @endless
    and (slot >= @size()
      or radius == @endless
      or count_before(@distances(slot), turn, radius) >= min(count, @job.keep()))
}

// Whether a search may report this distance. It's the true one if it's wanted, and otherwise it's
// too far to be kept, or to lower a cutoff wrongly.
pub spec fn Chart.is_fair(self, slot: Int, turn: Int, found: Int) -> Bool {
  opaque

  claim if result { found <= @endless }

  found <= @endless
    and 0 <= turn < @size()
    and if @wants(slot, turn) {
      found == @distances(slot)[turn]
    } else {
      @is_backed(slot, turn, found, @job.keep())
    }
}

pub proof fn has_one_slot(chart: Chart, node: Int) {
  require chart.is_valid(), 0 <= node < chart.size()

  claim chart.slot_of(node) < chart.size() and chart.node_at(chart.slot_of(node)) == node

  pigeonhole_in_range(chart.nodes, one => Int(one), 0, chart.size())
}

pub proof fn distance_fits(chart: Chart, from: Int, to: Int) {
  require chart.is_valid(), 0 <= from < chart.size(), distance(chart.job.graph, from, to) < no_path

  claim distance(chart.job.graph, from, to) < chart.endless

  walks.distance_is_bounded(chart.job.graph, from, to)
}

pub proof fn gap_to_itself(chart: Chart, slot: Int) { claim chart.gap(slot, slot) <= 0 }

pub proof fn gaps_add_up(chart: Chart, from: Int, via: Int, to: Int) {
  require chart.is_valid()

  claim 0 <= chart.gap(from, to) <= chart.gap(from, via) + chart.gap(via, to)

  walks.detour_is_no_shortcut(
    chart.job.graph,
    chart.node_at(from),
    chart.node_at(via),
    chart.node_at(to),
  )
}

pub proof fn edge_spans_gap(chart: Chart, edge: Edge) {
  require chart.is_valid(), chart.job.graph.has_link(edge)

  claim 0 <= edge.from < chart.size() and chart.slot_of(edge.from) < chart.size()
  claim 0 <= edge.to < chart.size() and chart.slot_of(edge.to) < chart.size()
  claim chart.gap(chart.slot_of(edge.from), chart.slot_of(edge.to)) <= edge.length

  has_one_slot(chart, edge.from)
  walks.distance_to_itself(chart.job.graph, edge.to)
  walks.edge_is_no_shortcut(chart.job.graph, edge, edge.to)
}

// What a search from one slot leaves in each: its cutoff or the length of a real way, which no edge
// from a slot that it entered can lower.
pub spec fn Chart.is_searched(self, cutoffs: [Int], source: Int, found: [Int]) -> Bool {
  opaque
  found.size == cutoffs.size
    and @size() <= found.size
    and 0 <= source < @size()
    and found[source] <= 0
    and (every slot, own in found {
      own <= cutoffs[slot] and (own == cutoffs[slot] or own >= @gap(slot, source))
    })
    and every edge: Edge {
      if @job.graph.has_link(edge) {
        is_relaxed(cutoffs, found, @slot_of(edge.from), @slot_of(edge.to), edge.length)
      }
    }
}

pub spec fn is_relaxed(cutoffs: [Int], found: [Int], from: Int, to: Int, length: Int) -> Bool {
  0 <= from < found.size
    and 0 <= to < found.size
    and to < cutoffs.size
    and (found[to] >= cutoffs[to] or found[from] <= found[to] + length)
}

pub spec fn Chart.are_cutoffs(self, cutoffs: [Int], turn: Int) -> Bool {
  every slot, cutoff in cutoffs { @is_backed(slot, turn, cutoff, @job.keep()) }
}

proof fn wanted_is_under_cutoff(chart: Chart, slot: Int, turn: Int, cutoff: Int) {
  require chart.is_valid(),
    chart.wants(slot, turn),
    chart.is_backed(slot, turn, cutoff, chart.job.keep())

  claim chart.distances(slot)[turn] < cutoff

  distance_fits(chart, chart.node_at(slot), chart.job.sources[turn].node)
}

spec fn Chart.is_reached(self, found: [Int], turn: Int, node: Int) -> Bool {
  slot = @slot_of(node)
  not @wants(slot, turn) or (slot < found.size and found[slot] <= @distances(slot)[turn])
}

// Whatever a node wants, the next one on the way wants too, so no cutoff stopped the search there.
proof fn reached_by_edge(chart: Chart, cutoffs: [Int], turn: Int, found: [Int], edge: Edge) {
  require chart.is_valid(), 0 <= turn < chart.size(), chart.are_cutoffs(cutoffs, turn)
  require walks.is_on_the_way(chart.job.graph, edge, chart.job.sources[turn].node),
    chart.is_reached(found, turn, edge.to)
  require is_relaxed(cutoffs, found, chart.slot_of(edge.from), chart.slot_of(edge.to), edge.length)

  claim chart.is_reached(found, turn, edge.from)

  edge_spans_gap(chart, edge)
  (from, to) = (chart.slot_of(edge.from), chart.slot_of(edge.to))
  if chart.wants(from, turn) {
    rest = chart.distances(to)[turn]
    truth.reaches_through(chart.job, edge, rest)
    wanted_is_under_cutoff(chart, to, turn, cutoffs[to])
  }
}

pub proof fn search_is_fair(chart: Chart, cutoffs: [Int], turn: Int, found: [Int], slot: Int) {
  require chart.is_valid(),
    0 <= turn < chart.size(),
    chart.are_cutoffs(cutoffs, turn),
    0 <= slot < found.size

  spec source = chart.job.sources[turn].node

  require chart.is_searched(cutoffs, chart.slot_of(source), found)

  claim slot < cutoffs.size and chart.is_fair(slot, turn, found[slot])
  claim if chart.wants(slot, turn) { found[slot] < cutoffs[slot] }

  if chart.wants(slot, turn) {
    wanted_is_under_cutoff(chart, slot, turn, cutoffs[slot])
    prove every edge: Edge {
      if walks.is_on_the_way(chart.job.graph, edge, source)
          and chart.is_reached(found, turn, edge.to) {
        chart.is_reached(found, turn, edge.from)
      }
    } by {
      reached_by_edge(chart, cutoffs, turn, found, edge)
    }

    walks.holds_all_the_way(
      chart.job.graph,
      chart.node_at(slot),
      source,
      node => chart.is_reached(found, turn, node),
    )
  }
}
