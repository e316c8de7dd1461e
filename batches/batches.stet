// The pruned searches for any graph. Each node is searched from once, lowest rank first, and a
// search stops at any node that already has k + 2 nodes of lower rank at that distance or nearer.
// Whatever lies behind that node has at least k + 1 others just as near, so nothing is lost.
//
// The searches run in batches, on all cores, and are only pruned by earlier batches. So they find a
// few nodes too many, some of them by a long way round. None of those is near enough to be kept.

part proofs/batches

import parallel
import cpu/simd512
import ../buckets { joined }
import ../edges { Graph }
import ../ranking { Source }
import ../sketch { Sketch }
import ../specs/batch_charts { Chart, is_arrangement }
import ../specs/truth { Job }
import ../task { Task }
import ./cells { Cells }
import ./distance { Distance }
import ./finds { Block, Find, Report, Span, block_size, finds_in }
import ./searcher { Searcher, numbers }

// A batch is shared among this many workers, whatever the number of cores.
const max_crew = 16

const cell_size = 16

// A graph with more edges than this for each node seldom has cells that hold most of them.
const max_degree_for_cells = 8

data Worker<D: Distance, n> {
  // What it found in this batch, for each block, and how many of its sources it got to.
  reports: List<List<Report<D, n>>>,
  searched: Size,
  allowance: Int,
}

pub fn sketch_all(task: Task) -> List<Sketch> {
  claim task.job().are_sketches(result)

  (graph, sources, k) = (task.graph, task.sources, task.k)

  // No shortest path has as many edges as the graph has nodes.
  if graph.longest_length() * graph.node_count() < u32.max_value() {
    sketch_in_batches<u32>(graph, sources, k)
  } else {
    sketch_in_batches<u64>(graph, sources, k)
  }
}

fn sketch_in_batches<D: Distance>(graph: Graph, sources: [Source], k: Int) -> List<Sketch> {
  spec job = Job { graph, sources, k }

  proved require job.is_valid() and graph.longest_length() * (sources.size - 1) < D.endless.number()

  claim job.are_sketches(result)

  if in_cells(graph) is some(nodes) {
    stride = min(2 * graph.mean_length(), graph.longest_length())
    return sketch_with<D, cell_size>(graph, nodes, sources, k, stride)
  }

  // Each node is a cell of its own.
  nodes = List.filled_by(graph.node_count(), node => u32(node))
  sketch_with<D, 1>(graph, nodes, sources, k, graph.mean_length() / max(graph.degree() / 2, 1))
}

// Whether the searches can handle several nodes at a time. Finding out takes a pass over the graph.
pub fn can_use_cells(graph: Graph) -> Bool { in_cells(graph) is not none }

// The nodes, cell by cell, if most edges can be kept inside cells. Then, as with roads, a search
// that reaches one node of a cell reaches most of the others.
fn in_cells(graph: Graph) -> List<u32>? {
  claim if result is some(nodes) { is_arrangement(nodes, graph.node_count()) }

  if graph.degree() > max_degree_for_cells { return none }
  nodes = cells.cluster(graph, cell_size)
  if 2 * cells.inner_edge_count(graph, nodes, cell_size) < graph.edge_count() { return none }
  nodes
}

// `nodes` has each slot's node. Neither that nor the stride changes the result.
fn sketch_with<D: Distance, n>(
  graph: Graph,
  nodes: [u32],
  sources: [Source],
  k: Int,
  stride: Int,
) -> List<Sketch> {
  spec job = Job { graph, sources, k }

  proved require Chart { job, nodes, endless: D.endless.number() }.is_valid()

  claim job.are_sketches(result)

  chart = chart_of<D>(graph, nodes, sources, k)
  keep = min(k, nodes.size) + 2
  var blocks =
    find_all(Cells<D, n>.new(graph, nodes, chart), sources, keep, D.from_int(stride), chart)
  in_node_order(make_sketches(edit blocks, nodes, k, chart), nodes, k, chart)
}

// Each block is freed as its sketches are made, so the two are never both held in full.
fn make_sketches<D: Distance, n>(
  edit blocks: [Block<D, n>],
  nodes: [u32],
  k: Int,
  chart: ProofOnly<Chart>,
) -> List<List<Sketch>> {
  proved require chart.is_valid()
    and chart.endless == D.endless.number()
    and nodes == chart.nodes
    and k == chart.job.k
    and are_at(chart, blocks, chart.size())

  claim result.size == blocks.size and every at, own in result { are_made(chart, at, own) }

  var made = List.filled(blocks.size, List<Sketch>())
  parallel.each_index(blocks.size, at => {
    block = replace(edit blocks[at], Block<D, n>.new(0))
    made[at] =
      block.into_sketches(nodes.chunk_up_to(at, block_size), k, span_of(chart, at, 0, nodes.size))
  })

  made
}

fn in_node_order(
  take made: List<List<Sketch>>,
  nodes: [u32],
  k: Int,
  chart: ProofOnly<Chart>,
) -> List<Sketch> {
  proved require chart.is_valid()
    and nodes == chart.nodes
    and made.size == nodes.size.ceil_div(block_size)
    and every at, own in made { are_made(chart, at, own) }

  claim chart.job.are_sketches(result)

  var sketches = List.filled(nodes.size, Sketch.of([], k))
  for slot, node in nodes {
    invariant every done in 0..slot { chart.job.is_sketch(nodes[done], sketches[nodes[done]]) }
    invariant every later in slot..nodes.size {
      later % block_size < made[later / block_size].size
        and chart.job.is_sketch(nodes[later], made[later / block_size][later % block_size])
    }

    swap(edit sketches[node], edit made[slot / block_size][slot % block_size])
  }

  prove every owner, own in sketches { chart.job.is_sketch(owner, own) } by {
    batch_charts.has_one_slot(chart, owner)
  }

  sketches
}

inline fn chart_of<D: Distance>(
  graph: Graph,
  nodes: [u32],
  sources: [Source],
  k: Int,
) -> ProofOnly<Chart> {
  proof_only(Chart { job: Job { graph, sources, k }, nodes, endless: D.endless.number() })
}

inline fn span_of(chart: ProofOnly<Chart>, block: Int, from: Int, to: Int) -> ProofOnly<Span> {
  proof_only(Span { chart, first: block * block_size, from, to })
}

fn find_all<D: Distance, n>(
  cells: Cells<D, n>,
  sources: [Source],
  keep: Int,
  stride: D,
  chart: ProofOnly<Chart>,
) -> List<Block<D, n>> {
  proved require cells.is_for(chart)
    and identical(sources, chart.job.sources)
    and keep == chart.job.keep()

  claim are_at(chart, result, chart.size())

  var cutoffs = List.filled(cells.count() * n, D.endless)
  var blocks = List.filled_by(
    cutoffs.size.ceil_div(block_size),
    at => Block<D, n>.new(min(block_size, cutoffs.size - at * block_size) / n),
  )
  prove every at, block in blocks { block.is_at(chart, at * block_size, 0) }

  var crew = List.filled(blocks.size.clamp(1, max_crew), Worker<D, n> {
    reports: [],
    searched: 0,
    allowance: searcher.first_allowance(cells.count()),
  })

  // A batch adds a quarter to the searches so far, so with random ranks it finds about keep / 4 for
  // each node. With other ranks it could find every pair, so a worker stops well beyond its share.
  quota = 2 * cells.count() * keep / crew.size
  var done: Size = 0, share: Size = 1
  while done < sources.size {
    // The blocks have all that the searches so far had to find, and no cutoff prunes too much.
    invariant are_at(chart, blocks, done) and chart.are_cutoffs(numbers(cutoffs), done)

    search_batch(edit crew, cells, cutoffs, sources, done, share, stride, quota, chart)

    // What comes after a worker that stopped early is thrown away, and searched again.
    last = crew.find_where(worker => worker.searched < share) else (crew.size - 1)
    searched = last * share + crew[last].searched
    proof crew_has_searched(chart, crew, done, share, last)
    add_batch(edit blocks, crew[..=last], keep, edit cutoffs, done, done + searched, chart)
    done += searched
    share = max(min(2 * searched, done / 4) / crew.size, 1)
  }

  blocks
}

// Gives each worker its share of the sources that come after those that are done.
fn search_batch<D: Distance, n>(
  edit crew: [Worker<D, n>],
  cells: Cells<D, n>,
  cutoffs: [D],
  sources: [Source],
  done: Size,
  share: Size,
  stride: D,
  quota: Int,
  chart: ProofOnly<Chart>,
) {
  proved require cells.is_for(chart)
    and identical(sources, chart.job.sources)
    and cutoffs.size == cells.count() * n
    and chart.are_cutoffs(numbers(cutoffs), done)

  claim every at, worker in crew {
    worker.has_searched(chart, min(done + at * share, sources.size), share)
  }

  crew.parallel_each((at, edit worker) => {
    worker.search(
      cells,
      cutoffs,
      sources,
      min(done + at * share, sources.size),
      share,
      stride,
      quota,
      chart,
      done,
    )
  })
}

// Adds the reports on the turns `from..to` to each block, and lowers the cutoffs.
fn add_batch<D: Distance, n>(
  edit blocks: [Block<D, n>],
  crew: [Worker<D, n>],
  keep: Int,
  edit cutoffs: [D],
  from: Size,
  to: Size,
  chart: ProofOnly<Chart>,
) {
  proved require chart.is_valid()
    and chart.endless == D.endless.number()
    and keep == chart.job.keep()
    and from <= to <= chart.size()
  proved require are_at(chart, blocks, from)
    and blocks.size == cutoffs.size.ceil_div(block_size)
    and chart.are_cutoffs(numbers(cutoffs), from)
  proved require every at in 0..blocks.size {
    Span { chart, first: at * block_size, from, to }.has_reports(joined(reports_for(crew, at)))
  }

  claim are_at(chart, blocks, to) and chart.are_cutoffs(numbers(cutoffs), to)

  parallel.each_index(blocks.size, at => {
    add_to_block(
      edit blocks[at],
      crew,
      at,
      keep,
      edit cutoffs.chunk_up_to(at, block_size),
      span_of(chart, at, from, to),
    )
  })
}

inline fn add_to_block<D: Distance, n>(
  edit block: Block<D, n>,
  crew: [Worker<D, n>],
  at: Int,
  keep: Int,
  edit cutoffs: [D],
  span: ProofOnly<Span>,
) {
  proved require span.fits<D>()
    and keep == span.chart.job.keep()
    and block.is_at(span.chart, span.first, span.from)
    and span.has_reports(joined(reports_for(crew, at)))

  claim block.is_at(span.chart, span.first, span.to) and span.has_lowered(old cutoffs, cutoffs)

  reports = crew.map(worker => worker.reports[at][..])
  block.add(reports, keep, edit cutoffs, span)
}

// Searches from `share` sources in turn, unless they end or it finds more cells than its quota
// first. The cutoffs are from the turns before `done`.
simd fn Worker.search(
  edit self,
  cells: Cells<D, n>,
  cutoffs: [D],
  sources: [Source],
  first: Size,
  share: Size,
  stride: D,
  quota: Int,
  chart: ProofOnly<Chart>,
  done: Size,
) {
  proved require cells.is_for(chart)
    and identical(sources, chart.job.sources)
    and cutoffs.size == cells.count() * n
  proved require chart.are_cutoffs(numbers(cutoffs), done)
    and min(done, sources.size) <= first <= sources.size

  claim @has_searched(chart, first, share)

  simd512.enable()
  @reports.grow_to(cutoffs.size.ceil_div(block_size), [])
  for at in 0..@reports.size { @reports[at].clear() }

  proof starts_reports(chart, @reports, first)
  @searched = 0
  var own = Searcher<D, n>.new(cutoffs, @allowance), total = 0
  for turn in first..min(first + share, sources.size) {
    // Each search starts from the cutoffs alone, and all that the earlier ones found is reported.
    invariant @searched == turn - first
      and own.has_left(cutoffs, [])
      and are_reported(chart, @reports, first, turn)

    if total > quota { break }
    @searched += 1
    proof knows_source(chart, cells, numbers(cutoffs), done, turn)
    count = own.search(cells, cutoffs, cells.slots[sources[turn].node], stride, chart)
    total += count
    report(edit own, cutoffs, count, sources[turn], edit @reports, chart, first, turn)
  }

  @allowance = own.allowance
}

// Adds a report for each of the cells that the search of this turn visited.
inline fn report<D: Distance, n>(
  edit own: Searcher<D, n>,
  cutoffs: [D],
  count: Size,
  source: Source,
  edit reports: [List<Report<D, n>>],
  chart: ProofOnly<Chart>,
  first: Size,
  turn: Size,
) {
  spec found = numbers((old own).bounds)
  spec visited = (old own).visited.first_items(count)

  proved require chart.is_valid()
    and turn < chart.size()
    and identical(source, chart.job.sources[turn])
    and chart.are_cutoffs(numbers(cutoffs), turn)
  proved require count <= own.visited.size
    and own.has_left(cutoffs, visited)
    and chart.is_searched(numbers(cutoffs), chart.slot_of(source.node), found)
  proved require are_reported(chart, reports, first, turn) and chart.size() <= cutoffs.size

  claim own.has_left(cutoffs, []) and are_reported(chart, reports, first, turn + 1)

  proof starts_reporting(chart, reports, first, turn)
  for at in 0..count {
    invariant every slot, bound in own.bounds {
      bound.number() == found[slot] or any i in 0..at { visited[i] == slot / n }
    }

    (cell, per_block) = (own.visited[at], u32(block_size / n))
    find = Find { distances: own.collect(cutoffs, at, count), source }
    proof find_is_fair(chart, numbers(cutoffs), turn, found, cell, find)
    spec before = reports
    reports[cell / per_block].push(Report { find, cell: cell % per_block })
    proof one_more_cell(chart, before, reports, first, turn, visited[..at], cell, find)
  }

  proof ends_reporting(chart, reports, first, turn, visited, numbers(cutoffs), found)
}
