// The pruned searches. Each node is searched from once, lowest rank first, and a search stops at
// any node that already has k + 2 nodes of lower rank at that distance or nearer. Whatever lies
// behind that node has at least k + 1 others just as near, so nothing is lost by stopping.
//
// The searches run in batches, on all cores, and are only pruned by earlier batches. So they find a
// few nodes too many, some of them by a long way round. None of those is near enough to be kept.

import parallel
import cpu/simd512
import ./cells { Cells }
import ./charts { Chart, is_arrangement }
import ./distance { Distance }
import ./edges { Graph }
import ./finds { Block, Find, Report, block_size }
import ./hops
import ./ranking { Source }
import ./searcher { Searcher }
import ./sketch { Sketch }
import ./truth { Job }

// A batch is shared among this many workers, whatever the number of cores.
const max_crew = 16

const cell_size = 16

// A graph with more edges than this for each node seldom has cells that hold most of them.
const max_degree_for_cells = 8

data Worker<D: Distance, n> {
  // What it found in this batch, for each block, and how many of its sources it got to.
  reports: List<List<Report<D, n>>>,
  searched: Int,
  allowance: Int,
}

pub fn sketch_all(graph: Graph, sources: [Source], k: Int) -> List<Sketch> {
  spec job = Job { graph, sources, k }

  proved require job.is_valid()

  if sketch_by_hops(graph, sources, k) is some(sketches) { return sketches }

  // No shortest path has as many edges as the graph has nodes.
  if graph.longest_length() * graph.node_count() < u32.max_value() {
    sketch_in_batches<u32>(graph, sources, k)
  } else {
    sketch_in_batches<u64>(graph, sources, k)
  }
}

// Gives up if the graph's paths turn out to be long, and does so sooner if cells would be fast.
fn sketch_by_hops(graph: Graph, sources: [Source], k: Int) -> List<Sketch>? {
  spec job = Job { graph, sources, k }

  proved require job.is_valid()

  claim if result is some(sketches) { job.are_sketches(sketches) }

  links = try graph.hops()
  proof hops.departures_are_edges(job, links)
  if not hops.can_hold(sources.size, k) { return none }
  var spread = hops.Spread.new(sources, k, proof_only(job))
  is_done = spread.finish(links, 3) or (in_cells(graph) is none and spread.finish(links, 12))
  if is_done { spread.into_sketches(sources, k, graph.longest_length()) } else { none }
}

fn sketch_in_batches<D: Distance>(graph: Graph, sources: [Source], k: Int) -> List<Sketch> {
  spec job = Job { graph, sources, k }

  proved require job.is_valid() and graph.longest_length() * (sources.size - 1) < D.endless.number()

  if in_cells(graph) is some(nodes) {
    stride = min(2 * graph.mean_length(), graph.longest_length())
    return sketch_with<D, cell_size>(graph, nodes, sources, k, stride)
  }

  // Each node is a cell of its own.
  nodes = List.filled_by(graph.node_count(), node => u32(node))
  sketch_with<D, 1>(graph, nodes, sources, k, graph.mean_length() / max(graph.degree() / 2, 1))
}

// The nodes, cell by cell, if most edges can be kept inside cells. Then, as with roads, a search
// that reaches one node of a cell reaches most of the others.
fn in_cells(graph: Graph) -> List<u32>? {
  claim if result is some(nodes) { is_arrangement(nodes, graph.node_count()) }

  if graph.degree() > max_degree_for_cells { return none }
  nodes = cells.cluster(graph, cell_size)
  if 2 * cells.inner_edge_count(graph, nodes, cell_size) < graph.edge_count() { return none }
  nodes
}

// `nodes` has each slot's node. Neither that nor the stride changes the result.
fn sketch_with<D: Distance, n>(
  graph: Graph,
  nodes: [u32],
  sources: [Source],
  k: Int,
  stride: Int,
) -> List<Sketch> {
  spec job = Job { graph, sources, k }

  proved require Chart { job, nodes, endless: D.endless.number() }.is_valid()

  chart = chart_of<D>(graph, nodes, sources, k)
  keep = min(k, nodes.size) + 2
  var blocks =
    find_all(Cells<D, n>.new(graph, nodes, chart), sources, keep, D.from_int(stride), chart)

  // Each block is freed as its sketches are made, so the two are never both held in full.
  var made = List.filled(blocks.size, List<Sketch>())
  parallel.each_index(blocks.size, at => {
    block = replace(edit blocks[at], Block<D, n>.new(0))
    made[at] = block.into_sketches(nodes.chunk_up_to(at, block_size), k)
  })

  var sketches = List.filled(nodes.size, Sketch.of([], k))
  for slot, node in nodes {
    swap(edit sketches[node], edit made[slot / block_size][slot % block_size])
  }

  sketches
}

inline fn chart_of<D: Distance>(
  graph: Graph,
  nodes: [u32],
  sources: [Source],
  k: Int,
) -> ProofOnly<Chart> {
  proof_only(Chart { job: Job { graph, sources, k }, nodes, endless: D.endless.number() })
}

fn find_all<D: Distance, n>(
  cells: Cells<D, n>,
  sources: [Source],
  keep: Int,
  stride: D,
  chart: ProofOnly<Chart>,
) -> List<Block<D, n>> {
  var cutoffs = List.filled(cells.count() * n, D.endless)
  var blocks = cutoffs.chunks(block_size).map(slots => Block<D, n>.new(slots.size / n))
  var crew = List.filled(blocks.size.clamp(1, max_crew), Worker<D, n> {
    reports: List.filled(blocks.size, []),
    searched: 0,
    allowance: searcher.first_allowance(cells.count()),
  })

  // A batch adds a quarter to the searches so far, so with random ranks it finds about keep / 4 for
  // each node. With other ranks it could find every pair, so a worker stops well beyond its share.
  quota = 2 * cells.count() * keep / crew.size
  var done = 0, share = 1
  while done < sources.size {
    end = min(done + share * crew.size, sources.size)
    crew.parallel_each((at, edit worker) => {
      first = min(done + at * share, end)
      worker.search(cells, cutoffs, sources[first..min(first + share, end)], stride, quota, chart)
    })

    // What comes after a worker that stopped early is thrown away, and searched again.
    last = crew.find_where(worker => worker.searched < share) else (crew.size - 1)
    parallel.each_index(blocks.size, at => {
      reports = crew[..=last].map(worker => worker.reports[at][..])
      blocks[at].add(reports, keep, edit cutoffs.chunk_up_to(at, block_size))
    })

    searched = last * share + crew[last].searched
    done += searched
    share = max(min(2 * searched, done / 4) / crew.size, 1)
  }

  blocks
}

// Searches from each source in turn, unless it finds more cells than its quota first.
simd fn Worker.search(
  edit self,
  cells: Cells<D, n>,
  cutoffs: [D],
  sources: [Source],
  stride: D,
  quota: Int,
  chart: ProofOnly<Chart>,
) {
  simd512.enable()
  for edit reports in @reports { reports.clear() }

  @searched = 0
  var own = Searcher<D, n>.new(cutoffs, @allowance), total = 0
  for source in sources {
    if total > quota { break }
    @searched += 1
    count = own.search(cells, cutoffs, cells.slots[source.node], stride, chart)
    total += count
    for at in 0..count {
      (cell, per_block) = (own.visited[at], u32(block_size / n))
      find = Find { distances: own.collect(cutoffs, at, count), source }
      @reports[cell / per_block].push(Report { find, cell: cell % per_block })
    }
  }

  @allowance = own.allowance
}
