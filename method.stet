// Chooses how a graph is sketched. Hops and batches give the very same sketches, so only the time
// is at stake.

import ./batches
import ./edges { Graph }
import ./hops
import ./ranking { Source }
import ./sketch { Sketch }
import ./truth { Job }

internal fn sketch_all(graph: Graph, sources: [Source], k: Int) -> List<Sketch> {
  spec job = Job { graph, sources, k }

  proved require job.is_valid()

  claim job.are_sketches(result)

  if sketch_by_hops(graph, sources, k) is some(sketches) { return sketches }
  batches.sketch_all(graph, sources, k)
}

// Gives up if the graph's paths turn out to be long, and does so sooner if cells would be fast.
fn sketch_by_hops(graph: Graph, sources: [Source], k: Int) -> List<Sketch>? {
  spec job = Job { graph, sources, k }

  proved require job.is_valid()

  claim if result is some(sketches) { job.are_sketches(sketches) }

  links = try graph.hops()
  proof hops.departures_are_edges(job, links)
  if not hops.can_hold(sources.size, k) { return none }
  var spread = hops.Spread.new(graph, sources, k, proof_only(job))
  is_done = spread.finish(graph, links, 3)
    or (not batches.can_use_cells(graph) and spread.finish(graph, links, hops.full_tolerance))
  if is_done { spread.into_sketches(sources, k, graph.longest_length()) } else { none }
}
