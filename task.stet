// What hops and batches are given to sketch.
//
// Their functions have to be `pub` to be called from outside their folders, and a `pub` function
// with a `proved require` makes each importer prove all of the package's claims. So they take this
// type instead, whose claim says what they need.

import ./edges { Graph }
import ./ranking { Source }
import ./specs/truth { Job }

pub type Task {
  pub readonly graph: read Graph,
  pub readonly sources: [Source],
  pub readonly k: Int,
}
  claim Job { graph: @graph, sources: @sources, k: @k }.is_valid()

internal fn Task.new(graph: Graph, sources: [Source], k: Int) -> Task {
  spec job = Job { graph, sources, k }

  proved require job.is_valid()

  claim identical(result.job(), job)

  Task { graph, sources, k }
}

pub spec fn Task.job(self) -> Job { Job { graph: @graph, sources: @sources, k: @k } }
