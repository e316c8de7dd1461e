// Picks a group one node at a time. The chooser only proposes each node. What it adds, and whether
// anything is left to add, come from the cover.

import ./chooser { Chooser }
import ./cover { Cover }
import ./edges { Graph }
import ./explorer { Explorer }
import ./sketch { Sketch }

// A node, and the true number of nodes worth covering that it covers and nothing before it did.
pub data Pick { node: Int, adds: Int }

// `reversed` is the graph with its edges turned around.
internal fn picks(
  graph: Graph,
  reversed: Graph,
  sketches: [Sketch],
  ranks: [F64],
  radius: Int,
  count: Int,
  candidates: [Int],
  members: [Int],
  passes: fn(Int) -> Bool,
) -> List<Pick> {
  var explorer = Explorer.new(graph.node_count())
  var cover = Cover.new(graph, reversed, radius, candidates, passes, edit explorer)
  _ = cover.add(members, edit explorer)

  var chooser =
    Chooser.new(graph, reversed, sketches, ranks, radius, candidates, cover, edit explorer)
  var found = List<Pick>(), tightened_at = explorer.work
  while found.size < count and cover.open_count > 0 {
    // Tightening may search the whole graph, so it waits until other searches have cost as much.
    if explorer.work - tightened_at > graph.node_count() + graph.edge_count() {
      cover.tighten(edit explorer)
      tightened_at = explorer.work
    }

    node = chooser.choose(cover, edit explorer)
    found.push(Pick { node, adds: cover.add([node], edit explorer) })
  }

  found
}
