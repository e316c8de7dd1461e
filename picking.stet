// Picks a group one node at a time. The chooser only proposes each node. What it adds, and whether
// anything is left to add, are counted here from searches of the graph.

import ./chooser { Chooser }
import ./cover { Cover }
import ./edges { Graph }
import ./sketch { Sketch }

// A node, and the true number of nodes worth covering that it covers and nothing before it did.
pub data Pick { node: Int, adds: Int }

// `reversed` is the graph with its edges turned around.
internal fn picks(
  graph: Graph,
  reversed: Graph,
  sketches: [Sketch],
  ranks: [F64],
  radius: Int,
  count: Int,
  candidates: [Int],
  members: [Int],
  passes: fn(Int) -> Bool,
) -> List<Pick> {
  var cover = Cover.new(reversed, radius)
  _ = cover.add(members)

  // A node is open if it passes, and isn't covered, and some candidate could cover it. One search
  // from all the candidates together finds them.
  var is_open = List.filled(reversed.node_count(), false), open_count = 0
  for node in cover.try_out(candidates) {
    if passes(node) {
      is_open[node] = true
      open_count += 1
    }
  }

  var chooser = Chooser.new(graph, sketches, ranks, radius, candidates, is_open)
  var found = List<Pick>()
  while found.size < count and open_count > 0 {
    node = chooser.choose(edit cover, is_open)
    var adds = 0
    for covered in cover.add([node]) {
      adds += Int(is_open[covered])
      is_open[covered] = false
    }

    open_count -= adds
    found.push(Pick { node, adds })
  }

  found
}
