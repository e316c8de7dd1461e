#!/bin/sh
# Releases a program whose own claims rest on the package's, so that it has to prove those again,
# with no cache and without proofs/found/. Run it from the project's top after changing a proof.
set -eu
package=$PWD
user=$(mktemp -d)
trap 'rm -rf "$user"' EXIT

stet new "$user" tool empty
cd "$user"
stet add "$package" my/reach
cat > src/main.stet <<'END'
import my/reach { Answer, Distribution, Edge, Graph, Pick, Sketch, SketchedGraph }

fn graph_of(node_count: Int, edges: [Edge], is_directed: Bool) -> Graph {
  claim if succeeds { result.node_count() == node_count }

  if is_directed { Graph.directed(node_count, edges) } else { Graph.undirected(node_count, edges) }
}

fn sketches_of(graph: Graph) -> List<Sketch> {
  claim if succeeds {
    every owner, own in result { reach.has_true_distances(graph, owner, own) }
  }

  reach.sketch_all(graph, reach.random_ranks(graph.node_count(), seed: 1), k: 16)
}

fn odd_of(own: Sketch) -> Sketch {
  claim every entry in result.entries { entry.node % 2 == 1 }

  own.only(node => node % 2 == 1)
}

fn residents_of(own: Sketch, residents: [Int]) -> Answer<F64> {
  claim if succeeds { (result is :exact(_)) == (own.count_within(1) is :exact(_)) }

  own.count_within_by(1, node => residents[node])
}

fn has_pairs(all: Distribution) -> Bool {
  claim result == not all.steps.is_empty()

  all.mean().value() is not none and all.quantile(0.9).value() is not none
}

fn group_of(sketched: SketchedGraph, members: [Int]) -> Sketch {
  claim if succeeds { sketched.group_of(members).is_sketch(result) }

  sketched.group(members)
}

fn picks_of(sketched: SketchedGraph) -> List<Pick> {
  claim if succeeds { result.size <= 2 }

  sketched.pick(radius: 1, count: 2, passes: node => node % 2 == 1)
}

fn main() {
  sketched = SketchedGraph.new(graph_of(2, [Edge { from: 0, to: 1 }], true), [0.5, 0.25], k: 1)
  Console.print("{group_of(sketched, [0]).entries.size} {picks_of(sketched).size}")
  Console.print("{residents_of(sketched.sketches[0], [3, 4])}")
  for is_directed in [true, false] {
    sketches = sketches_of(graph_of(2, [Edge { from: 0, to: 1 }], is_directed))
    Console.print("{has_pairs(Distribution.of(sketches.map(own => odd_of(own))))}")
  }
}
END
stet release --fresh
