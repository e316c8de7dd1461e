// Small, odd inputs, with their whole answers written out.
import ./model { path }
import ./reach { Distribution, Edge, Graph, Pick, SketchedGraph, random_ranks, sketch_all }

fn nodes_and_adds(picks: [Pick]) -> List<(Int, Int)> { picks.map(pick => (pick.node, pick.adds)) }

test "one-way edges may be repeated or of length 0, and can be turned around" {
  edges = [
    Edge { from: 0, to: 1, length: 5 },
    Edge { from: 0, to: 1, length: 2 },
    Edge { from: 1, to: 2, length: 0 },
    Edge { from: 2, to: 3, length: 4 },
  ]

  onward = sketch_all(Graph.directed(4, edges), random_ranks(4, 1), 3)
  expect onward[0].count_within(1) == :exact(0.0) and onward[0].count_within(2) == :exact(2.0)
  expect onward[0].closeness() is :exact(score) and score.to_fixed(4) == "1.1667"
  expect onward[3].count_reachable() == :exact(0.0)

  swapped = edges.map(edge => Edge { ..edge, from: edge.to, to: edge.from })
  back = sketch_all(Graph.directed(4, swapped), random_ranks(4, 1), 3)
  expect back[3].count_within(4) == :exact(2.0) and back[3].count_within(6) == :exact(3.0)
  expect back[0].count_reachable() == :exact(0.0)
}

test "nodes that have only loops reach nothing, and each pick covers itself" {
  loops = [Edge { from: 0, to: 0, length: 0 }, Edge { from: 1, to: 1, length: u32.max_value() }]
  sketched = SketchedGraph.new(Graph.undirected(3, loops), random_ranks(3, 1), 1)
  expect sketched.sketches.all(own => own.count_reachable() == :exact(0.0))
  expect Distribution.of(sketched.sketches).mean() == :exact(none)
  expect nodes_and_adds(sketched.pick(radius: 5, count: 5)) == [(0, 1), (1, 1), (2, 1)]
}

test "a negative amount is the reason for a refusal, even after a sum that's too large" {
  own = sketch_all(path(4), random_ranks(4, 1), 4)[0]
  amounts = [0, 1 << 53, 1, -1]
  expect own.count_within_by(1, node => amounts[node]) == :exact(F64(1 << 53))
  expect own.count_within_by(2, node => amounts[node]) fails :too_large
  expect own.count_within_by(3, node => amounts[node]) fails :negative_amount(3)
}

test "a group's distribution has a pair at distance 0 for each member" {
  ends = SketchedGraph.new(path(5), random_ranks(5, 1), 5).group([0, 4])
  all = Distribution.of([ends])
  expect all.count_within(-1) == :exact(0.0)
  expect all.count_within(0) == :exact(2.0) and all.count_within(1) == :exact(4.0)
  expect all.mean() == :exact(0.8)
  expect all.quantile(0.4) == :exact(0) and all.median() == :exact(1)
}

test "picks follow one-way edges of length 0" {
  edges = [
    Edge { from: 3, to: 0, length: 0 },
    Edge { from: 3, to: 1, length: 0 },
    Edge { from: 1, to: 2, length: 0 },
    Edge { from: 4, to: 3 },
  ]

  sketched = SketchedGraph.new(Graph.directed(5, edges), random_ranks(5, 1), 1)
  expect nodes_and_adds(sketched.pick(radius: 0, count: 5)) == [(3, 4), (4, 1)]
  expect nodes_and_adds(sketched.pick(radius: 0, count: 5, members: [1])) == [(3, 2), (4, 1)]
  expect nodes_and_adds(sketched.pick(radius: 1, count: 5)) == [(4, 5)]
}

test "tied ranks go by the nodes' numbers, and an estimate can be more than the graph has" {
  star = Graph.undirected(6, List.filled_by(5, at => Edge { from: 0, to: at + 1 }))
  own = sketch_all(star, List.filled(6, 0.25), 2)[0]
  expect own.entries.map(entry => entry.node) == [1, 2, 3]
  expect own.entries.map(entry => entry.weight) == [4.0, 4.0, 0.0]
  expect own.count_within(1) == :estimate(8.0)
  expect own.only(node => node % 3 == 0).count_within(1) == :estimate(0.0)
}
