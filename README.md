# reach
This package estimates how many nodes lie within any distance of every node of a large graph, without a full search from each. It builds a small sketch for each node once. The sketches then give neighborhood sizes, closeness and typical separation. They also give the reach of a group of nodes, and help you to pick a group that reaches far.

## A first program
Make a program, add the package to it, and put the example below in src/main.stet. Then `stet run src/main.stet` prints what follows it.

```sh
stet new ring tool empty
cd ring
stet add PATH_TO_THIS_FOLDER my/reach
```
```stet
import my/reach { Distribution, Edge, Graph }

fn main() {
  // 1,000 nodes in a ring. An edge has a length of 1 unless you give it another.
  edges = List.filled_by(1000, node => Edge { from: node, to: (node + 1) % 1000 })
  ring = Graph.undirected(1000, edges)
  sketches = reach.sketch_all(ring, reach.random_ranks(1000, seed: 1), k: 16)

  for radius in [3, 100] {
    match sketches[0].count_within(radius) {
      :exact(count) => Console.print("{count} within {radius}")
      :estimate(count) => Console.print("about {count.round()} within {radius}")
    }
  }

  odd = sketches[0].only(node => node % 2 == 1)
  Console.print("{odd.count_within(3).value()} of those within 3 are odd")

  if Distribution.of(sketches).median().value() is some(median) {
    Console.print("the median distance is about {median}")
  }
}
```
```text
6 within 3
about 261 within 100
4 of those within 3 are odd
the median distance is about 251
```
The true values of the two estimates are 200 and 250. For real sizes use `stet build`, which optimizes. demo/main.stet is a longer example.

## Reading an answer
Each node gets a random rank, and its sketch remembers just those others whose rank is among the k + 1 lowest at their distance or nearer. It never counts the node itself.

An answer is `:exact(number)` or `:estimate(number)`, and `.value()` gives the number either way. A count is exact when at most k others lie within the radius, whether or not they pass your test, and a distribution's count is exact when all of its sketches' are. A closeness, mean, median or quantile is exact when none of its sketches reaches more than k others, though its last digits may be rounded.

A mean, median or quantile may have no value. `:exact(none)` means that there truly are no pairs of nodes with a path. `:estimate(none)` only means that the sketches show none, as they often do with a test that few nodes pass.

**A count's typical error is at most 1 / sqrt(k - 1),** which is 26% for a k of 16 and 13% for 64. It's larger with a test that few nodes pass. Sketches that were built together share their ranks, so their errors don't cancel out. To do better, raise k, or average over several seeds.

**The ranks have to be random, and independent of the graph and of any test or amounts.** Those of `random_ranks` are, even if you give the same seed to `random.new` or `random.stream`. Your own are used as they're given, so draw them uniformly from 0 to 1, and build nothing else from the same numbers. With other ranks, exact answers stay right, but estimates don't, and sketches can grow as large as the graph.

## The calls
| Call | What it does |
|-|-|
| `Graph.directed(node_count, edges)`, `Graph.undirected(…)` | Builds a graph of up to 2^31 nodes, numbered from 0. Lengths are whole numbers that fit a u32, so scale any that aren't. An edge with an end outside the graph is refused. |
| `random_ranks(node_count, seed)` | Gives a rank for each node. Any Int is a seed. |
| `sketch_all(graph, ranks, k)` | Gives each node's sketch. It refuses a k under 1, anything but one rank from 0 to 1 for each node, and more than k ranks under 1e-30. |
| `sketch.count_within(radius)`, `sketch.count_reachable()` | Counts the others that a node can reach at that distance or nearer, or at all. To count those that can reach it, swap the ends of the edges. |
| `sketch.count_within_by(radius, amount_of)`, `sketch.count_reachable_by(amount_of)` | Does the same, but each node counts for its amount. |
| `sketch.closeness()` | Adds up 1 / distance over the nodes that it can reach. |
| `sketch.only(test)` | Gives a sketch that counts just the nodes that pass, though a path may go through the others. |
| `sketch.entries` | Lists the nodes that it remembers, each with its distance and its weight, which is the number of nodes that it stands for. |
| `Distribution.of(sketches)` | Gathers the distances from one node or many. It has `count_within(radius)`, `mean()`, `median()`, `quantile(share)`, and `steps` for a histogram. |
| `SketchedGraph.new(graph, ranks, k)` | Keeps a graph together with its `sketches`, which can't be replaced. |
| `sketched.group(members)` | Gives a group's sketch. A member outside the graph is refused. |
| `sketched.pick(radius, count, candidates, members, passes)` | Picks nodes in order. You can leave out the last three, and every node is then a candidate and passes. A node outside the graph is refused, and so is a negative count. |

## Groups and picks
```stet
import my/reach { Edge, Graph, SketchedGraph }

fn main() {
  edges = List.filled_by(1000, node => Edge { from: node, to: (node + 1) % 1000 })
  ring = Graph.undirected(1000, edges)
  sketched = SketchedGraph.new(ring, reach.random_ranks(1000, seed: 1), k: 16)
  Console.print("node 0 has {sketched.sketches[0].count_within(3).value()} others within 3")

  depots = sketched.group([0, 4])
  Console.print("the depots have {depots.count_within(3).value()} within 3, themselves included")
  Console.print("and about {depots.count_within(100).value().round()} within 100")

  // Three more depots, on any of four sites, to serve the odd nodes.
  picks = sketched.pick(
    radius: 100,
    count: 3,
    candidates: [150, 300, 400, 850],
    members: [0, 4],
    passes: node => node % 2 == 1,
  )

  for pick in picks { Console.print("node {pick.node} adds {pick.adds}") }
}
```
```text
node 0 has 6 others within 3
the depots have 11 within 3, themselves included
and about 263 within 100
node 300 adds 100
node 850 adds 75
node 400 adds 50
```
The true value of the estimate is 205.

**A group's sketch** answers all that a node's does. Distances are from the nearest member, following edges outward. Members are at distance 0, and are counted, so a count is exact when at most k nodes, members included, lie within the radius. Take care when you compare estimates:
- **Adding a member can lower an estimate,** though it can't lower the true count.
- **A group that was chosen by the sketches tends to be overestimated by them,** since the choice favors whatever they overrate. For a group of picks, add up what the picks add instead. For any other, sketch again with another seed.

**A pick** covers itself and all that it reaches within the radius. Its `adds` is the true number of passing nodes that it covers and no member or earlier pick does, and is never 0. You get fewer picks than you asked for only when no candidate could add anything. The test doesn't limit the candidates or the paths.

**A pick isn't always the best.** It is when at most 500 nodes pass, or when no candidate has more than k others within the radius. It's then the candidate that adds the most, and of equals the lowest numbered. The 500 counts the whole graph, so your test may be asked about any node. Otherwise a pick is the best of a shortlist, which grows by up to 32 candidates each time, and it may fall short.

## Counting by amounts
A node can count for a whole number that you choose, such as its residents. You give the amounts when you ask, so any sketch can be asked again with others.

```stet
import my/reach { Edge, Graph }

fn main() {
  edges = List.filled_by(1000, node => Edge { from: node, to: (node + 1) % 1000 })
  ring = Graph.undirected(1000, edges)
  own = reach.sketch_all(ring, reach.random_ranks(1000, seed: 1), k: 16)[0]

  residents = List.filled_by(1000, node => 20 + node % 7)
  for radius in [3, 100] {
    match own.count_within_by(radius, node => residents[node]) {
      :exact(count) => Console.print("{count} residents within {radius}")
      :estimate(count) => Console.print("about {count.round()} residents within {radius}")
    }
  }

  // An amount can't be negative, so count the gains and the losses apart.
  net_gain = List.filled_by(1000, node => node % 5 - 3)
  gains = own.count_within_by(3, node => max(net_gain[node], 0))
  losses = own.count_within_by(3, node => max(-net_gain[node], 0))
  Console.print("a net gain of {gains.value() - losses.value()} within 3")
}
```
```text
138 residents within 3
about 5976 residents within 100
a net gain of -3 within 3
```
The true value of the estimate is 4,600. These counts are marked exact just when the plain ones are.
- **An estimate is rougher when a few nodes hold most of the total.** The sketch may miss those nodes, or have one stand for many. It's still right on average, but the typical error above doesn't apply.
- **A negative amount is refused,** with `:negative_amount(node)`, since a count never falls as the radius grows. Only the entries within the radius are looked at, so don't rely on that to check your data. Gains less losses is unbiased, though rough if they nearly cancel.
- **An exact count over 2^53 is refused,** with `:too_large`, since a float might round it. An estimate is never refused for its size.

## Time and memory
Graphs, sketches and distributions are built on all cores, and come out the same to the last bit on any number of them. Groups and picks run on one. These times are from four cores, at a k of 16 unless another is given. The table is from bench/main.stet, which builds a graph, sketches it, asks each sketch five questions and takes the distribution.

| Graph | k | Entries for each node | Time | Peak memory |
|-|-:|-:|-:|-:|
| A social network of 1,000,000 nodes and 5,000,000 edges | 16 | 72 | 1.6 s | 1,380 MB |
| A directed one of 300,000 nodes and 2,000,000 edges | 32 | 139 | 0.8 s | 810 MB |
| A road grid of 500 by 500 nodes, with lengths from 1 to 1,000 | 32 | 329 | 2.1 s | 1,590 MB |
| A social network of 50,000 nodes and 250,000 edges | 256 | 695 | 0.6 s | 660 MB |

Most of that memory is entries. On a graph of n nodes, a sketch has up to about (k + 1) × (1 + ln(n / k)) of them, at 16 bytes each. A `SketchedGraph` also keeps the graph, the ranks and a reversed copy of a directed graph.

Sketching is fastest where edges are all equally long and paths are short, and next where nodes lie in close clusters, as on roads. These things cost more:
- **One edge of another length can make sketching 20 times slower.** It takes the network of a million from 0.5 s and 1.3 GB to 9 s and 2 GB. A loop, from a node to itself, costs nothing whatever its length.
- **Long paths can take away what equal lengths gain.** A million nodes in communities of 20,000 take 1 s. With a chain of 5,000 nodes they take 8 s and 2 GB, or 32 s and 7.5 GB at a k of 64.
- **Don't use a huge k to get exact answers.** Beyond a few hundred, time grows as the square of k, unless edges are equally long and paths are short. A network of 5,000 nodes with varied lengths takes 0.6 s at a k of 256, and 21 s at 4,096.
- **A distribution costs in line with its number of different distances.** On a grid of 500 by 500 at a k of 32, it takes 0.05 s with lengths up to 100, and 10 s with lengths up to 1,000,000.
- **A group costs time and memory in line with its members' sketches.** Ten thousand groups of five take under 0.5 s, and one group of a million takes 8 s.
- **Picks can cost far more than sketching,** since each takes about 50 searches within the radius, and more to keep the shortlist up to date. On the network of a million, 50 picks take 1 s within 2 hops and 4 s within 3. On the demo's town with a million people, sketching takes under 2 s, and 100 picks within 12 take 40 s.
- **When at most 500 nodes pass, picks search once or twice from each of those,** however many are wanted. With 500 on the network of a million, that takes 1 s within 3 hops, 7 s within 4, and nearly two minutes if the radius takes in the whole network.

## What's proved
These hold of the code that runs, for any graph, ranks and k, whenever a call returns.
- **Input.** Building a graph, sketching it, taking a group and picking are each refused just in the cases above. A graph has just the nodes and edges that it was given, and `random_ranks` gives one rank from 0 to 1 for each node.
- **Sketches.** A node's or a group's sketch has just the nodes described above, once each, at their true shortest distances, nearest first and then by rank. `only` keeps just the entries that pass, and doesn't change which answers are exact.
- **Weights.** An entry weighs 1 if at most k others are as near. Otherwise, the one of those that has k ranked below it weighs 0, and the rest weigh 1 / its rank, rounded to an F32. A sketch's estimates are sums of these weights, each times its amount or divided by its distance where that applies.
- **Exact answers.** Counts, closeness, means and quantiles are marked exact just when this page says, with a test or without. A count is then the true one. The others are then worked out from the true distances, and a mean or a quantile has no value just when there are no pairs.
- **Growing radii.** No count of a sketch or a distribution falls as the radius grows, even by rounding.
- **Amounts.** An exact count is the true sum, and amounts of 1 give the plain count. `count_within_by` is refused if an entry within the radius has a negative amount. With no negative amounts, it's refused just when it would be exact and is over 2^53. `count_reachable_by` agrees with it for the largest radius, if both answer.
- **Picks.** Each pick adds just what it says, so no node is counted twice. There are never more than you asked for, and fewer only when nothing is left to add. When at most 500 nodes pass, each is the best, and the lowest numbered of equals.

The proofs have these limits:
- They don't say how far rounding can move an exact closeness, mean or quantile. Three million pairs that are all 4,000,000,007 apart can have a mean of `:exact(4000000007.0000005)`.
- They cover exact answers after at most one call of `only`, and distributions of up to 2^50 pairs from nodes' sketches that were built together and given the same test.
- They take it that your test and amounts give a node the same answer each time, that parallel work has the result of a plain loop, and that the standard library keeps its claims.
- They rest on three things that are checked on every call: a sketch's entries are in order of distance, each pick is a candidate and adds something, and a sum of just 2^53 isn't rounded.

A call also panics if a quantile's share isn't from 0 to 1, or if an index or a sum that isn't proved safe is out of range.

## What's only tested
- Counts, with amounts or without, and closeness are unbiased over hundreds or thousands of seeds. Plain counts are as close as stated above.
- `random_ranks` repeats for a seed, whatever the node count, and doesn't bias a count whose graph or test comes from that seed or another ordinary one.
- Calls end, and don't panic. With random ranks and a small k, sketching works in proportion to edges × k × log(nodes). Equal lengths take at most a few times as long as with one edge made longer, and loops change nothing that's searched.
- Entries, counts, closeness and a distribution's steps agree with a slow, plain model to the last bit. A distribution's estimates add up its sketches', and its median is the quantile of 0.5.
- A group's sketch is the very one that an extra node would have, with an edge of length 0 to each member.
- Exact answers are right after a second `only`, and for a distribution of mixed sketches or of a group.
- Picks are the best when more than 500 nodes pass but no candidate has more than k others within the radius. Elsewhere, ten picks on a grid cover at least 580 of a possible 610 on average. Picks repeat for the same input, and don't search from every candidate.
- A count by amounts asks for each amount once, and is quick on a large graph. `count_reachable_by` refuses what it should, and each refusal names what was wrong, such as the first edge that leaves the graph.
- The examples above print what's shown. A program that imports the package can be released without proving its claims, and can't replace a `SketchedGraph`'s parts. If its own claims rest on the package's, its first release proves those again, which takes minutes.

## Changing the package
NOTES.md has the rules that a change has to keep.

| Where | What's there |
|-|-|
| reach.stet | All that a user imports, and the claims about sketches |
| proved.stet | The claims about answers, on functions that make a user's calls |
| method.stet, task.stet | The choice between hops and batches, and what either is given |
| hops/ | Sketching when all edges are equally long, starting at hops.stet |
| batches/ | Sketching any graph, starting at batches.stet |
| groups_and_picks/ | Groups and picks, starting at sketched.stet. strategy.stet chooses how to pick |
| The other modules at the top | What those share: graphs, ranks, sketches and distributions |
| specs/ | What only proofs use, such as the definition of a shortest distance in walks.stet |
| Each proofs/ | The lemmas for the modules beside that folder |
| model.tests, plain.tests, test/graphs.stet | The tests' true distances, slow model and graphs |

Check a change with `stet prove --thorough` and `stet test --thorough --scripts`. After changing a proof, run slow/importer_claims.sh too.
