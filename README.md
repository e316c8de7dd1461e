# reach
Estimates how many nodes lie within any distance of every node of a large graph, without a full search from each. It builds a small sketch for each node once. The sketches then give neighborhood sizes, closeness and typical separation, for all nodes or only for those that pass a test that you choose later. They also give the reach of a group of nodes, and help to pick a group that reaches far. A node can count for an amount, such as its residents.

Add it to a program with `stet add PATH_TO_THIS_FOLDER my/reach`.

```stet
import my/reach { Distribution, Edge, Graph }

fn main() {
  // 1,000 nodes in a ring. An edge has a length of 1 unless you give it another.
  edges = List.filled_by(1000, node => Edge { from: node, to: (node + 1) % 1000 })
  ring = Graph.undirected(1000, edges)
  sketches = reach.sketch_all(ring, reach.random_ranks(1000, seed: 1), k: 16)

  for radius in [3, 100] {
    match sketches[0].count_within(radius) {
      :exact(count) => Console.print("{count} within {radius}")
      :estimate(count) => Console.print("about {count.round()} within {radius}")
    }
  }

  odd = sketches[0].only(node => node % 2 == 1)
  Console.print("{odd.count_within(3).value()} of those within 3 are odd")

  if Distribution.of(sketches).median().value() is some(median) {
    Console.print("the median distance is about {median}")
  }
}
```
```text
6 within 3
about 261 within 100
4 of those within 3 are odd
the median distance is about 251
```
The true values of the two estimates are 200 and 250. demo/main.stet is a longer example. Build it with `stet build demo/main.stet -o tmp/demo`.

## Groups and picks
A `SketchedGraph` keeps a graph together with its sketches, so one sketching serves single nodes, groups and picks. It makes the sketches itself and they can't be replaced, so nothing that doesn't belong together can be mixed in it.

```stet
import my/reach { Edge, Graph, SketchedGraph }

fn main() {
  edges = List.filled_by(1000, node => Edge { from: node, to: (node + 1) % 1000 })
  ring = Graph.undirected(1000, edges)
  sketched = SketchedGraph.new(ring, reach.random_ranks(1000, seed: 1), k: 16)
  Console.print("node 0 has {sketched.sketches[0].count_within(3).value()} others within 3")

  depots = sketched.group([0, 4])
  Console.print("the depots have {depots.count_within(3).value()} within 3, themselves included")
  Console.print("and about {depots.count_within(100).value().round()} within 100")

  // Three more depots, on any of four sites, to serve the odd nodes.
  picks = sketched.pick(
    radius: 100,
    count: 3,
    candidates: [150, 300, 400, 850],
    members: [0, 4],
    passes: node => node % 2 == 1,
  )

  for pick in picks { Console.print("node {pick.node} adds {pick.adds}") }
}
```
```text
node 0 has 6 others within 3
the depots have 11 within 3, themselves included
and about 263 within 100
node 300 adds 100
node 850 adds 75
node 400 adds 50
```
The true value of the estimate is 205.

**A group's sketch** answers all that a node's does. A node's distance from the group is its distance from the nearest member, following edges outward. Members are at distance 0 and are counted, so a count is exact when at most k nodes, members included, lie within the radius. Take care when you compare estimates:
- **Adding a member can lower an estimate,** though it can't lower the true count.
- **A group that was chosen by the sketches' own answers tends to be overestimated by its sketch,** since the choice favors whatever they overrate. That includes a group of picks, so add up what the picks add instead. For another group, sketch again with another seed.

**A pick** covers itself and all that it reaches within the radius. Its `adds` is always the true number of passing nodes that it covers and nothing before it did, and is never 0. You get fewer picks than you asked for only when no candidate could add anything. You can leave out `candidates`, which are then all the nodes, `members` and `passes`. The test doesn't limit the candidates or the paths.

**When at most 500 nodes pass,** each pick is the candidate that adds the most, and of equals the lowest numbered, whatever the ranks, k and radius. That limit is on the whole graph's nodes, so the test may be asked about any of them, and with no test they all pass. The same holds however many pass, where no candidate has more than k others within the radius. Elsewhere a pick is the best of a shortlist, and may fall short of that. Each pick adds up to 32 candidates to the shortlist, guided by the sketches and by a sample of the nodes that are left. The same input gives the same picks.

## Counting by amounts
`count_within_by` and `count_reachable_by` let each node count for a whole number that you choose, such as its residents. You give the amounts when you ask, so you can ask one sketch again with others.

```stet
import my/reach { Edge, Graph }

fn main() {
  edges = List.filled_by(1000, node => Edge { from: node, to: (node + 1) % 1000 })
  ring = Graph.undirected(1000, edges)
  own = reach.sketch_all(ring, reach.random_ranks(1000, seed: 1), k: 16)[0]

  residents = List.filled_by(1000, node => 20 + node % 7)
  for radius in [3, 100] {
    match own.count_within_by(radius, node => residents[node]) {
      :exact(count) => Console.print("{count} residents within {radius}")
      :estimate(count) => Console.print("about {count.round()} residents within {radius}")
    }
  }

  // An amount can't be negative, so count the gains and the losses apart.
  net_gain = List.filled_by(1000, node => node % 5 - 3)
  gains = own.count_within_by(3, node => max(net_gain[node], 0))
  losses = own.count_within_by(3, node => max(-net_gain[node], 0))
  Console.print("a net gain of {gains.value() - losses.value()} within 3")
}
```
```text
138 residents within 3
about 5976 residents within 100
a net gain of -3 within 3
```
The true value of the estimate is 4,600.

They work on a node's sketch, a group's, and one that `only` has cut down, and take time in line with the sketch. The answer is marked exact just when the plain count is, and is then the sum of the amounts of the nodes that it counts. An estimate is the sum, over the entries within the radius, of each one's weight times its node's amount.
- **An estimate is rougher when a few nodes hold most of the total.** The sketch was built without the amounts, so it may miss those nodes, or have one stand for many. It's still right on average, but the error under "Choosing k" doesn't apply.
- **A negative amount is refused,** with `:negative_amount(node)`, since a count never falls as the radius grows. Only the entries within the radius are looked at, so don't rely on that to check your data. For a net gain, subtract as above. The two counts are exact or estimates together, and their difference is unbiased, though rough if they nearly cancel.
- **An exact count is never rounded.** Up to 2^53, or about 9 × 10^15, a float holds every whole number. An exact count whose true sum is over that is refused with `:too_large`. An estimate is never refused for its size.

## The calls
| Call | What it gives |
|-|-|
| `Graph.directed(node_count, edges)`, `Graph.undirected(…)` | A graph of nodes numbered from 0. Lengths are whole numbers that fit a u32, so scale any that aren't. |
| `random_ranks(node_count, seed)` | A rank for each node. Any Int is a seed, and always gives the same ranks. A larger node count only adds more. You can supply your own, drawn uniformly and independently from 0 to 1. Ranks that aren't random are used as they are, and spoil the estimates and the sketches' size. |
| `sketch_all(graph, ranks, k)` | A list with each node's sketch. |
| `sketch.count_within(radius)` | How many other nodes it can reach at that distance or nearer. To count those that can reach it, swap the ends of the edges. |
| `sketch.count_reachable()` | How many it can reach at all. |
| `sketch.count_within_by(radius, amount_of)`, `sketch.count_reachable_by(amount_of)` | Those counts, when each node counts for its amount. A negative amount is refused, and so is an exact count that's over 2^53. |
| `sketch.closeness()` | The sum of 1 / distance over those nodes. |
| `sketch.only(test)` | A sketch that counts just the nodes that pass, though a path may go through the others. Every other call takes it too. |
| `sketch.entries` | The nodes that it remembers, each with its distance and the number of nodes that it stands for. |
| `Distribution.of(sketches)` | The distances from all of those nodes, or from just one. It has `count_within(radius)`, `mean()`, `median()`, `quantile(share)`, and `steps` for a histogram. |
| `SketchedGraph.new(graph, ranks, k)` | The graph with its sketches. Its `sketches` are those of `sketch_all`. |
| `sketched.group(members)` | The group's sketch. A member outside the graph is refused. |
| `sketched.pick(radius, count, candidates, members, passes)` | The picks in order, each with its `node` and what it `adds`. A member or a candidate outside the graph is refused, and so is a negative count. |

The ranks have to be independent of the graph and of any test or amounts, so don't build those from the ranks themselves, or from the numbers that you drew your own ranks from. Those of `random_ranks` are unrelated to what you draw from `random.new` or `random.stream`, so one seed can serve a whole simulation.

An answer is `:exact(number)` or `:estimate(number)`, and `.value()` gives the number either way. A count is exact when at most k other nodes lie within the radius, whether or not they pass the test.

A mean, a median or a quantile is exact just when none of the distribution's sketches reaches more than k others. Its value is optional, and is marked even when it's none. `:exact(none)` means that there truly are no pairs. `:estimate(none)` only means that the sketches show none, as they often do with a test that few nodes pass.

## Choosing k
A count's typical error is at most 1 / sqrt(k - 1), which is 26% for a k of 16 and 13% for 64. It's larger with a test that few nodes pass. Sketches that were built together share their ranks, so their errors don't cancel out. To do better, raise k, or average over several seeds.

On a graph of n nodes, a sketch has up to about (k + 1) × (1 + ln(n / k)) entries of 16 bytes.

Don't use a huge k to get exact answers on a large graph. Beyond a few hundred, time grows as the square of k, unless edges are all equally long and paths are short. A social network of 5,000 nodes with varied lengths takes 0.6 s at a k of 256, 4 s at 1,024 and 21 s at 4,096.

## Speed
Graphs, sketches and distributions are built on all cores, and come out the same to the last bit on any number of them. bench/main.stet times a whole job: it builds a graph, sketches it, asks each sketch five questions and takes the distribution. Build it with `stet build bench/main.stet -o tmp/bench`. It measured these on four cores:

| Graph | k | Entries for each node | Time | Peak memory |
|-|-:|-:|-:|-:|
| A social network of 1,000,000 nodes and 5,000,000 edges | 16 | 72 | 1.6 s | 1,380 MB |
| A directed one of 300,000 nodes and 2,000,000 edges | 32 | 139 | 0.8 s | 810 MB |
| A road grid of 500 by 500 nodes, with lengths from 1 to 1,000 | 32 | 329 | 2.1 s | 1,590 MB |
| A social network of 50,000 nodes and 250,000 edges | 256 | 695 | 0.6 s | 660 MB |

The entries are about 80% of that memory. Sketching is fastest where edges are all equally long and paths are short (hops.stet), and next where nodes lie in close clusters, as on roads (search.stet). A social network with varied lengths is neither, and one of 100,000 nodes takes 2 s at a k of 16.

**One edge of another length can make sketching 20 times slower.** At a k of 16, the social network of a million nodes is sketched in 0.5 s. With one such edge between two different nodes, it takes 9 s, and 2.0 GB in place of 1.3. A loop, from a node to itself, costs nothing whatever its length.

Long paths can take away what equal lengths gain, but then sketching changes its method. On about 160 graphs with equal lengths, it took at most three times as long as with one edge made longer. A million nodes in communities of 20,000 take 1 s at a k of 16. With a chain of 5,000 nodes they take 8 s and 2 GB, and at a k of 64, 32 s and 7.5 GB.

A `SketchedGraph` also keeps the graph and the ranks, and a reversed copy of a directed graph. Groups and picks run on one core. test/groups.stet times these, at a k of 16:
- Sketching a grid of 300 by 300, and then counting for 10,000 groups of five, takes 0.5 s. A group's time and working memory are in line with its members' sketches, so a group of a million takes 8 s.
- Fifty picks within 2 hops on the social network of a million nodes take 1 s.

A pick takes about 50 searches within the radius, and searches again from any on the shortlist that may still be the best. So picks cost more when each node covers much of the graph. On that network, fifty within 3 hops take 4 s.

When at most 500 nodes pass, the picks instead take one or two searches back from each of those, however many are wanted. With 500 on that network, that's 0.5 s within 2 hops, 1 s within 3 and 7 s within 4. It's nearly two minutes if the radius takes in the whole network.

## What's proved
These are about the code that runs, with its threads and vectors, for any graph, ranks and k. They hold whenever a call returns. That sketching, groups and picks end, and don't panic, is only tested.

**Graphs** (edges.stet)
- `Graph.directed` and `Graph.undirected` succeed just when the node count is from 0 to 2^31 and every edge has both ends in the graph. The graph then has that many nodes, and just those edges, each both ways if it's undirected.

**Sketches** (reach.stet and sketch.stet)
- `random_ranks` gives one rank for each node, from 0 to 1, whatever the seed.
- `sketch_all` succeeds just when k is at least 1, each node has one rank from 0 to 1, and at most k of those are under 1e-30. It then returns one sketch for each node.
- Every distance in a sketch is the true shortest distance. A sketch has no node twice, and never its own.
- A sketch has just those others whose rank is among the k + 1 lowest at their distance or nearer. Of two that are equally near, the lower ranked comes first.
- An entry's weight is 1 if at most k others lie within its distance. Otherwise, put those others in order of rank, and call the one after the first k the threshold. The entry weighs 0 if it's the threshold, and else 1 / the threshold's rank, rounded to an F32.
- `only` keeps just the entries that pass, in order, and doesn't change which answers are marked exact.

**Groups** (sketched.stet and group.stet)
- `SketchedGraph.new` succeeds just when `sketch_all` does, and all of the above holds of its `sketches`.
- `group` succeeds just when every member is in the graph. Its sketch then has the distances, entries, order and weights that are stated above, with distances from the nearest member, and the members among the others.

**Answers** (proved.stet, which makes the calls that a user would, with a test or without)
- `count_within` is marked exact just when at most k others lie within the radius, and it's then the true count. That goes for every radius, and for `count_reachable`.
- `closeness` is marked exact just when at most k others can be reached. It's then what comes of adding 1 / distance over the true distances, nearest first.
- A distribution's `count_within` is marked exact just when the count of each of its sketches is, and it's then the true number of pairs.
- A distribution's mean and quantiles are marked exact just when none of its nodes can reach more than k others, whether or not they have a value. Exact ones are worked out from the true number of pairs at each distance, and have no value just when there are no pairs. An estimate can have no value even though there are pairs, if no node that passes your test has any weight in the sketches.
- A group's `count_within` and `closeness` are marked exact just when at most k nodes, members included, are within the radius or can be reached. They're then right, as a node's are.
- `count_within` never falls as the radius grows, even by rounding. That goes for any sketch, a group's included, and any distribution, and for estimates too.

**Counts by amounts** (sketch.stet and proved.stet, for a node or a group, with a test or without)
- `count_within_by` is marked exact just when `count_within` is, and it's then the true sum of the amounts. An estimate is the sum of weight times amount over the entries within the radius, worked out in floats.
- It's refused if an entry within the radius has a negative amount. A negative amount on any other node goes unnoticed.
- With no negative amounts, it's refused just when it would be exact and the true sum is over 2^53. That a sum of just 2^53 isn't rounded is checked on every call.
- Where it answers, it never falls as the radius grows, even by rounding, and with an amount of 1 for every node it's just `count_within`.
- `count_reachable_by` agrees with `count_within_by` for the largest radius, if both answer. When it's refused is only tested.

**Picks** (sketched.stet, picking.stet and proved.stet)
- `pick` succeeds just when the count isn't negative, and every member and candidate is in the graph.
- Each pick's `adds` is the number of passing nodes that it covers, and that no member or earlier pick does. So together they add up to what the picks newly cover, with no node counted twice.
- There are never more picks than were wanted, and there are fewer only when every passing node that a candidate covers is covered.
- When at most 500 nodes pass, no candidate would have added more than the one that was picked, or as much with a lower number. When more pass, which candidate is picked is only tested.

### Where the proofs stop
- An exact closeness, mean or quantile is worked out in floats from the true distances. How far rounding can move it isn't proved. Three million pairs that are all 4,000,000,007 apart can have a mean of `:exact(4000000007.0000005)`.
- A distribution's answers are proved right for up to 2^50 pairs, which is more than any memory holds.
- The proofs cover any test and any amounts, so long as a node gets the same answer each time.
- Exact answers are proved right after at most one call of `only`, and for a distribution of nodes' sketches that were built together and given the same test. A second call of `only`, a distribution of mixed sketches and a group's distribution are only tested.
- A sketch's estimates are proved to be sums over its entries, which are the right ones. That a distribution's estimates add up its sketches', and that any estimate is unbiased or close to the truth, is only tested.
- The proofs take it that parallel work has the result of a plain loop, and that the standard library keeps its own claims.

### Reading the proofs
walks.stet defines a shortest distance, ranking.stet the order of the ranks, and the files named above the rest of their claims' terms. truth.stet restates a sketch in the searches' terms. rows.stet says why hops.stet finds it, and charts.stet and lanes.stet why search.stet does. explorer.stet and cover.stet say why a pick's number is true, and tally.stet why it's the best when few nodes pass. The lemmas for each module are in proofs/. Check them with `stet prove --thorough`, which takes about three minutes from scratch.

A program that imports the package doesn't have to prove any of this. If its own claims rest on these, its first release proves them again, which takes nearly as long. slow/importer_claims.sh tries that, so run it after changing a proof.

## What's checked at run time
- A sketch's entries are in order of distance. That's checked each time that one is built, and the proofs of its answers rest on it.
- A quantile's share is from 0 to 1.
- Each pick is a candidate, and adds something. That's checked on every pick, and the proofs of the picks rest on it.
- An exact count by amounts isn't rounded if their sum is just 2^53. For smaller sums that's proved.
- Indexes and sums that aren't proved safe.

## What's only tested
- Sketching ends, and doesn't panic. With random ranks and a small k, its work is in proportion to edges × k × log(nodes).
- A graph whose edges are all equally long takes at most a few times as long to sketch as it would with one edge made longer. A loop of any length changes nothing that the searches read.
- A program that imports the package can be released, and the examples above print what's shown. It can't replace a `SketchedGraph`'s parts.
- Counts and closeness are unbiased, and counts are as close as stated above, over 2,000 sets of ranks.
- Counts by amounts are unbiased, over 300 sets of ranks for a node and 2,000 for a group. They ask for each amount within the radius once, and are quick on a large graph.
- `random_ranks` gives the same ranks for a seed, whatever the node count. They don't bias a count whose graph or test is drawn from that seed, from another ordinary one such as the next, or from their streams.
- A distribution's estimates add up those of its sketches, and its median is the quantile of 0.5.
- Entries, counts, closeness and a distribution's steps are those of the plain version in plain.tests, to the last bit, estimates included.
- A group's sketch is the very one that an extra node would have, with an edge of length 0 to each member. Its counts are unbiased over 2,000 sets of ranks.
- When more than 500 nodes pass, and no candidate has more than k others within the radius, each pick adds the most, and is the lowest numbered of equals. Elsewhere, ten picks on a grid cover at least 580 of a possible 610 on average.
- Groups and picks end, and don't panic. A pick doesn't search from every candidate of a large graph, and the same input gives the same picks.
- A refusal names what was wrong. Of several edges that leave the graph, it names the first.
