# Reviews

## 2027-01-09, at 0e5f080
No bug found.

### What I tried
- 37,000 generated graphs of up to 5,000 nodes, against a brute-force model of my own. They had seven shapes, directed or not, lengths from 0 to 2^32 - 1, a k from 1 to the largest Int, and ranks that were random, tied, ordered, tiny, 0 or -0. I compared sampled nodes' and groups' entries, counts with and without amounts, two calls of `only`, and distributions. On those of up to 300 nodes I checked quantiles and picks too, with repeated and reordered candidates. The radii included the least and largest Int, and each side of where estimates start.
- Times for sketches, distributions and picks until nothing was left, on 240 graphs of 50,000 nodes, with hubs, long tails and very uneven lengths. Then about 20 more of up to a million nodes. None panicked or took a minute.
- Bias over 2,000 seeds, an empty graph, amounts at the ends of Int, and one core against four.
- From an importing program: README.md's three examples, and forging or editing a sketch, which doesn't compile.

### For the owner to decide
These follow from what README.md or NOTES.md says, but could hurt a user. The worst come first. "The ring" is README.md's, with 1,000 nodes and a k of 16. Its figures are for node 0, with `random_ranks` for the seeds 1 to 2,000.

1. **A net gain is refused for some seeds and answered for others.** The ticket names a net gain as an amount, yet on the path 0-1-2 with a k of 4 and the amounts 0, 5 and -2, node 0's count is refused, where the sum is 3. That's NOTES.md's first open question. The refusal also depends on the ranks. On the ring, give node 90 the amount -1,000 and the rest 1, so that the true sum within 100 is -801. 188 seeds are refused, and the other 1,812 average +199, with no warning. So a program can pass its tests and fail on another seed, and one that skips the refused seeds gets the wrong sign. Should negative amounts be allowed, at the price of a count that can fall?
2. **With a rare test, a pick can add a tenth of what the best would.** Take a ring of 200,000 nodes and a k of 16. Let the multiples of 1,000 pass, and the multiples of 40 from 100,300 to 100,699. Within 200, node 100,500 would add 10. For 12 of the seeds 1 to 20, the first pick adds 1. Its `adds` is true, but nothing tells the caller whether it was the best. Is README.md's "may fall short" enough?
3. **A mean of none isn't marked as an estimate.** On the ring, let the ten nodes with `node % 100 == 50` pass. For 1,090 seeds, the distribution of node 0's sketch has a mean of none, though all ten can be reached. That's the same answer as when none can. Only another call, such as a count, tells them apart.
4. **One large amount is usually missed.** On the ring, give node 90 the amount 1,000,000 and the rest 1. The estimates within 100 average 1,012,265, which is about right, but 1,819 of them are under 1,000. README.md warns of this, as the ticket asked.
5. **Ranks that aren't random are accepted.** On a path of 10,000 nodes with a k of 16, give node v the rank (v + 1) / 10,000. Node 0 then reaches an estimated 16 others, and not 9,999. The sketches have 50 million entries, against 1.3 million with random ranks, and that grows as the square of the nodes.
6. **Varied lengths cost much more than README.md's table shows.** On a grid of 500 by 500 with a k of 32, `Distribution.of` takes 0.03 s if lengths are up to 100. If they're up to 1,000,000, as they may be once scaled to whole numbers, it takes 9 s for 38 million steps, and peak memory goes from 1.6 to 3.6 GB. Sketching a social network of a million nodes at a k of 16 takes 1 s and 1.4 GB with equal lengths, 27 s and 4.1 GB with lengths up to 100, and 55 s with powers of 2 up to 2^31.
7. **Over 2^53, whether an exact count is refused depends on the order.** On the path 0-1-2-3 with a k of 4, node 0's count is refused for the amounts 0, 2^53, 1 and 1, and is exactly 2^53 + 2 for 0, 1, 1 and 2^53. So a little more is refused than NOTES.md's second open question says, since a float holds that sum.

## 2027-01-09, at bd5bfe9
One bug found. It costs time, and I saw no wrong answer or panic.

### Bug: one chain of nodes makes sketching take minutes, where edges are all equally long
**Input.** Fifty separate communities of 20,000 nodes, and beside them a chain of 5,000, which adds 0.5% to the nodes and 0.05% to the edges. Real networks have such chains, as in a web crawl's "next page" links or a document's revisions.
```stet
var rng = random.new(1), edges = List<Edge>()
for from in 0..1_000_000 {
  for _ in 0..10 { edges.push(Edge { from, to: from / 20_000 * 20_000 + rng.below(20_000) }) }
}

for from in 1_000_001..1_005_000 { edges.push(Edge { from, to: from - 1 }) }

graph = Graph.undirected(1_005_000, edges)
sketches = reach.sketch_all(graph, reach.random_ranks(1_005_000, seed: 1), k: 64)
```
**The right answer** is these sketches in seconds. The communities alone take 3 s, the chain alone takes 0.02 s, and no edge joins them. Adding `Edge { from: 0, to: 0, length: 2 }`, a loop that changes no distance, gets the very same entries in 18 s. README.md excuses only a large k, and nothing in it warns of this.

**What it did.** `sketch_all` took 435 s. These times are from a released program that imports the package, on four cores:

| Graph | k | Without the chain | With it | With it and the loop |
|-|-:|-:|-:|-:|
| As above | 64 | 3.1 s | 435 s | 18 s |
| As above | 16 | 1.3 s | 137 s | 10 s |
| Directed, with `to: rng.below(20_000)`, so that everyone follows ten of a core | 32 | 2.6 s | 174 s | 16 s |
| As above, but with 100,000 nodes in communities of 2,000, and the same chain | 64 | 0.2 s | 16 s | 1.3 s |

Times vary: another build took 81 s for the second row. With the seed 2 for the ranks, that row took 52 s, and with a chain of only 1,000 it took 43 s. The chain needn't be separate. One that led into a directed graph of users and items, with 76 million edges, took it from 1.7 s to 105 s at a k of 64.

### What else I tried
The last review compared answers with a model, so I looked mostly at time, and at ways of calling.
- 1,887 generated graphs of 10,000 to 90,000 nodes in 16 shapes, with a k from 1 to 64. They mixed in chains, loops, a hub joined to everything, a few edges of length 2^32 - 1, lengths of 0, and lengths whose product with the node count is just under 2^32. Each had its distribution taken, and picks until nothing was left, some with rare tests or few candidates. None panicked or took 10 s. I didn't compare their answers with a model.
- About 45 runs on graphs of up to a million nodes and 76 million edges, including dense ones, and picks with many ties or wide radii.
- Forty callers at once, which sketched one graph and asked one `SketchedGraph` for groups, amounts and picks. They got just what they get in turn, and a `--dev` build printed the same.

### For the owner to decide
The seven gaps above still stand. README.md names these two as well, but its figures don't show their size. Both are at a k of 16.

8. **A hundred picks can take 20 times as long as the sketching.** On the demo's town with a million people, sketching takes 2 s, and 100 picks within 12 take 40 s. On a random graph of a million nodes and 5 million edges, 100 within 4 take 26 s, though the first covers only 3% of it. README.md's slowest figure for picks is 4 s.
9. **One edge of another length can make sketching 20 times slower.** README.md's social network of a million nodes is sketched in 0.5 s. With one loop of length 0 added, which changes no distance, it takes 10 s, and peak memory goes from 1.5 to 2.3 GB.
