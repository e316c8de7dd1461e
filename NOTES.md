# Notes

## Open questions
None.

## Rules that must always hold
1. Every distance in a sketch is the true shortest distance.
2. A count is marked exact when the neighborhood is no larger than the sketch parameter, and as an estimate otherwise.
3. An answer that's marked exact is right, with or without a test or amounts, apart from the rounding of a closeness or a mean.
4. A count never falls as the radius grows, with or without a test or amounts.
5. A node remembers just those others whose rank is among the k + 1 lowest at that distance or nearer.
6. Estimates aren't biased: over random ranks, a count's average is the true count, or with amounts the true sum.
7. A program that imports the package can be released without proving the package's claims.
8. Estimates aren't biased by a program's using the ranks' seed for its graph or its test too. The ranks are unrelated to what `random.new` and `random.stream` give for that seed, or any other ordinary one.
9. The same seed always gives the same ranks, each from 0 to 1, and a larger node count leaves the earlier nodes' ranks as they were.
10. Ranks that a user supplies are used just as they're given.
11. A group's sketch is the one that an extra node would have, with a one-way edge of length 0 to each member. So rules 1 to 6 hold of it too, with the members among the others.
12. What a pick is said to add is the true number of passing nodes that it covers and nothing before it did. It's never 0.
13. There are fewer picks than were wanted only when no candidate could add anything.
14. When at most 500 nodes pass, or no candidate has more than k others within the radius, each pick is the candidate that adds the most, and of equals the lowest numbered. With no test, every node passes.
15. The same input gives the same picks.
16. Groups and picks only come from a graph, ranks, k and whole sketches that belong together.
17. A group's sketch takes no search of the graph, and each pick searches from only a few new candidates, however many there are. Each candidate may get its search in the end. When at most 500 nodes pass, picks may instead take time in line with that number.
18. A count by amounts is marked exact just when the plain count is. It's then the sum of the amounts of the nodes that the plain count counts. An estimate is the sum, over the entries within the radius, of each one's weight times its node's amount.
19. With an amount of 1 for every node, a count is just what it is without amounts.
20. A count by amounts takes time in line with the sketch, and not with the graph.
21. An exact count by amounts is refused as too large just when its true sum is over 2^53. An estimate is never refused for its size.
22. Every mean, median and quantile is marked, even if it has no value, and is exact just when none of the distribution's sketches reaches more than k. One that's exact and has no value means that there truly are no pairs.
23. A loop costs no more than an ordinary edge, whatever its length.
24. A graph whose edges are all equally long never takes more than a few times as long to sketch as it would with one edge made longer.

## Other rules
- A node's own sketch doesn't count it, though a group's counts its members and a pick covers itself. With a sketch parameter of k, a count is exact while at most k *others* lie within the radius.
- SPEC.md's "few lowest" ranks are the k + 1 lowest. With only k, a sketch couldn't tell a neighborhood of exactly k from a larger one.
- A test doesn't change the neighborhood that decides whether a count is exact. Two doctors among a thousand neighbors are an estimate, since the sketch can't know of the doctors that it left out.
- Closeness is the harmonic kind, the sum of 1 / distance, which still means something when a node can't reach all the others.
- Exact means that no node was left out, so a closeness or a mean is exact though its last digits are rounded.
- A k in the thousands needn't be fast. README.md gives the cost.
- In a directed graph, a sketch counts the nodes that its node can reach. To count those that can reach it, swap the ends of the edges.
- Loops, repeated edges and edges of length 0 are allowed. A node at distance 0 is counted, but adds nothing to closeness.
- A graph has at most 2^31 nodes, so that every distance fits in an Int.
- A negative radius has exactly no nodes within it.
- Of two nodes whose ranks tie, the one with the lower number counts as lower.
- It's refused if k is under 1, if a rank is missing or isn't from 0 to 1, or if more than k ranks are under 1e-30, which could make an estimate infinite. Other ranks that aren't random are accepted. Exact answers stay right, but the estimates don't, and sketches can grow as large as the graph.
- An estimate isn't pulled back into the possible range, since that would bias it. So it can be more than the graph's number of nodes, or fewer than the nodes that the sketch itself lists.
- A path may go through nodes that fail a test.
- A distribution counts ordered pairs, and leaves out those with no path. Its mean and quantiles have no value if the sketches show no pairs.
- A quantile is always a distance that some pair has, so the median of an even number of pairs is the lower of the middle two.
- A group's members are at distance 0, so they add nothing to its closeness. In its distribution, each node that it reaches makes one pair, and that includes the members.
- An empty list of candidates gives no picks. Their order, and repeats, make no difference.
- Members that a user already has needn't be candidates, and aren't listed among the picks.
- The limit of 500 counts every passing node, even one that a member covers or that no candidate could.
- Asking for fewer picks gives the first of the same picks.
- A member or a candidate outside the graph is refused even if no picks are wanted, or the radius is negative. The refusal names the first such member, or else the first such candidate.
- A count by amounts asks for the amount of each entry within the radius once, in order, even if its weight is 0. Of several that are negative, the refusal names the first, even if the rest are too large.
