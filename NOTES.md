# Notes

## Open questions
None.

## Rules that must always hold
1. **Entries.** A node remembers just those others whose rank is among the k + 1 lowest at their distance or nearer, each at its true shortest distance.
2. **Exact answers.** An answer is marked exact just when no node can have been left out, and it's then right, apart from the rounding of a closeness or a mean. For a count, that's when at most k others lie within the radius, whatever the test or amounts. For a closeness, mean, median or quantile, it's when none of its sketches reaches more than k. Those are marked even if they have no value, and an exact one with no value means that there truly are no pairs.
3. **A count never falls** as the radius grows, with or without a test or amounts.
4. **Estimates aren't biased.** Over random ranks, a count's average is the true count, or with amounts the true sum.
5. **Ranks.** A seed always gives the same ranks, each from 0 to 1, and a larger node count only adds more. They're unrelated to what `random.new` and `random.stream` give for that seed, or any other ordinary one, so a program may use it for its graph or its test too.
6. **Amounts.** A count by amounts is the sum, over the entries within the radius, of each one's weight times its node's amount. So with an amount of 1 for every node, it's the plain count. It's refused as too large just when it would be exact and its true sum is over 2^53.
7. **Groups.** A group's sketch is the one that an extra node would have, with a one-way edge of length 0 to each member. So the rules above hold of it too, with the members among the others.
8. **True picks.** What a pick is said to add is the true number of passing nodes that it covers and nothing before it did, and is never 0. There are fewer picks than were wanted only when no candidate could add anything. The same input gives the same picks.
9. **Best picks.** When at most 500 nodes pass, or no candidate has more than k others within the radius, each pick is the candidate that adds the most, and of equals the lowest numbered. With no test, every node passes.
10. **Nothing is mixed.** Groups and picks only come from a graph, ranks, k and whole sketches that belong together.
11. **The time to ask.** A count by amounts takes time in line with the sketch, and a group's sketch takes no search of the graph. Each pick searches from only a few new candidates, however many there are, though each may get its search in the end. When at most 500 nodes pass, picks may instead take time in line with that number.
12. **The time to sketch.** A loop costs no more than an ordinary edge, whatever its length. A graph whose edges are all equally long never takes more than a few times as long as it would with one edge made longer.
13. **Importers.** A program that imports the package can be released without proving the package's claims.

## Other rules
- Loops, repeated edges and edges of length 0 are allowed. A node at distance 0 is counted, but adds nothing to closeness, and that goes for a group's members too.
- A negative radius has exactly no nodes within it.
- Of two nodes whose ranks tie, the one with the lower number counts as lower.
- An estimate isn't pulled back into the possible range, since that would bias it. So it can be more than the graph's number of nodes, or fewer than the nodes that the sketch itself lists.
- A distribution counts ordered pairs, and leaves out those with no path. In a group's, each node that it reaches makes one pair, and that includes the members.
- A quantile is always a distance that some pair has, so the median of an even number of pairs is the lower of the middle two.
- An empty list of candidates gives no picks. Their order, and repeats, make no difference.
- Members that a user already has needn't be candidates, and aren't listed among the picks.
- Asking for fewer picks gives the first of the same picks.
- A member or a candidate outside the graph is refused even if no picks are wanted, or the radius is negative. The refusal names the first such member, or else the first such candidate.
- A count by amounts asks for the amount of each entry within the radius once, in order, even if its weight is 0. Of several that are negative, the refusal names the first, even if the rest are too large.
