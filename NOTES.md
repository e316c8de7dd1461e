# Notes

## Open questions
- **Does a node count itself?** SPEC.md says "others", so it doesn't. With a sketch parameter of k, a count is exact while at most k *others* lie within the radius.
- **How many are "the few lowest" ranks?** k + 1. With only k, a sketch couldn't tell a neighborhood of exactly k from a larger one, and so couldn't mark the first as exact and the second as an estimate.
- **What is the neighborhood when a test is given?** All the nodes within the radius, whether or not they pass. Two doctors among a thousand neighbors are an estimate, since the sketch can't know of the doctors that it left out.
- **Which closeness?** The harmonic kind, the sum of 1 / distance, since it still means something when a node can't reach all the others.

## Rules that must always hold
1. Every distance in a sketch is the true shortest distance.
2. A count is marked exact when the neighborhood is no larger than the sketch parameter, and as an estimate otherwise.
3. An answer that's marked exact is right, with or without a test.
4. A count never falls as the radius grows, with or without a test.
5. A node remembers just those others whose rank is among the k + 1 lowest at that distance or nearer.
6. Estimates aren't biased: over random ranks, a count's average is the true count.
