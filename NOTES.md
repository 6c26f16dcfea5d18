# Notes

## Open questions about the spec
- **Is a node paired with itself an edge?** It couldn't get exactly one direction, and dropping it would hide a mistake in the data. So it's refused.
- **How many nodes must it handle?** The spec gives no size, so the package sets no limit. Finding two orderings directs every missing edge, as the spec describes, so it suits about 10,000 nodes. 20,000 nested folders take 5 GB and several minutes, though they have under 90,000 pairs, and 50,000 would need about 30 GB. The alternative is a method that never lists the missing edges, which needs new proofs and may pick other lists.
- **Should a contradiction be short enough to read?** The spec only asks that each step can be checked, so you get the first one that's found. A long odd ring gives a chain of a million steps, even when a ring of five elsewhere in the graph would give five. The alternative is to search on for the shortest, which would be much slower.

## Rules that must always hold
1. Every pair that I give gets exactly one direction, and no other pair gets one.
2. If an edge points from a to b, and another from b to c, then one points from a to c.
3. I can check each step of a contradiction against my graph, and the chain ends on the reverse of the choice that it began with.
4. I only get a contradiction if no transitive orientation exists.
5. Each of the two orderings lists every node once, and one node precedes another in both exactly when an edge points that way.
6. If two such orderings exist, I get them.
7. When several orders or pairs of lists fit, I get the one that README.md's steps give.
8. No part of my answer depends on how I list the pairs.
9. Making a graph and orienting it take memory in proportion to the nodes and pairs, and time roughly in proportion to the nodes, pairs and triangles, however the nodes are numbered.

## Other rules
- A pair that's given twice, either way round, is one edge.
