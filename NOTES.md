# Notes

## Open questions about the spec
None.

## Rules that must always hold
1. Every pair that I give gets exactly one direction, and no other pair gets one.
2. If an edge points from a to b, and another from b to c, then one points from a to c.
3. I can check each step of a contradiction against my graph, and the chain ends on the reverse of the choice that it began with.
4. I only get a contradiction if no transitive orientation exists, and then I get the same one whatever I know.
5. Each of the two orderings lists every node once, and one node precedes another in both exactly when an edge points that way.
6. If two such orderings exist, and an order keeps my known directions, I get them.
7. When several orders or pairs of lists fit, I get the one that README.md's steps give.
8. No part of my answer depends on how I list the pairs. Apart from a refusal, none depends on the sequence of my known directions, or on repeats.
9. Making a graph and orienting it take memory in proportion to the nodes and pairs, and time roughly in proportion to the nodes, pairs and triangles, however the nodes are numbered. Known directions count as pairs, and sizes as nodes.
10. If any order keeps all my known directions, I get one that does. Otherwise I get a contradiction or a clash, and can check each step of it.
11. An arc is called settled exactly when no order that keeps my known directions reverses it.
12. An edge is a free choice exactly when it could still point either way, given my known directions and the order's directions on all earlier edges.
13. Sizes never change which arcs are settled.
14. Where my pairs and known directions give a contradiction or a clash, I get the very same one with any sizes that aren't refused.
15. If some order keeps my known directions and has no guess from a larger size to a smaller, the order that I get has none either.

## Other rules
- A pair that's given twice, either way round, is one edge.
- A known direction that isn't an edge is refused before any other answer. If it names an unknown node twice, it's refused for the unknown node, as a pair is.
- Every arc of a clash is an edge, even in a chain of one arc.
- If 3,000 of 192,000 nodes are all paired, scattering their numbers makes no call for an order over five times as slow. That's so whether the others have no pairs or form a path.
- About 10,000 nodes is enough for two lists, and the package sets no limit.
