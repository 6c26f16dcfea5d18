# Notes

## Open questions about the spec
None.

## Rules that must always hold
1. Every pair that I give gets exactly one direction, and no other pair gets one.
2. If an edge points from a to b, and another from b to c, then one points from a to c.
3. If any order keeps all my known directions, I get one that does. If my pairs have no order at all, I get a contradiction, and the same one whatever I know. Otherwise I get a clash. Any sizes that aren't refused give the very same contradiction or clash.
4. I can check each step of a contradiction or a clash against my graph, and a contradiction ends on the reverse of the choice that it began with.
5. Each of the two orderings lists every node once, and one node precedes another in both exactly when an edge points that way. If two such orderings exist, and an order keeps my known directions, I get them.
6. When several orders or pairs of lists fit, I get the one that README.md's steps give.
7. If some order keeps my known directions and has no guess from a larger size to a smaller, the order that I get has none either.
8. An arc is called settled exactly when no order that keeps my known directions reverses it, whatever the sizes are.
9. An edge is a free choice exactly when it could still point either way, given my known directions and the order's directions on all earlier edges.
10. No part of my answer depends on how I list the pairs. Apart from a refusal, none depends on the sequence of my known directions, or on repeats.
11. Making a graph and orienting it take memory in proportion to the nodes and pairs, and time roughly in proportion to the nodes, pairs and triangles, however the nodes are numbered. Known directions count as pairs, and sizes as nodes.

## Other rules
- A pair or a known direction that names an unknown node twice is refused for the unknown node, and not for the repeat.
- Every arc of a clash is an edge, even in a chain of one arc.
- If 3,000 of 192,000 nodes are all paired, scattering their numbers makes no call for an order over five times as slow. That's so whether the others have no pairs or form a path.
