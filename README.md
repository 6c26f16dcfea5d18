# hiddenorder
Sometimes data says which pairs are comparable, such as one thing containing another, but not which way. This Stet package directs those pairs so that two steps always imply a direct edge, or shows why that can't be done. It also finds two lists whose agreements reproduce that order, whenever such lists exist. They serve as coordinates.

Add it with `stet add DIR local/hiddenorder`, where DIR is this folder.

```stet
import local/hiddenorder { Graph }

fn main() {
  // Nodes are numbered from 0. Keep their names in a list of your own.
  graph = Graph.new(4, [(0, 1), (1, 2), (2, 3)])
  match hiddenorder.find_orderings(graph) {
    :two_orderings(order, lists) => {
      Console.print("{order.arcs()}")  // [0->1, 2->1, 2->3]
      Console.print("{lists.first} {lists.second}")  // [0, 2, 1, 3] [2, 3, 0, 1]
    }
    :order_only(order, chain) => Console.print("{order.arcs()} has no two lists: {chain}")
    :contradiction(chain) => Console.print("there's no order: {chain}")
  }
}
```

demo/main.stet recovers the sizes of nested boxes, and puts a contradiction into words. Run it with `stet run demo/main.stet`.

| Call | What it does |
|-|-|
| `Graph.new(node_count, pairs)` | Makes a graph. It fails with a `BadPair` if a pair names an unknown node, or the same node twice. |
| `orient(graph)` | Returns `:transitive(order)` or `:contradiction(chain)`. Use it if you don't need the lists, since it skips the missing edges. |
| `find_orderings(graph)` | Returns one of the three cases above. |
| `order.arcs()`, `order.precedes(a, b)` | List the directed edges, or ask about one. |
| `lists.coordinates()` | Gives each node its positions in the two lists, as an `x` and a `y`. |
| `graph.is_contradiction(chain)`, `graph.forces(arc, next)` | Check a whole chain, or one step. |
| `graph.has_edge(a, b)`, `graph.complement()` | Ask about an edge, or get the graph of the missing edges. |

## Which answer you get
The pairs alone can't say which end is the top: reversing every edge gives an order that fits them too, and there may be others. You can work out the one that you get:

1. Sort the edges by their lower node, and then by their higher one: 0–1, 0–2, 0–3, 1–2 and so on.
2. Point the first edge that has no direction from its lower node to its higher one. This is a free choice.
3. Direct every edge which that forces, and every edge which those force. If a–b and c–b are edges and a–c isn't, then a->b forces c->b, since a->b->c would need a direct edge. In the same way, b->a forces b->c.
4. Go back to step 2, until every edge has a direction.

So if another order fits too, yours points from lower to higher at the first edge where they differ.

For the two lists, the missing edges are directed by the same steps. Both lists follow the edges. `first` follows the missing edges too, and `second` reverses them.

In the example, the free choice 0->1 forces 2->1, which forces 2->3. Among the missing edges, 0->2 forces 0->3, which forces 1->3. So `first` is [0, 2, 1, 3], and `second` is [2, 3, 0, 1].

## Reading a contradiction
In a chain, each arc forces the next, and the last is the reverse of the first. A ring of five gives:

    2->3, 2->1, 0->1, 0->4, 3->4, 3->2

Reversing every arc rules out the other choice too. The chain in `:order_only` is about the missing edges, so check it against `graph.complement()`. A chain may be far longer than the shortest one, since the search stops at the first contradiction that it meets.

## Size
`Graph.new` and `orient` take memory in proportion to the nodes and pairs, and time roughly in proportion to the nodes, pairs and triangles. `find_orderings` directs every pair of nodes, however few edges there are, so twice the nodes take four times the memory and about eight times as long. 20,000 nodes take 5 GB and several minutes, and running out of memory is a panic, not a failure that you can catch. These are from test/large.stet, on one core:

| Call | Graph | Time |
|-|-|-|
| `orient` | 1,000,000 nested folders, with 5.9 million pairs | 6 s |
| `orient` | 1,000,000 nodes, each paired with one of 64 others | 0.3 s |
| `find_orderings` | 1,000 nodes | 0.04 s |
| `find_orderings` | 5,000 nodes | 3 to 5 s |
| `find_orderings` | 10,000 nodes | 20 to 60 s, and up to 2.3 GB |

## What's proved
These hold for every graph. No answer has to be checked as it runs.
- A graph has exactly the pairs that it was given, and only a bad pair is refused. A `BadPair` names the first bad pair, and a node that's at fault in it.
- In an order, every edge has exactly one direction, no edge is invented, and two steps imply a direct edge. `arcs()` lists each edge once.
- Each step of a chain is forced in the graph (for `:order_only`, in its complement), and the chain ends on the reverse of its first arc. `is_contradiction` accepts exactly such chains.
- If any transitive orientation exists, you get one.
- Each of the two lists has every node once, and one node precedes another in both exactly when an edge points that way. The same goes for their coordinates.
- If any two such lists exist, or if both the edges and the missing edges can be oriented, you get two lists.
- If another order fits too, yours points from lower to higher at the first edge where they differ. The same holds for the way that `first` directs the missing edges. That leaves just one order and one pair of lists.
- No part of an answer, even a chain, depends on the sequence of the pairs, on which way round they are, or on repeats. It does depend on how the nodes are numbered.
- Every call ends, and none panics, given enough memory.

The proofs say nothing about time or memory, or about which of several valid chains you get.

A program of yours that says `must not panic` or `must terminate` can't be released with this package, because Stet doesn't use a package's claims for those lines. Write `claim never panics` and `claim terminates` on your function that calls it, and Stet proves those. `must only panic explicitly` works too.

## What's only tested
- That the four steps in "Which answer you get" arrive at the order and the lists that are proved. A model follows them for every graph of up to six nodes, and for random ones of up to 140.
- The answers that this page shows, and how a `BadPair` and an `Arc` print.
- How time and memory grow. test/growth.stet counts the work and the heap bytes at two sizes, on eleven shapes of graph for `Graph.new` and `orient`, and on three for `find_orderings`. It fails if either grows over 30% more than "Size" allows. Another shape could do worse, and the times in the table are only measured.
- That the numbering makes little difference to the time for a graph with many triangles. The same script moves groups of 64 nodes about in three such graphs, and allows 30% more work.

The tests also check the answers against a plain model of the rules, for every graph of up to six nodes and for random ones of up to 140.
