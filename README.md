# hiddenorder
Sometimes data says which pairs of things are comparable, such as one containing another, but not which way. This Stet package directs those pairs so that they form an order, in which two steps always imply a direct edge, or shows why that can't be done.

It also finds two lists whose agreements reproduce that order, whenever such lists exist: one thing precedes another in both exactly when an edge points that way. So the lists serve as coordinates. If you know some of the directions, it keeps them, and says which of the rest are guesses. If you have a size for each thing, it guesses from the smaller to the larger.

## A first program
Make a program and add the package to it, where DIR is this folder:

```sh
stet new app tool empty
cd app
stet add DIR local/hiddenorder
```

Put this in src/main.stet, and run it with `stet run`. In each example, the comment at the end of a line shows what it prints.

```stet
import local/hiddenorder { Graph }

fn main() {
  // Nodes are numbered from 0. Keep their names in a list of your own.
  graph = Graph.new(4, [(0, 1), (1, 2), (2, 3)])
  match hiddenorder.find_orderings(graph) {
    :two_orderings(order, lists) => {
      Console.print("{order.arcs()}")  // [0->1, 2->1, 2->3]
      Console.print("{lists.first} {lists.second}")  // [0, 2, 1, 3] [2, 3, 0, 1]
    }
    :order_only(order, chain) => Console.print("{order.arcs()} has no two lists: {chain}")
    :contradiction(chain) => Console.print("there's no order: {chain}")
  }
}
```

Each thing is a *node*, and each pair is an *edge*, written 0–1. An edge with a direction is an *arc*, written 0->1. The pairs that you didn't give are the *missing edges*. `find_orderings` has three kinds of answer:

- `:two_orderings` has an order and its two lists.
- `:order_only` has an order, and a chain of arcs that shows why no two lists give it.
- `:contradiction` has a chain of arcs that shows why the pairs have no order.

For a longer example, run `stet run demo/main.stet` in this folder. It recovers the sizes of nested boxes, and puts a contradiction into words.

## The calls
| Call | What it does |
|-|-|
| `Graph.new(node_count, pairs)` | Makes a graph. A pair that's given twice, either way round, is one edge. It fails with a `BadPair` if a pair names an unknown node, or the same node twice. |
| `orient(graph)` | Returns `:transitive(order)` or `:contradiction(chain)`. Use it if you don't need the lists, since it skips the missing edges. |
| `find_orderings(graph)` | Returns one of the three kinds of answer above. |
| `orient_with(graph, known)`, `find_orderings_with(graph, known)` | Do the same, and keep a list of known directions. See "Known directions". |
| `orient_by_size(graph, known, sizes)`, `find_orderings_by_size(graph, known, sizes)` | Also take a size for each node, to guess by. See "Guessing by size". |
| `certainty.is_settled(arc)`, `certainty.settled_arcs()` | Ask whether one arc is settled, or list those that are. |
| `certainty.free_choices` | Lists the arcs where the order could have gone the other way. |
| `order.arcs()`, `order.precedes(a, b)` | List the directed edges, or ask about one. |
| `lists.coordinates()` | Gives each node its positions in the two lists, as an `x` and a `y`. |
| `graph.is_contradiction(chain)`, `graph.forces(arc, next)` | Check a whole chain, or one step. |
| `graph.is_clash(known, chains)` | Checks a clash, by its chains alone. |
| `graph.has_edge(a, b)`, `graph.complement()` | Ask about an edge, or get the graph of the missing edges. |

## Reading a contradiction
One direction can force another. If a–b and c–b are edges and a–c isn't, then a->b *forces* c->b, since a->b->c would need a direct edge. In the same way, b->a forces b->c.

A contradiction is a chain in which each arc forces the next, and the last is the reverse of the first. A ring of five gives this one:

    2->3, 2->1, 0->1, 0->4, 3->4, 3->2

Reversing every arc rules out the other choice too. The chain in `:order_only` is about the missing edges, so check it against `graph.complement()`. A chain may be far longer than the shortest one, since the search stops at the first contradiction that it meets.

## Which answer you get
The pairs alone can't say which end is the top: reversing every edge gives an order that fits them too, and there may be others. You can work out the one that you get:

1. Sort the edges by their lower node, and then by their higher one: 0–1, 0–2, 0–3, 1–2 and so on.
2. Point the first edge that has no direction from its lower node to its higher one. This is a free choice.
3. Direct every edge which that forces, and every edge which those force.
4. Go back to step 2, until every edge has a direction.

So if another order fits too, yours points from lower to higher at the first edge where they differ.

For the two lists, the missing edges are directed by the same steps. Both lists follow the edges. `first` follows the missing edges too, and `second` reverses them.

In the first program, the free choice 0->1 forces 2->1, which forces 2->3. Among the missing edges, 0->2 forces 0->3, which forces 1->3. So `first` is [0, 2, 1, 3], and `second` is [2, 3, 0, 1].

## Known directions
`orient_with` and `find_orderings_with` take a list of arcs that the order has to keep. Each must be an edge, pointing either way. Otherwise the call fails with a `BadDirection`, which names the first bad one, and says whether it has an unknown node, the same node twice, or no edge. That refusal comes before any other answer. Apart from it, the sequence of your directions and any repeats make no difference.

```stet
import local/hiddenorder { Arc, Graph }

fn main() {
  graph = Graph.new(3, [(0, 1), (0, 2), (1, 2)])
  match hiddenorder.orient_with(graph, [Arc { from: 2, to: 0 }]) {
    :transitive(order, certainty) => {
      Console.print("{order.arcs()}")  // [0->1, 2->0, 2->1]
      Console.print("{certainty.settled_arcs()} {certainty.free_choices}")  // [2->0] [0->1]
    }
    :contradiction(chain) => Console.print("the pairs have no order: {chain}")
    :clash(chains) => Console.print("no order keeps those directions: {chains}")
  }
}
```

`find_orderings_with` returns `:two_orderings(order, certainty, lists)` or `:order_only(order, certainty, chain)` in place of `:transitive`. With no known directions, both calls give the same order, lists and chains as the plain ones.

- **The order** is the one, of those that keep your directions, that points from lower to higher at the first edge where they differ. To work it out, start with your directions, and do step 3 above before step 2. In step 3, also direct a->c wherever you have a->b and b->c. Known directions don't affect how the missing edges are directed.
- **A settled arc** points the same way in every order that keeps your directions. Any other arc of the order is a guess. With no known directions none is settled, since the mirror always fits.
- **A free choice** is an edge that could still point either way, given your directions and the order's directions on all earlier edges. They're listed in the sequence of step 1, and the other guesses follow from them. So there's none exactly when only one order fits.

### Reading a clash
If the graph has no order at all, you get the same contradiction as from `orient`, whatever you know. If it has orders and none keeps your directions, you get a clash, and one of your directions needs correcting.

A clash is two or more chains. Each starts at one of your directions, and each arc forces the next. The chains' last arcs form a loop: each points to the node that the next points from, and the final one points to where the first began. So a loop of two is one edge pointing both ways. For the path 0–1, 1–2, 2–3, knowing 0->1 and 3->2 gives this one:

    [[0->1, 2->1, 2->3], [3->2]]

**A clash can be far longer than the shortest one.** Pair all of five nodes, and know each node to the next, as well as 0->2, 1->4 and 4->0. You get [[0->2], [2->3], [3->4], [4->0]], though [[0->1], [1->4], [4->0]] is a clash too. The same pattern on 1,000 nodes gives 999 chains where three would do.

### Looking up the guesses
Look up the first free choice, add the truth to what you know, and ask again until none is left. Here `look_up` returns the arc that it's given, or its reverse:

```stet
import local/hiddenorder { Arc, Graph, Order }

fn true_order(graph: Graph, look_up: fn(Arc) -> Arc) -> Order? {
  var known = List<Arc>()
  loop {
    :transitive(order, certainty) = hiddenorder.orient_with(graph, known) else return none
    guess = certainty.free_choices.first() else return order
    known.push(look_up(guess))
  }
}
```

It returns none if the graph has no order. Either answer to the first free choice fits, so a wrong look-up gives a wrong order, and not a clash. `stet run demo/look_up.stet` settles five folders in two look-ups.

**This can take one look-up for every pair,** and each round is a whole new call. It asks by node number, and not by which answer would settle the most. For 200 things in one ranking, numbered in that order, it asks about all 19,900 pairs, where the right 199 would do. Twice as many things take four times the look-ups, and about 16 times as long.

## Guessing by size
`orient_by_size` and `find_orderings_by_size` take your known directions, and then one whole number for each node, by node number. Sizes may repeat, and may be zero or negative. The calls return the same cases as `orient_with` and `find_orderings_with`, but a guess points from the smaller size to the larger. Between equal sizes it points from the lower node to the higher.

```stet
import local/hiddenorder { Graph }

fn main() {
  folders = Graph.new(5, [(0, 1), (0, 2), (0, 3), (0, 4), (1, 3), (1, 4)])
  if hiddenorder.orient_by_size(folders, [], [90, 50, 30, 20, 10]) is :transitive(order, certainty) {
    Console.print("{order.arcs()}")  // [1->0, 2->0, 3->0, 3->1, 4->0, 4->1]
    Console.print("{certainty.settled_arcs()} {certainty.free_choices}")  // [] [1->0, 3->1]
  }
}
```

- **The largest differences decide first.** Rank the edges by the difference between their two sizes, largest first, keeping the sequence of step 1 among equal differences. Of the orders that keep your directions, you get the one that follows the sizes at the first edge in that ranking where they differ. To work it out, take the steps in "Known directions" with that ranking as step 1, and point the edge in step 2 by its sizes. Differences are exact for any two Ints. The missing edges are still directed by node number.
- **A guess can go against the sizes,** since two steps must still imply a direct edge. For the path 0–1, 1–2 with sizes 1, 2, 3, the arcs 0->1 and 1->2 would need an edge 0–2, so you get [0->1, 2->1]. But if some order keeps your directions and has no guess from a larger size to a smaller, yours has none either. So a tie gives way: if folder 0 holds a 10-byte file 1 and an empty file 2, the sizes 10, 10, 0 give [1->0, 2->0].
- **A size that's far off can still mislead.** The one largest difference decides for all the edges that it forces, however many of them disagree. If folder 0 holds files 1, 2 and 3, the sizes 50, 60, 10, 10 give [1->0, 2->0, 3->0], though file 1's is stale. But with 50, 200, 10, 10 the wrong difference is the largest, and you get [0->1, 0->2, 0->3]. Nothing in the answer flags that. One known direction, such as 2->0, puts it right.
- **Free choices still go by node number,** for the order that you get, and not by the ranking. So one can go against the sizes, as 1->0 does with 50, 60, 10, 10.
- **A size is only a hint.** You get the same settled arcs, contradiction or clash as without sizes. An arc that they direct is still a guess. So sizes can make the guesses right, but the loop in "Looking up the guesses" takes as many look-ups with sizes as without.
- **The wrong number of sizes is refused.** If there aren't exactly as many sizes as nodes, the call fails with a `BadSizes`, which has the `size_count` and the `node_count`. Only a `BadDirection` comes before that.

## If a pair is false
**A false pair needn't give a contradiction.** It can turn other arcs over instead, even with true sizes. Take five folders with the pairs 0–1, 0–2, 0–3, 0–4, 1–3 and 2–4, and the sizes 90, 40, 40, 10, 10. They give the true order, [1->0, 2->0, 3->0, 3->1, 4->0, 4->2]. With the false pair 3–4 added, you get [1->0, 2->0, 2->4, 3->0, 3->1, 3->4, 4->0], in which 2->4 goes against its sizes. Nothing in the answer flags that, but comparing the arcs with the sizes can show it.

## Time and memory
`Graph.new` and `orient` take memory in proportion to the nodes and pairs, and time roughly in proportion to the nodes, pairs and triangles. `find_orderings` directs every pair of nodes, however few edges there are, so twice the nodes take four times the memory and about eight times as long. It's meant for up to about 10,000 nodes, though it sets no limit. 20,000 take 5 GB and several minutes, and running out of memory is a panic, not a failure that you can catch.

`orient_with` and `find_orderings_with` grow in the same ways, counting known directions as pairs. They take up to about twice as long, since they first check that the graph has an order. The calls with sizes take up to about twice as long again, since they sort the edges and go through them once more. These are from test/large.stet, on one core, counting `Graph.new`:

| Call | Graph | Time |
|-|-|-|
| `orient` | 1,000,000 nested folders numbered at random, with 5.9 million pairs | 6 s |
| `orient` | 1,000,000 nodes, each paired with one of 64 others | 0.3 s |
| `orient_with` | Those folders, knowing half of the directions | 11 s |
| `orient_by_size` | Those folders, with random sizes | 17 s |

The time for two lists depends on the shape and the numbering. These are for 10,000 nodes, and took up to 3.5 GB. Each takes under a second with 1,000.

| Graph | `find_orderings` | `find_orderings_with`, knowing half | `find_orderings_by_size`, random sizes |
|-|-|-|-|
| Nested folders, numbered at random | 25 s | 25 s | 25 s |
| Random points, paired if one is above and to the right | 25 s | 40 s | 45 s |
| One ranking, with every pair | 40 s | 60 s | 125 s |
| A path, numbered at random | 110 s | 110 s | 110 s |
| Every pair but that path's | 90 s | 160 s | 250 s |

So allow two minutes if few of the nodes are paired, and five if most are. The last row is the slowest shape that's been found, and isn't a limit. Runs of the same graph have differed by a third.

### Scattered numbers
It's quickest if paired nodes have nearby numbers. Where scattered numbers would make a dense part of the graph slow, `Graph.new` regroups those nodes inside the graph, which changes no answer. Other shapes stay slower when they're scattered, mostly from waiting for memory. This is how much longer `Graph.new` and `orient` take together when the nodes are numbered at random, and not group by group:

| Graph | Times as long |
|-|-|
| 3,000 nodes that are all paired, among 192,000 | 2, and under 1.5 for each call alone |
| 64 groups of 300 that are all paired | 4 |
| A path, or nested folders, of 1,000,000 nodes | 7 |
| 1,500 nodes each paired with 1,500 others, among 192,000 | 11 |
| 100,000 folders that are nested about 25 deep | 12 |
| Tens of thousands of groups that are all paired, each of 8 to 50 | 9 to 15 |

Another shape could do worse. If that matters, number each group's nodes together.

## Releasing your program
A program of yours that says `must not panic` or `must terminate` can't be released with this package, because Stet doesn't use a package's claims for those lines. Write `claim never panics` and `claim terminates` on your function that calls it, and Stet proves those. `must only panic explicitly` works too.

Your `stet release` or `stet prove` repeats the proofs that your calls rely on. From an empty cache that takes under a minute on four cores, and needs no step beforehand.

## What's proved
These rules hold for all six calls, on every graph, with any known directions and sizes. They're proved in advance, and not checked on each call. An order *fits* if it directs your pairs and keeps your known directions. For a call that takes no directions, read that as none known. For one that takes no sizes, read them as all equal.

**What's refused**
- A graph has exactly the pairs that it was given, and only a bad pair is refused. A `BadPair` names the first bad pair, and a node that's at fault in it.
- A call is refused exactly when a known direction isn't an edge, or there aren't as many sizes as nodes. A `BadDirection` names the first such direction, and what's wrong with it. A `BadSizes` has both counts, and only comes if every direction is an edge.
- Every call ends, and none panics, given enough memory.

**Which kind of answer you get**
- If any order fits, you get one that does. If the graph has no order at all, you get the contradiction that `orient` gives. Otherwise you get a clash.
- If an order fits, a call for two lists gives them whenever any two lists agree on just the graph's edges. Such lists do exist if the edges and the missing edges can both be oriented. If none do, the chain in `:order_only` is the one that `orient` gives for the complement.

**The order**
- Every edge has exactly one direction, no edge is invented, and two steps imply a direct edge. `arcs()` lists each edge once.
- If another order fits too, take the first edge in the ranking by size where they differ. Yours goes from the smaller size to the larger there, or from the lower node to the higher if the sizes are equal. That leaves just one order.
- If some order fits whose guesses all point that way, ties included, then all of yours do.
- If some order fits that has no guess from a larger size to a smaller, then yours has none.

**The settled arcs and free choices**
- An arc is called settled exactly when it's an edge and no order that fits reverses it. `settled_arcs()` lists each once, sorted.
- An arc of the order is a free choice exactly when another order fits, agrees on all earlier edges by node number, and reverses it. They're listed once each, in the sequence of their edges.

**The two lists**
- Each has every node once, and one node precedes another in both exactly when an edge points that way. The same goes for their coordinates.
- If the missing edges could be oriented another way, `first` puts the lower node before the higher at the first one where they differ, whatever the sizes are. That leaves just one pair of lists.

**Contradictions and clashes**
- Each step of a contradiction is forced in the graph (for `:order_only`, in its complement), and the chain ends on the reverse of its first arc. `is_contradiction` accepts exactly such chains.
- A clash that you get is valid, as "Reading a clash" describes. `is_clash` accepts exactly the valid ones, and no order keeps directions that have one.

**What makes no difference**
- No part of an answer, even a chain, depends on the sequence of the pairs, on which way round they are, or on repeats. It does depend on how the nodes are numbered.
- Apart from a refusal, no part of an answer, even a clash, depends on the sequence of your directions, or on repeats.
- Sizes that aren't refused never change the settled arcs, or any arc of a contradiction or a clash.

The proofs say nothing about time or memory, or about which of several valid chains or clashes you get.

## What's only tested
- The four steps in "Which answer you get" arrive at the order and the lists that are proved. A model follows them for every graph of up to six nodes, and for random ones of up to 140. With known directions or sizes, it follows them just for the random ones.
- A clash has at most one more arc than the graph has edges.
- Looking up free choices ends on the true order, which is tried on 200 trees of 50 folders. Adding them all to what you know gives the same order, with everything settled.
- True sizes give the true order of a tree of 3,000 folders, where each is larger than any inside it, and one stale size doesn't turn it over. Sizes don't change which edge is the first to look up.
- The programs on this page run as shown, and the other answers here are the ones that you get. Tests also check how a `BadPair`, a `BadDirection`, a `BadSizes` and an `Arc` print.
- A program that makes these calls can be released from an empty cache. test/release.sh releases one that makes all six, and fails if any proof needs a long search there. slow/release_each.sh does the same for each call alone.
- Time and memory grow as "Time and memory" says. test/growth.stet counts the work and the heap bytes at two sizes, on eleven shapes of graph for `Graph.new`, `orient`, `orient_with` and `orient_by_size`, and on three for the calls that find two lists. The sizes that it gives the nodes are random. It fails if either count grows over 30% more than that section allows. Another shape could do worse, and the times in the tables are only measured.
- The numbering makes little difference to the work for a graph with many triangles. test/renumbering.stet moves whole groups of 64 nodes about in three such graphs, and allows 30% more work. It scatters the nodes of five singly, and allows 2.6 times the work and memory. slow/scattered.stet times the 3,000 nodes among 192,000, and allows five times as long. The other figures in "Scattered numbers" were measured once.
- Spreading a graph's nodes out, in the same sequence, gives the very same chain or clash. The proved rules fix the rest of the answer.

The tests also check the answers against a plain model of the rules, for every graph of up to six nodes and for random ones of up to 140. With known directions, they compare them with trying every order, for every graph of up to four nodes with every set of directions, and for random ones of up to seven. They do the same with sizes, for every way that those of up to four nodes can compare, and for random sizes and directions on up to seven.

## Changing the package
AGENTS.md says where the code, the proofs and the tests are, and how to run them. NOTES.md has the rules that must always hold.
