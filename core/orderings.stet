// Turns two orientations, of a graph's edges and of its missing edges, into two orderings.

import ./graph { Graph }
import ./orientation { Order }

// Two lists of all the nodes. One node precedes another in both exactly when an edge points that
// way.
pub type Orderings { pub readonly first: List<Int>, pub readonly second: List<Int> }

// Between them, the two orders direct every pair, and they never close a cycle. That's still so if
// `missing` is reversed. So each way gives a list, and the lists differ on just the missing edges.
pub fn combine(graph: Graph, order: Order, missing: Order) -> Orderings {
  var first = List.filled_by(graph.node_count(), node => Int(node)), second = first
  first.sort_with((a, b) => order.precedes(a, b) or missing.precedes(a, b))
  second.sort_with((a, b) => order.precedes(a, b) or missing.precedes(b, a))
  Orderings { first, second }
}
