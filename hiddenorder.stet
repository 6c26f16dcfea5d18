// Directs undirected edges so that they form a consistent ranking, and finds two lists whose
// agreements reproduce it.

pub module

must not panic
must terminate

import ./core/graph as graphs
import ./core/orientation

pub type Graph = graphs.Graph
pub type BadPair = graphs.BadPair
pub type Arc = graphs.Arc
pub type Order = orientation.Order
pub type Orientation = orientation.Orientation

// Directs the edges so that two steps always imply a direct edge. If that can't be done, it returns
// a chain of forced choices that ends on the reverse of its first, which `is_contradiction` checks.
pub fn orient(graph: Graph) -> Orientation {
  claim if result is :transitive(order) { order.orients(graph) }
  claim if result is :contradiction(chain) { graphs.contradicts(graph, chain) }

  orientation.orient(graph)
}
