// Directs undirected edges so that they form a consistent ranking, and finds two lists whose
// agreements reproduce it.

pub module

must not panic
must terminate

import ./core/arc
import ./core/graph as graphs
import ./core/orderings { are_right_lists, rules_out_lists }
import ./core/orientation { is_plain_contradiction, is_right }

pub type Graph = graphs.Graph
pub type BadPair = graphs.BadPair
pub type BadDirection = graphs.BadDirection
pub type BadSizes = graphs.BadSizes
pub type Arc = arc.Arc
pub type Order = orientation.Order
pub type Orientation = orientation.Orientation
pub type GuidedOrientation = orientation.GuidedOrientation
pub type Certainty = orientation.Certainty
pub type Orderings = orderings.Orderings
pub type Point = orderings.Point

// The chain in `order_only` is about the missing edges, so check it against `graph.complement()`.
pub type Finding =
  | two_orderings(order: Order, lists: Orderings)
  | order_only(order: Order, chain: List<Arc>)
  | contradiction(chain: List<Arc>)

// A Finding, for a call that was given known directions.
pub type GuidedFinding =
  | two_orderings(order: Order, certainty: Certainty, lists: Orderings)
  | order_only(order: Order, certainty: Certainty, chain: List<Arc>)
  | contradiction(chain: List<Arc>)
  | clash(chains: List<List<Arc>>)

// Directs the edges so that two steps always imply a direct edge. If that can't be done, it returns
// a chain of forced choices that ends on the reverse of its first, which `is_contradiction` checks.
pub fn orient(graph: Graph) -> Orientation {
  claim never panics
  claim terminates
  claim if result is :transitive(order) { order.orients(graph) and order.is_first_for(graph) }
  claim if result is :contradiction(chain) { graphs.contradicts(graph, chain) }
  claim if graphs.can_be_oriented(graph) { result is :transitive(_) } by {
    if result is :contradiction(chain) { graphs.rules_out_arcs(graph, chain) }
  }

  // `is_plain_contradiction` compares a chain with the core's answer, which is this call's too.
  claim if orientation.orient(graph) returns core { identical(result, core) }

  orientation.orient(graph)
}

// Orients the graph, and finds two lists whose agreements reproduce that order, if any exist. It
// directs every missing edge too, so its memory grows with the square of the number of nodes.
pub fn find_orderings(graph: Graph) -> Finding {
  claim never panics
  claim terminates
  claim match result {
    :two_orderings(order, lists) =>
      order.orients(graph) and order.is_first_for(graph) and are_right_lists(graph, order, lists)
    :order_only(order, chain) =>
      order.orients(graph) and order.is_first_for(graph) and rules_out_lists(graph, chain)
    :contradiction(chain) => is_plain_contradiction(graph, chain)
      and not graphs.can_be_oriented(graph)
      and not orderings.has_two_lists(graph)
  }

  order = match take orient(graph) {
    :transitive(found) => found
    :contradiction(chain) => {
      proof orderings.edges_rule_out_lists(graph, chain)
      return :contradiction(chain)
    }
  }

  match take orderings.find_lists(graph, order) {
    :found(lists) => :two_orderings(order, lists)
    :ruled_out(chain) => :order_only(order, chain)
  }
}

// Like `orient`, but the order keeps each known direction, and comes with which of its arcs are
// settled. If the graph has orders and none keeps them all, it returns a clash, which `is_clash`
// checks. It fails if a direction isn't an edge.
pub fn orient_with(graph: Graph, known: [Arc]) -> GuidedOrientation fails BadDirection {
  claim never panics
  claim terminates
  claim succeeds == graphs.are_edges(graph, known)
  claim if fails problem { graphs.names_first_bad_direction(problem, graph, known) }
  claim if succeeds { is_right(graph, known, none, result) }

  sorted = graphs.checked_directions(graph, known)
  answer = orientation.orient_guided(graph, sorted, sizes: none)
  proof orientation.holds_for_any_listing(graph, known, sorted, none, answer)
  answer
}

// Like `find_orderings`, but the lists reproduce the order that `orient_with` gives.
pub fn find_orderings_with(graph: Graph, known: [Arc]) -> GuidedFinding fails BadDirection {
  claim never panics
  claim terminates
  claim succeeds == graphs.are_edges(graph, known)
  claim if fails problem { graphs.names_first_bad_direction(problem, graph, known) }
  claim if succeeds { is_right_finding(graph, known, none, result) }

  add_lists(graph, orient_with(graph, known))
}

// Like `orient_with`, but it guesses from the smaller node to the larger, as far as an order can.
// `sizes` has one for each node, by its number. It fails if there are more or fewer.
pub fn orient_by_size(graph: Graph, known: [Arc], sizes: [Int]) -> GuidedOrientation
    fails BadDirection | BadSizes {
  claim never panics
  claim terminates
  claim succeeds == (graphs.are_edges(graph, known) and sizes.size == graph.node_count())
  claim if fails BadDirection(problem) { graphs.names_first_bad_direction(problem, graph, known) }
  claim if fails BadSizes(problem) { graphs.refuses_sizes(problem, graph, known, sizes) }
  claim if succeeds { is_right(graph, known, sizes, result) }

  sorted = graphs.checked_directions(graph, known)
  graphs.check_sizes(graph, sizes)
  answer = orientation.orient_guided(graph, sorted, sizes)
  proof orientation.holds_for_any_listing(graph, known, sorted, sizes, answer)
  answer
}

// Like `find_orderings`, but the lists reproduce the order that `orient_by_size` gives.
pub fn find_orderings_by_size(graph: Graph, known: [Arc], sizes: [Int]) -> GuidedFinding
    fails BadDirection | BadSizes {
  claim never panics
  claim terminates
  claim succeeds == (graphs.are_edges(graph, known) and sizes.size == graph.node_count())
  claim if fails BadDirection(problem) { graphs.names_first_bad_direction(problem, graph, known) }
  claim if fails BadSizes(problem) { graphs.refuses_sizes(problem, graph, known, sizes) }
  claim if succeeds { is_right_finding(graph, known, sizes, result) }

  add_lists(graph, orient_by_size(graph, known, sizes))
}

// Looks for two lists that reproduce the answer's order, if it has one.
fn add_lists(graph: Graph, take answer: GuidedOrientation) -> GuidedFinding {
  proved require if answer is :transitive(order, _) { order.orients(graph) }

  (order, certainty) = match take answer {
    :transitive(found, marks) => (found, marks)
    :contradiction(chain) => return :contradiction(chain)
    :clash(chains) => return :clash(chains)
  }

  match take orderings.find_lists(graph, order) {
    :found(lists) => :two_orderings(order, certainty, lists)
    :ruled_out(chain) => :order_only(order, certainty, chain)
  }
}

// The finding is a right answer of `orient_with` or `orient_by_size`, along with its two lists or
// the chain that rules them out.
spec fn is_right_finding(
  graph: Graph,
  known: [Arc],
  sizes: [Int]?,
  finding: GuidedFinding,
) -> Bool {
  match finding {
    :two_orderings(order, certainty, lists) => are_right_lists(graph, order, lists)
      and is_right(graph, known, sizes, :transitive(order, certainty))
    :order_only(order, certainty, chain) =>
      rules_out_lists(graph, chain) and is_right(graph, known, sizes, :transitive(order, certainty))
    :contradiction(chain) => is_right(graph, known, sizes, :contradiction(chain))
    :clash(chains) => is_right(graph, known, sizes, :clash(chains))
  }
}
