// Directs undirected edges so that they form a consistent ranking, and finds two lists whose
// agreements reproduce it.

pub module

must not panic
must terminate

import ./core/arc
import ./core/graph as graphs
import ./core/orderings
import ./core/orientation

pub type Graph = graphs.Graph
pub type BadPair = graphs.BadPair
pub type BadDirection = graphs.BadDirection
pub type BadSizes = graphs.BadSizes
pub type Arc = arc.Arc
pub type Order = orientation.Order
pub type Orientation = orientation.Orientation
pub type GuidedOrientation = orientation.GuidedOrientation
pub type Certainty = orientation.Certainty
pub type Orderings = orderings.Orderings
pub type Point = orderings.Point

// The chain in `order_only` is about the missing edges, so check it against `graph.complement()`.
pub type Finding =
  | two_orderings(order: Order, lists: Orderings)
  | order_only(order: Order, chain: List<Arc>)
  | contradiction(chain: List<Arc>)

// A Finding, for a call that was given known directions.
pub type GuidedFinding =
  | two_orderings(order: Order, certainty: Certainty, lists: Orderings)
  | order_only(order: Order, certainty: Certainty, chain: List<Arc>)
  | contradiction(chain: List<Arc>)
  | clash(chains: List<List<Arc>>)

// Directs the edges so that two steps always imply a direct edge. If that can't be done, it returns
// a chain of forced choices that ends on the reverse of its first, which `is_contradiction` checks.
pub fn orient(graph: Graph) -> Orientation {
  claim never panics
  claim terminates
  claim if result is :transitive(order) { order.orients(graph) and order.is_first_for(graph) }
  claim if result is :contradiction(chain) { graphs.contradicts(graph, chain) }
  claim if graphs.can_be_oriented(graph) { result is :transitive(_) } by {
    if result is :contradiction(chain) { graphs.rules_out_arcs(graph, chain) }
  }

  // The other calls' claims compare their chains with the core's, so this makes it the same one.
  claim if orientation.orient(graph) returns core { identical(result, core) }

  orientation.orient(graph)
}

// Orients the graph, and finds two lists whose agreements reproduce that order, if any exist. It
// directs every missing edge too, so its memory grows with the square of the number of nodes.
pub fn find_orderings(graph: Graph) -> Finding {
  claim never panics
  claim terminates
  claim if result is :two_orderings(order, lists) {
    order.orients(graph) and lists.first.size == graph.node_count() and lists.reproduce(order)
  }

  claim if result is :order_only(order, chain) {
    order.orients(graph) and graphs.contradicts(graph.complement(), chain)
  }

  claim if result is :contradiction(chain) { graphs.contradicts(graph, chain) }
  claim if result is :two_orderings(order, lists) {
    order.is_first_for(graph) and lists.are_first_for(graph.complement())
  }

  claim if result is :order_only(order, _) { order.is_first_for(graph) }
  claim if orderings.has_two_lists(graph) { result is :two_orderings(_, _) }
  claim if graphs.can_be_oriented(graph) { result is not :contradiction(_) }
  claim if graphs.can_be_oriented(graph.complement()) { result is not :order_only(_, _) }

  order = match take orient(graph) {
    :transitive(found) => found
    :contradiction(chain) => {
      proof orderings.edges_rule_out_lists(graph, chain)
      return :contradiction(chain)
    }
  }

  match take orderings.find_lists(graph, order) {
    :found(lists) => :two_orderings(order, lists)
    :ruled_out(chain) => :order_only(order, chain)
  }
}

// Like `orient`, but the order keeps each known direction, and comes with which of its arcs are
// settled. If the graph has orders and none keeps them all, it returns a clash, which `is_clash`
// checks. It fails if a direction isn't an edge.
pub fn orient_with(graph: Graph, known: [Arc]) -> GuidedOrientation fails BadDirection {
  claim never panics
  claim terminates
  claim succeeds == graphs.are_edges(graph, known)
  claim if fails problem { graphs.names_first_bad_direction(problem, graph, known) }
  claim if succeeds and result is :transitive(order, certainty) {
    orientation.is_answer(graph, known, none, order, certainty)
  }

  claim if succeeds and result is :contradiction(chain) {
    graphs.contradicts(graph, chain)
      and if orient(graph) returns plain { identical(plain, :contradiction(chain)) }
  }

  claim if succeeds and result is :clash(chains) {
    graphs.clashes(graph, known, chains) and graphs.can_be_oriented(graph)
  }

  claim if graphs.can_be_kept(graph, known) { succeeds and result is :transitive(_, _) }

  sorted = graphs.checked_directions(graph, known)
  answer = orientation.orient_guided(graph, sorted, sizes: none)
  proof orientation.holds_for_any_listing(graph, known, sorted, none, answer)
  answer
}

// Like `find_orderings`, but the lists reproduce the order that `orient_with` gives.
pub fn find_orderings_with(graph: Graph, known: [Arc]) -> GuidedFinding fails BadDirection {
  claim never panics
  claim terminates
  claim succeeds == graphs.are_edges(graph, known)
  claim if fails problem { graphs.names_first_bad_direction(problem, graph, known) }
  claim if succeeds and result is :two_orderings(order, certainty, lists) {
    orientation.is_answer(graph, known, none, order, certainty)
      and lists.first.size == graph.node_count()
      and lists.reproduce(order)
      and lists.are_first_for(graph.complement())
  }

  claim if succeeds and result is :order_only(order, certainty, chain) {
    orientation.is_answer(graph, known, none, order, certainty)
      and graphs.contradicts(graph.complement(), chain)
      and identical(orient(graph.complement()), :contradiction(chain))
  }

  claim if succeeds and result is :contradiction(chain) {
    graphs.contradicts(graph, chain)
      and if orient(graph) returns plain { identical(plain, :contradiction(chain)) }
  }

  claim if succeeds and result is :clash(chains) {
    graphs.clashes(graph, known, chains) and graphs.can_be_oriented(graph)
  }

  claim if graphs.can_be_kept(graph, known) {
    succeeds and result is :two_orderings(_, _, _) | :order_only(_, _, _)
  }

  claim if succeeds
      and (orderings.has_two_lists(graph) or graphs.can_be_oriented(graph.complement())) {
    result is not :order_only(_, _, _)
  }

  add_lists(graph, orient_with(graph, known))
}

// Like `orient_with`, but it guesses from the smaller node to the larger, as far as an order can.
// `sizes` has one for each node, by its number. It fails if there are more or fewer.
pub fn orient_by_size(graph: Graph, known: [Arc], sizes: [Int]) -> GuidedOrientation
    fails BadDirection | BadSizes {
  claim never panics
  claim terminates
  claim succeeds == (graphs.are_edges(graph, known) and sizes.size == graph.node_count())
  claim if fails BadDirection(problem) { graphs.names_first_bad_direction(problem, graph, known) }
  claim if fails BadSizes(problem) {
    graphs.are_edges(graph, known) and graphs.gives_both_counts(problem, graph, sizes)
  }

  claim if succeeds and result is :transitive(order, certainty) {
    orientation.is_answer(graph, known, sizes, order, certainty)
  }

  claim if succeeds and result is :contradiction(chain) {
    graphs.contradicts(graph, chain)
      and if orient(graph) returns plain { identical(plain, :contradiction(chain)) }
  }

  claim if succeeds and result is :clash(chains) {
    graphs.clashes(graph, known, chains) and graphs.can_be_oriented(graph)
  }

  claim if graphs.can_be_kept(graph, known) and sizes.size == graph.node_count() {
    succeeds and result is :transitive(_, _)
  }

  sorted = graphs.checked_directions(graph, known)
  graphs.check_sizes(graph, sizes)
  answer = orientation.orient_guided(graph, sorted, sizes)
  proof orientation.holds_for_any_listing(graph, known, sorted, sizes, answer)
  answer
}

// Like `find_orderings`, but the lists reproduce the order that `orient_by_size` gives.
pub fn find_orderings_by_size(graph: Graph, known: [Arc], sizes: [Int]) -> GuidedFinding
    fails BadDirection | BadSizes {
  claim never panics
  claim terminates
  claim succeeds == (graphs.are_edges(graph, known) and sizes.size == graph.node_count())
  claim if fails BadDirection(problem) { graphs.names_first_bad_direction(problem, graph, known) }
  claim if fails BadSizes(problem) {
    graphs.are_edges(graph, known) and graphs.gives_both_counts(problem, graph, sizes)
  }

  claim if succeeds and result is :two_orderings(order, certainty, lists) {
    orientation.is_answer(graph, known, sizes, order, certainty)
      and lists.first.size == graph.node_count()
      and lists.reproduce(order)
      and lists.are_first_for(graph.complement())
  }

  claim if succeeds and result is :order_only(order, certainty, chain) {
    orientation.is_answer(graph, known, sizes, order, certainty)
      and graphs.contradicts(graph.complement(), chain)
      and identical(orient(graph.complement()), :contradiction(chain))
  }

  claim if succeeds and result is :contradiction(chain) {
    graphs.contradicts(graph, chain)
      and if orient(graph) returns plain { identical(plain, :contradiction(chain)) }
  }

  claim if succeeds and result is :clash(chains) {
    graphs.clashes(graph, known, chains) and graphs.can_be_oriented(graph)
  }

  claim if graphs.can_be_kept(graph, known) and sizes.size == graph.node_count() {
    succeeds and result is :two_orderings(_, _, _) | :order_only(_, _, _)
  }

  claim if succeeds
      and (orderings.has_two_lists(graph) or graphs.can_be_oriented(graph.complement())) {
    result is not :order_only(_, _, _)
  }

  add_lists(graph, orient_by_size(graph, known, sizes))
}

// Looks for two lists that reproduce the answer's order, if it has one.
fn add_lists(graph: Graph, take answer: GuidedOrientation) -> GuidedFinding {
  proved require if answer is :transitive(order, _) { order.orients(graph) }

  (order, certainty) = match take answer {
    :transitive(found, marks) => (found, marks)
    :contradiction(chain) => return :contradiction(chain)
    :clash(chains) => return :clash(chains)
  }

  match take orderings.find_lists(graph, order) {
    :found(lists) => :two_orderings(order, certainty, lists)
    :ruled_out(chain) => :order_only(order, certainty, chain)
  }
}
