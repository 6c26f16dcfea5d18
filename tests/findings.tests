// A check that the tests of known directions and of sizes share.

import hiddenorder { Graph, GuidedFinding, GuidedOrientation, find_orderings }
import ./arcs { as_pairs }
import ./model

// Asking for two lists gives the same answer, and directs the missing edges as
// `find_orderings` does.
pub fn check_finding(graph: Graph, orientation: GuidedOrientation, finding: GuidedFinding) {
  match finding {
    :two_orderings(order, certainty, lists) => {
      expect orientation == :transitive(order, certainty)
      expect (lists.first, lists.second)
        == model.lists_for(graph.node_count(), as_pairs(order.arcs()))
      expect model.agreements(lists.first, lists.second) == as_pairs(order.arcs())
    }
    :order_only(order, certainty, chain) => {
      expect orientation == :transitive(order, certainty)
      expect find_orderings(graph) is :order_only(_, plain) and plain == chain
    }
    :contradiction(chain) => expect orientation == :contradiction(chain)
    :clash(chains) => expect orientation == :clash(chains)
  }
}
