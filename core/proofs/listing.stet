// Why the answer for the sorted directions is right for the list that was given.

part of orientation

pub spec fn is_right(graph: Graph, known: [Arc], sizes: [Int]?, answer: GuidedOrientation) -> Bool {
  match answer {
    :transitive(order, certainty) => is_answer(graph, known, sizes, order, certainty)
    :contradiction(chain) => contradicts(graph, chain)
    :clash(chains) => clashes(graph, known, chains)
  }
}

pub proof fn holds_for_any_listing(
  graph: Graph,
  known: [Arc],
  sorted: [Arc],
  sizes: [Int]?,
  answer: GuidedOrientation,
) {
  require have_same_arcs(sorted, known), is_right(graph, sorted, sizes, answer)

  claim is_right(graph, known, sizes, answer)
  claim if can_be_kept(graph, known) { answer is :transitive(_, _) }

  prove every arcs: List<Arc> { fits(graph, known, arcs) == fits(graph, sorted, arcs) }

  match answer {
    :transitive(order, _) => {
      prove every a: Int, b: Int {
        can_point(graph, known, a, b) == can_point(graph, sorted, a, b)
      }

      prove every arc: Arc {
        order.could_turn(graph, known, arc) == order.could_turn(graph, sorted, arc)
      }
    }
    :contradiction(chain) => rules_out_arcs(graph, chain)
    :clash(chains) => clash_rules_out_orders(graph, known, chains)
  }
}
