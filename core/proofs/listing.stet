// Why the answer for the sorted directions is right for the list that was given.

part of orientation

pub spec fn is_right(graph: Graph, known: [Arc], sizes: [Int]?, answer: GuidedOrientation) -> Bool {
  match answer {
    :transitive(order, certainty) => is_answer(graph, known, sizes, order, certainty)
    :contradiction(chain) => contradicts(graph, chain)
    :clash(chains) => clashes(graph, known, chains)
  }
}

pub proof fn holds_for_any_listing(
  graph: Graph,
  known: [Arc],
  sorted: [Arc],
  sizes: [Int]?,
  answer: GuidedOrientation,
) {
  require have_same_arcs(sorted, known), is_right(graph, sorted, sizes, answer)

  claim is_right(graph, known, sizes, answer)
  claim if can_be_kept(graph, known) { answer is :transitive(_, _) }

  match answer {
    :transitive(order, certainty) =>
      is_answer_for_both(graph, known, sorted, sizes, order, certainty)
    :contradiction(chain) => rules_out_arcs(graph, chain)
    :clash(chains) => clash_rules_out_orders(graph, known, chains)
  }
}

// The same orders fit both lists, and each part of an answer is only about those.
proof fn is_answer_for_both(
  graph: Graph,
  known: [Arc],
  sorted: [Arc],
  sizes: [Int]?,
  order: Order,
  certainty: Certainty,
) {
  require have_same_arcs(sorted, known), is_answer(graph, sorted, sizes, order, certainty)

  claim is_answer(graph, known, sizes, order, certainty)

  same_orders_fit(graph, known, sorted)
  prove every arc: Arc {
    order.could_turn(graph, known, arc) == order.could_turn(graph, sorted, arc)
  }

  same_guesses_are_possible(graph, known, sorted, sizes)
  prove order.follows_sizes_if_possible(graph, known, sizes)
}

proof fn same_orders_fit(graph: Graph, known: [Arc], sorted: [Arc]) {
  require have_same_arcs(sorted, known)

  claim every arcs: List<Arc> { fits(graph, known, arcs) == fits(graph, sorted, arcs) }
  claim every a: Int, b: Int {
    can_point(graph, known, a, b) == can_point(graph, sorted, a, b)
  }
}

proof fn same_guesses_are_possible(graph: Graph, known: [Arc], sorted: [Arc], sizes: [Int]?) {
  require every arcs: List<Arc> { fits(graph, known, arcs) == fits(graph, sorted, arcs) }
  require every a: Int, b: Int {
    can_point(graph, known, a, b) == can_point(graph, sorted, a, b)
  }

  claim if can_follow_sizes(graph, known, sizes) { can_follow_sizes(graph, sorted, sizes) }
  claim if can_avoid_guessing_down(graph, known, sizes) {
    can_avoid_guessing_down(graph, sorted, sizes)
  }
}
