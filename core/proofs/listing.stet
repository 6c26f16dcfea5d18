// Why the answer for the sorted directions is right for the list that was given.

part of orientation

pub proof fn holds_for_any_listing(
  graph: Graph,
  known: [Arc],
  sorted: [Arc],
  sizes: [Int]?,
  answer: GuidedOrientation,
) {
  require have_same_arcs(sorted, known), is_right(graph, sorted, sizes, answer)

  claim is_right(graph, known, sizes, answer)

  match answer {
    :transitive(order, certainty) =>
      is_right_order_for_both(graph, known, sorted, sizes, order, certainty)
    :contradiction(_) => {}
    :clash(chains) => clash_rules_out_orders(graph, known, chains)
  }
}

// The same orders fit both lists, and each part of an answer is only about those.
proof fn is_right_order_for_both(
  graph: Graph,
  known: [Arc],
  sorted: [Arc],
  sizes: [Int]?,
  order: Order,
  certainty: Certainty,
) {
  require have_same_arcs(sorted, known), is_right_order(graph, sorted, sizes, order, certainty)

  claim is_right_order(graph, known, sizes, order, certainty)

  same_orders_fit(graph, known, sorted)
  prove every arc: Arc {
    order.could_turn(graph, known, arc) == order.could_turn(graph, sorted, arc)
  }

  same_guesses_are_possible(graph, known, sorted, sizes)
  prove order.follows_sizes_if_possible(graph, known, sizes)
}

proof fn same_orders_fit(graph: Graph, known: [Arc], sorted: [Arc]) {
  require have_same_arcs(sorted, known)

  claim every arcs: List<Arc> { fits(graph, known, arcs) == fits(graph, sorted, arcs) }
  claim every a: Int, b: Int {
    can_point(graph, known, a, b) == can_point(graph, sorted, a, b)
  }
}

proof fn same_guesses_are_possible(graph: Graph, known: [Arc], sorted: [Arc], sizes: [Int]?) {
  require every arcs: List<Arc> { fits(graph, known, arcs) == fits(graph, sorted, arcs) }
  require every a: Int, b: Int {
    can_point(graph, known, a, b) == can_point(graph, sorted, a, b)
  }

  claim if can_follow_sizes(graph, known, sizes) { can_follow_sizes(graph, sorted, sizes) }
  claim if can_avoid_guessing_down(graph, known, sizes) {
    can_avoid_guessing_down(graph, sorted, sizes)
  }
}
