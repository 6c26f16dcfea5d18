// Why two orderings exist exactly when both the edges and the missing edges can be oriented
// (Dushnik and Miller).

part of orderings

// Two sides of any cycle of three would be from the same order, which would then direct the third.
proof fn union_ranks(graph: Graph, order: Order, missing: Order) {
  require order.orients(graph), orients_missing(missing, graph)

  claim is_ranking(graph.node_count(), (a, b) => order.points(a, b) or missing.points(a, b))
  claim is_ranking(graph.node_count(), (a, b) => order.points(a, b) or missing.points(b, a))
}

// The pairs that two lists agree on are a transitive orientation.
pub proof fn edges_rule_out_lists(graph: Graph, chain: [Arc]) {
  require contradicts(graph, chain)

  claim not has_two_lists(graph)

  prove every first: List<Int>, second: List<Int> { not lists_give(graph, first, second) } by {
    rules_out_orientation(graph, chain, (a, b) => agree(first, second, a, b))
  }
}

// So are the pairs that they disagree on, if each points as it does in the first.
pub proof fn missing_edges_rule_out_lists(graph: Graph, complement: Graph, chain: [Arc]) {
  require contradicts(complement, chain)
  require every a: Int, b: Int { complement.joins(a, b) == is_missing(graph, a, b) }

  claim not has_two_lists(graph)

  prove every first: List<Int>, second: List<Int> { not lists_give(graph, first, second) } by {
    rules_out_orientation(
      complement,
      chain,
      (a, b) => comes_before(first, a, b) and comes_before(second, b, a),
    )
  }
}
