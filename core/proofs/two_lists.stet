// Why two orderings exist exactly when both the edges and the missing edges can be oriented
// (Dushnik and Miller).

part of orderings

// Two sides of any cycle of three would be from the same order, which would then direct the third.
proof fn union_ranks(graph: Graph, order: Order, missing: Order) {
  require order.orients(graph), orients_missing(missing, graph)

  claim is_ranking(graph.node_count(), (a, b) => order.points(a, b) or missing.points(a, b))
  claim is_ranking(graph.node_count(), (a, b) => order.points(a, b) or missing.points(b, a))
}

// The pairs that two lists agree on are a transitive orientation.
pub proof fn edges_rule_out_lists(graph: Graph, chain: [Arc]) {
  require contradicts(graph, chain)

  claim not has_two_lists(graph)

  prove every first: List<Int>, second: List<Int> { not lists_give(graph, first, second) } by {
    rules_out_orientation(graph, chain, (a, b) => agree(first, second, a, b))
  }
}

// So are the pairs that they disagree on, if each points as it does in the first.
pub proof fn missing_edges_rule_out_lists(graph: Graph, complement: Graph, chain: [Arc]) {
  require contradicts(complement, chain)
  require every a: Int, b: Int { complement.joins(a, b) == is_missing(graph, a, b) }

  claim not has_two_lists(graph)

  prove every first: List<Int>, second: List<Int> { not lists_give(graph, first, second) } by {
    if lists_give(graph, first, second) {
      disagreements_are_order(graph, complement, first, second)
    }

    rules_out_orientation(
      complement,
      chain,
      (a, b) => comes_before(first, a, b) and comes_before(second, b, a),
    )
  }
}

proof fn disagreements_are_order(graph: Graph, complement: Graph, first: [Int], second: [Int]) {
  require lists_give(graph, first, second)
  require every a: Int, b: Int { complement.joins(a, b) == is_missing(graph, a, b) }

  claim is_transitive_orientation(
    complement,
    (a, b) => comes_before(first, a, b) and comes_before(second, b, a),
  )

  // So two nodes that the lists don't agree on are the other way round in each.
  compares_each_pair(first, graph.node_count())
  compares_each_pair(second, graph.node_count())  // That holds of both lists.
}

proof fn compares_each_pair(list: [Int], count: Int) {
  require lists_each_node(list, count)

  claim every a: Int, b: Int {
    (comes_before(list, a, b) or comes_before(list, b, a))
      == (0 <= a < count and 0 <= b < count and a != b)
  }
}
