// Why two orderings exist exactly when both the edges and the missing edges can be oriented
// (Dushnik and Miller).

part of orderings

spec fn is_missing(graph: Graph, a: Int, b: Int) -> Bool {
  0 <= a < graph.node_count() and 0 <= b < graph.node_count() and a != b and not graph.joins(a, b)
}

pub spec fn orients_missing(missing: Order, graph: Graph) -> Bool {
  (every a: Int, b: Int {
    is_missing(graph, a, b) == (missing.points(a, b) or missing.points(b, a))
  })
    and (every a: Int, b: Int { not (missing.points(a, b) and missing.points(b, a)) })
    and every a: Int, b: Int, c: Int {
      if missing.points(a, b) and missing.points(b, c) { missing.points(a, c) }
    }
}

// Of any two different nodes exactly one is before the other, and there are no cycles.
spec fn is_ranking(count: Int, is_before: fn(Int, Int) -> Bool) -> Bool {
  every a in 0..count {
    every b in 0..count {
      (a != b) == (is_before(a, b) or is_before(b, a))
        and not (is_before(a, b) and is_before(b, a))
        and every c in 0..count {
          if is_before(a, b) and is_before(b, c) { is_before(a, c) }
        }
    }
  }
}

// Two sides of any cycle of three would be from the same order, which would then direct the third.
proof fn union_ranks(graph: Graph, order: Order, missing: Order) {
  require order.orients(graph), orients_missing(missing, graph)

  claim is_ranking(graph.node_count(), (a, b) => order.points(a, b) or missing.points(a, b))
  claim is_ranking(graph.node_count(), (a, b) => order.points(a, b) or missing.points(b, a))
}

// The pairs that two lists agree on are a transitive orientation.
pub proof fn edges_rule_out_lists(graph: Graph, chain: [Arc]) {
  require contradicts(graph, chain)

  claim not has_two_lists(graph)

  prove every first: List<Int>, second: List<Int> { not lists_give(graph, first, second) } by {
    rules_out_orientation(graph, chain, (a, b) => agree(first, second, a, b))
  }
}

// So are the pairs that they disagree on, if each points as it does in the first.
pub proof fn missing_edges_rule_out_lists(graph: Graph, complement: Graph, chain: [Arc]) {
  require contradicts(complement, chain)
  require every a: Int, b: Int { complement.joins(a, b) == is_missing(graph, a, b) }

  claim not has_two_lists(graph)

  prove every first: List<Int>, second: List<Int> { not lists_give(graph, first, second) } by {
    rules_out_orientation(
      complement,
      chain,
      (a, b) => comes_before(first, a, b) and comes_before(second, b, a),
    )
  }
}
