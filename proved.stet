// Rules that compare two calls of the package.

import ./core/arc { Arc }
import ./core/graph {
  Graph, are_edges, have_same_arcs, same_directions_are_identical, same_edges_are_identical,
}
import ./hiddenorder {
  Certainty, find_orderings, find_orderings_by_size, find_orderings_with, orient, orient_by_size,
  orient_with,
}

// No part of an answer depends on the sequence of the pairs, on which way round they are, or on
// how often they're repeated.
pub proof fn listing_is_ignored(node_count: Size, pairs: [(Int, Int)], relisted: [(Int, Int)]) {
  require every a: Int, b: Int {
    (pairs.has((a, b)) or pairs.has((b, a))) == (relisted.has((a, b)) or relisted.has((b, a)))
  }

  claim if Graph.new(node_count, pairs) returns one
      and Graph.new(node_count, relisted) returns other {
    identical(orient(one), orient(other)) and identical(find_orderings(one), find_orderings(other))
  }

  // The graphs are the very same, so this covers the calls that take known directions too.
  claim if Graph.new(node_count, pairs) returns one
      and Graph.new(node_count, relisted) returns other {
    identical(one, other)
  }

  same_edges_are_identical(node_count, pairs, relisted)
}

// Apart from a refusal, no part of an answer depends on the sequence of the known directions, or on
// how often they're repeated.
pub proof fn sequence_of_known_is_ignored(
  graph: Graph,
  known: [Arc],
  relisted: [Arc],
  sizes: [Int],
) {
  require are_edges(graph, known), have_same_arcs(known, relisted)

  claim identical(orient_with(graph, known), orient_with(graph, relisted))
  claim identical(find_orderings_with(graph, known), find_orderings_with(graph, relisted))
  claim if sizes.size == graph.node_count() {
    identical(orient_by_size(graph, known, sizes), orient_by_size(graph, relisted, sizes))
      and identical(
        find_orderings_by_size(graph, known, sizes),
        find_orderings_by_size(graph, relisted, sizes),
      )
  }

  same_directions_are_identical(graph, known, relisted)
}

// Sizes never change which arcs are settled, or a contradiction, or a clash.
pub proof fn sizes_only_change_guesses(graph: Graph, known: [Arc], sizes: [Int]) {
  require are_edges(graph, known), sizes.size == graph.node_count()

  claim match orient_with(graph, known) {
    :transitive(_, plain) =>
      orient_by_size(graph, known, sizes) is :transitive(_, sized) and settle_alike(plain, sized)
    :contradiction(chain) => identical(orient_by_size(graph, known, sizes), :contradiction(chain))
    :clash(chains) => identical(orient_by_size(graph, known, sizes), :clash(chains))
  }

  claim match find_orderings_with(graph, known) {
    :two_orderings(_, plain, _) => find_orderings_by_size(graph, known, sizes)
        is :two_orderings(_, sized, _)
      and settle_alike(plain, sized)
    :order_only(_, plain, _) => find_orderings_by_size(graph, known, sizes)
        is :order_only(_, sized, _)
      and settle_alike(plain, sized)
    :contradiction(chain) =>
      identical(find_orderings_by_size(graph, known, sizes), :contradiction(chain))
    :clash(chains) => identical(find_orderings_by_size(graph, known, sizes), :clash(chains))
  }
}

pub spec fn settle_alike(one: Certainty, other: Certainty) -> Bool {
  every a: Int, b: Int { one.settles(a, b) == other.settles(a, b) }
}
