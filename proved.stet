// Rules that compare two calls of the package.

import ./core/graph {
  Arc, Graph, are_edges, have_same_arcs, same_directions_are_identical, same_edges_are_identical,
}
import ./hiddenorder { find_orderings, find_orderings_with, orient, orient_with }

// No part of an answer depends on the sequence of the pairs, on which way round they are, or on
// how often they're repeated.
pub proof fn listing_is_ignored(node_count: Size, pairs: [(Int, Int)], relisted: [(Int, Int)]) {
  require every a: Int, b: Int {
    (pairs.has((a, b)) or pairs.has((b, a))) == (relisted.has((a, b)) or relisted.has((b, a)))
  }

  claim if Graph.new(node_count, pairs) returns one
      and Graph.new(node_count, relisted) returns other {
    identical(orient(one), orient(other)) and identical(find_orderings(one), find_orderings(other))
  }

  // The graphs are the very same, so this covers the calls that take known directions too.
  claim if Graph.new(node_count, pairs) returns one
      and Graph.new(node_count, relisted) returns other {
    identical(one, other)
  }

  if Graph.new(node_count, pairs) returns one and Graph.new(node_count, relisted) returns other {
    same_edges_are_identical(one, other)
  }
}

// Apart from a refusal, no part of an answer depends on the sequence of the known directions, or on
// how often they're repeated.
pub proof fn sequence_of_known_is_ignored(graph: Graph, known: [Arc], relisted: [Arc]) {
  require are_edges(graph, known), have_same_arcs(known, relisted)

  claim identical(orient_with(graph, known), orient_with(graph, relisted))
  claim identical(find_orderings_with(graph, known), find_orderings_with(graph, relisted))

  same_directions_are_identical(graph, known, relisted)
}
