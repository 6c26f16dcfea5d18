// Rules that compare two calls of the package.

import ./core/graph { Graph, same_edges_are_identical }
import ./hiddenorder { find_orderings, orient }

// No part of an answer depends on the sequence of the pairs, on which way round they are, or on
// how often they're repeated.
pub proof fn listing_is_ignored(node_count: Size, pairs: [(Int, Int)], relisted: [(Int, Int)]) {
  require every a: Int, b: Int {
    (pairs.has((a, b)) or pairs.has((b, a))) == (relisted.has((a, b)) or relisted.has((b, a)))
  }

  claim if Graph.new(node_count, pairs) returns one
      and Graph.new(node_count, relisted) returns other {
    identical(orient(one), orient(other)) and identical(find_orderings(one), find_orderings(other))
  }

  if Graph.new(node_count, pairs) returns one and Graph.new(node_count, relisted) returns other {
    same_edges_are_identical(one, other)
  }
}
