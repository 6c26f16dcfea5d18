import random

type Node = Int where 0 <= it < 6

test "a graph has the pairs that it was given, and its complement the rest" (
  given: [(Node, Node)],
) {
  pairs = given.map(((a, b)) => (Int(a), Int(b))).filter(((a, b)) => a != b)
  graph = Graph(6, pairs)
  missing = graph.complement()
  for a in -1..=6 {
    for b in -1..=6 {
      is_given = pairs.has((a, b)) or pairs.has((b, a))
      expect graph.has_edge(a, b) == is_given
      expect missing.has_edge(a, b) == (0 <= a < 6 and 0 <= b < 6 and a != b and not is_given)
    }
  }
}

test "a node with very many neighbors keeps them all" (seed: u64) {
  // Node 0 has more blocks of neighbors than a row takes at once, and each pair is given twice.
  size = 40_000
  var rng = random.new(seed)
  neighbors = List.filled_by(2_000, _ => 1 + rng.below(size - 1))
  pairs = neighbors.map(node => (0, node)) + neighbors.map(node => (node, 0))
  graph = Graph(size, pairs)
  expect checked_rows(size, pairs)[0].is_large()
  expect graph.neighbors(0).map(node => Int(node)) == Set.of(neighbors).keys().sorted()
  expect neighbors.all(node => graph.has_edge(node, 0))
}

test "the first bad pair is named" {
  expect Graph(3, [(0, 1), (1, 3), (2, 2)]) fails :unknown_node(1, 3)
  expect Graph(3, [(-1, 0)]) fails :unknown_node(0, -1)
  expect Graph(0, [(0, 0)]) fails :unknown_node(0, 0)
  expect Graph(3, [(0, 1), (2, 2)]) fails :same_node(1, 2)
}

expect "{BadPair.unknown_node(1, 3)}" == "pair 1 names node 3, which isn't in the graph"
expect "{BadPair.same_node(1, 2)}" == "pair 1 joins node 2 to itself"
