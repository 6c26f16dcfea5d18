import hiddenorder { Graph, orient }
import random
import ./arcs { as_pairs }
import ./inputs { NodeCount }
import ./model { Pairs }

// Checks the answer by the model, and returns whether it was an orientation.
fn is_oriented(size: Size, pairs: Pairs) -> Bool {
  graph = Graph(size, pairs)
  match orient(graph) {
    :transitive(order) => {
      arcs = as_pairs(order.arcs())
      expect model.is_transitive_orientation(size, pairs, arcs) and arcs.is_sorted()
      expect arcs.all(((a, b)) => order.precedes(a, b) and not order.precedes(b, a))
      true
    }
    :contradiction(chain) => {
      expect model.is_contradiction(pairs, as_pairs(chain)) and graph.is_contradiction(chain)
      false
    }
  }
}

test "a path's edges alternate, starting away from the lowest node" {
  :transitive(order) =
    orient(Graph(5, [(1, 0), (1, 2), (3, 2), (0, 1)])) else panic("a path has one")
  expect as_pairs(order.arcs()) == [(0, 1), (2, 1), (2, 3)]
  expect not order.precedes(0, 3) and not order.precedes(4, 4)
  expect not order.precedes(-1, 1) and not order.precedes(0, 5)
}

test "a ring of five contradicts itself in five steps" {
  :contradiction(chain) = orient(Graph(5, model.ring(5))) else panic("an odd ring has none")
  expect as_pairs(chain) == [(2, 3), (2, 1), (0, 1), (0, 4), (3, 4), (3, 2)]
}

test "a ring can be oriented only if it's even, or a triangle" {
  size = each(3, 4, 5, 6, 7, 200, 201)
  expect is_oriented(size, model.ring(size)) == (size == 3 or size % 2 == 0)
}

test "a triangle with a tail at each corner has no orientation" {
  expect not is_oriented(6, [(0, 1), (1, 2), (2, 0), (0, 3), (1, 4), (2, 5)])
}

test "every graph of up to five nodes gets the answer that trying everything gives" {
  for size in 0..=5 {
    for number in 0..(1 << model.all_pairs(size).size) {
      pairs = model.numbered_graph(size, number)
      expect is_oriented(size, pairs) == model.can_be_oriented(size, pairs)
    }
  }
}

type ListCount = Int where 1 <= it <= 5

test "a hidden order is always found" (size: NodeCount, lists: ListCount, seed: u64) {
  var rng = random.new(seed)
  expect is_oriented(size, model.agreeing_pairs(size, lists, edit rng))
}

test "an order with one pair lost gets an answer that checks" (size: NodeCount, seed: u64) {
  var rng = random.new(seed), pairs = model.agreeing_pairs(size, 3, edit rng)
  if not pairs.is_empty() { _ = pairs.remove(rng.below(pairs.size)) }
  _ = is_oriented(size, pairs)
}
