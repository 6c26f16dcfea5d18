// When several answers fit, you get the one that README.md describes.

import hiddenorder { Graph, find_orderings, orient }
import random
import ./arcs { as_pairs }
import ./inputs { NodeCount }
import ./model { Pairs }

fn oriented(size: Size, pairs: Pairs) -> Pairs? {
  :transitive(order) = orient(Graph(size, pairs)) else return none
  as_pairs(order.arcs())
}

// Compares each order and each pair of lists with those that the README's steps give. Returns
// whether there was an order.
fn check_by_hand(size: Size, pairs: Pairs) -> Bool {
  arcs = oriented(size, pairs) else return false
  expect arcs == model.order_by_hand(size, pairs)
  match find_orderings(Graph(size, pairs)) {
    :two_orderings(order, lists) => {
      expect as_pairs(order.arcs()) == arcs
      expect (lists.first, lists.second) == model.lists_by_hand(size, pairs)
    }
    :order_only(order, _) => expect as_pairs(order.arcs()) == arcs
    :contradiction(_) => panic("orient found an order")
  }

  true
}

test "edges are taken by their lower node first" {
  // Taken by their higher node, 1->2 would come first and reverse every edge.
  expect oriented(4, [(1, 2), (2, 3), (3, 0)]) == [(0, 3), (2, 1), (2, 3)]
}

test "a node's edges are taken by their higher node" {
  // Here 0->1 leads to 2->0, so choosing 0->2 first would reverse every edge.
  arcs = oriented(5, [(0, 2), (0, 1), (1, 2), (1, 3), (2, 4)])
  expect arcs == [(0, 1), (2, 0), (2, 1), (2, 4), (3, 1)]
}

test "a graph of up to five nodes gets the first of all the orders that fit" {
  for size in 0..=5 {
    for number in 0..(1 << model.all_pairs(size).size) {
      pairs = model.numbered_graph(size, number)
      expect oriented(size, pairs) == model.first_orientation(size, pairs)
    }
  }
}

test "every graph of up to six nodes gets what the README's steps give" {
  set_time_limit(120s)
  for size in 0..=6 {
    for number in 0..(1 << model.all_pairs(size).size) {
      _ = check_by_hand(size, model.numbered_graph(size, number))
    }
  }
}

type ListCount = Int where 1 <= it <= 4

test "a hidden order gets what the README's steps give" (
  size: NodeCount,
  lists: ListCount,
  seed: u64,
) {
  var rng = random.new(seed)
  expect check_by_hand(size, model.agreeing_pairs(size, lists, edit rng))
}

test "a graph with many free choices gets what the README's steps give" (
  size: NodeCount,
  seed: u64,
) {
  var rng = random.new(seed)
  expect check_by_hand(size, inputs.nested_pairs(size, edit rng))
}
