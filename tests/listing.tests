// No part of an answer depends on how the pairs are listed.

import hiddenorder { Arc, Graph, find_orderings, orient }
import random
import ./inputs { NodeCount }
import ./model { Pairs }

// All that a caller can see of the answers, in a form that can be compared.
type Answer =
  | transitive(arcs: List<Arc>)
  | two_orderings(arcs: List<Arc>, first: List<Int>, second: List<Int>)
  | order_only(arcs: List<Arc>, chain: List<Arc>)
  | contradiction(chain: List<Arc>)

fn oriented(graph: Graph) -> Answer {
  match orient(graph) {
    :transitive(order) => :transitive(order.arcs())
    :contradiction(chain) => :contradiction(chain)
  }
}

fn found(graph: Graph) -> Answer {
  match find_orderings(graph) {
    :two_orderings(order, lists) => :two_orderings(order.arcs(), lists.first, lists.second)
    :order_only(order, chain) => :order_only(order.arcs(), chain)
    :contradiction(chain) => :contradiction(chain)
  }
}

// Gives each pair once or twice, either way round, and shuffles them.
fn relisted(pairs: Pairs, edit rng: random.Rng) -> Pairs {
  var mixed: Pairs = []
  for (a, b) in pairs {
    for _ in 0..=rng.below(2) {
      mixed.push(if rng.below(2) == 0 { (a, b) } else { (b, a) })
    }
  }

  rng.shuffle(edit mixed)
  mixed
}

// Checks that another listing gets the same answers, and returns that of `find_orderings`.
fn common_answer(size: Size, pairs: Pairs, edit rng: random.Rng) -> Answer {
  plain = Graph(size, pairs)
  mixed = Graph(size, relisted(pairs, edit rng))
  expect oriented(mixed) == oriented(plain)
  answer = found(plain)
  expect found(mixed) == answer
  answer
}

test "the order doesn't depend on how the pairs are listed" (size: NodeCount, seed: u64) {
  var rng = random.new(seed)
  pairs = model.agreeing_pairs(size, 3, edit rng)
  expect common_answer(size, pairs, edit rng) is not :contradiction(_)
}

test "the two lists don't depend on how the pairs are listed" (size: NodeCount, seed: u64) {
  var rng = random.new(seed)
  pairs = model.agreeing_pairs(size, 2, edit rng)
  expect common_answer(size, pairs, edit rng) is :two_orderings(_, _, _)
}

test "a chain of edges doesn't depend on how the pairs are listed" (extra: NodeCount, seed: u64) {
  // A ring of five with no shortcuts has no order. Other nodes join it, to offer many chains.
  var rng = random.new(seed)
  others = model.agreeing_pairs(extra + 5, 3, edit rng).filter(((_, b)) => b >= 5)
  pairs = model.renumbered(extra + 5, model.ring(5) + others, edit rng)
  expect common_answer(extra + 5, pairs, edit rng) is :contradiction(_)
}

test "a chain of missing edges doesn't depend on how the pairs are listed" (
  extra: NodeCount,
  seed: u64,
) {
  // A ring of six has an order and no two lists, and so has any order that it's put beside.
  var rng = random.new(seed)
  beside = model.agreeing_pairs(extra, 3, edit rng).map(((a, b)) => (a + 6, b + 6))
  pairs = model.renumbered(extra + 6, model.ring(6) + beside, edit rng)
  expect common_answer(extra + 6, pairs, edit rng) is :order_only(_, _)
}
