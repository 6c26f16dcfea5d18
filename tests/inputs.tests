// The generated inputs that several files of tests share.

import random
import ./model { Pairs }

// 140 nodes span three of a NodeSet's blocks.
pub type NodeCount = Int where 0 <= it <= 140
pub type KnownCount = Int where 0 <= it <= 40

// The pairs of a graph that has many orders.
pub fn nested_pairs(size: Size, edit rng: random.Rng) -> Pairs {
  model.nested_orders(model.shuffled_nodes(size, edit rng), edit rng)
}

// Returns such pairs, and known directions that may clash.
pub fn with_any_directions(size: Size, count: KnownCount, edit rng: random.Rng) -> (Pairs, Pairs) {
  pairs = nested_pairs(size, edit rng)
  (pairs, model.random_directions(pairs, count, edit rng))
}

// Returns such pairs, and known directions that one of their orders keeps.
pub fn with_true_directions(size: Size, count: KnownCount, edit rng: random.Rng) -> (Pairs, Pairs) {
  order = model.order_by_hand(size, nested_pairs(size, edit rng))

  // Renumbering an order makes it one that the package has no reason to guess.
  var truth = model.renumbered(size, order, edit rng)
  rng.shuffle(edit truth)
  known = copy truth.first_items(count)
  (truth, known)
}
