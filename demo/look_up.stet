// We know which pairs of folders nest, and can look up which of a pair is inside the other. This
// looks up only those that the package would have to guess. README.md shows the same code.

import hiddenorder { Arc, Graph, Order }

fn true_order(graph: Graph, look_up: fn(Arc) -> Arc) -> Order? {
  var known = List<Arc>()
  loop {
    :transitive(order, certainty) = hiddenorder.orient_with(graph, known) else return none
    guess = certainty.free_choices.first() else return order
    known.push(look_up(guess))
  }
}

// Folder 0 holds 1 and 2, and folder 1 holds 3 and 4.
const depths: List<Int> = [0, 1, 1, 2, 2]

fn from_inner_to_outer(guess: Arc) -> Arc {
  truth = if depths[guess.from] > depths[guess.to] { guess } else { guess.reversed() }
  Console.print("it guessed {guess}, and the truth is {truth}")
  truth
}

fn main() {
  graph = Graph.new(5, [(0, 1), (0, 2), (0, 3), (0, 4), (1, 3), (1, 4)])
  order = true_order(graph, from_inner_to_outer) else panic("real folders have an order")
  Console.print("{order.arcs()}")
}
