// The claims' terms for what a call with known directions promises. Without sizes, `sizes` is none.

part of orientation

// An answer is a contradiction only if the graph has no order, and a clash only if it has orders
// and none keeps the known directions.
pub spec fn is_right(graph: Graph, known: [Arc], sizes: [Int]?, answer: GuidedOrientation) -> Bool {
  match answer {
    :transitive(order, certainty) => is_right_order(graph, known, sizes, order, certainty)
    :contradiction(chain) => is_plain_contradiction(graph, chain) and not can_be_oriented(graph)
    :clash(chains) =>
      clashes(graph, known, chains) and can_be_oriented(graph) and not can_be_kept(graph, known)
  }
}

// The order keeps the known directions, it's the first that does, and its arcs are marked rightly.
pub spec fn is_right_order(
  graph: Graph,
  known: [Arc],
  sizes: [Int]?,
  order: Order,
  certainty: Certainty,
) -> Bool {
  opaque

  order.orients(graph)
    and order.is_first_keeping(graph, known, sizes)
    and order.follows_sizes_if_possible(graph, known, sizes)
    and order.only_guesses_down_if_all_do(graph, known, sizes)
    and certainty.has_settled_arcs(graph, known)
    and order.has_free_choices(graph, known, certainty.free_choices)
    and if sizes is none {
      every arc in certainty.free_choices { arc.from < arc.to }
    }
}

pub spec fn Order.is_first_keeping(self, graph: Graph, known: [Arc], sizes: [Int]?) -> Bool {
  (every arc in known { @points(arc.from, arc.to) })
    and comes_first(graph, known, sizes, (a, b) => @points(a, b))
}

// If all the guesses of some order follow the sizes, so do all of this one's.
pub spec fn Order.follows_sizes_if_possible(
  self,
  graph: Graph,
  known: [Arc],
  sizes: [Int]?,
) -> Bool {
  if can_follow_sizes(graph, known, sizes) {
    guesses_follow_sizes(graph, known, sizes, (a, b) => @points(a, b))
  }
}

// If some order has no guess from a larger size to a smaller, this one has none either.
pub spec fn Order.only_guesses_down_if_all_do(
  self,
  graph: Graph,
  known: [Arc],
  sizes: [Int]?,
) -> Bool {
  if can_avoid_guessing_down(graph, known, sizes) {
    never_guesses_down(graph, known, sizes, (a, b) => @points(a, b))
  }
}

// An arc is called settled exactly when no order that keeps the known directions reverses it.
pub spec fn Certainty.has_settled_arcs(self, graph: Graph, known: [Arc]) -> Bool {
  every a: Int, b: Int {
    @settles(a, b) == (graph.joins(a, b) and not can_point(graph, known, b, a))
  }
}

pub spec fn Order.has_free_choices(self, graph: Graph, known: [Arc], choices: [Arc]) -> Bool {
  is_sorted_by_edge(choices) and every arc: Arc {
    choices.has(arc) == (@points(arc.from, arc.to) and @could_turn(graph, known, arc))
  }
}

// Another order keeps the known directions, agrees on all earlier edges, and reverses this arc.
pub spec fn Order.could_turn(self, graph: Graph, known: [Arc], arc: Arc) -> Bool {
  any arcs: List<Arc> {
    fits(graph, known, arcs) and has_arc(arcs, arc.to, arc.from) and every a: Int, b: Int {
      if @points(a, b) and is_earlier_edge(a, b, arc.from, arc.to) { has_arc(arcs, a, b) }
    }
  }
}
