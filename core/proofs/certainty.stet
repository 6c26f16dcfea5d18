// Why the settled arcs and the free choices are the right ones. Each arc that's taken is needed by
// the known directions and the choices so far, and each edge that's left could go either way.

part of orientation

// Every order that keeps the known directions and the choices has all the arcs that were taken.
spec fn is_needed(graph: Graph, known: [Arc], choices: [Arc], taken: [Arc]) -> Bool {
  every arcs: List<Arc> {
    if fits(graph, known, arcs) and keeps(arcs, choices) { keeps(arcs, taken) }
  }
}

proof fn stays_needed(
  graph: Graph,
  known: [Arc],
  choices: [Arc],
  taken: [Arc],
  arc: Arc,
  after: [Arc],
) {
  require is_needed(graph, known, choices, taken), adds_choice(graph, taken, arc, after)
  require known.has(arc) or choices.has(arc)

  claim is_needed(graph, known, choices, after)

  prove every arcs: List<Arc> {
    if fits(graph, known, arcs) and keeps(arcs, choices) { keeps(arcs, after) }
  } by {
    partial.order_has_implied(graph, taken, arc, after, arcs)
  }
}

proof fn needed_arcs_are_settled(graph: Graph, known: [Arc], taken: [Arc]) {
  require can_be_oriented(graph), is_consistent(graph, taken)
  require keeps(taken, known), is_needed(graph, known, [], taken)

  claim every a: Int, b: Int {
    has_arc(taken, a, b) == (graph.joins(a, b) and not can_point(graph, known, b, a))
  } by {
    if graph.joins(a, b) and not has_arc(taken, a, b) {
      if has_arc(taken, b, a) {
        partial.can_be_completed(graph, taken)
      } else {
        partial.open_choice_can_be_kept(graph, taken, Arc { from: b, to: a })
      }

      prove every arcs: List<Arc> {
        if fits(graph, taken, arcs) { fits(graph, known, arcs) }
      }
    }
  }
}

spec fn is_earlier(arc: Arc, other: Arc) -> Bool {
  is_earlier_edge(arc.from, arc.to, other.from, other.to)
}

// The order reverses the arc, and has all the taken arcs on earlier edges.
spec fn turns_at(graph: Graph, known: [Arc], taken: [Arc], arc: Arc, order: [Arc]) -> Bool {
  fits(graph, known, order) and has_arc(order, arc.to, arc.from) and every earlier in taken {
    if is_earlier(earlier, arc) { order.has(earlier) }
  }
}

spec fn is_free(graph: Graph, known: [Arc], taken: [Arc], arc: Arc) -> Bool {
  any order: List<Arc> { turns_at(graph, known, taken, arc, order) }
}

spec fn is_next_edge(graph: Graph, taken: [Arc], choice: Arc) -> Bool {
  every a: Int, b: Int {
    if graph.joins(a, b) and is_earlier_edge(a, b, choice.from, choice.to) {
      has_arc(taken, a, b) or has_arc(taken, b, a)
    }
  }
}

// Each edge of a lower node has a direction, and so does each from this node to one below `limit`.
spec fn directs_up_to(graph: Graph, taken: [Arc], node: Int, limit: Int) -> Bool {
  every a: Int, b: Int {
    if graph.joins(a, b) and (a < node or a == node and b < limit) {
      has_arc(taken, a, b) or has_arc(taken, b, a)
    }
  }
}

// An edge to a lower node would have been directed in that node's turn.
proof fn open_edge_is_next(graph: Graph, taken: [Arc], arc: Arc) {
  require directs_up_to(graph, taken, arc.from, arc.to), graph.joins(arc.from, arc.to)
  require not has_arc(taken, arc.from, arc.to), not has_arc(taken, arc.to, arc.from)

  claim arc.from < arc.to and is_next_edge(graph, taken, arc)
  claim is_next_edge(graph, taken, Arc { from: arc.to, to: arc.from })
}

proof fn is_order_at_end(graph: Graph, taken: [Arc]) {
  require is_consistent(graph, taken), directs_up_to(graph, taken, graph.node_count(), 0)

  claim is_order(graph, taken)
}

// What holds between one free choice and the next.
spec fn has_chosen(graph: Graph, known: [Arc], choices: [Arc], taken: [Arc]) -> Bool {
  is_consistent(graph, taken)
    and keeps(taken, known)
    and keeps(taken, choices)
    and is_needed(graph, known, choices, taken)
    and is_sorted_by_edge(choices)
    and (every choice in choices { is_next_edge(graph, taken, choice) })
    and every arc in taken { choices.has(arc) == is_free(graph, known, taken, arc) }
}

// An arc that comes after all the choices, and that they need, can't be reversed.
proof fn later_arc_is_not_free(graph: Graph, known: [Arc], choices: [Arc], taken: [Arc], arc: Arc) {
  require is_needed(graph, known, choices, taken), keeps(taken, choices), taken.has(arc)
  require every choice in choices { is_earlier(choice, arc) }

  claim not is_free(graph, known, taken, arc)
}

proof fn starts_choosing(graph: Graph, known: [Arc], taken: [Arc]) {
  require is_consistent(graph, taken), keeps(taken, known), is_needed(graph, known, [], taken)

  claim has_chosen(graph, known, [], taken)
}

// Once the edges before an arc have directions, more arcs can't change whether it's free.
proof fn stays_free(graph: Graph, known: [Arc], taken: [Arc], after: [Arc], arc: Arc) {
  require is_free(graph, known, taken, arc), is_next_edge(graph, taken, arc)
  require is_consistent(graph, after), keeps(after, taken)

  claim is_free(graph, known, after, arc)

  prove every earlier in after {
    if is_earlier(earlier, arc) { taken.has(earlier) }
  } by {
    prove has_arc(after, earlier.from, earlier.to) and not has_arc(after, earlier.to, earlier.from)
  }
}

proof fn stays_fixed(graph: Graph, known: [Arc], taken: [Arc], after: [Arc], arc: Arc) {
  require not is_free(graph, known, taken, arc), keeps(after, taken)

  claim not is_free(graph, known, after, arc)
}

proof fn open_choice_is_free(graph: Graph, known: [Arc], taken: [Arc], choice: Arc) {
  require is_open(graph, taken, choice), keeps(taken, known)

  claim is_free(graph, known, taken, choice)

  partial.open_choice_can_be_kept(graph, taken, Arc { from: choice.to, to: choice.from })
  prove every order: List<Arc> {
    if fits(graph, taken, order) and has_arc(order, choice.to, choice.from) {
      turns_at(graph, known, taken, choice, order)
    }
  }
}

// The edges before a choice all had directions, so any other new arc comes after it.
proof fn new_arc_is_later(graph: Graph, taken: [Arc], choice: Arc, after: [Arc], arc: Arc) {
  require is_next_edge(graph, taken, choice), is_consistent(graph, after), keeps(after, taken)
  require after.has(choice), after.has(arc), not taken.has(arc), arc != choice

  claim is_earlier(choice, arc)

  // The edge doesn't point both ways.
  prove has_arc(after, arc.from, arc.to) and not has_arc(after, arc.to, arc.from)
}

proof fn choices_stay_in_sequence(
  graph: Graph,
  choices: [Arc],
  taken: [Arc],
  choice: Arc,
  after: [Arc],
) {
  require is_sorted_by_edge(choices), keeps(taken, choices), is_next_edge(graph, taken, choice)
  require every each in choices { is_next_edge(graph, taken, each) }
  require is_consistent(graph, after), keeps(after, taken), after.has(choice), not taken.has(choice)

  claim is_sorted_by_edge(choices + [choice])
  claim every each in choices + [choice] { is_next_edge(graph, after, each) }

  prove every earlier in choices { is_earlier(earlier, choice) } by {
    new_arc_is_later(graph, taken, earlier, after, choice)
  }
}

proof fn keeps_choosing(
  graph: Graph,
  known: [Arc],
  choices: [Arc],
  taken: [Arc],
  choice: Arc,
  after: [Arc],
) {
  spec more = choices + [choice]

  require has_chosen(graph, known, choices, taken), is_open(graph, taken, choice)
  require is_next_edge(graph, taken, choice), adds_choice(graph, taken, choice, after)

  claim has_chosen(graph, known, more, after)

  stays_needed(graph, known, more, taken, choice, after)
  choices_stay_in_sequence(graph, choices, taken, choice, after)

  prove every arc in after { more.has(arc) == is_free(graph, known, after, arc) } by {
    if arc == choice {
      open_choice_is_free(graph, known, taken, choice)
      stays_free(graph, known, taken, after, choice)
    } else if choices.has(arc) {
      // An arc that was already taken is as free as it was.
      stays_free(graph, known, taken, after, arc)
    } else if taken.has(arc) {
      stays_fixed(graph, known, taken, after, arc)
    } else {
      new_arc_is_later(graph, taken, choice, after, arc)
      later_arc_is_not_free(graph, known, more, after, arc)
    }
  }
}

proof fn explains_order(graph: Graph, known: [Arc], choices: [Arc], taken: [Arc], order: Order) {
  require has_chosen(graph, known, choices, taken), fits(graph, known, taken), order.has_just(taken)

  claim order.orients(graph) and order.has_free_choices(graph, known, choices)

  prove every arc: Arc {
    order.could_turn(graph, known, arc) == is_free(graph, known, taken, arc)
  } by {
    prove every arcs: List<Arc> {
      (every earlier in taken {
        if is_earlier(earlier, arc) { arcs.has(earlier) }
      })
        == every a: Int, b: Int {
          if order.points(a, b) and is_earlier_edge(a, b, arc.from, arc.to) { has_arc(arcs, a, b) }
        }
    }
  }
}

spec fn Order.has_just(self, arcs: [Arc]) -> Bool {
  every a: Int, b: Int { @points(a, b) == has_arc(arcs, a, b) }
}
