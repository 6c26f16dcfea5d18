// Why consistent directions can be completed to an order. Adding an open choice, and all that
// follows from it, leaves them consistent. Doing that for one edge after another directs them all.

part of partial

proof fn follows_by(graph: Graph, taken: [Arc], choice: Arc, arc: Arc, middle: Arc) {
  require spans(taken, arc, middle), leads_to(graph, choice, middle)

  claim follows_from(graph, taken, choice, arc)
}

pub proof fn choice_is_implied(graph: Graph, taken: [Arc], choice: Arc) {
  claim is_implied(graph, taken, choice, choice)
}

// The arc is taken, or follows from the choice.
pub spec fn is_implied(graph: Graph, taken: [Arc], choice: Arc, arc: Arc) -> Bool {
  taken.has(arc) or follows_from(graph, taken, choice, arc)
}

proof fn spanning_arc_is_edge(graph: Graph, taken: [Arc], choice: Arc, arc: Arc, middle: Arc) {
  require is_open(graph, taken, choice), spans(taken, arc, middle), leads_to(graph, choice, middle)

  claim graph.joins(arc.from, arc.to)

  class_is_open(graph, taken, choice)

  // The middle arc has no direction yet, so no taken arc can force it either way.
  prove is_undirected(graph, taken, middle)
  if arc.from != middle.from {
    prove not is_forced(
      graph,
      Arc { from: arc.from, to: middle.from },
      Arc { from: middle.to, to: middle.from },
    )
  }

  if arc.to != middle.to {
    prove not is_forced(
      graph,
      Arc { from: middle.to, to: arc.to },
      Arc { from: middle.to, to: arc.from },
    )
  }
}

// The new end has an edge to the start of the arc's path, and none to its end. The step where that
// changes forces an arc to it.
proof fn new_head_is_implied(
  graph: Graph,
  taken: [Arc],
  choice: Arc,
  arc: Arc,
  middle: Arc,
  forced: Arc,
) {
  require is_consistent(graph, taken), spans(taken, arc, middle), leads_to(graph, choice, middle)
  require graph.joins(middle.from, middle.to),
    is_forced(graph, arc, forced),
    arc.from == forced.from

  claim is_implied(graph, taken, choice, forced)

  if graph.joins(middle.from, forced.to) and not graph.joins(middle.to, forced.to) {
    leads_on(graph, choice, middle, Arc { from: middle.from, to: forced.to })
  }
}

proof fn new_tail_is_implied(
  graph: Graph,
  taken: [Arc],
  choice: Arc,
  arc: Arc,
  middle: Arc,
  forced: Arc,
) {
  require is_consistent(graph, taken), spans(taken, arc, middle), leads_to(graph, choice, middle)
  require graph.joins(middle.from, middle.to), is_forced(graph, arc, forced), arc.to == forced.to

  claim is_implied(graph, taken, choice, forced)

  // As with a new head, the step where the edges to the new end stop forces an arc from it.
  if graph.joins(middle.from, forced.from) {
    prove is_forced(
      graph,
      Arc { from: arc.from, to: middle.from },
      Arc { from: forced.from, to: middle.from },
    )
  } else if graph.joins(middle.to, forced.from) {
    leads_on(graph, choice, middle, Arc { from: forced.from, to: middle.to })
  } else {
    prove is_forced(graph, Arc { from: middle.to, to: arc.to }, forced)
  }
}

pub proof fn implied_arc_is_closed(graph: Graph, taken: [Arc], choice: Arc, arc: Arc) {
  require is_open(graph, taken, choice), is_implied(graph, taken, choice, arc)

  claim graph.joins(arc.from, arc.to)
  claim every forced: Arc {
    if is_forced(graph, arc, forced) { is_implied(graph, taken, choice, forced) }
  }

  prove every middle: Arc {
    if spans(taken, arc, middle) and leads_to(graph, choice, middle) {
      graph.joins(arc.from, arc.to) and every forced: Arc {
        if is_forced(graph, arc, forced) { is_implied(graph, taken, choice, forced) }
      }
    }
  } by {
    spanning_arc_is_edge(graph, taken, choice, arc, middle)
    prove every forced: Arc {
      if is_forced(graph, arc, forced) { is_implied(graph, taken, choice, forced) }
    } by {
      if arc.from == forced.from {
        new_head_is_implied(graph, taken, choice, arc, middle, forced)
      } else {
        new_tail_is_implied(graph, taken, choice, arc, middle, forced)
      }
    }
  }
}

pub proof fn two_steps_are_implied(
  graph: Graph,
  taken: [Arc],
  choice: Arc,
  first: Arc,
  second: Arc,
) {
  spec direct = Arc { from: first.from, to: second.to }

  require is_open(graph, taken, choice), first.to == second.from
  require is_implied(graph, taken, choice, first), is_implied(graph, taken, choice, second)

  claim is_implied(graph, taken, choice, direct)

  if taken.has(first) != taken.has(second) {
    // The taken arc only widens the span of the new one.
    spec new = if taken.has(first) { second } else { first }
    prove every middle: Arc {
      if spans(taken, new, middle) and leads_to(graph, choice, middle) {
        follows_from(graph, taken, choice, direct)
      }
    }
  } else if not taken.has(first) {
    prove every one: Arc, other: Arc {
      if spans(taken, first, one)
          and leads_to(graph, choice, one)
          and spans(taken, second, other)
          and leads_to(graph, choice, other) {
        follows_from(graph, taken, choice, direct)
      }
    } by {
      class_has_shortcut(graph, taken, choice, one, other)

      // The direct arc spans that shortcut.
      follows_by(graph, taken, choice, direct, Arc { from: one.from, to: other.to })
    }
  }
}

// `after` has the arcs that were taken, the choice, and just what follows from it.
pub spec fn adds_choice(graph: Graph, taken: [Arc], choice: Arc, after: [Arc]) -> Bool {
  is_consistent(graph, after)
    and keeps(after, taken)
    and after.has(choice)
    and every arc in after { is_implied(graph, taken, choice, arc) }
}

pub spec fn both_ways(order: [Arc]) -> [Arc] {
  order + order.map(arc => Arc { from: arc.to, to: arc.from })
}

proof fn has_each_edge_both_ways(graph: Graph, order: [Arc], arc: Arc) {
  require is_order(graph, order), graph.joins(arc.from, arc.to)

  claim both_ways(order).has(arc)

  if order.find(Arc { from: arc.to, to: arc.from }) is some(at) {
    // Its reverse is in the order, so it's in the second half.
    prove both_ways(order)[order.size + at] == arc
  }
}

// Each edge of an order, and its reverse, if that's implied.
pub spec fn all_implied(graph: Graph, order: [Arc], taken: [Arc], choice: Arc) -> [Arc] {
  both_ways(order).filter(arc => is_implied(graph, taken, choice, arc))
}

pub proof fn choice_can_be_added(graph: Graph, order: [Arc], taken: [Arc], choice: Arc) {
  spec after = all_implied(graph, order, taken, choice)

  require is_order(graph, order), is_open(graph, taken, choice)

  claim adds_choice(graph, taken, choice, after)

  lists_all_implied(graph, order, taken, choice)
  implied_arcs_are_consistent(graph, taken, choice, after)
  choice_is_implied(graph, taken, choice)
}

proof fn lists_all_implied(graph: Graph, order: [Arc], taken: [Arc], choice: Arc) {
  require is_order(graph, order), is_open(graph, taken, choice)

  claim every arc: Arc {
    all_implied(graph, order, taken, choice).has(arc) == is_implied(graph, taken, choice, arc)
  } by {
    if is_implied(graph, taken, choice, arc) {
      implied_arc_is_closed(graph, taken, choice, arc)  // So it's an edge.
      has_each_edge_both_ways(graph, order, arc)
    }
  }
}

proof fn implied_arcs_are_consistent(graph: Graph, taken: [Arc], choice: Arc, after: [Arc]) {
  require is_open(graph, taken, choice)
  require every arc: Arc { after.has(arc) == is_implied(graph, taken, choice, arc) }

  claim is_consistent(graph, after)

  prove every arc in after {
    graph.joins(arc.from, arc.to) and every forced: Arc {
      if is_forced(graph, arc, forced) { after.has(forced) }
    }
  } by {
    implied_arc_is_closed(graph, taken, choice, arc)
  }

  prove every a: Int, b: Int, c: Int {
    if has_arc(after, a, b) and has_arc(after, b, c) { has_arc(after, a, c) }
  } by {
    two_steps_are_implied(graph, taken, choice, Arc { from: a, to: b }, Arc { from: b, to: c })
  }
}

// Turning each arc of an order the way that it's been taken lists just the taken arcs.
proof fn is_kept_if_complete(graph: Graph, order: List<Arc>, taken: [Arc]) {
  spec arcs =
    order.map(arc => if taken.has(arc) { arc } else { Arc { from: arc.to, to: arc.from } })

  require is_real_list(order), is_order(graph, order), is_consistent(graph, taken)
  require every arc in order { taken.has(arc) or has_arc(taken, arc.to, arc.from) }

  claim can_be_kept(graph, taken)

  prove keeps(taken, arcs)
  prove every arc in taken { arcs.has(arc) } by {
    prove has_arc(taken, arc.from, arc.to) and not has_arc(taken, arc.to, arc.from)

    // The order has its edge, one way or the other.
    if order.find_where(each => each == arc or each.from == arc.to and each.to == arc.from)
        is some(at) {
      prove arcs[at] == arc
    }
  }

  prove every a: Int, b: Int { has_arc(arcs, a, b) == has_arc(taken, a, b) }
  prove every a: Int, b: Int {
    if graph.joins(a, b) { has_arc(taken, a, b) or has_arc(taken, b, a) }
  }

  prove fits(graph, taken, arcs)
}

// The first `done` edges of some order have been directed.
proof fn completes_from(graph: Graph, order: List<Arc>, taken: [Arc], done: Int) {
  require is_real_list(order)
  require is_order(graph, order), is_consistent(graph, taken), 0 <= done <= order.size
  require every at in 0..done {
    taken.has(order[at]) or has_arc(taken, order[at].to, order[at].from)
  }

  decreases order.size - done

  claim can_be_kept(graph, taken)

  if done == order.size {
    is_kept_if_complete(graph, order, taken)
  } else if taken.has(order[done]) or has_arc(taken, order[done].to, order[done].from) {
    completes_from(graph, order, taken, done + 1)
  } else {
    choice_can_be_added(graph, order, taken, order[done])
    completes_from(graph, order, all_implied(graph, order, taken, order[done]), done + 1)
    fewer_can_be_kept(graph, taken, all_implied(graph, order, taken, order[done]), order[done])
  }
}

pub proof fn can_be_completed(graph: Graph, taken: [Arc]) {
  require can_be_oriented(graph), is_consistent(graph, taken)

  claim can_be_kept(graph, taken)

  prove every order: List<Arc> {
    if is_order(graph, order) { can_be_kept(graph, taken) }
  } by {
    completes_from(graph, order, taken, 0)
  }
}

pub proof fn open_choice_can_be_kept(graph: Graph, taken: [Arc], choice: Arc) {
  require is_open(graph, taken, choice)

  claim can_point(graph, taken, choice.from, choice.to)

  prove every order: List<Arc> {
    if is_order(graph, order) { can_point(graph, taken, choice.from, choice.to) }
  } by {
    choice_can_be_added(graph, order, taken, choice)
    can_be_completed(graph, all_implied(graph, order, taken, choice))
    fewer_can_be_kept(graph, taken, all_implied(graph, order, taken, choice), choice)
  }
}

// An order that keeps more directions keeps these too, and has each of the others.
proof fn fewer_can_be_kept(graph: Graph, taken: [Arc], more: [Arc], arc: Arc) {
  require can_be_kept(graph, more), keeps(more, taken), more.has(arc)

  claim can_be_kept(graph, taken) and can_point(graph, taken, arc.from, arc.to)

  // The same order will do.
  prove every order: List<Arc> {
    if fits(graph, more, order) {
      fits(graph, taken, order) and has_arc(order, arc.from, arc.to)
    }
  }
}

pub proof fn order_has_implied(
  graph: Graph,
  taken: [Arc],
  choice: Arc,
  after: [Arc],
  order: [Arc],
) {
  require adds_choice(graph, taken, choice, after),
    is_order(graph, order),
    keeps(order, taken),
    order.has(choice)

  claim keeps(order, after)

  has_whole_class(graph, order, choice)
}
