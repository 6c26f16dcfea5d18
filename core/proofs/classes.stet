// What's true of the arcs that one choice leads to, which are called its class.

part of partial

// What's true of the start, and is passed on by each step, is true of the whole class.
proof fn holds_after_steps(graph: Graph, start: Arc, end: Arc, count: Int, holds: fn(Arc) -> Bool) {
  require leads_in_steps(graph, start, end, count), holds(start)
  require every arc: Arc, forced: Arc {
    if leads_to(graph, start, arc) and holds(arc) and is_forced(graph, arc, forced) {
      holds(forced)
    }
  }

  decreases max(count, 0)

  claim holds(end) and leads_to(graph, start, end)

  if count > 0 {
    prove every last: Arc {
      if leads_in_steps(graph, start, last, count - 1) {
        holds(last) and leads_to(graph, start, last)
      }
    } by {
      holds_after_steps(graph, start, last, count - 1, holds)
    }
  }
}

proof fn counts_as_leading(graph: Graph, start: Arc, end: Arc, steps: Steps) {
  require leads_in_steps(graph, start, end, steps.count)

  claim leads_to(graph, start, end)
}

proof fn holds_in_class(graph: Graph, start: Arc, holds: fn(Arc) -> Bool) {
  require holds(start)
  require every arc: Arc, forced: Arc {
    if leads_to(graph, start, arc) and holds(arc) and is_forced(graph, arc, forced) {
      holds(forced)
    }
  }

  claim every end: Arc {
    if leads_to(graph, start, end) { holds(end) }
  } by {
    prove every steps: Steps {
      if leads_in_steps(graph, start, end, steps.count) { holds(end) }
    } by {
      holds_after_steps(graph, start, end, steps.count, holds)
    }
  }
}

proof fn leads_on(graph: Graph, start: Arc, arc: Arc, forced: Arc) {
  require leads_to(graph, start, arc), is_forced(graph, arc, forced)

  claim leads_to(graph, start, forced)

  prove every steps: Steps {
    if leads_in_steps(graph, start, arc, steps.count) { leads_to(graph, start, forced) }
  } by {
    counts_as_leading(graph, start, forced, Steps { count: max(steps.count, 0) + 1 })
  }
}

pub proof fn has_whole_class(graph: Graph, arcs: [Arc], start: Arc) {
  require has_all_forced(graph, arcs), arcs.has(start)

  claim every arc: Arc {
    if leads_to(graph, start, arc) { arcs.has(arc) }
  }

  holds_in_class(graph, start, arc => arcs.has(arc))
}

// Forcing works both ways, and on mirror images, so nothing in an open choice's class is directed.
proof fn class_is_open(graph: Graph, taken: [Arc], choice: Arc) {
  require is_open(graph, taken, choice)

  claim every arc: Arc {
    if leads_to(graph, choice, arc) { is_undirected(graph, taken, arc) }
  }

  holds_in_class(graph, choice, arc => is_undirected(graph, taken, arc))
}

spec fn is_undirected(graph: Graph, taken: [Arc], arc: Arc) -> Bool {
  graph.joins(arc.from, arc.to)
    and not has_arc(taken, arc.from, arc.to)
    and not has_arc(taken, arc.to, arc.from)
}

// An order has all of a class or none of it, so no class has both ways of an edge.
proof fn class_points_one_way(graph: Graph, choice: Arc, arc: Arc) {
  require can_be_oriented(graph), graph.joins(arc.from, arc.to), leads_to(graph, choice, arc)

  claim not leads_to(graph, choice, Arc { from: arc.to, to: arc.from })

  prove every order: List<Arc> {
    if is_order(graph, order) {
      not leads_to(graph, choice, Arc { from: arc.to, to: arc.from })
    }
  } by {
    holds_in_class(graph, choice, each => order.has(each) == order.has(choice))
  }
}

// The node has an edge to both ends of the arc, and neither step by way of it is in the class.
spec fn is_apex(graph: Graph, choice: Arc, node: Int, arc: Arc) -> Bool {
  graph.joins(arc.from, node)
    and graph.joins(node, arc.to)
    and not leads_to(graph, choice, Arc { from: arc.from, to: node })
    and not leads_to(graph, choice, Arc { from: node, to: arc.to })
}

proof fn apex_is_passed_on(graph: Graph, choice: Arc, node: Int, arc: Arc, forced: Arc) {
  require leads_to(graph, choice, forced),
    is_forced(graph, arc, forced),
    is_apex(graph, choice, node, arc)

  claim is_apex(graph, choice, node, forced)

  spec into = Arc { from: forced.from, to: node }
  spec out = Arc { from: node, to: forced.to }
  if arc.from == forced.from {
    if not graph.joins(node, forced.to) { leads_on(graph, choice, forced, into) }
    if leads_to(graph, choice, out) { leads_on(graph, choice, out, Arc { from: node, to: arc.to }) }
  } else {
    if not graph.joins(forced.from, node) { leads_on(graph, choice, forced, out) }
    if leads_to(graph, choice, into) {
      leads_on(graph, choice, into, Arc { from: arc.from, to: node })
    }
  }
}

// This is Golumbic's triangle lemma. The apex of one arc is the apex of its whole class, so it's
// not an end of any arc in that class.
proof fn apex_is_outside(graph: Graph, choice: Arc, node: Int, arc: Arc, other: Arc) {
  require leads_to(graph, choice, arc), leads_to(graph, choice, other)
  require node == other.from or node == other.to

  claim not is_apex(graph, choice, node, arc)

  prove every one: Arc, next: Arc {
    if leads_to(graph, choice, one) and is_forced(graph, one, next) {
      is_apex(graph, choice, node, one) == is_apex(graph, choice, node, next)
    }
  } by {
    leads_on(graph, choice, one, next)
    if is_apex(graph, choice, node, one) { apex_is_passed_on(graph, choice, node, one, next) }
  }

  holds_in_class(
    graph,
    choice,
    each => is_apex(graph, choice, node, each) == is_apex(graph, choice, node, choice),
  )
}

// Two arcs of a class, with at most a taken arc between them, have a direct arc in that class.
proof fn class_has_shortcut(graph: Graph, taken: [Arc], choice: Arc, first: Arc, second: Arc) {
  require is_open(graph, taken, choice),
    leads_to(graph, choice, first),
    leads_to(graph, choice, second)
  require is_at_or_before(taken, first.to, second.from)

  claim leads_to(graph, choice, Arc { from: first.from, to: second.to })

  class_is_open(graph, taken, choice)
  spec nearer = Arc { from: first.from, to: second.from }
  if first.to != second.from { apex_is_outside(graph, choice, second.from, first, second) }

  // The class has an arc to where the second starts, which leaves two steps with nothing between.
  prove leads_to(graph, choice, nearer)
  class_points_one_way(graph, choice, second)
  apex_is_outside(graph, choice, second.to, nearer, second)
  if not graph.joins(first.from, second.to) {
    leads_on(graph, choice, nearer, Arc { from: second.to, to: second.from })
  }
}
