// Why following the trail takes all that a choice implies, and nothing else.

part of orientation

// The edge from a to b is forced by the arc, or is the direct edge beside it and a taken one.
spec fn is_next(graph: Graph, taken: [Arc], arc: Arc, a: Int, b: Int) -> Bool {
  graph.joins(a, b)
    and (a == arc.from and (not graph.joins(arc.to, b) or has_arc(taken, arc.to, b))
      or b == arc.to and (not graph.joins(a, arc.from) or has_arc(taken, a, arc.from)))
}

spec fn adds_next(graph: Graph, taken: [Arc], at: Int, after: [Arc]) -> Bool {
  0 <= at < taken.size <= after.size
    and (every i in 0..taken.size { after[i] == taken[i] })
    and every a: Int, b: Int {
      has_arc(after, a, b) == (has_arc(taken, a, b) or is_next(graph, taken, taken[at], a, b))
    }
}

// The arcs are all implied, and what follows from the first `done` of them has been taken.
spec fn is_following(graph: Graph, before: [Arc], choice: Arc, arcs: [Arc], done: Int) -> Bool {
  0 <= done <= arcs.size
    and are_edges(graph, arcs)
    and keeps(arcs, before)
    and arcs.has(choice)
    and (every arc in arcs { is_implied(graph, before, choice, arc) })
    and (every i in 0..done {
      every forced: Arc {
        if is_forced(graph, arcs[i], forced) { arcs.has(forced) }
      }
    })
    and every i in 0..done {
      every j in 0..done {
        if arcs[i].to == arcs[j].from { has_arc(arcs, arcs[i].from, arcs[j].to) }
      }
    }
}

proof fn starts_following(graph: Graph, before: [Arc], choice: Arc, arcs: [Arc]) {
  require is_open(graph, before, choice), arcs == before + [choice]

  claim is_following(graph, before, choice, arcs, before.size)

  partial.choice_is_implied(graph, before, choice)
  prove every arc in before { has_arc(before, arc.from, arc.to) }
}

proof fn next_is_implied(
  graph: Graph,
  before: [Arc],
  choice: Arc,
  arcs: [Arc],
  arc: Arc,
  next: Arc,
) {
  require is_open(graph, before, choice),
    every each in arcs { is_implied(graph, before, choice, each) }
  require arcs.has(arc), is_next(graph, arcs, arc, next.from, next.to)

  claim is_implied(graph, before, choice, next)

  partial.implied_arc_is_closed(graph, before, choice, arc)
  if next.from == arc.from and has_arc(arcs, arc.to, next.to) {
    partial.two_steps_are_implied(graph, before, choice, arc, Arc { from: arc.to, to: next.to })
  } else if next.to == arc.to and has_arc(arcs, next.from, arc.from) {
    // The taken arc may come first instead.
    partial.two_steps_are_implied(graph, before, choice, Arc { from: next.from, to: arc.from }, arc)
  }
}

proof fn keeps_following(
  graph: Graph,
  before: [Arc],
  choice: Arc,
  arcs: [Arc],
  after: [Arc],
  at: Int,
) {
  require is_open(graph, before, choice), is_following(graph, before, choice, arcs, at)
  require adds_next(graph, arcs, at, after)

  claim is_following(graph, before, choice, after, at + 1)

  prove every next in after {
    is_implied(graph, before, choice, next) and graph.joins(next.from, next.to)
  } by {
    prove has_arc(after, next.from, next.to)
    if not arcs.has(next) { next_is_implied(graph, before, choice, arcs, arcs[at], next) }
  }

  prove every i in 0..=at {
    every j in 0..=at {
      if arcs[i].to == arcs[j].from { has_arc(after, arcs[i].from, arcs[j].to) }
    }
  } by {
    partial.two_steps_are_implied(graph, before, choice, arcs[i], arcs[j])
    partial.implied_arc_is_closed(graph, before, choice, Arc { from: arcs[i].from, to: arcs[j].to })
  }
}

proof fn ends_following(graph: Graph, before: [Arc], choice: Arc, arcs: [Arc]) {
  require is_following(graph, before, choice, arcs, arcs.size)

  claim adds_choice(graph, before, choice, arcs)
}
