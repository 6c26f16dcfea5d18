// Why the order that's found is the first by the ranking of the edges. If another order reverses
// one of its arcs, then it also reverses a guess that follows the sizes, and ranks no later.
// Without sizes every edge is a tie, so this covers going by node number too.

part of orientation

spec fn directs_each(taken: [Arc], edges: [Arc]) -> Bool {
  every edge in edges {
    has_arc(taken, edge.from, edge.to) or has_arc(taken, edge.to, edge.from)
  }
}

// Each edge that ranks before this one has a direction.
spec fn directs_above(graph: Graph, sizes: [Int]?, taken: [Arc], arc: Arc) -> Bool {
  every a: Int, b: Int {
    if graph.joins(a, b) and ranks_before(sizes, a, b, arc.from, arc.to) {
      has_arc(taken, a, b) or has_arc(taken, b, a)
    }
  }
}

// The guess follows the sizes, was taken in its turn, and ranks no later than the arc.
spec fn outranks(graph: Graph, sizes: [Int]?, taken: [Arc], guess: Arc, arc: Arc) -> Bool {
  opaque

  taken.has(guess)
    and follows_sizes(sizes, guess.from, guess.to)
    and directs_above(graph, sizes, taken, guess)
    and not ranks_before(sizes, arc.from, arc.to, guess.from, guess.to)
}

spec fn lacks_guess(graph: Graph, sizes: [Int]?, taken: [Arc], other: [Arc], arc: Arc) -> Bool {
  any guess: Arc {
    outranks(graph, sizes, taken, guess, arc) and not other.has(guess)
  }
}

// What holds between one guess and the next.
spec fn went_by_rank(graph: Graph, known: [Arc], sizes: [Int]?, taken: [Arc]) -> Bool {
  opaque

  every other: List<Arc>, arc: Arc {
    if fits(graph, known, other) and taken.has(arc) and not other.has(arc) {
      lacks_guess(graph, sizes, taken, other, arc)
    }
  }
}

spec fn is_ranked_order(
  graph: Graph,
  known: [Arc],
  sizes: [Int]?,
  order: Order,
  arcs: [Arc],
) -> Bool {
  order.has_just(arcs) and fits(graph, known, arcs) and went_by_rank(graph, known, sizes, arcs)
}

proof fn starts_ranking(graph: Graph, known: [Arc], sizes: [Int]?, taken: [Arc]) {
  require is_needed(graph, known, [], taken)

  claim went_by_rank(graph, known, sizes, taken)
}

proof fn is_next_in_ranking(graph: Graph, sizes: [Int]?, hints: [Arc], taken: [Arc], at: Int) {
  require every arc: Arc { hints.has(arc) == is_hint(graph, sizes, arc) }
  require is_ranked(sizes, hints), 0 <= at < hints.size, directs_each(taken, hints[..at])

  claim directs_above(graph, sizes, taken, hints[at])

  prove every a: Int, b: Int {
    if graph.joins(a, b) and ranks_before(sizes, a, b, hints[at].from, hints[at].to) {
      has_arc(taken, a, b) or has_arc(taken, b, a)
    }
  }
}

// Each edge that ranks before a guess had a direction by then, so any new arc ranks no sooner.
proof fn still_outranks(
  graph: Graph,
  sizes: [Int]?,
  taken: [Arc],
  after: [Arc],
  guess: Arc,
  arc: Arc,
) {
  require follows_sizes(sizes, guess.from, guess.to), directs_above(graph, sizes, taken, guess)
  require is_consistent(graph, after), keeps(after, taken), after.has(guess), after.has(arc)
  require not taken.has(arc) or not ranks_before(sizes, arc.from, arc.to, guess.from, guess.to)

  claim outranks(graph, sizes, after, guess, arc)

  prove has_arc(after, arc.from, arc.to) and not has_arc(after, arc.to, arc.from)
  prove graph.joins(arc.from, arc.to) and not has_arc(taken, arc.to, arc.from)
}

proof fn still_lacks_guess(
  graph: Graph,
  sizes: [Int]?,
  taken: [Arc],
  after: [Arc],
  other: [Arc],
  lost: Arc,
  arc: Arc,
) {
  require lacks_guess(graph, sizes, taken, other, lost), arc == lost or not taken.has(arc)
  require is_consistent(graph, after), keeps(after, taken), after.has(arc)

  claim lacks_guess(graph, sizes, after, other, arc)

  prove every guess: Arc {
    if outranks(graph, sizes, taken, guess, lost) { outranks(graph, sizes, after, guess, arc) }
  } by {
    still_outranks(graph, sizes, taken, after, guess, arc)
  }
}

proof fn keeps_ranking(
  graph: Graph,
  known: [Arc],
  sizes: [Int]?,
  taken: [Arc],
  guess: Arc,
  after: [Arc],
) {
  require went_by_rank(graph, known, sizes, taken), adds_choice(graph, taken, guess, after)
  require follows_sizes(sizes, guess.from, guess.to), directs_above(graph, sizes, taken, guess)

  claim went_by_rank(graph, known, sizes, after)

  prove every other: List<Arc>, arc: Arc {
    if fits(graph, known, other) and after.has(arc) and not other.has(arc) {
      lacks_guess(graph, sizes, after, other, arc)
    }
  } by {
    if taken.has(arc) {
      still_lacks_guess(graph, sizes, taken, after, other, arc, arc)
    } else if taken.first_where(each => not other.has(each)) is some(lost) {
      still_lacks_guess(graph, sizes, taken, after, other, lost, arc)
    } else if other.has(guess) {
      // Then it would have all that the guess implies.
      partial.order_has_implied(graph, taken, guess, after, other)
    } else {
      still_outranks(graph, sizes, taken, after, guess, arc)
    }
  }
}

proof fn ends_ranking(graph: Graph, sizes: [Int]?, hints: [Arc], taken: [Arc]) {
  require every arc: Arc { hints.has(arc) == is_hint(graph, sizes, arc) }
  require is_consistent(graph, taken), directs_each(taken, hints)

  claim is_order(graph, taken)

  prove every a: Int, b: Int {
    if graph.joins(a, b) { has_arc(taken, a, b) or has_arc(taken, b, a) }
  }
}

spec fn follows_guide(arc: Arc, guide: Order?) -> Bool {
  if guide is some(order) { order.points(arc.from, arc.to) } else { arc.from < arc.to }
}

// Without a guide there are no sizes, so going by node number is going by rank.
spec fn went_by_guide(
  graph: Graph,
  known: [Arc],
  guide: Order?,
  choices: [Arc],
  taken: [Arc],
) -> Bool {
  (every choice in choices { follows_guide(choice, guide) })
    and if guide is none { went_by_rank(graph, known, none, taken) }
}

proof fn keeps_to_guide(
  graph: Graph,
  known: [Arc],
  guide: Order?,
  choices: [Arc],
  taken: [Arc],
  choice: Arc,
  after: [Arc],
) {
  require went_by_guide(graph, known, guide, choices, taken), follows_guide(choice, guide)
  require is_next_edge(graph, taken, choice), adds_choice(graph, taken, choice, after)

  claim went_by_guide(graph, known, guide, choices + [choice], after)

  if guide is none { keeps_ranking(graph, known, none, taken, choice, after) }
}

// The guide has each choice, and so it has all the arcs that they need.
proof fn retraces_order(
  graph: Graph,
  known: [Arc],
  sizes: [Int]?,
  guide: Order,
  choices: [Arc],
  taken: [Arc],
) {
  require any arcs: List<Arc> { is_ranked_order(graph, known, sizes, guide, arcs) }
  require is_order(graph, taken), is_needed(graph, known, choices, taken)
  require every choice in choices { follows_guide(choice, guide) }

  claim went_by_rank(graph, known, sizes, taken)

  prove every arcs: List<Arc> {
    if is_ranked_order(graph, known, sizes, guide, arcs) {
      went_by_rank(graph, known, sizes, taken)
    }
  } by {
    prove every choice in choices { has_arc(arcs, choice.from, choice.to) }
    prove every arc in arcs { taken.has(arc) } by {
      prove has_arc(arcs, arc.from, arc.to) and not has_arc(arcs, arc.to, arc.from)
    }

    ranking_ignores_sequence(graph, known, sizes, arcs, taken)
  }
}

proof fn ranking_ignores_sequence(
  graph: Graph,
  known: [Arc],
  sizes: [Int]?,
  arcs: [Arc],
  relisted: [Arc],
) {
  require went_by_rank(graph, known, sizes, arcs), have_same_arcs(arcs, relisted)

  claim went_by_rank(graph, known, sizes, relisted)

  prove every guess: Arc, arc: Arc {
    if outranks(graph, sizes, arcs, guess, arc) { outranks(graph, sizes, relisted, guess, arc) }
  }
}

// At the first edge where another order differs, the guess that it reverses is on that very edge.
proof fn is_first_in_ranking(
  graph: Graph,
  known: [Arc],
  sizes: [Int]?,
  taken: [Arc],
  order: Order,
) {
  require is_ranked_order(graph, known, sizes, order, taken)

  claim order.is_first_keeping(graph, known, sizes)

  prove every other: List<Arc>, a: Int, b: Int {
    if fits(graph, known, other)
        and order.points(a, b)
        and not has_arc(other, a, b)
        and agree_before(
          sizes,
          (from, to) => order.points(from, to),
          (from, to) => other.has(Arc { from, to }),
          a,
          b,
        ) {
      follows_sizes(sizes, a, b)
    }
  } by {
    // That guess ranks no later than a–b. Nor is it earlier, since the orders agree on those.
    prove every guess: Arc {
      if outranks(graph, sizes, taken, guess, Arc { from: a, to: b }) and not other.has(guess) {
        guess.from == a and guess.to == b
      }
    }
  }
}

// An order that reverses one of this one's arcs has a guess of its own against the sizes, and that
// guess's difference is at least as large as the arc's.
proof fn other_goes_against_sizes(
  graph: Graph,
  known: [Arc],
  sizes: [Int]?,
  taken: List<Arc>,
  other: List<Arc>,
  arc: Arc,
) {
  require went_by_rank(graph, known, sizes, taken), fits(graph, known, taken)
  require fits(graph, known, other), taken.has(arc), not other.has(arc)
  require is_real_list(taken), is_real_list(other)

  claim not guesses_follow_sizes(graph, known, sizes, (a, b) => has_arc(other, a, b))
  claim if goes_down(sizes, arc.from, arc.to) {
    not never_guesses_down(graph, known, sizes, (a, b) => has_arc(other, a, b))
  }

  prove lacks_guess(graph, sizes, taken, other, arc)
  prove every guess: Arc {
    if outranks(graph, sizes, taken, guess, arc) and not other.has(guess) {
      has_arc(other, guess.to, guess.from)
        and can_point(graph, known, guess.from, guess.to)
        and not follows_sizes(sizes, guess.to, guess.from)
        and if goes_down(sizes, arc.from, arc.to) { goes_down(sizes, guess.to, guess.from) }
    }
  }
}

proof fn follows_sizes_if_any_order_does(
  graph: Graph,
  known: [Arc],
  sizes: [Int]?,
  taken: List<Arc>,
  order: Order,
) {
  require is_ranked_order(graph, known, sizes, order, taken), is_real_list(taken)

  claim order.follows_sizes_if_possible(graph, known, sizes)
  claim order.only_guesses_down_if_all_do(graph, known, sizes)

  prove every other: List<Arc>, a: Int, b: Int {
    if fits(graph, known, other) and order.points(a, b) and can_point(graph, known, b, a) {
      (if guesses_follow_sizes(graph, known, sizes, (from, to) => has_arc(other, from, to)) {
        follows_sizes(sizes, a, b)
      })
        and if never_guesses_down(graph, known, sizes, (from, to) => has_arc(other, from, to)) {
          not goes_down(sizes, a, b)
        }
    }
  } by {
    if not has_arc(other, a, b) {
      other_goes_against_sizes(graph, known, sizes, taken, other, Arc { from: a, to: b })
    }
  }
}
