// Finds the first order that keeps some known directions.
//
// Following what's forced isn't enough here, since known directions can lead to a cycle of three.
// So this search also takes the direct edge beside any two steps. If the graph has an order at all,
// then an edge that's left after that can still point either way, so no choice is ever undone.

part of orientation

// About this many hints are tried while a row loads from memory.
const hints_ahead = 8

pub type GuidedOrientation =
  | transitive(order: Order, certainty: Certainty)
  | contradiction(chain: List<Arc>)
  | clash(chains: List<List<Arc>>)

// Says which of an order's arcs follow from the known directions, and where it guessed.
//
// An edge is a free choice if it could still point either way, given the known directions and the
// order's directions on all earlier edges. They're listed by lower node, and then by higher.
// `settled` is private because, unlike any Order that a caller gets, it may leave edges undirected.
pub type Certainty { settled: Order, pub readonly free_choices: List<Arc> }

// Whether every order that keeps the known directions has this arc.
pub fn Certainty.is_settled(self, arc: Arc) -> Bool {
  claim result == @settles(arc.from, arc.to)

  @settled.precedes(arc.from, arc.to)
}

// Returns the settled arcs, sorted by `from` and then by `to`.
pub fn Certainty.settled_arcs(self) -> List<Arc> {
  claim every arc: Arc { result.has(arc) == @settles(arc.from, arc.to) }
  claim is_sorted_without_repeats(result)

  @settled.arcs()
}

pub fn orient_with(graph: Graph, known: [Arc], sizes: [Int]?) -> GuidedOrientation {
  proved require are_edges(graph, known) and is_sorted_without_repeats(known)
  proved require has_size_for_each(graph, sizes)
  claim if result is :transitive(order, certainty) {
    is_answer(graph, known, sizes, order, certainty)
  }

  claim if result is :contradiction(chain) {
    contradicts(graph, chain) and identical(orient(graph), :contradiction(chain))
  }

  claim if result is :clash(chains) { clashes(graph, known, chains) and can_be_oriented(graph) }

  var search = match take settle(graph, known) {
    :kept(so_far) => so_far
    :contradiction(chain) => return :contradiction(chain)
    :clash(chains) => return :clash(chains)
  }

  proof needed_arcs_are_settled(graph, known, search.trail.arcs)
  settled = search.order_so_far(graph)

  // Free choices go by node number, so with sizes the order is found first, and then retraced.
  guide = if sizes is some(given) {
    some((copy search).order_by_size(graph, given, proof_only(known)))
  } else {
    none
  }

  free_choices = search.choose_the_rest(graph, guide, proof_only(known))
  spec all = search.trail.arcs
  order = Order { later: take search.unused_into }
  proof if guide is some(ranked) {
    retraces_order(graph, known, sizes, ranked, free_choices, all)
  }

  proof explains_order(graph, known, free_choices, all, order)
  proof is_first_in_ranking(graph, known, sizes, all, order)
  proof follows_sizes_if_any_order_does(graph, known, sizes, all, order)
  :transitive(order, Certainty { settled, free_choices })
}

type Settling = kept(Search) | contradiction(List<Arc>) | clash(List<List<Arc>>)

// Takes the known directions and all that follows from them, and makes no guess.
fn settle(graph: Graph, known: [Arc]) -> Settling {
  proved require are_edges(graph, known) and is_sorted_without_repeats(known)
  claim if result is :kept(search) {
    search.matches(graph)
      and can_be_oriented(graph)
      and is_consistent(graph, search.trail.arcs)
      and keeps(search.trail.arcs, known)
      and is_needed(graph, known, [], search.trail.arcs)
  }

  claim if result is :contradiction(chain) {
    contradicts(graph, chain) and identical(orient(graph), :contradiction(chain))
  }

  claim if result is :clash(chains) { clashes(graph, known, chains) and can_be_oriented(graph) }

  match take orient(graph) {
    :transitive(_) => {}
    :contradiction(chain) => return :contradiction(chain)
  }

  var search = Search(graph)
  for at, arc in known {
    invariant search.matches(graph) and is_consistent(graph, search.trail.arcs)
    invariant has_first_steps(graph, known, search.trail.arcs)
    invariant keeps(search.trail.arcs, known[..at])
      and is_needed(graph, known, [], search.trail.arcs)

    if search.has_taken(arc.reversed()) { return :clash(search.clash_over(graph, known, arc)) }
    if not search.has_taken(arc) {
      spec taken = search.trail.arcs
      search.add_with_implied(graph, arc)
      proof keeps_first_steps(graph, known, taken, arc, search.trail.arcs)
      proof stays_needed(graph, known, [], taken, arc, search.trail.arcs)
    }
  }

  :kept(search)
}

// Returns the arcs that have been taken, which may leave some edges undirected.
fn Search.order_so_far(self, graph: Graph) -> Order {
  proved require @matches(graph) and are_edges(graph, @trail.arcs)
  claim every a: Int, b: Int { result.points(a, b) == has_arc(@trail.arcs, a, b) }

  Order { later: graph.arcs().without(@unused_from) }
}

// Guesses at each edge that's still undirected, with the largest differences in size first. What a
// guess implies is taken whatever the sizes say, or else two steps might have no direct edge.
fn Search.order_by_size(take self, graph: Graph, sizes: [Int], known: ProofOnly<[Arc]>) -> Order {
  proved require @matches(graph) and can_be_oriented(graph) and is_consistent(graph, @trail.arcs)
  proved require keeps(@trail.arcs, known) and is_needed(graph, known, [], @trail.arcs)
  proved require sizes.size == graph.node_count()
  claim result.orients(graph)
  claim any arcs: List<Arc> { is_ranked_order(graph, known, sizes, result, arcs) }

  hints = ranked_hints(graph, sizes)

  // No order that fits reverses a settled arc.
  proof starts_ranking(graph, known, sizes, @trail.arcs)
  for at, hint in hints {
    invariant @matches(graph) and is_consistent(graph, @trail.arcs) and keeps(@trail.arcs, known)
    invariant went_by_rank(graph, known, sizes, @trail.arcs)
    invariant directs_each(@trail.arcs, hints[..at])

    @prefetch(hints[at..])
    prove graph.joins(hint.from, hint.to)
    if @has_taken(hint) or @has_taken(hint.reversed()) { continue }
    spec taken = @trail.arcs
    proof is_next_in_ranking(graph, sizes, hints, taken, at)
    @add_with_implied(graph, hint)
    proof keeps_ranking(graph, known, sizes, taken, hint, @trail.arcs)
  }

  spec all = @trail.arcs
  proof ends_ranking(graph, sizes, hints, all)
  order = Order { later: take @unused_into }
  prove is_ranked_order(graph, known, sizes, order, all)
  order
}

// The ranking jumps all over the graph, so in a large one most of the time would go on waiting for
// memory. This starts loading the rows of hints that are a little way ahead.
fn Search.prefetch(self, coming: [Arc]) {
  if coming.size <= 2 * hints_ahead { return }
  soon = coming[hints_ahead]
  later = coming[2 * hints_ahead]
  @unused_from.prefetch(soon.from, later.from)
  @unused_from.prefetch(soon.to, later.to)
  @unused_into.prefetch(soon.from, later.from)
  @unused_into.prefetch(soon.to, later.to)
}

// Directs each edge that's still undirected, by node number, and returns those choices. Each points
// as it does in the guide, or without one from the lower node to the higher.
fn Search.choose_the_rest(
  edit self,
  graph: Graph,
  guide: Order?,
  known: ProofOnly<[Arc]>,
) -> List<Arc> {
  proved require @matches(graph) and can_be_oriented(graph) and is_consistent(graph, @trail.arcs)
  proved require keeps(@trail.arcs, known) and is_needed(graph, known, [], @trail.arcs)
  proved require if guide is some(order) { order.orients(graph) }
  claim @matches(graph)
    and fits(graph, known, @trail.arcs)
    and has_chosen(graph, known, result, @trail.arcs)
    and went_by_guide(graph, known, guide, result, @trail.arcs)

  var choices = List<Arc>()
  proof starts_choosing(graph, known, @trail.arcs)
  proof starts_ranking(graph, known, none, @trail.arcs)
  for from in 0..graph.node_count() {
    invariant directs_up_to(graph, @trail.arcs, from, 0)

    targets = graph.neighbors(from)
    for at, to in targets {
      invariant @matches(graph) and has_chosen(graph, known, choices, @trail.arcs)
      invariant went_by_guide(graph, known, guide, choices, @trail.arcs)
      invariant directs_up_to(
        graph,
        @trail.arcs,
        from,
        if at < targets.size { targets[at] } else { graph.node_count() },
      )

      arc = Arc { from, to }
      prove graph.joins(from, to)
      prove @has_taken(arc) == has_arc(@trail.arcs, from, to)
        and @has_taken(arc.reversed()) == has_arc(@trail.arcs, to, from)
      if @has_taken(arc) or @has_taken(arc.reversed()) { continue }
      spec taken = @trail.arcs
      proof open_edge_is_next(graph, taken, arc)
      choice = point_by(guide, arc, proof_only(graph))
      @add_with_implied(graph, choice)
      proof keeps_choosing(graph, known, choices, taken, choice, @trail.arcs)
      proof keeps_to_guide(graph, known, guide, choices, taken, choice, @trail.arcs)
      prove directs_up_to(graph, @trail.arcs, from, to + 1)
      choices.push(choice)
    }
  }

  proof is_order_at_end(graph, @trail.arcs)
  choices
}

fn point_by(guide: Order?, rising: Arc, graph: ProofOnly<Graph>) -> Arc {
  proved require rising.from < rising.to and graph.joins(rising.from, rising.to)
  proved require if guide is some(order) { order.orients(graph) }
  claim result == rising or result == Arc { from: rising.to, to: rising.from }
  claim follows_guide(result, guide)

  if guide is some(order) and order.precedes(rising.to, rising.from) {
    rising.reversed()
  } else {
    rising
  }
}

// Takes an arc, and all that follows from it by forcing or by two steps.
fn Search.add_with_implied(edit self, graph: Graph, choice: Arc) {
  spec before = (old @trail).arcs

  proved require @matches(graph) and is_open(graph, @trail.arcs, choice)
  claim @matches(graph) and adds_choice(graph, before, choice, @trail.arcs)

  var at = @trail.arcs.size
  @add(graph, choice, cause: at)
  proof starts_following(graph, before, choice, @trail.arcs)
  while at < @trail.arcs.size {
    decreases graph.node_count() * graph.node_count() - at

    // Only implied arcs have been taken, and the first `at` of them have been followed.
    invariant @matches(graph) and is_following(graph, before, choice, @trail.arcs, at)

    proof trails.has_limited_size(@trail, graph)
    spec so_far = @trail.arcs
    @add_implied_by(graph, at)
    proof keeps_following(graph, before, choice, so_far, @trail.arcs, at)
    at += 1
  }

  proof ends_following(graph, before, choice, @trail.arcs)
}

// a->b implies a->c if b and c have no edge, or if b->c has been taken. Those are just the cases
// where b->c isn't an unused arc, so one scan finds both. It's the same for the arcs that enter b.
fn Search.add_implied_by(edit self, graph: Graph, cause: Size) {
  spec before = old @trail

  proved require @matches(graph) and are_edges(graph, @trail.arcs) and cause < @trail.arcs.size
  claim @matches(graph) and adds_next(graph, before.arcs, cause, @trail.arcs)

  arc = @trail.arcs[cause]

  @unused_from.compact(arc.from)
  targets = @unused_from.targets_outside(arc.from, @unused_from, arc.to)
  for at, to in targets {
    invariant @matches(graph) and @trail.extends(before)
    invariant every a: Int, b: Int {
      @trail.points(a, b)
        == (before.points(a, b) or a == arc.from and any i in 0..at { targets[i] == b })
    }

    @add(graph, Arc { ..arc, to }, cause)
  }

  spec middle = @trail
  prove every a: Int, b: Int {
    middle.points(a, b)
      == (before.points(a, b) or a == arc.from and is_next(graph, before.arcs, arc, a, b))
  }

  @unused_into.compact(arc.to)
  sources = @unused_into.targets_outside(arc.to, @unused_into, arc.from)
  for at, from in sources {
    invariant @matches(graph) and @trail.extends(before)
    invariant every a: Int, b: Int {
      @trail.points(a, b)
        == (middle.points(a, b) or b == arc.to and any i in 0..at { sources[i] == a })
    }

    @add(graph, Arc { ..arc, from }, cause)
  }

  prove every a: Int, b: Int {
    @trail.points(a, b)
      == (middle.points(a, b) or b == arc.to and is_next(graph, before.arcs, arc, a, b))
  }
}

// The claims are written in these terms.

// The order keeps the known directions, it's the first that does, and its arcs are marked rightly.
pub spec fn is_answer(
  graph: Graph,
  known: [Arc],
  sizes: [Int]?,
  order: Order,
  certainty: Certainty,
) -> Bool {
  opaque

  order.orients(graph)
    and order.is_first_keeping(graph, known, sizes)
    and order.follows_sizes_if_possible(graph, known, sizes)
    and order.only_guesses_down_if_all_do(graph, known, sizes)
    and certainty.has_settled_arcs(graph, known)
    and order.has_free_choices(graph, known, certainty.free_choices)
    and if sizes is none {
      every arc in certainty.free_choices { arc.from < arc.to }
    }
}

pub spec fn Order.is_first_keeping(self, graph: Graph, known: [Arc], sizes: [Int]?) -> Bool {
  (every arc in known { @points(arc.from, arc.to) })
    and comes_first(graph, known, sizes, (a, b) => @points(a, b))
}

// If all the guesses of some order follow the sizes, so do all of this one's.
pub spec fn Order.follows_sizes_if_possible(
  self,
  graph: Graph,
  known: [Arc],
  sizes: [Int]?,
) -> Bool {
  if can_follow_sizes(graph, known, sizes) {
    guesses_follow_sizes(graph, known, sizes, (a, b) => @points(a, b))
  }
}

// If some order has no guess from a larger size to a smaller, this one has none either.
pub spec fn Order.only_guesses_down_if_all_do(
  self,
  graph: Graph,
  known: [Arc],
  sizes: [Int]?,
) -> Bool {
  if can_avoid_guessing_down(graph, known, sizes) {
    never_guesses_down(graph, known, sizes, (a, b) => @points(a, b))
  }
}

pub spec fn Certainty.settles(self, a: Int, b: Int) -> Bool { @settled.points(a, b) }

// An arc is called settled exactly when no order that keeps the known directions reverses it.
pub spec fn Certainty.has_settled_arcs(self, graph: Graph, known: [Arc]) -> Bool {
  every a: Int, b: Int {
    @settles(a, b) == (graph.joins(a, b) and not can_point(graph, known, b, a))
  }
}

pub spec fn Order.has_free_choices(self, graph: Graph, known: [Arc], choices: [Arc]) -> Bool {
  is_sorted_by_edge(choices) and every arc: Arc {
    choices.has(arc) == (@points(arc.from, arc.to) and @could_turn(graph, known, arc))
  }
}

// Another order keeps the known directions, agrees on all earlier edges, and reverses this arc.
pub spec fn Order.could_turn(self, graph: Graph, known: [Arc], arc: Arc) -> Bool {
  any arcs: List<Arc> {
    fits(graph, known, arcs) and has_arc(arcs, arc.to, arc.from) and every a: Int, b: Int {
      if @points(a, b) and is_earlier_edge(a, b, arc.from, arc.to) { has_arc(arcs, a, b) }
    }
  }
}
