// Finds the first order that keeps some known directions. It settles all that those imply, and then
// guesses at the rest, by node number or by the order that by_size.stet finds.
//
// Following what's forced isn't enough here, since known directions can lead to a cycle of three.
// So this search also takes the direct edge beside any two steps. If the graph has an order at all,
// then an edge that's left after that can still point either way, so no choice is ever undone.

part of orientation

pub type GuidedOrientation =
  | transitive(order: Order, certainty: Certainty)
  | contradiction(chain: List<Arc>)
  | clash(chains: List<List<Arc>>)

// Does the work of both `orient_with` and `orient_by_size`, once their arguments have been checked.
pub fn orient_guided(graph: Graph, known: [Arc], sizes: [Int]?) -> GuidedOrientation {
  proved require are_edges(graph, known) and is_sorted_without_repeats(known)
  proved require has_size_for_each(graph, sizes)
  claim is_right(graph, known, sizes, result)

  var search = match take settle(graph, known) {
    :kept(so_far) => so_far
    :contradiction(chain) => {
      proof rules_out_arcs(graph, chain)
      return :contradiction(chain)
    }
    :clash(chains) => {
      proof clash_rules_out_orders(graph, known, chains)
      return :clash(chains)
    }
  }

  proof needed_arcs_are_settled(graph, known, search.trail.arcs)
  settled = search.taken_arcs(graph)

  // Free choices go by node number, so with sizes the order is found first, and then retraced.
  guide = if sizes is some(given) {
    some((copy search).order_by_size(graph, given, proof_only(known)))
  } else {
    none
  }

  free_choices = search.choose_the_rest(graph, guide, proof_only(known))
  spec all = search.trail.arcs
  order = Order { later: take search.unused_into }
  proof if guide is some(ranked) {
    retraces_order(graph, known, sizes, ranked, free_choices, all)
  }

  proof explains_order(graph, known, free_choices, all, order)
  proof is_first_in_ranking(graph, known, sizes, all, order)
  proof follows_sizes_if_any_order_does(graph, known, sizes, all, order)
  :transitive(order, Certainty { settled, free_choices })
}

type Settling = kept(Search) | contradiction(List<Arc>) | clash(List<List<Arc>>)

// Takes the known directions and all that follows from them, and makes no guess.
fn settle(graph: Graph, known: [Arc]) -> Settling {
  proved require are_edges(graph, known) and is_sorted_without_repeats(known)
  claim if result is :kept(search) {
    search.matches(graph)
      and can_be_oriented(graph)
      and is_consistent(graph, search.trail.arcs)
      and keeps(search.trail.arcs, known)
      and is_needed(graph, known, [], search.trail.arcs)
  }

  claim if result is :contradiction(chain) { is_plain_contradiction(graph, chain) }
  claim if result is :clash(chains) { clashes(graph, known, chains) and can_be_oriented(graph) }

  match take orient(graph) {
    :transitive(_) => {}
    :contradiction(chain) => return :contradiction(chain)
  }

  var search = Search(graph)
  for at, arc in known {
    invariant search.matches(graph) and is_consistent(graph, search.trail.arcs)
    invariant has_first_steps(graph, known, search.trail.arcs)
    invariant keeps(search.trail.arcs, known[..at])
      and is_needed(graph, known, [], search.trail.arcs)

    if search.has_taken(arc.reversed()) { return :clash(search.clash_over(graph, known, arc)) }
    if not search.has_taken(arc) {
      spec taken = search.trail.arcs
      search.add_with_implied(graph, arc)
      proof keeps_first_steps(graph, known, taken, arc, search.trail.arcs)
      proof stays_needed(graph, known, [], taken, arc, search.trail.arcs)
    }
  }

  :kept(search)
}

// Returns the arcs that have been taken, which may leave some edges undirected.
fn Search.taken_arcs(self, graph: Graph) -> ArcSet {
  proved require @matches(graph) and are_edges(graph, @trail.arcs)
  claim every a: Int, b: Int { result.holds(a, b) == has_arc(@trail.arcs, a, b) }
  claim result.ends_at_nodes()

  graph.arcs().without(@unused_from)
}

// Directs each edge that's still undirected, by node number, and returns those choices. Each points
// as it does in the guide, or without one from the lower node to the higher.
fn Search.choose_the_rest(
  edit self,
  graph: Graph,
  guide: Order?,
  known: ProofOnly<[Arc]>,
) -> List<Arc> {
  proved require @matches(graph) and can_be_oriented(graph) and is_consistent(graph, @trail.arcs)
  proved require keeps(@trail.arcs, known) and is_needed(graph, known, [], @trail.arcs)
  proved require if guide is some(order) { order.orients(graph) }
  claim @matches(graph)
    and fits(graph, known, @trail.arcs)
    and has_chosen(graph, known, result, @trail.arcs)
    and went_by_guide(graph, known, guide, result, @trail.arcs)

  var choices = List<Arc>()
  proof starts_choosing(graph, known, @trail.arcs)
  proof starts_ranking(graph, known, none, @trail.arcs)
  for from in 0..graph.node_count() {
    invariant directs_up_to(graph, @trail.arcs, from, 0)

    targets = graph.neighbors(from)
    for at, to in targets {
      invariant @matches(graph) and has_chosen(graph, known, choices, @trail.arcs)
      invariant went_by_guide(graph, known, guide, choices, @trail.arcs)
      invariant directs_up_to(
        graph,
        @trail.arcs,
        from,
        if at < targets.size { targets[at] } else { graph.node_count() },
      )

      arc = Arc { from, to }
      prove graph.joins(from, to)
      prove @has_taken(arc) == has_arc(@trail.arcs, from, to)
        and @has_taken(arc.reversed()) == has_arc(@trail.arcs, to, from)
      if @has_taken(arc) or @has_taken(arc.reversed()) { continue }
      spec taken = @trail.arcs
      proof open_edge_is_next(graph, taken, arc)
      choice = point_by(guide, arc, proof_only(graph))
      @add_with_implied(graph, choice)
      proof keeps_choosing(graph, known, choices, taken, choice, @trail.arcs)
      proof keeps_to_guide(graph, known, guide, choices, taken, choice, @trail.arcs)
      prove directs_up_to(graph, @trail.arcs, from, to + 1)
      choices.push(choice)
    }
  }

  proof is_order_at_end(graph, @trail.arcs)
  choices
}

fn point_by(guide: Order?, rising: Arc, graph: ProofOnly<Graph>) -> Arc {
  proved require rising.from < rising.to and graph.joins(rising.from, rising.to)
  proved require if guide is some(order) { order.orients(graph) }
  claim result == rising or result == Arc { from: rising.to, to: rising.from }
  claim follows_guide(result, guide)

  if guide is some(order) and order.precedes(rising.to, rising.from) {
    rising.reversed()
  } else {
    rising
  }
}

// Takes an arc, and all that follows from it by forcing or by two steps.
fn Search.add_with_implied(edit self, graph: Graph, choice: Arc) {
  spec before = (old @trail).arcs

  proved require @matches(graph) and is_open(graph, @trail.arcs, choice)
  claim @matches(graph) and adds_choice(graph, before, choice, @trail.arcs)

  var at = @trail.arcs.size
  @add(graph, choice, cause: at)
  proof starts_following(graph, before, choice, @trail.arcs)
  while at < @trail.arcs.size {
    decreases graph.node_count() * graph.node_count() - at

    // Only implied arcs have been taken, and the first `at` of them have been followed.
    invariant @matches(graph) and is_following(graph, before, choice, @trail.arcs, at)

    proof trails.has_limited_size(@trail, graph)
    spec so_far = @trail.arcs
    @add_implied_by(graph, at)
    proof keeps_following(graph, before, choice, so_far, @trail.arcs, at)
    at += 1
  }

  proof ends_following(graph, before, choice, @trail.arcs)
}

// a->b implies a->c if b and c have no edge, or if b->c has been taken. Those are just the cases
// where b->c isn't an unused arc, so one scan finds both. It's the same for the arcs that enter b.
fn Search.add_implied_by(edit self, graph: Graph, cause: Size) {
  spec before = old @trail

  proved require @matches(graph) and are_edges(graph, @trail.arcs) and cause < @trail.arcs.size
  claim @matches(graph) and adds_next(graph, before.arcs, cause, @trail.arcs)

  arc = @trail.arcs[cause]

  @unused_from.compact(arc.from)
  targets = @unused_from.targets_outside(arc.from, @unused_from, arc.to)
  for at, to in targets {
    invariant @matches(graph) and @trail.extends(before)
    invariant every a: Int, b: Int {
      @trail.points(a, b)
        == (before.points(a, b) or a == arc.from and any i in 0..at { targets[i] == b })
    }

    @add(graph, Arc { ..arc, to }, cause)
  }

  spec middle = @trail
  prove every a: Int, b: Int {
    middle.points(a, b)
      == (before.points(a, b) or a == arc.from and is_next(graph, before.arcs, arc, a, b))
  }

  @unused_into.compact(arc.to)
  sources = @unused_into.targets_outside(arc.to, @unused_into, arc.from)
  for at, from in sources {
    invariant @matches(graph) and @trail.extends(before)
    invariant every a: Int, b: Int {
      @trail.points(a, b)
        == (middle.points(a, b) or b == arc.to and any i in 0..at { sources[i] == a })
    }

    @add(graph, Arc { ..arc, from }, cause)
  }

  prove every a: Int, b: Int {
    @trail.points(a, b)
      == (middle.points(a, b) or b == arc.to and is_next(graph, before.arcs, arc, a, b))
  }
}
