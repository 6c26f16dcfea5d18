// Finds the first order that keeps some known directions.
//
// Following what's forced isn't enough here, since known directions can lead to a cycle of three.
// So this search also takes the direct edge beside any two steps. If the graph has an order at all,
// then an edge that's left after that can still point either way, so no choice is ever undone.

part of orientation

pub type GuidedOrientation =
  | transitive(order: Order, certainty: Certainty)
  | contradiction(chain: List<Arc>)
  | clash(chains: List<List<Arc>>)

// Says which of an order's arcs follow from the known directions, and where it guessed.
//
// An edge is a free choice if it could still point either way, given the known directions and the
// order's directions on all earlier edges. They're listed by lower node, and then by higher.
pub type Certainty { settled: Order, pub readonly free_choices: List<Arc> }

// Whether every order that keeps the known directions has this arc.
pub fn Certainty.is_settled(self, arc: Arc) -> Bool { @settled.precedes(arc.from, arc.to) }

// Returns the settled arcs, sorted by `from` and then by `to`.
pub fn Certainty.settled_arcs(self) -> List<Arc> { @settled.arcs() }

pub fn orient_with(graph: Graph, known: [Arc]) -> GuidedOrientation {
  proved require are_edges(graph, known) and is_sorted_without_repeats(known)
  claim if result is :contradiction(chain) { contradicts(graph, chain) }
  claim if result is :clash(chains) { clashes(graph, known, chains) and can_be_oriented(graph) }

  match take orient(graph) {
    :transitive(_) => {}
    :contradiction(chain) => return :contradiction(chain)
  }

  var search = Search(graph)
  for arc in known {
    invariant search.matches(graph) and is_consistent(graph, search.trail.arcs)
    invariant has_first_steps(graph, known, search.trail.arcs)

    if search.has_taken(arc.reversed()) { return :clash(search.clash_over(graph, known, arc)) }
    if not search.has_taken(arc) {
      spec taken = search.trail.arcs
      search.add_with_implied(graph, arc)
      proof keeps_first_steps(graph, known, taken, arc, search.trail.arcs)
    }
  }

  settled = search.order_so_far(graph)
  free_choices = search.choose_the_rest(graph)
  :transitive(Order { later: take search.unused_into }, Certainty { settled, free_choices })
}

// Returns the arcs that have been taken, which may leave some edges undirected.
fn Search.order_so_far(self, graph: Graph) -> Order {
  var later = List<NodeSet>()
  for from, row in graph.neighbors() {
    var taken = NodeSet()
    for to in row.outside(@unused_from[from]) { taken.add(to) }
    later.push(taken)
  }

  Order { later }
}

// Points each edge that's still undirected from its lower node to its higher one, and returns those
// choices.
fn Search.choose_the_rest(edit self, graph: Graph) -> List<Arc> {
  var choices = List<Arc>()
  for from, row in graph.neighbors() {
    for to in row.list() {
      arc = Arc { from, to }
      if @has_taken(arc) or @has_taken(arc.reversed()) { continue }
      @add_with_implied(graph, arc)
      choices.push(arc)
    }
  }

  choices
}

// Takes an arc, and all that follows from it by forcing or by two steps.
fn Search.add_with_implied(edit self, graph: Graph, choice: Arc) {
  spec before = (old @trail).arcs

  proved require @matches(graph) and is_open(graph, @trail.arcs, choice)
  claim @matches(graph) and adds_choice(graph, before, choice, @trail.arcs)

  var at = @trail.arcs.size
  @add(graph, choice, cause: at)
  proof starts_following(graph, before, choice, @trail.arcs)
  while at < @trail.arcs.size {
    decreases graph.node_count() * graph.node_count() - at
    invariant @matches(graph) and is_following(graph, before, choice, @trail.arcs, at)

    proof trails.has_limited_size(@trail, graph)
    spec so_far = @trail.arcs
    @add_implied_by(graph, at)
    proof keeps_following(graph, before, choice, so_far, @trail.arcs, at)
    at += 1
  }

  proof ends_following(graph, before, choice, @trail.arcs)
}

// a->b implies a->c if b and c have no edge, or if b->c has been taken. Those are just the cases
// where b->c isn't an unused arc, so one scan finds both. It's the same for the arcs that enter b.
fn Search.add_implied_by(edit self, graph: Graph, cause: Size) {
  spec before = old @trail

  proved require @matches(graph) and are_edges(graph, @trail.arcs) and cause < @trail.arcs.size
  claim @matches(graph) and adds_next(graph, before.arcs, cause, @trail.arcs)

  arc = @trail.arcs[cause]
  prove @trail.points(arc.from, arc.to) and graph.joins(arc.from, arc.to)

  @unused_from[arc.from].compact()
  targets = @unused_from[arc.from].outside(@unused_from[arc.to])
  for at, to in targets {
    invariant @matches(graph) and @trail.extends(before)
    invariant every a: Int, b: Int {
      @trail.points(a, b)
        == (before.points(a, b) or a == arc.from and any i in 0..at { targets[i] == b })
    }

    @add(graph, Arc { ..arc, to }, cause)
  }

  spec middle = @trail
  prove every a: Int, b: Int {
    middle.points(a, b)
      == (before.points(a, b) or a == arc.from and is_next(graph, before.arcs, arc, a, b))
  }

  @unused_into[arc.to].compact()
  sources = @unused_into[arc.to].outside(@unused_into[arc.from])
  for at, from in sources {
    invariant @matches(graph) and @trail.extends(before)
    invariant every a: Int, b: Int {
      @trail.points(a, b)
        == (middle.points(a, b) or b == arc.to and any i in 0..at { sources[i] == a })
    }

    @add(graph, Arc { ..arc, from }, cause)
  }

  prove every a: Int, b: Int {
    @trail.points(a, b)
      == (middle.points(a, b) or b == arc.to and is_next(graph, before.arcs, arc, a, b))
  }
}
