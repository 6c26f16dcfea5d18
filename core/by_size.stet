// Finishes an order by the nodes' sizes, once the known directions are settled.

part of orientation

// About this many hints are tried while a row loads from memory.
const hints_ahead = 8

// Guesses at each edge that's still undirected, with the largest differences in size first. What a
// guess implies is taken whatever the sizes say, or else two steps might have no direct edge.
fn Search.order_by_size(take self, graph: Graph, sizes: [Int], known: ProofOnly<[Arc]>) -> Order {
  proved require @matches(graph) and can_be_oriented(graph) and is_consistent(graph, @trail.arcs)
  proved require keeps(@trail.arcs, known) and is_needed(graph, known, [], @trail.arcs)
  proved require sizes.size == graph.node_count()
  claim result.orients(graph)
  claim any arcs: List<Arc> { is_ranked_order(graph, known, sizes, result, arcs) }

  hints = ranked_hints(graph, sizes)

  // No order that fits reverses a settled arc.
  proof starts_ranking(graph, known, sizes, @trail.arcs)
  for at, hint in hints {
    invariant @matches(graph) and is_consistent(graph, @trail.arcs) and keeps(@trail.arcs, known)
    invariant went_by_rank(graph, known, sizes, @trail.arcs)
    invariant directs_each(@trail.arcs, hints[..at])

    @prefetch(hints[at..])
    prove graph.joins(hint.from, hint.to)
    if @has_taken(hint) or @has_taken(hint.reversed()) { continue }
    spec taken = @trail.arcs
    proof is_next_in_ranking(graph, sizes, hints, taken, at)
    @add_with_implied(graph, hint)
    proof keeps_ranking(graph, known, sizes, taken, hint, @trail.arcs)
  }

  spec all = @trail.arcs
  proof ends_ranking(graph, sizes, hints, all)
  order = Order { later: take @unused_into }
  prove is_ranked_order(graph, known, sizes, order, all)
  order
}

// The ranking jumps all over the graph, so in a large one most of the time would go on waiting for
// memory. This starts loading the rows of hints that are a little way ahead.
fn Search.prefetch(self, coming: [Arc]) {
  if coming.size <= 2 * hints_ahead { return }
  soon = coming[hints_ahead]
  later = coming[2 * hints_ahead]
  @unused_from.prefetch(soon.from, later.from)
  @unused_from.prefetch(soon.to, later.to)
  @unused_into.prefetch(soon.from, later.from)
  @unused_into.prefetch(soon.to, later.to)
}
