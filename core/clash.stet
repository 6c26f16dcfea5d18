// Explains why a known direction can't be kept along with the others.

part of orientation

// The search has taken the reverse of `refused`. So there's a path from its end back to its start,
// in which a known direction forces each step. That path and `refused` make the loop.
fn Search.clash_over(self, graph: Graph, known: [Arc], refused: Arc) -> List<List<Arc>> {
  spec taken = @trail.arcs

  proved require @matches(graph)
    and is_consistent(graph, taken)
    and has_first_steps(graph, known, taken)
  proved require are_edges(graph, known) and is_sorted_without_repeats(known)
  proved require known.has(refused) and has_arc(taken, refused.to, refused.from)
  claim clashes(graph, known, result)

  forced = all_forced_by(graph, known)
  steps = @steps_toward(graph, forced, refused.from)

  var chains = List<List<Arc>>(), node = refused.to
  while node != refused.from {
    decreases arcs_ahead(taken, node)

    // The path never passes its goal, so there's always another step.
    invariant is_at_or_before(taken, node, refused.from)
    invariant is_path(graph, known, chains, refused.to, node)

    proof has_forced_step(graph, known, taken, forced.arcs, node, refused.from)
    step = steps[node] else panic("each node before the goal has a step toward it")
    chain = forced.chain_to(step, proof_only(graph))
    proof step_leaves_fewer(graph, taken, forced.arcs[step])
    chains.push(chain)
    node = forced.arcs[step].to
  }

  chains.push([refused])
  chains
}

// Returns the known directions and all that they force, even where that's both ways of one edge.
fn all_forced_by(graph: Graph, known: [Arc]) -> Trail {
  proved require are_edges(graph, known) and is_sorted_without_repeats(known)
  claim result.is_justified(graph)
    and starts_from(result, known)
    and has_all_forced(graph, result.arcs)

  var search = Search(graph)
  for at, arc in known {
    invariant search.matches(graph) and search.trail.arcs == known[..at]

    search.add(graph, arc, cause: at)
  }

  var at: Size = 0
  while at < search.trail.arcs.size {
    decreases graph.node_count() * graph.node_count() - at
    invariant at <= search.trail.arcs.size and every i in 0..at {
      every forced: Arc {
        if is_forced(graph, search.trail.arcs[i], forced) {
          search.trail.points(forced.from, forced.to)
        }
      }
    }

    proof trails.has_limited_size(search.trail, graph)
    search.add_forced_by(graph, at)
    at += 1
  }

  take search.trail
}

// For each node that's before the goal, finds a forced arc that leads toward it, by its position.
//
// It picks the arc that goes furthest. Two steps of a path then never force each other, or else
// there would be a shortcut. So their chains share no arc, and a clash is no larger than the graph.
fn Search.steps_toward(self, graph: Graph, forced: Trail, goal: Int) -> List<Size?> {
  proved require @matches(graph) and are_edges(graph, @trail.arcs)
  claim result.size == graph.node_count()
  claim are_steps_toward(@trail.arcs, forced.arcs, forced.arcs.size, goal, result)

  var steps = List<Size?>.filled(graph.node_count(), none)
  for at, arc in forced.arcs {
    invariant are_steps_toward(@trail.arcs, forced.arcs, at, goal, steps)

    if not @has_directed(graph, arc) { continue }
    if arc.to != goal and not @has_directed(graph, Arc { from: arc.to, to: goal }) { continue }
    if steps[arc.from] is some(best)
        and not @has_directed(graph, Arc { from: forced.arcs[best].to, to: arc.to }) {
      continue
    }

    steps[arc.from] = at
  }

  steps
}

// Unlike `has_taken`, this can be asked of two nodes that have no edge.
fn Search.has_directed(self, graph: Graph, arc: Arc) -> Bool {
  proved require @matches(graph) and are_edges(graph, @trail.arcs)
  claim result == @trail.arcs.has(arc)

  graph.has_edge(arc.from, arc.to) and @has_taken(arc)
}
