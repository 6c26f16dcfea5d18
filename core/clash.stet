// Explains why a known direction can't be kept along with the others.

part of orientation

// The search has taken the reverse of `refused`. So there's a path from its end back to its start,
// in which a known direction forces each step. That path and `refused` make the loop.
fn Search.clash_over(self, graph: Graph, known: [Arc], refused: Arc) -> List<List<Arc>> {
  forced = all_forced_by(graph, known)
  steps = @steps_toward(graph, forced, refused.from)

  var chains = List<List<Arc>>(), node = refused.to
  while node != refused.from {
    step = steps[node] else panic("each node before the goal has a step toward it")
    chains.push(forced.chain_to(step))
    node = forced.arcs[step].to
  }

  chains.push([refused])
  chains
}

// Returns the known directions and all that they force, even where that's both ways of one edge.
fn all_forced_by(graph: Graph, known: [Arc]) -> Trail {
  var search = Search(graph)
  for at, arc in known { search.add(graph, arc, cause: at) }

  var at: Size = 0
  while at < search.trail.arcs.size {
    search.add_forced_by(graph, at)
    at += 1
  }

  take search.trail
}

// For each node that's before the goal, finds a forced arc that leads toward it, by its position.
//
// It picks the arc that goes furthest. Two steps of a path then never force each other, or else
// there would be a shortcut. So their chains share no arc, and a clash is no larger than the graph.
fn Search.steps_toward(self, graph: Graph, forced: Trail, goal: Int) -> List<Size?> {
  var steps = List<Size?>.filled(graph.node_count(), none)
  for at, arc in forced.arcs {
    if not @has_directed(graph, arc) { continue }
    if arc.to != goal and not @has_directed(graph, Arc { from: arc.to, to: goal }) { continue }
    if steps[arc.from] is some(best)
        and not @has_directed(graph, Arc { from: forced.arcs[best].to, to: arc.to }) {
      continue
    }

    steps[arc.from] = at
  }

  steps
}

// Unlike `has_taken`, this can be asked of two nodes that have no edge.
fn Search.has_directed(self, graph: Graph, arc: Arc) -> Bool {
  graph.has_edge(arc.from, arc.to) and @has_taken(arc)
}
