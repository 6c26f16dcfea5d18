// Why there's a path of forced arcs beside each arc that the known directions imply, and why
// following it ends.

part of orientation

// Each arc starts with a step that a known direction leads to, and that doesn't pass the arc's end.
spec fn has_first_steps(graph: Graph, known: [Arc], taken: [Arc]) -> Bool {
  every arc in taken { has_first_step(graph, known, taken, arc) }
}

spec fn has_first_step(graph: Graph, known: [Arc], taken: [Arc], arc: Arc) -> Bool {
  any start: Arc, step: Arc { is_first_step(graph, known, taken, arc, start, step) }
}

spec fn is_first_step(
  graph: Graph,
  known: [Arc],
  taken: [Arc],
  arc: Arc,
  start: Arc,
  step: Arc,
) -> Bool {
  known.has(start)
    and leads_to(graph, start, step)
    and step.from == arc.from
    and leads_toward(taken, step, arc.to)
}

spec fn leads_toward(taken: [Arc], step: Arc, goal: Int) -> Bool {
  taken.has(step) and is_at_or_before(taken, step.to, goal)
}

// An arc that starts where another does, and ends no sooner, can use the same first step.
proof fn keeps_first_step(
  graph: Graph,
  known: [Arc],
  taken: [Arc],
  after: [Arc],
  arc: Arc,
  longer: Arc,
) {
  require has_first_step(graph, known, taken, arc), is_consistent(graph, after), keeps(after, taken)
  require longer.from == arc.from, is_at_or_before(after, arc.to, longer.to)

  claim has_first_step(graph, known, after, longer)
}

proof fn keeps_first_steps(graph: Graph, known: [Arc], taken: [Arc], choice: Arc, after: [Arc]) {
  require has_first_steps(graph, known, taken),
    known.has(choice),
    adds_choice(graph, taken, choice, after)

  claim has_first_steps(graph, known, after)

  partial.has_whole_class(graph, after, choice)
  prove every arc in after { has_first_step(graph, known, after, arc) } by {
    if not taken.has(arc) {
      prove every middle: Arc {
        if spans(taken, arc, middle) and leads_to(graph, choice, middle) {
          has_first_step(graph, known, after, arc)
        }
      } by {
        if arc.from != middle.from {
          prove has_arc(after, middle.from, middle.to) and is_at_or_before(after, middle.to, arc.to)
          keeps_first_step(graph, known, taken, after, Arc { from: arc.from, to: middle.from }, arc)
        }
      }
    }
  }
}

// The trail begins with the known directions, and each later arc has a cause.
spec fn starts_from(trail: Trail, known: [Arc]) -> Bool {
  known.size <= trail.arcs.size
    and (every i in 0..known.size { trail.arcs[i] == known[i] })
    and every i in known.size..trail.arcs.size { trail.causes[i] < i }
}

proof fn has_forced_step(
  graph: Graph,
  known: [Arc],
  taken: [Arc],
  forced: [Arc],
  node: Int,
  goal: Int,
) {
  require has_first_steps(graph, known, taken), has_arc(taken, node, goal)
  require has_all_forced(graph, forced), keeps(forced, known)

  claim any step in forced { step.from == node and leads_toward(taken, step, goal) }

  prove every start: Arc, step: Arc {
    if is_first_step(graph, known, taken, Arc { from: node, to: goal }, start, step) {
      forced.has(step)
    }
  } by {
    partial.has_whole_class(graph, forced, start)
  }
}

// Each step leads toward the goal, and a node has one if any of the first `done` forced arcs would
// do.
spec fn are_steps_toward(
  taken: [Arc],
  forced: [Arc],
  done: Int,
  goal: Int,
  steps: [Size?],
) -> Bool {
  0 <= done <= forced.size
    and (every node in 0..steps.size {
      if steps[node] is some(at) {
        at < done and forced[at].from == node and leads_toward(taken, forced[at], goal)
      }
    })
    and every at in 0..done {
      if leads_toward(taken, forced[at], goal) {
        0 <= forced[at].from < steps.size and steps[forced[at].from] is not none
      }
    }
}

// The chains' last arcs go from one node to the other.
spec fn is_path(graph: Graph, known: [Arc], chains: [List<Arc>], from: Int, to: Int) -> Bool {
  if chains.is_empty() { return from == to }
  first = chains[0]
  last = chains[chains.size - 1]
  (every chain in chains { is_chain_from_known(graph, known, chain) })
    and (every at in 1..chains.size { meets(chains[at - 1], chains[at]) })
    and first[first.size - 1].from == from
    and last[last.size - 1].to == to
}

spec fn arcs_ahead(taken: [Arc], node: Int) -> Int {
  taken.count(arc => is_at_or_before(taken, node, arc.from))
}

proof fn step_leaves_fewer(graph: Graph, taken: [Arc], step: Arc) {
  require is_consistent(graph, taken), taken.has(step)

  claim arcs_ahead(taken, step.to) < arcs_ahead(taken, step.from)
}
