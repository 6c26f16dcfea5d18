// The terms for directions that leave some edges undirected, and the fact that the guided search
// rests on: if the graph has an order, then directions that are consistent are part of one, and an
// edge that they leave can point either way. Nothing here runs.

part proofs/classes, proofs/completion

import ./arc { Arc }
import ./graph {
  Graph, are_edges, can_be_kept, can_be_oriented, can_point, fits, has_arc, is_forced, is_order,
  is_real_list, keeps,
}

pub spec fn has_all_forced(graph: Graph, arcs: [Arc]) -> Bool {
  every arc: Arc, forced: Arc {
    if arcs.has(arc) and is_forced(graph, arc, forced) { arcs.has(forced) }
  }
}

// The arcs are edges, they have all that they force, two steps imply a direct arc, and so they have
// no loop.
pub spec fn is_consistent(graph: Graph, arcs: [Arc]) -> Bool {
  are_edges(graph, arcs) and has_all_forced(graph, arcs) and every a: Int, b: Int, c: Int {
    if has_arc(arcs, a, b) and has_arc(arcs, b, c) { has_arc(arcs, a, c) }
  }
}

// A choice that can be added to the arcs that have been taken.
pub spec fn is_open(graph: Graph, taken: [Arc], choice: Arc) -> Bool {
  can_be_oriented(graph)
    and is_consistent(graph, taken)
    and graph.joins(choice.from, choice.to)
    and not has_arc(taken, choice.from, choice.to)
    and not has_arc(taken, choice.to, choice.from)
}

// Some chain goes from one arc to the other.
pub spec fn leads_to(graph: Graph, start: Arc, end: Arc) -> Bool {
  opaque

  any steps: Steps { leads_in_steps(graph, start, end, steps.count) }
}

spec data Steps { count: Int }

spec fn leads_in_steps(graph: Graph, start: Arc, end: Arc, count: Int) -> Bool {
  decreases max(count, 0)

  if count <= 0 { return end == start }
  any last: Arc {
    leads_in_steps(graph, start, last, count - 1) and is_forced(graph, last, end)
  }
}

pub spec fn is_at_or_before(arcs: [Arc], a: Int, b: Int) -> Bool { a == b or has_arc(arcs, a, b) }

// The arc spans one that the choice leads to, with at most one taken arc on each side of that.
pub spec fn follows_from(graph: Graph, taken: [Arc], choice: Arc, arc: Arc) -> Bool {
  opaque

  any middle: Arc {
    spans(taken, arc, middle) and leads_to(graph, choice, middle)
  }
}

pub spec fn spans(taken: [Arc], arc: Arc, middle: Arc) -> Bool {
  is_at_or_before(taken, arc.from, middle.from) and is_at_or_before(taken, middle.to, arc.to)
}
