// The claims' terms for what an order is, and when one keeps some known directions.

part of graph

pub spec fn has_arc(arcs: [Arc], from: Int, to: Int) -> Bool { arcs.has(Arc { from, to }) }

pub spec fn keeps(arcs: [Arc], known: [Arc]) -> Bool {
  every arc in known { arcs.has(arc) }
}

pub spec fn have_same_arcs(one: [Arc], other: [Arc]) -> Bool {
  keeps(one, other) and keeps(other, one)
}

pub spec fn are_edges(graph: Graph, arcs: [Arc]) -> Bool {
  every arc in arcs { graph.joins(arc.from, arc.to) }
}

// Every edge points exactly one way, nothing else points, and two steps imply a direct edge.
pub spec fn is_transitive_orientation(graph: Graph, points: fn(Int, Int) -> Bool) -> Bool {
  (every a: Int, b: Int { graph.joins(a, b) == (points(a, b) or points(b, a)) })
    and (every a: Int, b: Int { not (points(a, b) and points(b, a)) })
    and every a: Int, b: Int, c: Int {
      if points(a, b) and points(b, c) { points(a, c) }
    }
}

pub spec fn is_order(graph: Graph, arcs: [Arc]) -> Bool {
  is_transitive_orientation(graph, (from, to) => arcs.has(Arc { from, to }))
}

// A lemma's list may have any length, but `any arcs: List<Arc>` and `every` only go over those that
// a program could hold. So a lemma that offers its list as one of those requires this.
pub spec fn is_real_list(arcs: [Arc]) -> Bool { arcs.size <= Size.max_items() }

pub spec fn can_be_oriented(graph: Graph) -> Bool {
  any arcs: List<Arc> { is_order(graph, arcs) }
}

// The arcs are an order that keeps the known directions.
pub spec fn fits(graph: Graph, known: [Arc], arcs: [Arc]) -> Bool {
  is_order(graph, arcs) and keeps(arcs, known)
}

pub spec fn can_be_kept(graph: Graph, known: [Arc]) -> Bool {
  any arcs: List<Arc> { fits(graph, known, arcs) }
}

// Some order that keeps the known directions points from a to b.
pub spec fn can_point(graph: Graph, known: [Arc], a: Int, b: Int) -> Bool {
  any arcs: List<Arc> { fits(graph, known, arcs) and has_arc(arcs, a, b) }
}
