// What one choice of direction forces, and how to check a chain of them that contradicts itself.

part of graph

// Whether choosing one arc forces the other. They have to be edges that leave the same node, or
// enter the same node, and whose other ends have no edge. If just one were reversed, they would
// make two steps with no direct edge.
pub fn Graph.forces(self, chosen: Arc, forced: Arc) -> Bool {
  claim result == is_forced(self, chosen, forced)

  if not @has_edge(chosen.from, chosen.to) { return false }
  if not @has_edge(forced.from, forced.to) { return false }
  if chosen.from == forced.from {
    chosen.to != forced.to and not @has_edge(chosen.to, forced.to)
  } else {
    chosen.to == forced.to and not @has_edge(chosen.from, forced.from)
  }
}

// Whether each arc forces the next, and the last is the reverse of the first. Reversing every arc
// gives such a chain too, so neither direction of the first edge can be chosen.
pub fn Graph.is_contradiction(self, chain: [Arc]) -> Bool {
  claim result == contradicts(self, chain)

  chain.size >= 2 and chain[chain.size - 1] == chain[0].reversed() and @forces_each_step(chain)
}

fn Graph.forces_each_step(self, chain: [Arc]) -> Bool {
  claim result == is_chain(self, chain)

  for at in 1..chain.size {
    if not @forces(chain[at - 1], chain[at]) { return false }
  }

  true
}

// The claims are written in these terms.

pub spec fn is_forced(graph: Graph, chosen: Arc, forced: Arc) -> Bool {
  graph.joins(chosen.from, chosen.to)
    and graph.joins(forced.from, forced.to)
    and chosen != forced
    and (chosen.from == forced.from and not graph.joins(chosen.to, forced.to)
      or chosen.to == forced.to and not graph.joins(chosen.from, forced.from))
}

pub spec fn is_chain(graph: Graph, chain: [Arc]) -> Bool {
  every at in 1..chain.size { is_forced(graph, chain[at - 1], chain[at]) }
}

pub spec fn contradicts(graph: Graph, chain: [Arc]) -> Bool {
  chain.size >= 2
    and is_chain(graph, chain)
    and chain[chain.size - 1].from == chain[0].to
    and chain[chain.size - 1].to == chain[0].from
}

pub proof fn rules_out_arcs(graph: Graph, chain: [Arc]) {
  require contradicts(graph, chain)

  claim not can_be_oriented(graph)

  prove every arcs: List<Arc> { not is_order(graph, arcs) } by {
    rules_out_orientation(graph, chain, (from, to) => arcs.has(Arc { from, to }))
  }
}

// A contradiction rules out every way of directing the edges.
pub proof fn rules_out_orientation(graph: Graph, chain: [Arc], points: fn(Int, Int) -> Bool) {
  require contradicts(graph, chain)

  claim not is_transitive_orientation(graph, points)

  if is_transitive_orientation(graph, points) { ends_agree(graph, chain, points, chain.size - 1) }
}

proof fn ends_agree(graph: Graph, chain: [Arc], points: fn(Int, Int) -> Bool, at: Int) {
  require is_chain(graph, chain), is_transitive_orientation(graph, points), 0 <= at < chain.size
  decreases at

  claim points(chain[at].from, chain[at].to) == points(chain[0].from, chain[0].to)

  if at > 0 { ends_agree(graph, chain, points, at - 1) }
}
