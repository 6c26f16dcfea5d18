// Why no order keeps known directions that clash. It would have the last arc of each chain, and so
// a direct edge from the loop's first node to each of the others, and at last to itself.

part of graph

pub proof fn clash_rules_out_orders(graph: Graph, known: [Arc], chains: [List<Arc>]) {
  require clashes(graph, known, chains)

  claim not can_be_kept(graph, known)

  prove every arcs: List<Arc> { not fits(graph, known, arcs) } by {
    if fits(graph, known, arcs) {
      reaches_along_loop(graph, known, chains, arcs, chains.size - 1)
    }
  }
}

proof fn reaches_along_loop(graph: Graph, known: [Arc], chains: [List<Arc>], arcs: [Arc], at: Int) {
  require clashes(graph, known, chains), fits(graph, known, arcs), 0 <= at < chains.size
  decreases at

  claim has_arc(arcs, chains[0][chains[0].size - 1].from, chains[at][chains[at].size - 1].to)

  ends_agree(graph, chains[at], (from, to) => arcs.has(Arc { from, to }), chains[at].size - 1)
  if at > 0 { reaches_along_loop(graph, known, chains, arcs, at - 1) }
}
