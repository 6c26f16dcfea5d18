// Directions that the user already knows, and how to check a clash between them.

part of graph

// Says what's wrong with a known direction. `position` is its place in the list that was given.
pub type BadDirection =
  | unknown_node(position: Size, arc: Arc, node: Int)
  | same_node(position: Size, arc: Arc)
  | no_edge(position: Size, arc: Arc)

BadDirection is Shown {
  fn text(self) -> Text {
    match self {
      :unknown_node(position, arc, node) =>
        "direction {position}, {arc}, names node {node}, which isn't in the graph"
      :same_node(position, arc) => "direction {position}, {arc}, names the same node twice"
      :no_edge(position, arc) => "direction {position}, {arc}, names two nodes that have no edge"
    }
  }
}

// Checks that each direction is an edge, and returns them sorted and without repeats, so that no
// answer can depend on how they were listed.
pub fn checked_directions(graph: Graph, known: [Arc]) -> List<Arc> fails BadDirection {
  claim never panics
  claim terminates
  claim succeeds == are_edges(graph, known)
  claim if fails problem { names_first_bad_direction(problem, graph, known) }
  claim if succeeds {
    is_sorted_without_repeats(result) and have_same_arcs(result, known)
  }

  for at, arc in known {
    if not 0 <= arc.from < graph.node_count() { fail :unknown_node(at, arc, arc.from) }
    if not 0 <= arc.to < graph.node_count() { fail :unknown_node(at, arc, arc.to) }
    if arc.from == arc.to { fail :same_node(at, arc) }
    if not graph.has_edge(arc.from, arc.to) { fail :no_edge(at, arc) }
  }

  var sorted = copy known
  sorted.sort_by_int(arc => arc.to)
  sorted.sort_by_int(arc => arc.from)
  sorted.dedup()
  sorted
}

// Whether the chains show that no order keeps the known directions. There are two or more, each
// starts at a known direction, each arc forces the next, and their last arcs form a loop.
pub fn Graph.is_clash(self, known: [Arc], chains: [List<Arc>]) -> Bool {
  claim result == clashes(self, known, chains)

  if chains.size < 2 { return false }
  starts = Set.of(known)
  for at, chain in chains {
    invariant every i in 0..at { is_chain_from_known(self, known, chains[i]) }

    if chain.is_empty() or not starts.has(chain[0]) { return false }
    if not @has_edge(chain[0].from, chain[0].to) or not @forces_each_step(chain) { return false }
  }

  for at, chain in chains {
    invariant every i in 0..at {
      meets(chains[i], chains[if i + 1 < chains.size { i + 1 } else { 0 }])
    }

    next = chains[if at + 1 < chains.size { at + 1 } else { 0 }]
    if chain[chain.size - 1].to != next[next.size - 1].from { return false }
  }

  true
}

// The claims are written in these terms.

pub spec fn names_first_bad_direction(problem: BadDirection, graph: Graph, known: [Arc]) -> Bool {
  nodes = graph.node_count()
  match problem {
    :unknown_node(at, arc, node) => is_first_bad_direction(graph, known, at, arc)
      and (node == arc.from or node == arc.to)
      and not 0 <= node < nodes
    :same_node(at, arc) =>
      is_first_bad_direction(graph, known, at, arc) and 0 <= arc.from < nodes and arc.from == arc.to
    :no_edge(at, arc) =>
      is_first_bad_direction(graph, known, at, arc) and is_good_pair(nodes, (arc.from, arc.to))
  }
}

pub spec fn is_first_bad_direction(graph: Graph, known: [Arc], at: Int, arc: Arc) -> Bool {
  0 <= at < known.size
    and known[at] == arc
    and not graph.joins(arc.from, arc.to)
    and are_edges(graph, known[..at])
}

pub spec fn is_chain_from_known(graph: Graph, known: [Arc], chain: [Arc]) -> Bool {
  chain.size >= 1
    and known.has(chain[0])
    and graph.joins(chain[0].from, chain[0].to)
    and is_chain(graph, chain)
}

// The last arc of one chain points to the node that the last arc of the next points from.
pub spec fn meets(chain: [Arc], next: [Arc]) -> Bool {
  chain.size >= 1 and next.size >= 1 and chain[chain.size - 1].to == next[next.size - 1].from
}

pub spec fn clashes(graph: Graph, known: [Arc], chains: [List<Arc>]) -> Bool {
  chains.size >= 2
    and (every chain in chains { is_chain_from_known(graph, known, chain) })
    and (every at in 1..chains.size { meets(chains[at - 1], chains[at]) })
    and meets(chains[chains.size - 1], chains[0])
}

pub proof fn same_directions_are_identical(graph: Graph, known: [Arc], relisted: [Arc]) {
  require are_edges(graph, known), have_same_arcs(known, relisted)

  claim identical(checked_directions(graph, known), checked_directions(graph, relisted))

  same_members_sorted(
    checked_directions(graph, known),
    checked_directions(graph, relisted),
    (a, b) => a.from < b.from or a.from == b.from and a.to < b.to,
  )
}
