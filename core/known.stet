// Directions that the user already knows, and how to check a clash between them.

part of graph

// Says what's wrong with a known direction. `position` is its place in the list that was given.
pub type BadDirection =
  | unknown_node(position: Size, arc: Arc, node: Int)
  | same_node(position: Size, arc: Arc)
  | no_edge(position: Size, arc: Arc)

BadDirection is Shown {
  fn text(self) -> Text {
    match self {
      :unknown_node(position, arc, node) =>
        "direction {position}, {arc}, names node {node}, which isn't in the graph"
      :same_node(position, arc) => "direction {position}, {arc}, names the same node twice"
      :no_edge(position, arc) => "direction {position}, {arc}, names two nodes that have no edge"
    }
  }
}

// Checks that each direction is an edge, and returns them sorted and without repeats, so that no
// answer can depend on how they were listed.
pub fn checked_directions(graph: Graph, known: [Arc]) -> List<Arc> fails BadDirection {
  for at, arc in known {
    if not 0 <= arc.from < graph.node_count() { fail :unknown_node(at, arc, arc.from) }
    if not 0 <= arc.to < graph.node_count() { fail :unknown_node(at, arc, arc.to) }
    if arc.from == arc.to { fail :same_node(at, arc) }
    if not graph.has_edge(arc.from, arc.to) { fail :no_edge(at, arc) }
  }

  var sorted = copy known
  sorted.sort_by_int(arc => arc.to)
  sorted.sort_by_int(arc => arc.from)
  sorted.dedup()
  sorted
}

// Whether the chains show that no order keeps the known directions. There are two or more, each
// starts at a known direction, each arc forces the next, and their last arcs form a loop.
pub fn Graph.is_clash(self, known: [Arc], chains: [List<Arc>]) -> Bool {
  if chains.size < 2 { return false }
  starts = Set.of(known)
  for chain in chains {
    if chain.is_empty() or not starts.has(chain[0]) { return false }
    if not @has_edge(chain[0].from, chain[0].to) or not @forces_each_step(chain) { return false }
  }

  for at, chain in chains {
    next = chains[if at + 1 < chains.size { at + 1 } else { 0 }]
    if chain[chain.size - 1].to != next[next.size - 1].from { return false }
  }

  true
}
