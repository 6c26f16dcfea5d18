// Why a search ends: no arc is taken twice, and there's only one for each ordered pair of nodes.

part of trail

pub proof fn has_limited_size(trail: Trail, graph: Graph) {
  spec nodes = graph.node_count()

  require are_edges(graph, trail.arcs), trail.arcs.all_distinct(arc => arc)

  claim trail.arcs.size <= nodes * nodes

  pigeonhole_in_range(trail.arcs, arc => arc.from * nodes + arc.to, 0, nodes * nodes)
}
