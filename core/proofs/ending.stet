// Why a search that has directed every edge has found the first order.

part of orientation

proof fn ends_with_first_order(graph: Graph, search: Search, order: Order) {
  spec trail = search.trail

  require search.is_at_rest(graph), trail.has_reached(graph, graph.node_count())
  require identical(order.later, search.unused_into), is_real_list(trail.arcs)

  claim order.orients(graph) and order.is_first_for(graph) and can_be_oriented(graph)

  // Every edge now has one direction, and the order of the choices rules out a cycle.
  trails.is_complete_at_end(trail, graph)
  trails.is_transitive(trail, graph)
  trails.shows_graph_has_order(trail, graph)
  trails.is_first(trail, graph)
  prove every a: Int, b: Int { order.points(a, b) == trail.points(a, b) }
}
