// Why a choice never disturbs the ones before it. Forcing works both ways, so if it led to an edge
// that already had a direction, that edge would have led to it.

part of trail

pub proof fn is_new_edge(trail: Trail, before: Trail, graph: Graph, choice: Arc, at: Int) {
  require trail.is_justified(graph), trail.follows_choice(before, choice)
  require before.has_followed(graph, before.arcs.size), not before.directs(choice.from, choice.to)
  require before.arcs.size <= at < trail.arcs.size
  decreases at

  claim not before.directs(trail.arcs[at].from, trail.arcs[at].to)

  if at > before.arcs.size { is_new_edge(trail, before, graph, choice, trail.causes[at]) }
}

pub proof fn keeps_order(trail: Trail, before: Trail, graph: Graph, choice: Arc) {
  require trail.is_justified(graph), trail.follows_choice(before, choice)
  require before.has_followed(graph, before.arcs.size), not before.directs(choice.from, choice.to)
  require before.chose_in_order(graph),
    before.directs_all_before(graph, choice),
    choice.from < choice.to

  claim trail.chose_in_order(graph)

  prove every at in before.arcs.size..trail.arcs.size {
    not before.directs(trail.arcs[at].from, trail.arcs[at].to)
  } by {
    is_new_edge(trail, before, graph, choice, at)
  }
}

pub proof fn is_complete_at_end(trail: Trail, graph: Graph) {
  require trail.is_justified(graph), trail.has_followed(graph, trail.arcs.size)
  require trail.has_reached(graph, graph.node_count())

  claim trail.is_complete(graph)
}
