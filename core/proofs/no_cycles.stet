// Why choices that are made in order give a transitive orientation.
//
// Once all that's forced has been taken, two steps always have a direct edge, so the only thing
// that could go wrong is a cycle of three. Swapping one side of such a cycle for the arc that
// forced it gives another cycle. So any side can be swapped for the free choice behind it, and
// doing that to the side that enters a node gives a cycle through a lower node. That can't go on
// forever.

part of trail

// Each edge points one way, and no two steps lack a direct edge.
pub spec fn Trail.is_complete(self, graph: Graph) -> Bool {
  (every a: Int, b: Int { graph.joins(a, b) == (@points(a, b) or @points(b, a)) })
    and (every a: Int, b: Int { not (@points(a, b) and @points(b, a)) })
    and every a: Int, b: Int, c: Int {
      if @points(a, b) and @points(b, c) { graph.joins(a, c) }
    }
}

// Returns the position of the free choice that led to an arc.
spec fn choice_behind(trail: Trail, at: Int) -> Int {
  decreases max(at, 0)
  claim if 0 <= at < trail.arcs.size { 0 <= result <= at and trail.causes[result] >= result }

  if 0 <= at < trail.arcs.size and trail.causes[at] < at {
    choice_behind(trail, trail.causes[at])
  } else {
    at
  }
}

spec fn closes_cycle(trail: Trail, at: Int, corner: Int) -> Bool {
  0 <= at < trail.arcs.size
    and trail.points(trail.arcs[at].to, corner)
    and trail.points(corner, trail.arcs[at].from)
}

proof fn choice_closes_cycle(trail: Trail, graph: Graph, at: Int, corner: Int) {
  require trail.is_justified(graph), trail.is_complete(graph), closes_cycle(trail, at, corner)
  decreases at

  claim closes_cycle(trail, choice_behind(trail, at), corner)

  if trail.causes[at] < at { choice_closes_cycle(trail, graph, trail.causes[at], corner) }
}

proof fn no_cycle_through(trail: Trail, graph: Graph, a: Int, b: Int, c: Int) {
  require trail.is_justified(graph), trail.is_complete(graph), trail.chose_in_order(graph)
  decreases max(a, 0)

  claim not (trail.points(a, b) and trail.points(b, c) and trail.points(c, a))

  if trail.points(a, b)
      and trail.points(b, c)
      and trail.arcs.find_where(arc => arc.from == c and arc.to == a) is some(at) {
    choice_closes_cycle(trail, graph, at, b)
    spec choice = trail.arcs[choice_behind(trail, at)]

    // The choice starts no higher than a. It can't start at a, as b points to its start.
    prove 0 <= choice.from < a
    no_cycle_through(trail, graph, choice.from, choice.to, b)
  }
}

pub proof fn is_transitive(trail: Trail, graph: Graph) {
  require trail.is_justified(graph), trail.is_complete(graph), trail.chose_in_order(graph)

  claim every a: Int, b: Int, c: Int {
    if trail.points(a, b) and trail.points(b, c) { trail.points(a, c) }
  } by {
    no_cycle_through(trail, graph, a, b, c)
  }
}

pub proof fn shows_graph_has_order(trail: Trail, graph: Graph) {
  require is_transitive_orientation(graph, (a, b) => trail.points(a, b))
  require is_real_list(trail.arcs)

  claim can_be_oriented(graph)

  // Its arcs are that order.
  prove every a: Int, b: Int { has_arc(trail.arcs, a, b) == trail.points(a, b) }
}
