// Why the order that's found is the first of all those that fit.
//
// If another order reverses an arc, it also reverses the free choice that led to that arc. The
// choice's edge comes no later than the arc's. So the first edge where they differ is a free
// choice, and those point from the lower node to the higher.

part of trail

proof fn agrees_as_on_choice(trail: Trail, graph: Graph, other: fn(Int, Int) -> Bool, at: Int) {
  spec choice = choice_behind(trail, at)

  require trail.is_justified(graph), is_transitive_orientation(graph, other)
  require 0 <= at < trail.arcs.size
  decreases at

  claim other(trail.arcs[at].from, trail.arcs[at].to)
    == other(trail.arcs[choice].from, trail.arcs[choice].to)

  if trail.causes[at] < at { agrees_as_on_choice(trail, graph, other, trail.causes[at]) }
}

proof fn first_difference_rises(
  trail: Trail,
  graph: Graph,
  other: fn(Int, Int) -> Bool,
  a: Int,
  b: Int,
) {
  require trail.is_justified(graph), trail.is_complete(graph), trail.chose_in_order(graph)
  require is_transitive_orientation(graph, other)
  require trail.points(a, b), not other(a, b)
  require agree_before(none, (from, to) => trail.points(from, to), other, a, b)

  claim a < b

  if trail.arcs.find_where(arc => arc.from == a and arc.to == b) is some(at) {
    agrees_as_on_choice(trail, graph, other, at)
    spec choice = trail.arcs[choice_behind(trail, at)]

    // The orders differ on the choice too, so it's no earlier than a–b.
    prove not is_earlier_edge(choice.from, choice.to, a, b)

    // Nor is it later, as it led to a->b. So it's the same edge.
    prove not is_earlier_edge(a, b, choice.from, choice.to)
  }
}

proof fn is_preferred_to(trail: Trail, graph: Graph, other: fn(Int, Int) -> Bool) {
  require trail.is_justified(graph), trail.is_complete(graph), trail.chose_in_order(graph)
  require is_transitive_orientation(graph, other)

  claim is_preferred(none, (from, to) => trail.points(from, to), other)

  prove every a: Int, b: Int {
    if trail.points(a, b)
        and not other(a, b)
        and agree_before(none, (from, to) => trail.points(from, to), other, a, b) {
      a < b
    }
  } by {
    first_difference_rises(trail, graph, other, a, b)
  }
}

pub proof fn is_first(trail: Trail, graph: Graph) {
  require trail.is_justified(graph), trail.is_complete(graph), trail.chose_in_order(graph)

  claim comes_first(graph, [], none, (from, to) => trail.points(from, to))

  prove every arcs: List<Arc> {
    if is_order(graph, arcs) {
      is_preferred(
        none,
        (from, to) => trail.points(from, to),
        (from, to) => arcs.has(Arc { from, to }),
      )
    }
  } by {
    is_preferred_to(trail, graph, (from, to) => arcs.has(Arc { from, to }))
  }
}
