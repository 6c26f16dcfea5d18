// How sure an order is of each of its arcs.

part of orientation

// Says which of an order's arcs follow from the known directions, and where it guessed.
//
// An edge is a free choice if it could still point either way, given the known directions and the
// order's directions on all earlier edges. They're listed by lower node, and then by higher.
pub type Certainty { settled: ArcSet, pub readonly free_choices: List<Arc> }
  claim @settled.ends_at_nodes()

// Whether every order that keeps the known directions has this arc.
pub fn Certainty.is_settled(self, arc: Arc) -> Bool {
  claim result == @settles(arc.from, arc.to)

  @settled.contains(arc.from, arc.to)
}

// Returns the settled arcs, sorted by `from` and then by `to`.
pub fn Certainty.settled_arcs(self) -> List<Arc> {
  claim every arc: Arc { result.has(arc) == @settles(arc.from, arc.to) }
  claim is_sorted_without_repeats(result)

  @settled.list()
}

// Claims use this in place of `is_settled`.
pub spec fn Certainty.settles(self, a: Int, b: Int) -> Bool { @settled.holds(a, b) }
