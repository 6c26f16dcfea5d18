// A size for each node, which hints at the way that an edge points.

part of graph

// There weren't exactly as many sizes as nodes.
pub data BadSizes { size_count: Size, node_count: Size }

BadSizes is Shown {
  fn text(self) -> Text {
    "got {@size_count.with_noun("size", "sizes")} for {@node_count.with_noun("node", "nodes")}"
  }
}

pub fn check_sizes(graph: Graph, sizes: [Int]) fails BadSizes {
  if sizes.size != graph.node_count() {
    fail BadSizes { size_count: sizes.size, node_count: graph.node_count() }
  }
}

// Points an edge from its smaller node to its larger one. Without sizes, or between equal ones, it
// points from the lower node to the higher.
pub fn guess_between(low: Size, high: Size, sizes: [Int]?) -> Arc {
  proved require low < high and if sizes is some(given) { high < given.size }
  claim result == Arc { from: low, to: high } or result == Arc { from: high, to: low }
  claim is_smaller(sizes, result.from, result.to)

  rising = Arc { from: low, to: high }
  if sizes is some(given) and given[low] > given[high] { rising.reversed() } else { rising }
}

// The claims are written in these terms.

// a has the smaller size. Without sizes, or between equal ones, it's the lower node.
pub spec fn is_smaller(sizes: [Int]?, a: Int, b: Int) -> Bool {
  if sizes is some(given) and 0 <= a < given.size and 0 <= b < given.size {
    given[a] < given[b] or given[a] == given[b] and a < b
  } else {
    a < b
  }
}

pub spec fn has_size_for_each(graph: Graph, sizes: [Int]?) -> Bool {
  if sizes is some(given) { given.size == graph.node_count() }
}

pub spec fn gives_both_counts(problem: BadSizes, graph: Graph, sizes: [Int]) -> Bool {
  problem.size_count == sizes.size and problem.node_count == graph.node_count()
}

// At the first edge where two orientations differ, `points` goes from the smaller node to the
// larger.
pub spec fn is_preferred_by(
  sizes: [Int]?,
  points: fn(Int, Int) -> Bool,
  other: fn(Int, Int) -> Bool,
) -> Bool {
  every a: Int, b: Int {
    if points(a, b) and not other(a, b) and agree_before(points, other, a, b) {
      is_smaller(sizes, a, b)
    }
  }
}

// Each arc that isn't settled goes from the smaller node to the larger.
pub spec fn guesses_by(
  graph: Graph,
  known: [Arc],
  sizes: [Int]?,
  points: fn(Int, Int) -> Bool,
) -> Bool {
  every a: Int, b: Int {
    if points(a, b) and can_point(graph, known, b, a) { is_smaller(sizes, a, b) }
  }
}

pub spec fn can_guess_by(graph: Graph, known: [Arc], sizes: [Int]?) -> Bool {
  any arcs: List<Arc> {
    fits(graph, known, arcs) and guesses_by(graph, known, sizes, (a, b) => has_arc(arcs, a, b))
  }
}

pub spec fn is_larger(sizes: [Int]?, a: Int, b: Int) -> Bool {
  sizes is some(given) and 0 <= a < given.size and 0 <= b < given.size and given[a] > given[b]
}

// No arc that isn't settled goes from a larger size to a smaller. A tie may point either way.
pub spec fn never_guesses_down(
  graph: Graph,
  known: [Arc],
  sizes: [Int]?,
  points: fn(Int, Int) -> Bool,
) -> Bool {
  every a: Int, b: Int {
    if points(a, b) and can_point(graph, known, b, a) { not is_larger(sizes, a, b) }
  }
}

pub spec fn can_avoid_guessing_down(graph: Graph, known: [Arc], sizes: [Int]?) -> Bool {
  any arcs: List<Arc> {
    fits(graph, known, arcs)
      and never_guesses_down(graph, known, sizes, (a, b) => has_arc(arcs, a, b))
  }
}
