// The claims' terms for which order comes first when several fit. The edges are ranked, and the
// first one where two orders differ decides between them. A call without sizes passes none, which
// ranks the edges by node number and prefers each from its lower node to its higher.

part of graph

// Whether the edge a–b comes before c–d, when edges are sorted by their lower node and then by
// their higher one.
pub spec fn is_earlier_edge(a: Int, b: Int, c: Int, d: Int) -> Bool {
  min(a, b) < min(c, d) or min(a, b) == min(c, d) and max(a, b) < max(c, d)
}

pub spec fn is_sorted_by_edge(arcs: [Arc]) -> Bool {
  every j in 0..arcs.size {
    every i in 0..j {
      is_earlier_edge(arcs[i].from, arcs[i].to, arcs[j].from, arcs[j].to)
    }
  }
}

// Without sizes, every edge is a tie.
pub spec fn difference(sizes: [Int]?, a: Int, b: Int) -> Int {
  if sizes is some(given) and 0 <= a < given.size and 0 <= b < given.size {
    max(given[a], given[b]) - min(given[a], given[b])
  } else {
    0
  }
}

// The edge a–b has a larger difference than c–d, or it has the same and is earlier.
pub spec fn ranks_before(sizes: [Int]?, a: Int, b: Int, c: Int, d: Int) -> Bool {
  difference(sizes, a, b) > difference(sizes, c, d)
    or difference(sizes, a, b) == difference(sizes, c, d) and is_earlier_edge(a, b, c, d)
}

pub spec fn is_ranked(sizes: [Int]?, arcs: [Arc]) -> Bool {
  every j in 0..arcs.size {
    every i in 0..j {
      ranks_before(sizes, arcs[i].from, arcs[i].to, arcs[j].from, arcs[j].to)
    }
  }
}

// a->b goes from the smaller size to the larger. Without sizes, or between equal ones, it goes from
// the lower node to the higher.
pub spec fn follows_sizes(sizes: [Int]?, a: Int, b: Int) -> Bool {
  if sizes is some(given) and 0 <= a < given.size and 0 <= b < given.size {
    given[a] < given[b] or given[a] == given[b] and a < b
  } else {
    a < b
  }
}

// At the first edge in the ranking where two orientations differ, `points` follows the sizes.
pub spec fn is_preferred(
  sizes: [Int]?,
  points: fn(Int, Int) -> Bool,
  other: fn(Int, Int) -> Bool,
) -> Bool {
  every a: Int, b: Int {
    if points(a, b) and not other(a, b) and agree_before(sizes, points, other, a, b) {
      follows_sizes(sizes, a, b)
    }
  }
}

// They agree on each edge that ranks before a–b.
pub spec fn agree_before(
  sizes: [Int]?,
  points: fn(Int, Int) -> Bool,
  other: fn(Int, Int) -> Bool,
  a: Int,
  b: Int,
) -> Bool {
  every c: Int, d: Int {
    if ranks_before(sizes, c, d, a, b) { points(c, d) == other(c, d) }
  }
}

// `points` is preferred to every order that keeps the known directions.
pub spec fn comes_first(
  graph: Graph,
  known: [Arc],
  sizes: [Int]?,
  points: fn(Int, Int) -> Bool,
) -> Bool {
  every arcs: List<Arc> {
    if fits(graph, known, arcs) {
      is_preferred(sizes, points, (from, to) => arcs.has(Arc { from, to }))
    }
  }
}
