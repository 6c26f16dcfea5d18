// A size for each node, which hints at the way that an edge points.

part of graph

// There weren't exactly as many sizes as nodes.
pub data BadSizes { size_count: Size, node_count: Size }

BadSizes is Shown {
  fn text(self) -> Text {
    "got {@size_count.with_noun("size", "sizes")} for {@node_count.with_noun("node", "nodes")}"
  }
}

pub fn check_sizes(graph: Graph, sizes: [Int]) fails BadSizes {
  if sizes.size != graph.node_count() {
    fail BadSizes { size_count: sizes.size, node_count: graph.node_count() }
  }
}

// Returns the hint for each edge, with the largest differences in size first.
pub fn ranked_hints(graph: Graph, sizes: [Int]) -> List<Arc> {
  proved require sizes.size == graph.node_count()
  claim every arc: Arc { result.has(arc) == is_hint(graph, sizes, arc) }
  claim is_ranked(sizes, result)

  // The sort is stable, so equal differences stay in the sequence of their edges.
  var hints = hints_by_edge(graph, sizes)
  hints.sort_by_int(arc => rank_key(sizes[arc.from], sizes[arc.to]))
  hints
}

// Points each edge from its smaller node to its larger one, or else from the lower to the higher.
fn hints_by_edge(graph: Graph, sizes: [Int]) -> List<Arc> {
  proved require sizes.size == graph.node_count()
  claim every arc: Arc { result.has(arc) == is_hint(graph, sizes, arc) }
  claim is_sorted_by_edge(result)

  var hints = List<Arc>()
  for low in 0..graph.node_count() {
    invariant every arc: Arc {
      hints.has(arc) == (is_hint(graph, sizes, arc) and min(arc.from, arc.to) < low)
    }

    targets = graph.neighbors(low)
    for at, high in targets {
      invariant is_sorted_by_edge(hints)
      invariant every arc: Arc {
        hints.has(arc)
          == (is_hint(graph, sizes, arc)
            and (min(arc.from, arc.to) < low
              or min(arc.from, arc.to) == low
                and (at == targets.size or max(arc.from, arc.to) < targets[at])))
      }

      if high < low { continue }
      rising = Arc { from: low, to: high }
      hints.push(if sizes[low] > sizes[high] { rising.reversed() } else { rising })
    }
  }

  hints
}

// A difference can take all 64 bits, so this counts down from the largest Int.
fn rank_key(smaller: Int, larger: Int) -> Int {
  require smaller <= larger

  Int(i128(Int.max_value()) - (i128(larger) - i128(smaller)))
}

// The claims are written in these terms.

pub spec fn has_size_for_each(graph: Graph, sizes: [Int]?) -> Bool {
  if sizes is some(given) { given.size == graph.node_count() }
}

// The refusal has both counts, and no bad direction should have come before it.
pub spec fn refuses_sizes(problem: BadSizes, graph: Graph, known: [Arc], sizes: [Int]) -> Bool {
  are_edges(graph, known)
    and problem.size_count == sizes.size
    and problem.node_count == graph.node_count()
}

// A hint is an edge that's pointed by its sizes, whether or not any order can point it that way.
pub spec fn is_hint(graph: Graph, sizes: [Int]?, arc: Arc) -> Bool {
  graph.joins(arc.from, arc.to) and follows_sizes(sizes, arc.from, arc.to)
}

// Each arc that isn't settled goes from the smaller node to the larger.
pub spec fn guesses_follow_sizes(
  graph: Graph,
  known: [Arc],
  sizes: [Int]?,
  points: fn(Int, Int) -> Bool,
) -> Bool {
  every a: Int, b: Int {
    if points(a, b) and can_point(graph, known, b, a) { follows_sizes(sizes, a, b) }
  }
}

pub spec fn can_follow_sizes(graph: Graph, known: [Arc], sizes: [Int]?) -> Bool {
  any arcs: List<Arc> {
    fits(graph, known, arcs)
      and guesses_follow_sizes(graph, known, sizes, (a, b) => has_arc(arcs, a, b))
  }
}

// a->b goes from a larger size to a smaller. A tie never does, even one that doesn't follow the
// sizes.
pub spec fn goes_down(sizes: [Int]?, a: Int, b: Int) -> Bool {
  sizes is some(given) and 0 <= a < given.size and 0 <= b < given.size and given[a] > given[b]
}

// No arc that isn't settled goes from a larger size to a smaller. A tie may point either way.
pub spec fn never_guesses_down(
  graph: Graph,
  known: [Arc],
  sizes: [Int]?,
  points: fn(Int, Int) -> Bool,
) -> Bool {
  every a: Int, b: Int {
    if points(a, b) and can_point(graph, known, b, a) { not goes_down(sizes, a, b) }
  }
}

pub spec fn can_avoid_guessing_down(graph: Graph, known: [Arc], sizes: [Int]?) -> Bool {
  any arcs: List<Arc> {
    fits(graph, known, arcs)
      and never_guesses_down(graph, known, sizes, (a, b) => has_arc(arcs, a, b))
  }
}
