// Times the package on large graphs of several shapes, and checks each answer's kind and size.
// Pass a whole number to make each graph that many times larger.

import hiddenorder {
  Arc, BadDirection, BadSizes, Graph, find_orderings, find_orderings_by_size, find_orderings_with,
  orient, orient_by_size, orient_with,
}
import ./shapes { Pairs, apart, hubs, nested, random_sizes, ring, rising_pairs, shuffled }

fn main() {
  scale = match Env.args() {
    [] => 1
    [arg] if arg.to_int() is some(n) and n >= 1 => n
    else => panic("the only argument is a scale of 1 or more")
  }

  sparse = shuffled(100_000 * scale)
  time_order("one thing holds the rest", sparse.size, nested(sparse, width: sparse.size))
  time_order("nested folders", sparse.size, nested(sparse, width: 10))
  time_order("64 things share the rest", sparse.size, hubs(sparse.size).reversed())
  time_odd_ring(sparse.size + 1)

  dense = shuffled(1_000 * scale)
  time_lists("nested folders", dense.size, nested(dense, width: 10))
  time_lists("random points", dense.size, rising_pairs(dense))
  time_lists("a full ranking", dense.size, rising_pairs(dense.sorted()))
  time_lists("a path", dense.size, apart(dense, gap => gap == 1))
  time_lists("all but a path", dense.size, apart(dense, gap => gap > 1))
  time_loop(dense.size)
}

// Makes the Graph, runs one call on it, and prints how long the two took.
fn timed<T: Owned>(
  call: Str,
  shape: Str,
  size: Size,
  pairs: Pairs,
  run: fn(Graph) -> T fails BadDirection | BadSizes,
) -> T {
  start = Clock.monotonic()
  answer = run(Graph.new(size, pairs))
  elapsed = Clock.monotonic() - start
  Console.print("{call}, {shape}: {size} nodes and {pairs.size} pairs in {elapsed.ms()} ms")
  answer
}

fn time_order(shape: Str, size: Size, pairs: Pairs) {
  plain = timed("orient", shape, size, pairs, graph => orient(graph))
  :transitive(order) = plain else panic("no order was found")
  if order.arcs().size != pairs.size { panic("an edge was lost or invented") }

  known = mirror_of_half(order.arcs())
  guided = timed("orient_with", shape, size, pairs, graph => orient_with(graph, known))
  :transitive(kept, _) = guided else panic("the mirror wasn't kept")
  if not known.all(arc => kept.precedes(arc.from, arc.to)) { panic("a direction was lost") }

  sizes = random_sizes(size)
  by_size = timed("orient_by_size", shape, size, pairs, graph => orient_by_size(graph, [], sizes))
  :transitive(sized, _) = by_size else panic("sizes lost the order")
  check_largest_difference(sized.arcs(), sizes)
}

// With nothing known, the first edge in the ranking follows the sizes.
fn check_largest_difference(arcs: [Arc], sizes: [Int]) {
  first = arcs.min_by(
    arc => (-(sizes[arc.to] - sizes[arc.from]).abs(), min(arc.from, arc.to), max(arc.from, arc.to))
  ) else panic("the order has no arcs")
  if sizes[first.from] > sizes[first.to] { panic("the largest difference didn't decide") }
}

// Some directions to know, which aren't those that the package would guess.
fn mirror_of_half(arcs: [Arc]) -> List<Arc> { arcs[..arcs.size / 2].map(arc => arc.reversed()) }

// The known directions go once round all the nodes of a full ranking.
fn time_loop(size: Size) {
  nodes = shuffled(size)
  pairs = rising_pairs(nodes.sorted())
  known = ring(size).map(((a, b)) => Arc { from: nodes[a], to: nodes[b] })
  answer =
    timed("orient_with", "a loop of directions", size, pairs, graph => orient_with(graph, known))
  :clash(chains) = answer else panic("a loop was kept")
  if chains.size != size or not Graph.new(size, pairs).is_clash(known, chains) {
    panic("the clash is wrong")
  }
}

fn time_odd_ring(size: Size) {
  pairs = ring(size)
  answer = timed("orient", "an odd ring", size, pairs, graph => orient(graph))
  :contradiction(chain) = answer else panic("an odd ring was oriented")
  if chain.size != size + 1 or not Graph.new(size, pairs).is_contradiction(chain) {
    panic("the chain is wrong")
  }
}

fn time_lists(shape: Str, size: Size, pairs: Pairs) {
  plain = timed("find_orderings", shape, size, pairs, graph => find_orderings(graph))
  :two_orderings(order, lists) = plain else panic("no lists were found")
  agreements =
    rising_pairs(lists.coordinates().sorted_by(point => point.x).map(point => Int(point.y)))
  if agreements.size != pairs.size { panic("the lists agree on the wrong number of pairs") }

  known = mirror_of_half(order.arcs())
  guided =
    timed("find_orderings_with", shape, size, pairs, graph => find_orderings_with(graph, known))
  :two_orderings(_, _, kept) = guided else panic("no lists were found for the mirror")
  points = kept.coordinates()
  if not known.all(
    arc => points[arc.from].x < points[arc.to].x and points[arc.from].y < points[arc.to].y
  ) {
    panic("a direction was lost")
  }

  sizes = random_sizes(size)
  by_size = timed(
    "find_orderings_by_size",
    shape,
    size,
    pairs,
    graph => find_orderings_by_size(graph, [], sizes),
  )
  :two_orderings(sized, _, _) = by_size else panic("sizes lost the lists")
  check_largest_difference(sized.arcs(), sizes)
}
