// The spec's rules in their plainest form, and graphs to try them on. Nothing here calls the
// package.

import random

pub type Pairs = List<(Int, Int)>

pub fn all_pairs(size: Size) -> Pairs {
  var pairs: Pairs = []
  for b in 0..size {
    for a in 0..b { pairs.push((a, b)) }
  }

  pairs
}

// The graph that has an edge for each bit that's set in a number.
pub fn numbered_graph(size: Size, number: Int) -> Pairs {
  var pairs: Pairs = []
  for bit, pair in all_pairs(size) {
    if (number >> bit) & 1 == 1 { pairs.push(pair) }
  }

  pairs
}

// The opposite of `numbered_graph`.
pub fn number_of(size: Size, pairs: Pairs) -> Int {
  var number = 0
  for bit, pair in all_pairs(size) {
    if pairs.has(pair) { number += 1 << bit }
  }

  number
}

pub fn missing_pairs(size: Size, pairs: Pairs) -> Pairs {
  edges = edge_set(pairs)
  all_pairs(size).filter(pair => not edges.has(pair))
}

pub fn ring(size: Size) -> Pairs { List.filled_by(size, i => (i, (i + 1) % size)) }

pub fn shuffled_nodes(size: Size, edit rng: random.Rng) -> List<Int> {
  var nodes = List.filled_by(size, i => Int(i))
  rng.shuffle(edit nodes)
  nodes
}

// The same graph, with its nodes numbered at random.
pub fn renumbered(size: Size, pairs: Pairs, edit rng: random.Rng) -> Pairs {
  numbers = shuffled_nodes(size, edit rng)
  pairs.map(((a, b)) => (numbers[a], numbers[b]))
}

// The pairs that several shuffled lists all put in the same order, so they have an orientation.
pub fn agreeing_pairs(size: Size, list_count: Size, edit rng: random.Rng) -> Pairs {
  var pairs = all_pairs(size)
  first = shuffled_nodes(size, edit rng)
  for _ in 1..list_count {
    next = shuffled_nodes(size, edit rng)
    pairs.retain(((a, b)) => (first[a] < first[b]) == (next[a] < next[b]))
  }

  pairs
}

// A large random order leaves hardly any free choices. So this splits the nodes into groups, orders
// the groups, and then does the same inside each, where the choices are free again.
pub fn nested_orders(nodes: [Int], edit rng: random.Rng) -> Pairs {
  if nodes.size < 2 { return [] }
  groups = nodes.chunks(nodes.size.ceil_div(2 + rng.below(4))).map(group => copy group)
  var pairs: Pairs = []
  for (i, j) in agreeing_pairs(groups.size, 2, edit rng) {
    for a in groups[i] {
      for b in groups[j] { pairs.push((a, b)) }
    }
  }

  for group in groups { pairs.append(nested_orders(group, edit rng)) }
  pairs
}

// Some of the edges, each pointing either way.
pub fn random_directions(pairs: Pairs, count: Int, edit rng: random.Rng) -> Pairs {
  arcs = edge_set(pairs).keys()
  if arcs.is_empty() { [] } else { List.filled_by(count, _ => arcs[rng.below(arcs.size)]) }
}

pub fn edge_set(pairs: Pairs) -> Set<(Int, Int)> { Set.of(pairs + pairs.map(((a, b)) => (b, a))) }

pub fn is_transitive_orientation(size: Size, pairs: Pairs, arcs: Pairs) -> Bool {
  edges = edge_set(pairs)
  points = Set.of(arcs)
  if edge_set(arcs) != edges or 2 * arcs.size != edges.size { return false }
  for (a, b) in arcs {
    for c in 0..size {
      if points.has((b, c)) and not points.has((a, c)) { return false }
    }
  }

  true
}

// Each step has to be one whose reverse would make two steps with no direct edge.
fn is_chain(edges: Set<(Int, Int)>, chain: Pairs) -> Bool {
  for at in 1..chain.size {
    (a, b) = chain[at - 1]
    (c, d) = chain[at]
    is_forced =
      b == d and a != c and not edges.has((a, c)) or a == c and b != d and not edges.has((b, d))
    if not is_forced { return false }
  }

  chain.all(arc => edges.has(arc))
}

pub fn is_contradiction(pairs: Pairs, chain: Pairs) -> Bool {
  is_chain(edge_set(pairs), chain) and chain.first() is some((a, b)) and chain.last() == (b, a)
}

pub fn is_clash(pairs: Pairs, known: Pairs, chains: [Pairs]) -> Bool {
  edges = edge_set(pairs)
  ends = chains.filter_map(chain => chain.last())
  chains.size >= 2
    and chains.all(chain => is_chain(edges, chain))
    and chains.all(chain => chain.first() is some(start) and known.has(start))
    and ends.map(((_, to)) => to) == (ends[1..] + ends[..1]).map(((from, _)) => from)
}

// Each edge once, as its lower node and then its higher one, sorted.
fn sorted_edges(pairs: Pairs) -> Pairs { edge_set(pairs).keys().filter(((a, b)) => a < b).sorted() }

fn by_edge(arcs: Pairs) -> Pairs { arcs.sorted_by(((a, b)) => (min(a, b), max(a, b))) }

// Tries every way of directing the edges, and returns the first that's transitive, sorted. An edge
// is only reversed once every way of directing the edges after it has been tried.
pub fn first_orientation(size: Size, pairs: Pairs) -> Pairs? {
  edges = sorted_edges(pairs)
  for flips in 0..(1 << edges.size) {
    arcs = List.filled_by(edges.size, i => if (flips >> (edges.size - 1 - i)) & 1 == 1 {
      (edges[i].1, edges[i].0)
    } else {
      edges[i]
    })

    if is_transitive_orientation(size, pairs, arcs) { return arcs.sorted() }
  }

  none
}

pub fn can_be_oriented(size: Size, pairs: Pairs) -> Bool {
  first_orientation(size, pairs) is not none
}

// Each edge once, from the smaller size to the larger, with the largest differences first. Without
// sizes, or between equal ones, it's from the lower node to the higher.
pub fn guesses(pairs: Pairs, sizes: [Int]?) -> Pairs {
  edges = sorted_edges(pairs)
  given = sizes else return edges
  edges
    .map(((a, b)) => if (given[a], a) < (given[b], b) { (a, b) } else { (b, a) })
    .sorted_by(((a, b)) => (i128(given[a]) - i128(given[b]), min(a, b), max(a, b)))
}

// Every order that keeps the known directions, with its arcs in the sequence of their edges. Of two
// orders, the one that has the first guess on which they differ comes first.
pub fn orders_keeping(size: Size, pairs: Pairs, known: Pairs, sizes: [Int]? = none) -> List<Pairs> {
  edges = edge_set(pairs)
  var orders: List<Pairs> = [[]]
  for (from, to) in guesses(pairs, sizes) {
    orders = orders.flat_map(arcs => List.filled(1, arcs + [(from, to)]) + [arcs + [(to, from)]])

    // This only saves time, by dropping those with two steps that can no longer get a direct arc.
    orders.retain(
      arcs => arcs.all(
        ((a, b)) => arcs.all(((c, d)) => b != c or edges.has((a, d)) and not arcs.has((d, a)))
      )
    )
  }

  orders.retain(
    arcs => is_transitive_orientation(size, pairs, arcs) and known.all(arc => arcs.has(arc))
  )
  orders.map(arcs => by_edge(arcs))
}

// The arcs that all these orders have, sorted.
pub fn settled_arcs(orders: [Pairs]) -> Pairs {
  orders[0].filter(arc => orders.all(order => order.has(arc))).sorted()
}

// The arcs of the first order that another reverses, while it agrees on all earlier edges.
pub fn free_choices(orders: [Pairs]) -> Pairs {
  first = orders[0]
  var choices: Pairs = []
  for at, arc in first {
    if orders.any(other => other[..at] == first[..at] and other[at] != arc) { choices.push(arc) }
  }

  choices
}

// Follows the steps in README.md's "Which answer you get", for a graph that has an order. Returns
// the arcs, sorted.
pub fn order_by_hand(size: Size, pairs: Pairs) -> Pairs {
  edges = edge_set(pairs)
  var taken = Set<(Int, Int)>()
  for (low, high) in sorted_edges(pairs) {
    if taken.has((high, low)) { continue }
    var waiting: Pairs = [(low, high)]
    while waiting.pop() is some((a, b)) {
      if taken.has((a, b)) { continue }
      taken.add((a, b))
      for c in 0..size {
        if edges.has((c, b)) and not edges.has((a, c)) { waiting.push((c, b)) }
        if edges.has((a, c)) and not edges.has((b, c)) { waiting.push((a, c)) }
      }
    }
  }

  taken.keys().sorted()
}

// The steps in README.md's "Known directions" and "Guessing by size", for directions that some
// order keeps. Returns the arcs, the settled arcs and the free choices.
pub fn guided_by_hand(
  size: Size,
  pairs: Pairs,
  known: Pairs,
  sizes: [Int]? = none,
) -> (Pairs, Pairs, Pairs) {
  edges = edge_set(pairs)
  var settled = Set<(Int, Int)>()
  direct_by_hand(size, edges, known, edit settled)
  (order, _) = guess_by_hand(size, edges, settled, guesses(pairs, sizes))
  (_, choices) = guess_by_hand(size, edges, settled, by_edge(order))
  (order, settled.keys().sorted(), choices)
}

// Takes each guess whose edge has no direction yet. Returns all the arcs, and those guesses.
fn guess_by_hand(
  size: Size,
  edges: Set<(Int, Int)>,
  settled: Set<(Int, Int)>,
  wanted: Pairs,
) -> (Pairs, Pairs) {
  var taken = copy settled, choices: Pairs = []
  for (from, to) in wanted {
    if taken.has((from, to)) or taken.has((to, from)) { continue }
    choices.push((from, to))
    direct_by_hand(size, edges, [(from, to)], edit taken)
  }

  (taken.keys().sorted(), choices)
}

fn direct_by_hand(
  size: Size,
  edges: Set<(Int, Int)>,
  take arcs: Pairs,
  edit taken: Set<(Int, Int)>,
) {
  var waiting = arcs
  while waiting.pop() is some((a, b)) {
    if taken.has((a, b)) { continue }
    taken.add((a, b))
    for c in 0..size {
      if edges.has((c, b)) and not edges.has((a, c)) or taken.has((c, a)) { waiting.push((c, b)) }
      if edges.has((a, c)) and not edges.has((b, c)) or taken.has((b, c)) { waiting.push((a, c)) }
    }
  }
}

// The two lists that "Which answer you get" gives, for a graph that has them.
pub fn lists_by_hand(size: Size, pairs: Pairs) -> (List<Int>, List<Int>) {
  lists_for(size, order_by_hand(size, pairs))
}

// The two lists that reproduce an order, and direct its missing edges by those steps.
pub fn lists_for(size: Size, order: Pairs) -> (List<Int>, List<Int>) {
  missing = order_by_hand(size, missing_pairs(size, order))
  (
    list_following(size, order + missing),
    list_following(size, order + missing.map(((a, b)) => (b, a))),
  )
}

// The arcs direct every pair, so a node's position is the number of arcs that enter it.
fn list_following(size: Size, arcs: Pairs) -> List<Int> {
  var positions = List.filled(size, 0)
  for (_, to) in arcs { positions[to] += 1 }
  List.filled_by(size, node => Int(node)).sorted_by(node => positions[node])
}

pub fn all_orderings(size: Size) -> List<List<Int>> {
  var lists: List<List<Int>> = [[]]
  for node in 0..size {
    lists = lists.flat_map(list => List.filled_by(node + 1, at => list[..at] + [node] + list[at..]))
  }

  lists
}

// Each pair whose first node precedes its second in both lists, sorted.
pub fn agreements(first: [Int], second: [Int]) -> Pairs {
  var pairs: Pairs = []
  for at, a in second {
    later = Set.of(first[(first.find(a) else panic("both lists have every node")) + 1..])
    for b in second[at + 1..] {
      if later.has(b) { pairs.push((a, b)) }
    }
  }

  pairs.sorted()
}
