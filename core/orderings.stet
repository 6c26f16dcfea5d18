// Finds two lists that reproduce an order, by directing the graph's missing edges too.

part proofs/two_lists

import ./arc { Arc }
import ./graph {
  Graph, can_be_oriented, comes_first, contradicts, is_transitive_orientation, rules_out_arcs,
  rules_out_orientation,
}
import ./orientation { Order, is_plain_contradiction, orient }

// Two lists of all the nodes. One node precedes another in both exactly when an edge points that
// way.
pub type Orderings { pub readonly first: List<Int>, pub readonly second: List<Int> }
  claim lists_each_node(@first, @first.size) and lists_each_node(@second, @first.size)

// A node's positions in the first list and the second, counting from 0.
pub data Point { x: Size, y: Size }

// Returns a point for each node, by its number. An edge points from one node to another exactly
// when the other's x and y are both larger.
pub fn Orderings.coordinates(self) -> List<Point> {
  claim result.size == @first.size
  claim every node, point in result {
    @first.find(node) == point.x and @second.find(node) == point.y
  }

  claim every a, p in result {
    every b, q in result { (p.x < q.x and p.y < q.y) == agree(@first, @second, a, b) }
  }

  xs = positions(@first)
  ys = positions(@second)
  List.filled_by(@first.size, node => Point { x: xs[node], y: ys[node] })
}

pub type Lists = found(Orderings) | ruled_out(chain: List<Arc>)

// Returns two lists for the order, or a chain of missing edges that rules out any.
pub fn find_lists(graph: Graph, order: Order) -> Lists {
  proved require order.orients(graph)
  claim if result is :found(lists) { are_right_lists(graph, order, lists) }
  claim if result is :ruled_out(chain) { rules_out_lists(graph, chain) }

  complement = graph.complement()
  match take orient(complement) {
    :transitive(missing) => :found(combine(graph, order, missing))
    :contradiction(chain) => {
      proof rules_out_arcs(complement, chain)
      proof missing_edges_rule_out_lists(graph, complement, chain)
      :ruled_out(chain)
    }
  }
}

// Between them, the two orders direct every pair, and they never close a cycle. That's still so if
// `missing` is reversed. So each way gives a list, and the lists differ on just the missing edges.
fn combine(graph: Graph, order: Order, missing: Order) -> Orderings {
  proved require order.orients(graph) and orients_missing(missing, graph)
  claim result.first.size == graph.node_count() and result.reproduce(order)
  claim every a: Int, b: Int { result.disagree(a, b) == missing.points(a, b) }

  count = graph.node_count()

  // Each of these sorts is by a ranking.
  proof union_ranks(graph, order, missing)
  first = ranked(count, (a, b) => order.precedes(a, b) or missing.precedes(a, b))
  second = ranked(count, (a, b) => order.precedes(a, b) or missing.precedes(b, a))
  Orderings { first, second }
}

fn ranked(count: Size, is_before: pure fn(Int, Int) -> Bool) -> List<Int> {
  proved require is_ranking(count, is_before)
  claim lists_each_node(result, count)
  claim every a: Int, b: Int {
    comes_before(result, a, b) == (0 <= a < count and 0 <= b < count and is_before(a, b))
  }

  var nodes = List.filled_by(count, node => Int(node))
  prove is_strict_weak_order(nodes, is_before)
  nodes.sort_with(is_before)
  nodes
}

fn positions(list: [Int]) -> List<Size> {
  proved require lists_each_node(list, list.size)
  claim result.size == list.size
  claim every node, at in result { list.find(node) == at }

  var found = List.filled(list.size, Size(0))
  for at, node in list {
    invariant found.size == list.size and every i in 0..at { found[list[i]] == i }

    found[node] = at
  }

  found
}

// The claims are written in these terms.

// The lists have every node, reproduce the order, and direct the missing edges in the first way.
pub spec fn are_right_lists(graph: Graph, order: Order, lists: Orderings) -> Bool {
  lists.first.size == graph.node_count()
    and lists.reproduce(order)
    and if graph.complement() returns complement { lists.are_first_for(complement) }
}

// No two lists give the graph, and the chain is the one that `orient` gives for its missing edges.
pub spec fn rules_out_lists(graph: Graph, chain: [Arc]) -> Bool {
  not has_two_lists(graph)
    and if graph.complement() returns complement {
      is_plain_contradiction(complement, chain) and not can_be_oriented(complement)
    }
}

pub spec fn lists_each_node(list: [Int], count: Int) -> Bool {
  list.size == count
    and list.all_distinct(node => node)
    and every node: Int { list.has(node) == (0 <= node < count) }
}

pub spec fn comes_before(list: [Int], a: Int, b: Int) -> Bool {
  list.find(a) is some(i) and list.find(b) is some(j) and i < j
}

pub spec fn agree(first: [Int], second: [Int], a: Int, b: Int) -> Bool {
  comes_before(first, a, b) and comes_before(second, a, b)
}

pub spec fn Orderings.reproduce(self, order: Order) -> Bool {
  every a: Int, b: Int { order.points(a, b) == agree(@first, @second, a, b) }
}

// a precedes b in the first list only. This is how the lists direct a missing edge.
pub spec fn Orderings.disagree(self, a: Int, b: Int) -> Bool {
  comes_before(@first, a, b) and comes_before(@second, b, a)
}

// The lists direct the missing edges in the first of all the ways that fit.
pub spec fn Orderings.are_first_for(self, complement: Graph) -> Bool {
  comes_first(complement, [], none, (a, b) => @disagree(a, b))
}

// Two lists of all the nodes agree on just the pairs that are the graph's edges.
pub spec fn lists_give(graph: Graph, first: [Int], second: [Int]) -> Bool {
  lists_each_node(first, graph.node_count())
    and lists_each_node(second, graph.node_count())
    and every a: Int, b: Int {
      graph.joins(a, b) == (agree(first, second, a, b) or agree(first, second, b, a))
    }
}

pub spec fn has_two_lists(graph: Graph) -> Bool {
  any first: List<Int>, second: List<Int> { lists_give(graph, first, second) }
}

spec fn is_missing(graph: Graph, a: Int, b: Int) -> Bool {
  0 <= a < graph.node_count() and 0 <= b < graph.node_count() and a != b and not graph.joins(a, b)
}

// `missing` is a transitive orientation of the missing edges.
pub spec fn orients_missing(missing: Order, graph: Graph) -> Bool {
  (every a: Int, b: Int {
    is_missing(graph, a, b) == (missing.points(a, b) or missing.points(b, a))
  })
    and (every a: Int, b: Int { not (missing.points(a, b) and missing.points(b, a)) })
    and every a: Int, b: Int, c: Int {
      if missing.points(a, b) and missing.points(b, c) { missing.points(a, c) }
    }
}

// Of any two different nodes exactly one is before the other, and there are no cycles.
spec fn is_ranking(count: Int, is_before: fn(Int, Int) -> Bool) -> Bool {
  every a in 0..count {
    every b in 0..count {
      (a != b) == (is_before(a, b) or is_before(b, a))
        and not (is_before(a, b) and is_before(b, a))
        and every c in 0..count {
          if is_before(a, b) and is_before(b, c) { is_before(a, c) }
        }
    }
  }
}
