// An undirected graph, whose edges are the pairs that are known to be comparable.

part chain, known, sizes, terms/orders, terms/preference, proofs/loops

import ./arc { Arc, is_sorted_without_repeats }
import ./arc_set { ArcSet, row_has }
import ./node_set { NodeSet, same_members_are_identical }

// `edges` has each one both ways.
pub type Graph { edges: ArcSet }
  claim every a: Int, b: Int {
    if @joins(a, b) { is_good_pair(@node_count(), (a, b)) and @joins(b, a) }
  }

// Says what's wrong with a pair. `pair` is its position in the list that was given.
pub type BadPair = unknown_node(pair: Size, node: Int) | same_node(pair: Size, node: Int)

BadPair is Shown {
  fn text(self) -> Text {
    match self {
      :unknown_node(pair, node) => "pair {pair} names node {node}, which isn't in the graph"
      :same_node(pair, node) => "pair {pair} joins node {node} to itself"
    }
  }
}

// Makes a graph of the nodes in `0..node_count`. A pair may be given twice, or either way round.
pub fn Graph.new(node_count: Size, pairs: [(Int, Int)]) -> Graph fails BadPair {
  claim never panics
  claim terminates
  claim succeeds == every (a, b) in pairs { 0 <= a < node_count and 0 <= b < node_count and a != b }
  claim if succeeds { result.node_count() == node_count }
  claim if succeeds {
    every a: Int, b: Int {
      result.joins(a, b) == (pairs.has((a, b)) or pairs.has((b, a)))
    }
  }

  claim if fails :unknown_node(at, node) {
    is_first_bad_pair(node_count, pairs, at)
      and (node == pairs[at].0 or node == pairs[at].1)
      and not 0 <= node < node_count
  }

  claim if fails :same_node(at, node) {
    is_first_bad_pair(node_count, pairs, at) and pairs[at] == (node, node)
  }

  Graph { edges: ArcSet(checked_rows(node_count, pairs)) }
}

// Returns the neighbors of each node. The same edges always give the very same rows.
fn checked_rows(node_count: Size, pairs: [(Int, Int)]) -> List<NodeSet> fails BadPair {
  claim if succeeds { result.size == node_count and are_compact(result) }
  claim if succeeds {
    every a: Int, b: Int {
      row_has(result, a, b) == (pairs.has((a, b)) or pairs.has((b, a)))
    }
  }

  var builder = Builder {
    rows: List.filled(node_count, NodeSet()),
    waiting: List.filled(node_count, List<Size>()),
  }

  for at, (a, b) in pairs {
    invariant every x: Int, y: Int {
      builder.has(x, y) == (pairs[..at].has((x, y)) or pairs[..at].has((y, x)))
    }

    if not 0 <= a < node_count { fail :unknown_node(at, a) }
    if not 0 <= b < node_count { fail :unknown_node(at, b) }
    if a == b { fail :same_node(at, a) }
    builder.add(a, b)
    builder.add(b, a)
  }

  builder.finish()
}

// Adding to a large row at random places would take quadratic time. So once a row is large, its
// other neighbors wait, and it's made again at the end, in rising order.
type Builder { rows: List<NodeSet>, waiting: List<List<Size>> }

fn Builder.add(edit self, from: Size, to: Size) {
  proved require @is_valid() and from < @rows.size and to < @rows.size
  claim @is_valid() and @rows.size == old @rows.size
  claim every a: Int, b: Int {
    @has(a, b) == ((old self).has(a, b) or a == from and b == to)
  }

  if @rows[from].is_large() { @waiting[from].push(to) } else { @rows[from].add(to) }
}

fn Builder.finish(take self) -> List<NodeSet> {
  proved require @is_valid()
  claim result.size == @rows.size and are_compact(result)
  claim every a: Int, b: Int { row_has(result, a, b) == @has(a, b) }

  var rows = take @rows, waiting = take @waiting
  for from, late in waiting {
    invariant rows.size == waiting.size and are_compact(rows)
    invariant every a: Int, b: Int {
      row_has(rows, a, b) == (row_has(old @rows, a, b) or a < from and is_waiting(waiting, a, b))
    }

    if late.is_empty() { continue }
    var members = rows[from].list() + late
    members.sort()
    rows[from] = NodeSet.of(members)
  }

  rows
}

spec fn is_waiting(waiting: [List<Size>], from: Int, to: Int) -> Bool {
  0 <= from < waiting.size and any node in waiting[from] { node == to }
}

spec fn Builder.has(self, from: Int, to: Int) -> Bool {
  row_has(@rows, from, to) or is_waiting(@waiting, from, to)
}

spec fn Builder.is_valid(self) -> Bool {
  are_compact(@rows) and @waiting.size == @rows.size and every late in @waiting {
    every node in late { node < @rows.size }
  }
}

pub fn Graph.node_count(self) -> Size { @edges.node_count() }

// Returns false if either number isn't a node.
pub fn Graph.has_edge(self, a: Int, b: Int) -> Bool {
  claim result == @joins(a, b)

  0 <= a < @node_count() and 0 <= b < @node_count() and @edges.has(a, b)
}

// Returns each edge, both ways.
internal fn Graph.arcs(self) -> read ArcSet { @edges }

// Returns them in rising order.
internal fn Graph.neighbors(self, node: Size) -> List<Size> {
  require node < @node_count()

  @edges.targets(node)
}

// Returns the graph of the missing edges.
pub fn Graph.complement(self) -> Graph {
  spec nodes = @node_count()

  claim result.node_count() == nodes
  claim every a: Int, b: Int {
    result.joins(a, b) == (0 <= a < nodes and 0 <= b < nodes and a != b and not @joins(a, b))
  }

  var rows = List<NodeSet>()
  for a in 0..@node_count() {
    invariant rows.size == a
    invariant every x: Int, y: Int {
      row_has(rows, x, y) == (0 <= x < a and 0 <= y < nodes and x != y and not @joins(x, y))
    }

    var row = NodeSet()
    for b in 0..@node_count() {
      invariant every y: Int { row.holds(y) == (0 <= y < b and a != y and not @joins(a, y)) }

      if a != b and not @has_edge(a, b) { row.add(b) }
    }

    rows.push(row)
  }

  Graph { edges: ArcSet(rows) }
}

// Whether there's an edge between two nodes. Claims use this in place of `has_edge`.
pub spec fn Graph.joins(self, a: Int, b: Int) -> Bool { @edges.holds(a, b) }

pub spec fn is_first_bad_pair(node_count: Int, pairs: [(Int, Int)], at: Int) -> Bool {
  0 <= at < pairs.size
    and not is_good_pair(node_count, pairs[at])
    and every pair in pairs[..at] { is_good_pair(node_count, pair) }
}

pub spec fn is_good_pair(node_count: Int, pair: (Int, Int)) -> Bool {
  0 <= pair.0 < node_count and 0 <= pair.1 < node_count and pair.0 != pair.1
}

spec fn are_compact(rows: [NodeSet]) -> Bool {
  every row in rows { row.is_compact() }
}

pub proof fn same_edges_are_identical(
  node_count: Size,
  pairs: [(Int, Int)],
  relisted: [(Int, Int)],
) {
  require every a: Int, b: Int {
    (pairs.has((a, b)) or pairs.has((b, a))) == (relisted.has((a, b)) or relisted.has((b, a)))
  }

  claim if Graph.new(node_count, pairs) returns one
      and Graph.new(node_count, relisted) returns other {
    identical(one, other)
  }

  if checked_rows(node_count, pairs) returns one
      and checked_rows(node_count, relisted) returns other {
    prove every a in 0..node_count { identical(one[a], other[a]) } by {
      same_members_are_identical(one[a], other[a])
    }
  }
}
