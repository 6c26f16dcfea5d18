// Worked examples of known directions.

import hiddenorder { Arc, Graph, find_orderings, find_orderings_with, orient_with }
import ./arcs { as_arcs }
import ./model { Pairs }
import ./printed { Printed, printed_with }

const path: Pairs = [(0, 1), (1, 2), (2, 3)]

fn all_settled(order: Str, lists: Str) -> Printed {
  Printed { order, settled: order, free: "[]", lists }
}

fn clash(size: Size, pairs: Pairs, known: Pairs) -> List<List<Arc>> {
  graph = Graph(size, pairs)
  :clash(chains) = orient_with(graph, as_arcs(known)) else panic("they clash")
  expect graph.is_clash(as_arcs(known), chains)
  chains
}

test "one known direction settles a path, and without it nothing is settled" {
  expect printed_with(4, path, [(1, 0)])
    == all_settled("[1->0, 1->2, 3->2]", lists: "[1, 0, 3, 2] [3, 1, 2, 0]")
  expect printed_with(4, path, []) == Printed {
    order: "[0->1, 2->1, 2->3]",
    settled: "[]",
    free: "[0->1]",
    lists: "[0, 2, 1, 3] [2, 3, 0, 1]",
  }
}

test "two steps settle the third side of a triangle" {
  expect printed_with(3, model.ring(3), [(2, 0)]) == Printed {
    order: "[0->1, 2->0, 2->1]",
    settled: "[2->0]",
    free: "[0->1]",
    lists: "[2, 0, 1] [2, 0, 1]",
  }

  expect printed_with(3, model.ring(3), [(2, 1), (1, 0)])
    == all_settled("[1->0, 2->0, 2->1]", lists: "[2, 1, 0] [2, 1, 0]")
}

test "looking up the one free choice settles five folders" {
  folders: Pairs = [(0, 1), (0, 2), (0, 3), (0, 4), (1, 3), (1, 4)]
  guessed = printed_with(5, folders, [(2, 0)])
  expect guessed.order == "[1->0, 1->3, 1->4, 2->0, 3->0, 4->0]"
  expect guessed.settled == "[1->0, 2->0, 3->0, 4->0]" and guessed.free == "[1->3]"
  expect printed_with(5, folders, [(2, 0), (3, 1)])
    == all_settled("[1->0, 2->0, 3->0, 3->1, 4->0, 4->1]", lists: "[3, 4, 1, 2, 0] [2, 4, 3, 1, 0]")
}

test "known directions that lead to both ways of one edge clash" {
  expect "{clash(4, path, [(0, 1), (3, 2)])}" == "[[0->1, 2->1, 2->3], [3->2]]"
  expect "{clash(4, path, [(0, 1), (1, 0)])}" == "[[0->1], [1->0]]"
}

test "known directions that lead to a loop of three clash, however they're listed" {
  pairs = model.missing_pairs(6, [(0, 1), (2, 3), (4, 5)])
  rising = printed_with(6, pairs, [(0, 2), (3, 4)])
  expect rising.order == "{as_arcs(pairs.sorted())}" and rising.settled == rising.order

  chains = clash(6, pairs, [(0, 2), (3, 4), (5, 1)])
  expect chains.size == 3 and chains == clash(6, pairs, [(5, 1), (3, 4), (5, 1), (0, 2)])
}

// Each node of a full ranking is known to precede the next, and the last to precede the first.
// Going by 1 is a short way round that loop.
fn loop_with_shortcuts(size: Size) -> Pairs { model.ring(size) + [(0, 2), (1, size - 1)] }

test "a clash needn't be the shortest one" {
  known = loop_with_shortcuts(5)
  expect "{clash(5, model.all_pairs(5), known)}" == "[[0->2], [2->3], [3->4], [4->0]]"
  shorter: List<Pairs> = [[(0, 1)], [(1, 4)], [(4, 0)]]
  expect Graph(5, model.all_pairs(5)).is_clash(as_arcs(known), shorter.map(as_arcs))
}

test "a clash can have 999 chains where three would do" {
  pairs = model.all_pairs(1_000)
  known = loop_with_shortcuts(1_000)
  expect clash(1_000, pairs, known).size == 999
  shorter: List<Pairs> = [[(0, 1)], [(1, 999)], [(999, 0)]]
  expect Graph(1_000, pairs).is_clash(as_arcs(known), shorter.map(as_arcs))
}

test "a contradiction comes before a clash, and a refusal before both" {
  ring = Graph(5, model.ring(5))
  :contradiction(chain) = orient_with(ring, as_arcs([(0, 1), (1, 0)])) else panic("it has no order")
  expect "{chain}" == "[2->3, 2->1, 0->1, 0->4, 3->4, 3->2]"
  expect orient_with(ring, as_arcs([(0, 2)])) fails :no_edge(0, Arc { from: 0, to: 2 })
  expect find_orderings_with(ring, as_arcs([(0, 2)])) fails :no_edge(0, Arc { from: 0, to: 2 })
}

test "a ring of six keeps a known direction, and still has no two lists" {
  ring = Graph(6, model.ring(6))
  :order_only(order, certainty, chain) =
    find_orderings_with(ring, as_arcs([(1, 0)])) else panic("it has only an order")
  expect "{order.arcs()}" == "[1->0, 1->2, 3->2, 3->4, 5->0, 5->4]"
  expect certainty.settled_arcs() == order.arcs()
  expect find_orderings(ring) is :order_only(_, plain) and plain == chain
}

test "the first bad direction is refused, even after two that clash" {
  graph = Graph(4, path)
  expect orient_with(graph, as_arcs([(0, 1), (1, 0), (0, 9), (2, 2)])) fails :unknown_node(
    2,
    Arc { from: 0, to: 9 },
    9,
  )
  expect orient_with(graph, as_arcs([(2, 2)])) fails :same_node(0, Arc { from: 2, to: 2 })
}
