// Worked examples of sizes.

import hiddenorder {
  Arc, BadSizes, Graph, find_orderings, find_orderings_by_size, orient_by_size, orient_with,
}
import ./arcs { as_arcs }
import ./findings { check_finding }
import ./model { Pairs }

// An answer as it prints.
data Printed { order: Text, settled: Text, free: Text, lists: Text }

fn printed(pairs: Pairs, known: Pairs, sizes: [Int]) -> Printed {
  graph = Graph(sizes.size, pairs)
  finding = find_orderings_by_size(graph, as_arcs(known), sizes)
  check_finding(graph, orient_by_size(graph, as_arcs(known), sizes), finding)
  :two_orderings(order, certainty, lists) = finding else panic("it has two lists")
  Printed {
    order: "{order.arcs()}",
    settled: "{certainty.settled_arcs()}",
    free: "{certainty.free_choices}",
    lists: "{lists.first} {lists.second}",
  }
}

test "sizes put five folders inside each other, and settle nothing" {
  folders: Pairs = [(0, 1), (0, 2), (0, 3), (0, 4), (1, 3), (1, 4)]
  expect printed(folders, [], [90, 50, 30, 20, 10]) == Printed {
    order: "[1->0, 2->0, 3->0, 3->1, 4->0, 4->1]",
    settled: "[]",
    free: "[1->0, 3->1]",
    lists: "[3, 4, 1, 2, 0] [2, 4, 3, 1, 0]",
  }
}

test "between equal sizes a guess points from the lower node to the higher" {
  expect printed(model.ring(3), [], [5, -2, 5]) == Printed {
    order: "[0->2, 1->0, 1->2]",
    settled: "[]",
    free: "[1->0, 0->2]",
    lists: "[1, 0, 2] [1, 0, 2]",
  }
}

test "a known direction is kept against the sizes, and they direct the rest" {
  expect printed(model.ring(3), [(1, 0)], [10, 20, 30]) == Printed {
    order: "[0->2, 1->0, 1->2]",
    settled: "[1->0]",
    free: "[0->2]",
    lists: "[1, 0, 2] [1, 0, 2]",
  }
}

test "sizes change neither a settled path nor a clash" {
  path: Pairs = [(0, 1), (1, 2), (2, 3)]
  sizes = [1, 9, 2, 8]
  answer = printed(path, [(1, 0)], sizes)
  expect answer.order == "[1->0, 1->2, 3->2]" and answer.settled == answer.order
  expect answer.free == "[]"

  known = as_arcs([(0, 1), (3, 2)])
  :clash(chains) = orient_with(Graph(4, path), known) else panic("they clash")
  expect orient_by_size(Graph(4, path), known, sizes) == :clash(chains)
  expect find_orderings_by_size(Graph(4, path), known, sizes) == :clash(chains)
}

test "a ring of six follows its sizes, and still has no two lists" {
  ring = Graph(6, model.ring(6))
  :order_only(order, certainty, chain) =
    find_orderings_by_size(ring, [], [7, 1, 8, 2, 9, 3]) else panic("it has only an order")
  expect "{order.arcs()}" == "[1->0, 1->2, 3->2, 3->4, 5->0, 5->4]"
  expect "{certainty.settled_arcs()} {certainty.free_choices}" == "[] [1->0]"
  expect find_orderings(ring) is :order_only(_, plain) and plain == chain
}

test "a ring of five gives the same contradiction with sizes" {
  ring = Graph(5, model.ring(5))
  chain = as_arcs([(2, 3), (2, 1), (0, 1), (0, 4), (3, 4), (3, 2)])
  expect orient_by_size(ring, [], [5, 4, 3, 2, 1]) == :contradiction(chain)
  expect find_orderings_by_size(ring, [], [5, 4, 3, 2, 1]) == :contradiction(chain)
}

test "too few sizes are refused before a contradiction, and a bad direction before both" {
  ring = Graph(5, model.ring(5))
  expect orient_by_size(ring, [], [5, 4, 3]) fails BadSizes { size_count: 3, node_count: 5 }
  expect find_orderings_by_size(ring, [], [5, 4, 3]) fails BadSizes { size_count: 3, node_count: 5 }

  bad = Arc { from: 0, to: 2 }
  expect orient_by_size(ring, [bad], [5, 4, 3]) fails :no_edge(0, bad)
  expect find_orderings_by_size(ring, [bad], [5, 4, 3]) fails :no_edge(0, bad)
}

test "a graph of no nodes takes no sizes" {
  expect printed([], [], []) == Printed { order: "[]", settled: "[]", free: "[]", lists: "[] []" }
}

test "an empty file that ties the other with its folder doesn't turn the folder upside down" {
  expect printed([(0, 1), (0, 2)], [], [10, 10, 0]) == Printed {
    order: "[1->0, 2->0]",
    settled: "[]",
    free: "[1->0]",
    lists: "[1, 2, 0] [2, 1, 0]",
  }
}

const three_files: Pairs = [(0, 1), (0, 2), (0, 3)]

test "a stale size gives way to a larger difference, so a free choice goes against its sizes" {
  answer = printed(three_files, [], [50, 60, 10, 10])
  expect answer.order == "[1->0, 2->0, 3->0]" and answer.settled == "[]" and answer.free == "[1->0]"
}

test "a known direction outweighs the largest difference" {
  answer = printed(three_files, [(0, 1)], [50, 60, 10, 10])
  expect answer.order == "[0->1, 0->2, 0->3]" and answer.settled == answer.order
  expect answer.free == "[]"
}

test "a size that's far off has the largest difference, and decides" {
  answer = printed(three_files, [], [50, 200, 10, 10])
  expect answer.order == "[0->1, 0->2, 0->3]" and answer.free == "[0->1]"
}

test "between equal differences the earlier edge decides" {
  expect printed([(0, 1), (1, 2)], [], [1, 2, 3]).order == "[0->1, 2->1]"
}

test "a later edge decides if its difference is larger, even by one between the most extreme sizes" {
  sizes = each([1, 2, 9], [Int.min_value(), -1, Int.max_value()])
  answer = printed([(0, 1), (1, 2)], [], sizes)
  expect answer.order == "[1->0, 1->2]" and answer.free == "[1->0]"
}

test "free choices go by node number, and not by difference" {
  expect printed(model.ring(3), [(2, 0)], [10, 11, 30]) == Printed {
    order: "[1->0, 1->2, 2->0]",
    settled: "[2->0]",
    free: "[1->0, 1->2]",
    lists: "[1, 2, 0] [1, 2, 0]",
  }
}
