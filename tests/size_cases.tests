// Worked examples of sizes.

import hiddenorder {
  Arc, BadSizes, Graph, find_orderings, find_orderings_by_size, orient_by_size, orient_with,
}
import ./arcs { as_arcs }
import ./model { Pairs }
import ./printed { Printed, printed_by_size }

test "sizes put five folders inside each other, and settle nothing" {
  folders: Pairs = [(0, 1), (0, 2), (0, 3), (0, 4), (1, 3), (1, 4)]
  expect printed_by_size(folders, [], [90, 50, 30, 20, 10]) == Printed {
    order: "[1->0, 2->0, 3->0, 3->1, 4->0, 4->1]",
    settled: "[]",
    free: "[1->0, 3->1]",
    lists: "[3, 4, 1, 2, 0] [2, 4, 3, 1, 0]",
  }
}

test "between equal sizes a guess points from the lower node to the higher" {
  expect printed_by_size(model.ring(3), [], [5, -2, 5]) == Printed {
    order: "[0->2, 1->0, 1->2]",
    settled: "[]",
    free: "[1->0, 0->2]",
    lists: "[1, 0, 2] [1, 0, 2]",
  }
}

test "a known direction is kept against the sizes, and they direct the rest" {
  expect printed_by_size(model.ring(3), [(1, 0)], [10, 20, 30]) == Printed {
    order: "[0->2, 1->0, 1->2]",
    settled: "[1->0]",
    free: "[0->2]",
    lists: "[1, 0, 2] [1, 0, 2]",
  }
}

test "sizes change neither a settled path nor a clash" {
  path: Pairs = [(0, 1), (1, 2), (2, 3)]
  sizes = [1, 9, 2, 8]
  answer = printed_by_size(path, [(1, 0)], sizes)
  expect answer.order == "[1->0, 1->2, 3->2]" and answer.settled == answer.order
  expect answer.free == "[]"

  known = as_arcs([(0, 1), (3, 2)])
  :clash(chains) = orient_with(Graph(4, path), known) else panic("they clash")
  expect orient_by_size(Graph(4, path), known, sizes) == :clash(chains)
  expect find_orderings_by_size(Graph(4, path), known, sizes) == :clash(chains)
}

test "a ring of six follows its sizes, and still has no two lists" {
  ring = Graph(6, model.ring(6))
  :order_only(order, certainty, chain) =
    find_orderings_by_size(ring, [], [7, 1, 8, 2, 9, 3]) else panic("it has only an order")
  expect "{order.arcs()}" == "[1->0, 1->2, 3->2, 3->4, 5->0, 5->4]"
  expect "{certainty.settled_arcs()} {certainty.free_choices}" == "[] [1->0]"
  expect find_orderings(ring) is :order_only(_, plain) and plain == chain
}

test "a ring of five gives the same contradiction with sizes" {
  ring = Graph(5, model.ring(5))
  chain = as_arcs([(2, 3), (2, 1), (0, 1), (0, 4), (3, 4), (3, 2)])
  expect orient_by_size(ring, [], [5, 4, 3, 2, 1]) == :contradiction(chain)
  expect find_orderings_by_size(ring, [], [5, 4, 3, 2, 1]) == :contradiction(chain)
}

test "too few sizes are refused before a contradiction, and a bad direction before both" {
  ring = Graph(5, model.ring(5))
  expect orient_by_size(ring, [], [5, 4, 3]) fails BadSizes { size_count: 3, node_count: 5 }
  expect find_orderings_by_size(ring, [], [5, 4, 3]) fails BadSizes { size_count: 3, node_count: 5 }

  bad = Arc { from: 0, to: 2 }
  expect orient_by_size(ring, [bad], [5, 4, 3]) fails :no_edge(0, bad)
  expect find_orderings_by_size(ring, [bad], [5, 4, 3]) fails :no_edge(0, bad)
}

test "too few or too many sizes are refused, after a bad direction and before a clash" {
  count = each(0, 2, 4)
  sizes = List.filled(count, 7)
  path = Graph(3, [(0, 1), (1, 2)])
  expect orient_by_size(path, [], sizes) fails BadSizes { size_count: count, node_count: 3 }
  expect orient_by_size(path, as_arcs([(0, 1), (1, 0)]), sizes) fails BadSizes {
    size_count: count,
    node_count: 3,
  }

  expect orient_by_size(path, as_arcs([(0, 2)]), sizes) fails :no_edge(0, Arc { from: 0, to: 2 })
}

test "refused sizes print with both counts" {
  expect "{BadSizes { size_count: 3, node_count: 5 }}" == "got 3 sizes for 5 nodes"
  expect "{BadSizes { size_count: 1, node_count: 0 }}" == "got 1 size for 0 nodes"
}

test "a graph of no nodes takes no sizes" {
  expect printed_by_size([], [], [])
    == Printed { order: "[]", settled: "[]", free: "[]", lists: "[] []" }
}

test "a guess goes against the sizes where following them would leave two steps with no edge" {
  path = Graph(3, [(0, 1), (1, 2)])
  :transitive(order, certainty) = orient_by_size(path, [], each([1, 2, 3], [5, 5, 5], [1, 5, 5]))
    else panic("a path has an order")
  expect "{order.arcs()} {certainty.free_choices}" == "[0->1, 2->1] [0->1]"
}

test "a tie gives way where following it would turn a real difference over" {
  :transitive(order, certainty) =
    orient_by_size(Graph(3, [(0, 1), (1, 2)]), [], [5, 5, 9]) else panic("a path has an order")
  expect "{order.arcs()} {certainty.free_choices}" == "[1->0, 1->2] [1->0]"
}

test "a guess goes against the sizes where following them would close a loop with a known direction" {
  triangle = Graph(3, model.ring(3))
  :transitive(order, certainty) = orient_by_size(triangle, as_arcs([(0, 2)]), [30, 20, 10])
    else panic("one direction can't clash")
  expect "{order.arcs()} {certainty.free_choices}" == "[0->2, 1->0, 1->2] [1->0]"
  expect "{certainty.settled_arcs()}" == "[0->2]"
}

test "an empty file that ties the other with its folder doesn't turn the folder upside down" {
  expect printed_by_size([(0, 1), (0, 2)], [], [10, 10, 0]) == Printed {
    order: "[1->0, 2->0]",
    settled: "[]",
    free: "[1->0]",
    lists: "[1, 2, 0] [2, 1, 0]",
  }
}

const three_files: Pairs = [(0, 1), (0, 2), (0, 3)]

test "a stale size gives way to a larger difference, so a free choice goes against its sizes" {
  answer = printed_by_size(three_files, [], [50, 60, 10, 10])
  expect answer.order == "[1->0, 2->0, 3->0]" and answer.settled == "[]" and answer.free == "[1->0]"
}

test "a known direction outweighs the largest difference" {
  answer = printed_by_size(three_files, [(0, 1)], [50, 60, 10, 10])
  expect answer.order == "[0->1, 0->2, 0->3]" and answer.settled == answer.order
  expect answer.free == "[]"
}

test "a size that's far off has the largest difference, and decides" {
  answer = printed_by_size(three_files, [], [50, 200, 10, 10])
  expect answer.order == "[0->1, 0->2, 0->3]" and answer.free == "[0->1]"
}

test "between equal differences the earlier edge decides" {
  expect printed_by_size([(0, 1), (1, 2)], [], [1, 2, 3]).order == "[0->1, 2->1]"
}

test "a later edge decides if its difference is larger, even by one between the most extreme sizes" {
  sizes = each([1, 2, 9], [Int.min_value(), -1, Int.max_value()])
  answer = printed_by_size([(0, 1), (1, 2)], [], sizes)
  expect answer.order == "[1->0, 1->2]" and answer.free == "[1->0]"
}

test "free choices go by node number, and not by difference" {
  expect printed_by_size(model.ring(3), [(2, 0)], [10, 11, 30]) == Printed {
    order: "[1->0, 1->2, 2->0]",
    settled: "[2->0]",
    free: "[1->0, 1->2]",
    lists: "[1, 2, 0] [1, 2, 0]",
  }
}

test "sizes can be as far apart as two Ints" {
  expect printed_by_size(model.ring(3), [], [Int.max_value(), Int.min_value(), 0]) == Printed {
    order: "[1->0, 1->2, 2->0]",
    settled: "[]",
    free: "[1->0, 2->0, 1->2]",
    lists: "[1, 2, 0] [1, 2, 0]",
  }
}

const two_branches: Pairs = [(0, 1), (0, 2), (0, 3), (0, 4), (1, 3), (2, 4)]
const branch_sizes: List<Int> = [90, 40, 40, 10, 10]

test "each of two branches has a free choice of its own" {
  expect printed_by_size(two_branches, [], branch_sizes) == Printed {
    order: "[1->0, 2->0, 3->0, 3->1, 4->0, 4->2]",
    settled: "[]",
    free: "[1->0, 3->1, 4->2]",
    lists: "[3, 1, 4, 2, 0] [4, 2, 3, 1, 0]",
  }
}

test "a false pair turns a branch over, with true sizes and no contradiction" {
  expect printed_by_size(two_branches + [(3, 4)], [], branch_sizes) == Printed {
    order: "[1->0, 2->0, 2->4, 3->0, 3->1, 3->4, 4->0]",
    settled: "[]",
    free: "[1->0, 3->1]",
    lists: "[3, 1, 2, 4, 0] [2, 3, 4, 1, 0]",
  }
}

test "a known direction settles only its own part of the graph" {
  pairs: Pairs = [(0, 1), (2, 3)]
  sizes = [9, 1, 8, 2, -7]
  expect printed_by_size(pairs, [(0, 1)], sizes) == Printed {
    order: "[0->1, 3->2]",
    settled: "[0->1]",
    free: "[3->2]",
    lists: "[0, 1, 3, 2, 4] [4, 3, 2, 0, 1]",
  }

  :two_orderings(_, _, lists) =
    find_orderings_by_size(Graph(5, pairs), as_arcs([(0, 1)]), sizes) else panic("it has two lists")
  expect lists.coordinates().map(point => (Int(point.x), Int(point.y)))
    == [(0, 3), (1, 4), (3, 2), (2, 1), (4, 0)]
}

test "sizes don't direct the missing edges" {
  expect printed_by_size([], [], [3, 2, 1])
    == Printed { order: "[]", settled: "[]", free: "[]", lists: "[0, 1, 2] [2, 1, 0]" }
}

test "one known direction settles a ring of six against all of its sizes" {
  :order_only(order, certainty, chain) = find_orderings_by_size(
    Graph(6, model.ring(6)),
    as_arcs([(0, 1)]),
    [7, 1, 8, 2, 9, 3],
  ) else panic("it has only an order")
  expect "{order.arcs()}" == "[0->1, 0->5, 2->1, 2->3, 4->3, 4->5]"
  expect certainty.settled_arcs() == order.arcs() and certainty.free_choices.is_empty()
  expect "{chain}" == "[1->4, 0->4, 0->3, 0->2, 5->2, 5->1, 4->1]"
}
