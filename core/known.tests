fn checked(known: [(Int, Int)]) -> List<(Int, Int)> {
  path = Graph(4, [(0, 1), (1, 2), (2, 3)]) catch _ { panic("these pairs are good") }
  directions = checked_directions(path, known.map(((from, to)) => Arc { from, to }))
  directions.map(arc => (arc.from, arc.to))
}

test "known directions are sorted, and repeats are dropped" {
  expect checked([]) == []
  expect checked([(3, 2), (1, 2), (0, 1), (3, 2), (1, 0)]) == [(0, 1), (1, 0), (1, 2), (3, 2)]
}

test "the first bad direction is named, with what's wrong with it" {
  expect checked([(0, 1), (1, 0), (0, 9), (2, 2)]) fails :unknown_node(2, Arc { from: 0, to: 9 }, 9)
  expect checked([(-1, 0)]) fails :unknown_node(0, Arc { from: -1, to: 0 }, -1)
  expect checked([(4, 4)]) fails :unknown_node(0, Arc { from: 4, to: 4 }, 4)
  expect checked([(2, 2)]) fails :same_node(0, Arc { from: 2, to: 2 })
  expect checked([(2, 3), (3, 0), (0, 2)]) fails :no_edge(1, Arc { from: 3, to: 0 })
}

test "a bad direction prints as a sentence" {
  expect "{BadDirection.unknown_node(2, Arc { from: 0, to: 9 }, 9)}"
    == "direction 2, 0->9, names node 9, which isn't in the graph"
  expect "{BadDirection.same_node(0, Arc { from: 2, to: 2 })}"
    == "direction 0, 2->2, names the same node twice"
  expect "{BadDirection.no_edge(1, Arc { from: 3, to: 0 })}"
    == "direction 1, 3->0, names two nodes that have no edge"
}
