fn arcs(pairs: [(Int, Int)]) -> List<Arc> { pairs.map(((from, to)) => Arc { from, to }) }

const ring_of_five: List<(Int, Int)> = [(0, 1), (1, 2), (2, 3), (3, 4), (4, 0)]
const around_the_ring: List<(Int, Int)> = [(0, 1), (2, 1), (2, 3), (4, 3), (4, 0), (1, 0)]

test "two edges that meet at a node both enter it, or both leave it" {
  path = Graph(3, [(0, 1), (1, 2)])
  expect path.forces(Arc { from: 0, to: 1 }, Arc { from: 2, to: 1 })
  expect path.forces(Arc { from: 1, to: 0 }, Arc { from: 1, to: 2 })
  expect not path.forces(Arc { from: 0, to: 1 }, Arc { from: 1, to: 2 })
  expect not path.forces(Arc { from: 0, to: 1 }, Arc { from: 0, to: 1 })
  expect not path.forces(Arc { from: 0, to: 1 }, Arc { from: 0, to: 2 })
}

test "a chain around a ring of five contradicts itself, and so does its mirror image" {
  ring = Graph(5, ring_of_five)
  expect ring.is_contradiction(arcs(around_the_ring))
  expect ring.is_contradiction(arcs(around_the_ring).map(arc => arc.reversed()))
}

test "a chain with a step left out is rejected" {
  var chain = arcs(around_the_ring)
  _ = chain.remove(each(0..6))
  expect not Graph(5, ring_of_five).is_contradiction(chain)
}

test "a chain is rejected if the graph has a shortcut, or lacks one of its edges" {
  expect not Graph(5, ring_of_five + [(0, 2)]).is_contradiction(arcs(around_the_ring))
  expect not Graph(5, ring_of_five[1..]).is_contradiction(arcs(around_the_ring))
}

test "a chain that is too short, or names unknown nodes, is rejected" {
  ring = Graph(5, ring_of_five)
  expect not ring.is_contradiction([])
  expect not ring.is_contradiction(arcs([(0, 0)]))
  expect not ring.is_contradiction(arcs([(0, 1), (1, 0)]))
  expect not ring.is_contradiction(arcs([(-1, 9), (9, -1)]))
}

expect "{Arc { from: 2, to: 0 }}" == "2->0"
