// The answers that README.md shows. Each is looked up in that file, so neither it nor the code can
// change alone.

import hiddenorder { Graph, find_orderings, orient }
import ./model

const readme_bytes: [u8] = embed "../README.md"

fn readme_shows(text: Str) -> Bool { readme_bytes.contains(text) }

test "the first example prints what its comments say" {
  expect readme_shows("graph = Graph.new(4, [(0, 1), (1, 2), (2, 3)])\n")
  graph = Graph.new(4, [(0, 1), (1, 2), (2, 3)])
  :two_orderings(order, lists) = find_orderings(graph) else panic("a path has two lists")

  expect "{order.arcs()}" == "[0->1, 2->1, 2->3]"
  expect readme_shows(`Console.print("{order.arcs()}")` + "  // {order.arcs()}\n")

  printed = "{lists.first} {lists.second}"
  expect printed == "[0, 2, 1, 3] [2, 3, 0, 1]"
  expect readme_shows(`Console.print("{lists.first} {lists.second}")` + "  // {printed}\n")
}

test "a ring of five gives the chain that is shown" {
  :contradiction(chain) = orient(Graph(5, model.ring(5))) else panic("an odd ring has no order")
  steps = chain.map(arc => "{arc}").join(", ")
  expect readme_shows("\n    {steps}\n")
}
