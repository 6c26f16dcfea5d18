// The answers that README.md shows. Each is looked up in that file, so neither it nor the code can
// change alone.

import hiddenorder { Arc, Graph, find_orderings, orient, orient_by_size, orient_with }
import ./arcs { as_arcs }
import ./model

const readme_bytes: [u8] = embed "../README.md"
const look_up_demo: [u8] = embed "../demo/look_up.stet"

fn readme_shows(text: Str) -> Bool { readme_bytes.contains(text) }

test "the first example prints what its comments say" {
  expect readme_shows("graph = Graph.new(4, [(0, 1), (1, 2), (2, 3)])\n")
  graph = Graph.new(4, [(0, 1), (1, 2), (2, 3)])
  :two_orderings(order, lists) = find_orderings(graph) else panic("a path has two lists")

  expect "{order.arcs()}" == "[0->1, 2->1, 2->3]"
  expect readme_shows(`Console.print("{order.arcs()}")` + "  // {order.arcs()}\n")

  printed = "{lists.first} {lists.second}"
  expect printed == "[0, 2, 1, 3] [2, 3, 0, 1]"
  expect readme_shows(`Console.print("{lists.first} {lists.second}")` + "  // {printed}\n")
}

test "a ring of five gives the chain that is shown" {
  :contradiction(chain) = orient(Graph(5, model.ring(5))) else panic("an odd ring has no order")
  steps = chain.map(arc => "{arc}").join(", ")
  expect readme_shows("\n    {steps}\n")
}

test "the example of a known direction prints what its comments say" {
  expect readme_shows("graph = Graph.new(3, [(0, 1), (0, 2), (1, 2)])\n")
  expect readme_shows(`orient_with(graph, [Arc { from: 2, to: 0 }])`)
  graph = Graph.new(3, [(0, 1), (0, 2), (1, 2)])
  :transitive(order, certainty) = orient_with(graph, [Arc { from: 2, to: 0 }]) else panic("it fits")

  expect readme_shows(`Console.print("{order.arcs()}")` + "  // {order.arcs()}\n")
  expect readme_shows(
    `Console.print("{certainty.settled_arcs()} {certainty.free_choices}")`
      + "  // {certainty.settled_arcs()} {certainty.free_choices}\n"
  )
}

test "the loop that looks up guesses is the demo's" {
  (_, rest) = look_up_demo.cut_bytes("fn true_order")
  (body, _) = (rest else panic("the demo has no such function")).cut_bytes("\n}\n")
  expect readme_shows("fn true_order{body.utf8_lossy()}\n}\n")
}

test "a path gives the clash that is shown" {
  path = Graph(4, [(0, 1), (1, 2), (2, 3)])
  :clash(chains) = orient_with(path, as_arcs([(0, 1), (3, 2)])) else panic("they clash")
  expect readme_shows("\n    {chains}\n")
}

test "the clash that is longer than it need be is the one that is shown" {
  known = as_arcs(model.ring(5) + [(0, 2), (1, 4)])
  :clash(chains) = orient_with(Graph(5, model.all_pairs(5)), known) else panic("they clash")
  expect readme_shows("You get {chains}, though")
}

test "the example of sizes prints what its comments say" {
  expect readme_shows("folders = Graph.new(5, [(0, 1), (0, 2), (0, 3), (0, 4), (1, 3), (1, 4)])\n")
  expect readme_shows("orient_by_size(folders, [], [90, 50, 30, 20, 10])")
  folders = Graph.new(5, [(0, 1), (0, 2), (0, 3), (0, 4), (1, 3), (1, 4)])
  :transitive(order, certainty) =
    orient_by_size(folders, [], [90, 50, 30, 20, 10]) else panic("it fits")

  expect readme_shows(`Console.print("{order.arcs()}")` + "  // {order.arcs()}\n")
  expect readme_shows(
    `Console.print("{certainty.settled_arcs()} {certainty.free_choices}")`
      + "  // {certainty.settled_arcs()} {certainty.free_choices}\n"
  )
}

test "a path with rising sizes gives the order that is shown" {
  :transitive(order, _) =
    orient_by_size(Graph(3, [(0, 1), (1, 2)]), [], [1, 2, 3]) else panic("it fits")
  expect readme_shows("would need an edge 0–2, so you get {order.arcs()}.")
}

fn folder_by_size(sizes: [Int], known: [Arc] = []) -> Text {
  folder = Graph(sizes.size, List.filled_by(sizes.size - 1, file => (0, file + 1)))
  :transitive(order, _) = orient_by_size(folder, known, sizes) else panic("it fits")
  "{order.arcs()}"
}

test "a tie, a stale size and one that's far off give the orders that are shown" {
  expect readme_shows("the sizes 10, 10, 0 give {folder_by_size([10, 10, 0])}.")
  expect readme_shows("the sizes 50, 60, 10, 10 give {folder_by_size([50, 60, 10, 10])},")
  far_off = [50, 200, 10, 10]
  expect readme_shows("is the largest, and you get {folder_by_size(far_off)}.")
  expect folder_by_size(far_off, as_arcs([(2, 0)])) == "[1->0, 2->0, 3->0]"
}

fn branches_by_size(false_pairs: model.Pairs) -> Text {
  folders = Graph(5, false_pairs + [(0, 1), (0, 2), (0, 3), (0, 4), (1, 3), (2, 4)])
  :transitive(order, _) = orient_by_size(folders, [], [90, 40, 40, 10, 10]) else panic("it fits")
  "{order.arcs()}"
}

test "a false pair changes the order as is shown" {
  expect readme_shows("the true order, {branches_by_size([])}.")
  expect readme_shows("3–4 added, you get {branches_by_size([(3, 4)])},")
}
