// We know which pairs of boxes nest, but not which of each pair is the outer one. If two measures
// such as width and height explain that, this finds them. If not, it says why.

import hiddenorder { Arc, Graph, Order, Orderings }

const names: List<Text> = ["tin", "tube", "tray", "crate", "chest", "trunk"]

fn main() {
  report("Six boxes", [(1, 0), (0, 2), (3, 0), (0, 4), (5, 0), (3, 1), (1, 5), (2, 4), (5, 2)])
  report("A ring of six", [(0, 1), (1, 2), (2, 3), (3, 4), (4, 5), (5, 0)])
  report("A ring of five", [(0, 1), (1, 2), (2, 3), (3, 4), (4, 0)])
}

fn report(title: Str, pairs: [(Int, Int)]) {
  Console.print("== {title}")
  graph = Graph.new(names.size, pairs)
  match hiddenorder.find_orderings(graph) {
    :two_orderings(order, lists) => {
      print_order(order)
      Console.print("Each box fits in those that are above it and to its right:")
      plot(lists)
    }
    :order_only(order, chain) => {
      print_order(order)
      Console.print(
        "No two measures explain that. In each other pair, one box is narrower but taller:"
      )
      explain(chain, relation: "is narrower than", reason: "nest")
    }
    :contradiction(chain) => {
      Console.print("These pairs can't all be right:")
      explain(chain, relation: "fits in", reason: "don't nest")
    }
  }
}

fn describe(arc: Arc, relation: Str) -> Text { "{names[arc.from]} {relation} {names[arc.to]}" }

fn print_order(order: Order) {
  for arcs in order.arcs().chunks_by(arc => arc.from) {
    outer = arcs.map(arc => names[arc.to]).join(", ")
    Console.print("  {names[arcs[0].from]} fits in {outer}")
  }
}

fn plot(lists: Orderings) {
  points = lists.coordinates()
  for node in reverse lists.second {
    indent = " ".repeat(6 * points[node].x)
    Console.print("  |{indent}{names[node]}")
  }
}

// Each arc shares one end with the arc before it. Their other ends are the reason for the step.
fn explain(chain: [Arc], relation: Str, reason: Str) {
  Console.print("  suppose {describe(chain[0], relation)}")
  for at in 1..chain.size {
    last = chain[at - 1]
    arc = chain[at]
    (a, b) = if last.from == arc.from { (last.to, arc.to) } else { (last.from, arc.from) }
    Console.print("  then {describe(arc, relation)}, as {names[a]} and {names[b]} {reason}")
  }
}
