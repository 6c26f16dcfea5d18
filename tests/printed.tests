// Answers as they print, for the worked examples.

import hiddenorder {
  Graph, GuidedFinding, GuidedOrientation, find_orderings_by_size, find_orderings_with,
  orient_by_size, orient_with,
}
import ./arcs { as_arcs }
import ./findings { check_finding }
import ./model { Pairs }

pub data Printed { order: Text, settled: Text, free: Text, lists: Text }

pub fn printed_with(size: Size, pairs: Pairs, known: Pairs) -> Printed {
  graph = Graph(size, pairs)
  arcs = as_arcs(known)
  printed(graph, orient_with(graph, arcs), find_orderings_with(graph, arcs))
}

pub fn printed_by_size(pairs: Pairs, known: Pairs, sizes: [Int]) -> Printed {
  graph = Graph(sizes.size, pairs)
  arcs = as_arcs(known)
  printed(graph, orient_by_size(graph, arcs, sizes), find_orderings_by_size(graph, arcs, sizes))
}

fn printed(graph: Graph, orientation: GuidedOrientation, finding: GuidedFinding) -> Printed {
  check_finding(graph, orientation, finding)
  :two_orderings(order, certainty, lists) = finding else panic("it has two lists")
  Printed {
    order: "{order.arcs()}",
    settled: "{certainty.settled_arcs()}",
    free: "{certainty.free_choices}",
    lists: "{lists.first} {lists.second}",
  }
}
