// A size for each node, which hints at the way that an edge points.

part of graph

// There weren't exactly as many sizes as nodes.
pub data BadSizes { size_count: Size, node_count: Size }

BadSizes is Shown {
  fn text(self) -> Text {
    "got {@size_count.with_noun("size", "sizes")} for {@node_count.with_noun("node", "nodes")}"
  }
}

pub fn check_sizes(graph: Graph, sizes: [Int]) fails BadSizes {
  if sizes.size != graph.node_count() {
    fail BadSizes { size_count: sizes.size, node_count: graph.node_count() }
  }
}

// Points an edge from its smaller node to its larger one. Without sizes, or between equal ones, it
// points from the lower node to the higher.
pub fn guess_between(low: Size, high: Size, sizes: [Int]?) -> Arc {
  proved require low < high and if sizes is some(given) { high < given.size }

  rising = Arc { from: low, to: high }
  if sizes is some(given) and given[low] > given[high] { rising.reversed() } else { rising }
}
