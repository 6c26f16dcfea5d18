// Checks what README.md says about how time and memory grow. Each shape of graph is tried at two
// sizes. The costs include making the pairs and the Graph.

import hiddenorder { Arc, Graph }
import random
import tasks
import ./cost { Cost }
import ./shapes { Pairs }

// How much more each unit of a graph may cost at the larger size. It allows for binary searches,
// and for lists whose spare room differs.
const allowed_percent = 130

table Shape      | small: Size | large: Size {
  no_edges       | 16_384      | 262_144
  separate_pairs | 16_384      | 262_144
  path           | 16_384      | 262_144
  odd_ring       | 16_385      | 262_145
  star           | 16_384      | 262_144
  hubs           | 16_384      | 262_144
  hubs_reversed  | 16_384      | 262_144
  folders        | 8_192       | 131_072
  two_sides      | 256         | 1_024
  full_ranking   | 256         | 1_024
  random_points  | 256         | 1_024
}

fn Shape.pairs(self, size: Size) -> Pairs {
  match self {
    :no_edges => []
    :separate_pairs => List.filled_by(size / 2, node => (Int(node), size - 1 - node))
    :path => shapes.ring(size)[1..]
    :odd_ring => shapes.ring(size)
    :star => shapes.nested(shapes.shuffled(size), width: size)
    :hubs => shapes.hubs(size)
    :hubs_reversed => shapes.hubs(size).reversed()
    :folders => shapes.nested(shapes.shuffled(size), width: 10)
    :two_sides => List.filled_by(size * size / 4, i => (i / (size / 2) * 2, i % (size / 2) * 2 + 1))
    :full_ranking => shapes.rising_pairs(shapes.shuffled(size).sorted())
    :random_points => shapes.rising_pairs(shapes.shuffled(size))
  }
}

fn Shape.triangles(self, size: Size) -> Int {
  match self {
    :no_edges | :separate_pairs | :path | :odd_ring | :star | :hubs | :hubs_reversed | :two_sides =>
      0
    // A folder makes one with each two of the folders above it.
    :folders =>
      @pairs(size).chunks_by(((node, _)) => node).sum(above => above.size * (above.size - 1) / 2)
    :full_ranking => size * (size - 1) * (size - 2) / 6
    // Three points make one if they rise, which is one of their six orders on average.
    :random_points => size * (size - 1) * (size - 2) / 36
  }
}

// What the caller knows: no directions, all those of an order, or both ways of every edge.
type Knowledge = no_arcs | every_arc | both_ways

fn Knowledge.arcs(self, graph: Graph, pairs: Pairs) -> List<Arc> {
  if self is :no_arcs { return [] }
  var rng = random.new(1)
  var arcs = match hiddenorder.orient(graph) {
    :transitive(order) => order.arcs().map(arc => arc.reversed())
    :contradiction(_) => pairs.map(((from, to)) => Arc { from, to })
  }

  if self is :both_ways { arcs += arcs.map(arc => arc.reversed()) }
  rng.shuffle(edit arcs)
  arcs
}

// These are the calls that are measured. Each returns whether it got the right kind of answer.

pub fn orients(shape: Shape, size: Size) -> Bool {
  orientation = hiddenorder.orient(Graph.new(size, shape.pairs(size)))
  (orientation is :contradiction(_)) == (shape is :odd_ring)
}

pub fn orients_with(shape: Shape, size: Size, knowledge: Knowledge) -> Bool {
  pairs = shape.pairs(size)
  graph = Graph.new(size, pairs)
  known = knowledge.arcs(graph, pairs)
  match hiddenorder.orient_with(graph, known) {
    :transitive(_, certainty) => certainty.settled_arcs().size == known.size
    :contradiction(_) => shape is :odd_ring
    :clash(chains) => knowledge is :both_ways and graph.is_clash(known, chains)
  }
}

pub fn orients_by_size(shape: Shape, size: Size) -> Bool {
  graph = Graph.new(size, shape.pairs(size))
  orientation = hiddenorder.orient_by_size(graph, [], shapes.random_sizes(size))
  (orientation is :transitive(_, _)) != (shape is :odd_ring)
}

pub fn finds_lists_by_size(shape: Shape, size: Size) -> Bool {
  graph = Graph.new(size, shape.pairs(size))
  hiddenorder.find_orderings_by_size(graph, [], shapes.random_sizes(size))
    is :two_orderings(_, _, _)
}

pub fn finds_lists_with(shape: Shape, size: Size) -> Bool {
  pairs = shape.pairs(size)
  graph = Graph.new(size, pairs)
  known = Knowledge.every_arc.arcs(graph, pairs)
  hiddenorder.find_orderings_with(graph, known) is :two_orderings(_, _, _)
}

pub fn finds_lists(shape: Shape, size: Size) -> Bool {
  hiddenorder.find_orderings(Graph.new(size, shape.pairs(size))) is :two_orderings(_, _)
}

// What the README lets a call cost, apart from a constant factor.
fn orient_allowance(shape: Shape, size: Size) -> Cost {
  nodes_and_edges = size + shape.pairs(size).size
  Cost { work: nodes_and_edges + shape.triangles(size), bytes: nodes_and_edges }
}

fn lists_allowance(size: Size) -> Cost { Cost { work: size * size * size, bytes: size * size } }

// Measures one of the calls above. `more` is the text of any arguments that follow the size.
fn measure(call: Str, shape: Shape, size: Size, more: Str = "") -> Cost {
  cost.measure("test/growth.stet", "{call}(:{shape.name}, {size}{more})")
}

// Returns whether a call's cost grew no faster than its allowance.
fn keeps_pace(
  call: Str,
  shape: Shape,
  small: Size,
  large: Size,
  allowance: fn(Size) -> Cost,
  more: Str = "",
) -> Bool {
  // This compares each cost divided by its own allowance, without rounding.
  cost.is_within(
    "{call}, {shape.name}{more}",
    measure(call, shape, large, more).times(allowance(small)),
    base: measure(call, shape, small, more).times(allowance(large)),
    most_percent: allowed_percent,
  )
}

fn order_keeps_pace(call: Str, shape: Shape, more: Str = "") -> Bool {
  keeps_pace(call, shape, shape.small, shape.large, size => orient_allowance(shape, size), more)
}

// Tries each call that finds an order.
fn orders_keep_pace(shape: Shape) -> Bool {
  var results = ["orients", "orients_by_size"].map(call => order_keeps_pace(call, shape))

  // There are at most two known directions for each pair, so the same allowance covers them.
  for knowledge in Knowledge.all {
    results.push(order_keeps_pace("orients_with", shape, ", :{knowledge.name}"))
  }

  not results.has(false)
}

fn main() -> u8 {
  var results = tasks.map(Shape.all, max_tasks: 3, shape => orders_keep_pace(shape))
  for shape in [Shape.no_edges, :folders, :full_ranking] {
    for call in ["finds_lists", "finds_lists_with", "finds_lists_by_size"] {
      results.push(keeps_pace(call, shape, small: 256, large: 1_024, allowance: lists_allowance))
    }
  }

  if results.has(false) { 1 } else { 0 }
}
