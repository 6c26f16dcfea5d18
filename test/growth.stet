// Checks what README.md says about how time and memory grow. Each shape of graph is tried at two
// sizes under `stet eval --cost`, which counts work and heap bytes, so a busy machine can't change
// the result. The counts include making the pairs and the Graph.
//
// It also checks that graphs with many triangles cost about the same wherever their nodes fall in
// the numbering, even if they're scattered singly among many others.

import exec
import hiddenorder { Arc, Graph }
import random
import tasks
import ./shapes { Layout, Pairs }

// How much more each unit of a graph may cost at the larger size. It allows for binary searches,
// and for lists whose spare room differs.
const allowed_percent = 130

table Shape      | small: Size | large: Size {
  no_edges       | 16_384      | 262_144
  separate_pairs | 16_384      | 262_144
  path           | 16_384      | 262_144
  odd_ring       | 16_385      | 262_145
  star           | 16_384      | 262_144
  hubs           | 16_384      | 262_144
  hubs_reversed  | 16_384      | 262_144
  folders        | 8_192       | 131_072
  two_sides      | 256         | 1_024
  full_ranking   | 256         | 1_024
  random_points  | 256         | 1_024
}

fn Shape.pairs(self, size: Size) -> Pairs {
  match self {
    :no_edges => []
    :separate_pairs => List.filled_by(size / 2, node => (Int(node), size - 1 - node))
    :path => shapes.ring(size)[1..]
    :odd_ring => shapes.ring(size)
    :star => shapes.nested(shapes.shuffled(size), width: size)
    :hubs => shapes.hubs(size)
    :hubs_reversed => shapes.hubs(size).reversed()
    :folders => shapes.nested(shapes.shuffled(size), width: 10)
    :two_sides => List.filled_by(size * size / 4, i => (i / (size / 2) * 2, i % (size / 2) * 2 + 1))
    :full_ranking => shapes.rising_pairs(shapes.shuffled(size).sorted())
    :random_points => shapes.rising_pairs(shapes.shuffled(size))
  }
}

fn Shape.triangles(self, size: Size) -> Int {
  match self {
    :no_edges | :separate_pairs | :path | :odd_ring | :star | :hubs | :hubs_reversed | :two_sides =>
      0
    // A folder makes one with each two of the folders above it.
    :folders =>
      @pairs(size).chunks_by(((node, _)) => node).sum(above => above.size * (above.size - 1) / 2)
    :full_ranking => size * (size - 1) * (size - 2) / 6
    // Three points make one if they rise, which is one of their six orders on average.
    :random_points => size * (size - 1) * (size - 2) / 36
  }
}

// What the caller knows: no directions, all those of an order, or both ways of every edge.
type Knowledge = no_arcs | every_arc | both_ways

fn Knowledge.arcs(self, graph: Graph, pairs: Pairs) -> List<Arc> {
  if self is :no_arcs { return [] }
  var rng = random.new(1)
  var arcs = match hiddenorder.orient(graph) {
    :transitive(order) => order.arcs().map(arc => arc.reversed())
    :contradiction(_) => pairs.map(((from, to)) => Arc { from, to })
  }

  if self is :both_ways { arcs += arcs.map(arc => arc.reversed()) }
  rng.shuffle(edit arcs)
  arcs
}

// These are the calls that are measured. Each returns whether it got the right kind of answer.

pub fn orients(shape: Shape, size: Size) -> Bool {
  orientation = hiddenorder.orient(Graph.new(size, shape.pairs(size)))
  (orientation is :contradiction(_)) == (shape is :odd_ring)
}

pub fn orients_with(shape: Shape, size: Size, knowledge: Knowledge) -> Bool {
  pairs = shape.pairs(size)
  graph = Graph.new(size, pairs)
  known = knowledge.arcs(graph, pairs)
  match hiddenorder.orient_with(graph, known) {
    :transitive(_, certainty) => certainty.settled_arcs().size == known.size
    :contradiction(_) => shape is :odd_ring
    :clash(chains) => knowledge is :both_ways and graph.is_clash(known, chains)
  }
}

pub fn orients_by_size(shape: Shape, size: Size) -> Bool {
  graph = Graph.new(size, shape.pairs(size))
  orientation = hiddenorder.orient_by_size(graph, [], shapes.random_sizes(size))
  (orientation is :transitive(_, _)) != (shape is :odd_ring)
}

pub fn finds_lists_by_size(shape: Shape, size: Size) -> Bool {
  graph = Graph.new(size, shape.pairs(size))
  hiddenorder.find_orderings_by_size(graph, [], shapes.random_sizes(size))
    is :two_orderings(_, _, _)
}

pub fn finds_lists_with(shape: Shape, size: Size) -> Bool {
  pairs = shape.pairs(size)
  graph = Graph.new(size, pairs)
  known = Knowledge.every_arc.arcs(graph, pairs)
  hiddenorder.find_orderings_with(graph, known) is :two_orderings(_, _, _)
}

pub fn finds_lists(shape: Shape, size: Size) -> Bool {
  hiddenorder.find_orderings(Graph.new(size, shape.pairs(size))) is :two_orderings(_, _)
}

pub fn finds_lists_in_wrappers(size: Size, first_wrapper: Size) -> Bool {
  graph = Graph.new(size, shapes.wrapped(size, first_wrapper))
  hiddenorder.find_orderings(graph) is :two_orderings(_, _)
}

// Half of the nodes have no pairs. Each bit of `gaps` puts 64 of those before one group of 64
// others, and the rest come last.
fn graph_with_gaps(shape: Shape, size: Size, gaps: u16) -> Graph {
  numbers = shapes.numbers_with_gaps(size, gaps)
  Graph.new(2 * size, shape.pairs(size).map(((a, b)) => (numbers[a], numbers[b])))
}

pub fn orients_with_gaps(shape: Shape, size: Size, gaps: u16) -> Bool {
  hiddenorder.orient(graph_with_gaps(shape, size, gaps)) is :transitive(_)
}

pub fn marks_guesses_with_gaps(shape: Shape, size: Size, gaps: u16) -> Bool {
  hiddenorder.orient_with(graph_with_gaps(shape, size, gaps), []) is :transitive(_, _)
}

// Graphs with many triangles, which are numbered so that paired nodes are near each other.
type Crowd =
  | one_ranking
  | random_points
  | many_rankings
  | rankings_in_a_folder
  | overlapping_rankings

const crowd_node_count = 32_768

fn Crowd.pairs(self) -> Pairs {
  match self {
    :one_ranking => rankings(count: 1, size: 512, step: 512)
    :random_points => shapes.rising_pairs(shapes.shuffled(512))
    :many_rankings => rankings(count: 16, size: 192, step: 192)
    :rankings_in_a_folder => rankings(count: 16, size: 192, step: 192)
      + List.filled_by(crowd_node_count - 1, node => (Int(node), crowd_node_count - 1))
    :overlapping_rankings => rankings(count: 24, size: 192, step: 96)
  }
}

// Groups whose nodes are all paired. Each starts `step` nodes after the one before.
fn rankings(count: Size, size: Size, step: Size) -> Pairs {
  var pairs: Pairs = []
  for at in 0..count {
    pairs.append(shapes.clique(List.filled_by(size, i => at * step + i)))
  }

  pairs
}

pub fn orients_crowd(crowd: Crowd, layout: Layout) -> Bool {
  numbers = layout.numbers(crowd_node_count)
  graph = Graph.new(numbers.size, crowd.pairs().map(((a, b)) => (numbers[a], numbers[b])))
  hiddenorder.orient(graph) is :transitive(_)
    and hiddenorder.orient_by_size(graph, [], shapes.random_sizes(numbers.size))
      is :transitive(_, _)
}

data Cost { work: Int, bytes: Int }

fn measure(line: Str) -> Cost {
  run = exec.run(exec.any_command(["stet", "eval", "test/growth.stet", "--cost", line]))
  output = (run.unchecked_output + run.error).utf8_lossy()
  if run.code() != 0 or not output.contains("=> true") { panic("{line} went wrong: {output}") }
  Cost {
    work: number_before(output, " units of work"),
    bytes: number_before(output, " bytes of heap"),
  }
}

fn number_before(output: Str, unit: Str) -> Int {
  (before, _) = output.cut_text(unit)
  (_, number) = before.cut_last(' ')
  number?.to_int() else panic("no number comes before \"{unit}\" in: {output}")
}

// What the README lets a call cost, apart from a constant factor.
fn orient_allowance(shape: Shape, size: Size) -> Cost {
  nodes_and_edges = size + shape.pairs(size).size
  Cost { work: nodes_and_edges + shape.triangles(size), bytes: nodes_and_edges }
}

fn lists_allowance(size: Size) -> Cost { Cost { work: size * size * size, bytes: size * size } }

data Run { cost: Cost, allowance: Cost }

// Returns whether the costs grew no faster than their allowances.
fn keeps_pace(title: Str, small: Run, large: Run) -> Bool {
  work = 100 * large.cost.work * small.allowance.work / (small.cost.work * large.allowance.work)
  bytes =
    100 * large.cost.bytes * small.allowance.bytes / (small.cost.bytes * large.allowance.bytes)
  is_ok = work <= allowed_percent and bytes <= allowed_percent
  verdict = if is_ok { "ok" } else { "FAILED" }
  Console.print("{verdict}: {title}: work {work}%, memory {bytes}%")
  is_ok
}

fn orient_run(call: Str, shape: Shape, size: Size) -> Run {
  Run { cost: measure("{call}(:{shape.name}, {size})"), allowance: orient_allowance(shape, size) }
}

// There are at most two known directions for each pair, so the same allowance covers them.
fn guided_run(shape: Shape, size: Size, knowledge: Knowledge) -> Run {
  Run {
    cost: measure("orients_with(:{shape.name}, {size}, :{knowledge.name})"),
    allowance: orient_allowance(shape, size),
  }
}

fn lists_run(call: Str, shape: Shape, size: Size) -> Run {
  Run { cost: measure("{call}(:{shape.name}, {size})"), allowance: lists_allowance(size) }
}

// Returns whether a graph cost about as much with its nodes numbered another way.
fn costs_the_same(title: Str, plain: Cost, renumbered: Cost) -> Bool {
  allowance = Cost { work: 1, bytes: 1 }
  keeps_pace(title, Run { cost: plain, allowance }, Run { cost: renumbered, allowance })
}

// Tries a gap at the start, in the middle, before every group, and in random places.
fn ignores_gaps(call: Str, shape: Shape) -> Bool {
  var rng = random.new(1)
  layouts = [0x0001, 0x0100, 0xffff] + List.filled_by(3, _ => rng.below(1 << 16))
  plain = cost_with_gaps(call, shape, 0)
  results = layouts.map(
    gaps => costs_the_same(
      "{call}, {shape.name}, gaps {gaps.hex(4)}",
      plain,
      cost_with_gaps(call, shape, gaps),
    )
  )
  not results.has(false)
}

fn cost_with_gaps(call: Str, shape: Shape, gaps: Int) -> Cost {
  measure("{call}(:{shape.name}, 1_024, {gaps})")
}

// Regrouping the nodes may cost as much again as all the rest, and `allowed_percent` comes on top.
fn ignores_scattering(crowd: Crowd) -> Bool {
  plain = measure("orients_crowd(:{crowd.name}, :first)")
  results = [Layout.random, :every_64th].map(layout => {
    scattered = measure("orients_crowd(:{crowd.name}, :{layout.name})")
    keeps_pace(
      "{crowd.name}, {layout.name}, against twice its cost when numbered first",
      Run { cost: plain, allowance: Cost { work: 1, bytes: 1 } },
      Run { cost: scattered, allowance: Cost { work: 2, bytes: 2 } },
    )
  })

  not results.has(false)
}

// Tries each call that finds an order.
fn orders_keep_pace(shape: Shape) -> Bool {
  var results = List<Bool>()
  for call in ["orients", "orients_by_size"] {
    small = orient_run(call, shape, shape.small)
    results.push(keeps_pace("{call}, {shape.name}", small, orient_run(call, shape, shape.large)))
  }

  for knowledge in Knowledge.all {
    results.push(
      keeps_pace(
        "orient_with, {shape.name}, {knowledge.name}",
        guided_run(shape, shape.small, knowledge),
        guided_run(shape, shape.large, knowledge),
      )
    )
  }

  not results.has(false)
}

fn main() -> u8 {
  var results = tasks.map(Shape.all, max_tasks: 3, shape => orders_keep_pace(shape))
  for shape in [Shape.no_edges, :folders, :full_ranking] {
    for call in ["finds_lists", "finds_lists_with", "finds_lists_by_size"] {
      small = lists_run(call, shape, 256)
      results.push(keeps_pace("{call}, {shape.name}", small, lists_run(call, shape, 1_024)))
    }
  }

  wrappers_last = measure("finds_lists_in_wrappers(1_024, 960)")
  wrappers_first = measure("finds_lists_in_wrappers(1_024, 0)")
  results.push(costs_the_same("find_orderings, wrappers first", wrappers_last, wrappers_first))
  for shape in [Shape.full_ranking, :random_points] {
    results.push(ignores_gaps("orients_with_gaps", shape))
    results.push(ignores_gaps("marks_guesses_with_gaps", shape))
  }

  results.append(tasks.map(Crowd.all, max_tasks: 3, crowd => ignores_scattering(crowd)))
  if results.has(false) { 1 } else { 0 }
}
