// Checks that a graph with many triangles costs about the same however its nodes are numbered. The
// costs include making the pairs and the Graph.

import hiddenorder { Graph }
import random
import tasks
import ./cost { Cost }
import ./shapes { Layout, Pairs }

// What a graph may cost, as a percentage of its cost with paired nodes side by side. Moving whole
// groups of 64 only adds binary searches. Nodes that are scattered singly have to be regrouped too.
const most_percent_if_moved = 130
const most_percent_if_scattered = 260

// How many nodes a graph has when groups are moved, and how many it's scattered among.
const moved_count = 1_024
const scattered_count = 32_768

// Graphs with many triangles, which are numbered so that paired nodes are near each other. Each is
// made of one or more groups, which have `scattered_size` nodes when it's scattered.
table Crowd            | scattered_size: Size {
  one_ranking          | 512
  random_points        | 512
  many_rankings        | 192
  rankings_in_a_folder | 192
  overlapping_rankings | 192
}

fn Crowd.pairs(self, size: Size) -> Pairs {
  match self {
    :one_ranking => rankings(count: 1, size: size, step: size)
    :random_points => shapes.rising_pairs(shapes.shuffled(size))
    :many_rankings => rankings(count: 16, size: size, step: size)
    :rankings_in_a_folder => rankings(count: 16, size: size, step: size)
      + List.filled_by(scattered_count - 1, node => (Int(node), scattered_count - 1))
    :overlapping_rankings => rankings(count: 24, size: size, step: size / 2)
  }
}

// Groups whose nodes are all paired. Each starts `step` nodes after the one before.
fn rankings(count: Size, size: Size, step: Size) -> Pairs {
  var pairs: Pairs = []
  for at in 0..count {
    pairs.append(shapes.clique(List.filled_by(size, i => at * step + i)))
  }

  pairs
}

// Half of the nodes have no pairs. Each bit of `gaps` puts 64 of those before one group of 64
// others, and the rest come last.
fn graph_with_gaps(crowd: Crowd, gaps: u16) -> Graph {
  numbers = shapes.numbers_with_gaps(moved_count, gaps)
  Graph.new(2 * moved_count, crowd.pairs(moved_count).map(((a, b)) => (numbers[a], numbers[b])))
}

// These are the calls that are measured. Each returns whether it got the right kind of answer.

pub fn finds_lists_in_wrappers(first_wrapper: Size) -> Bool {
  graph = Graph.new(moved_count, shapes.wrapped(moved_count, first_wrapper))
  hiddenorder.find_orderings(graph) is :two_orderings(_, _)
}

pub fn orients_with_gaps(crowd: Crowd, gaps: u16) -> Bool {
  hiddenorder.orient(graph_with_gaps(crowd, gaps)) is :transitive(_)
}

pub fn marks_guesses_with_gaps(crowd: Crowd, gaps: u16) -> Bool {
  hiddenorder.orient_with(graph_with_gaps(crowd, gaps), []) is :transitive(_, _)
}

pub fn orients_scattered(crowd: Crowd, layout: Layout) -> Bool {
  numbers = layout.numbers(scattered_count)
  pairs = crowd.pairs(crowd.scattered_size)
  graph = Graph.new(numbers.size, pairs.map(((a, b)) => (numbers[a], numbers[b])))
  hiddenorder.orient(graph) is :transitive(_)
    and hiddenorder.orient_by_size(graph, [], shapes.random_sizes(numbers.size))
      is :transitive(_, _)
}

fn measure(call: Str) -> Cost { cost.measure("test/renumbering.stet", call) }

// Returns whether each of the renumbered calls cost at most so much of the plain one.
fn all_within(plain: Str, renumbered: [Text], most_percent: Int) -> Bool {
  base = measure(plain)
  results = renumbered.map(call => cost.is_within(call, measure(call), base, most_percent))
  not results.has(false)
}

// Moves the 64 wrappers from last to first.
fn ignores_wrappers() -> Bool {
  last = "finds_lists_in_wrappers({moved_count - 64})"
  all_within(last, ["finds_lists_in_wrappers(0)"], most_percent_if_moved)
}

// Tries a gap at the start, in the middle, before every group, and in random places.
fn ignores_gaps(call: Str, crowd: Crowd) -> Bool {
  var rng = random.new(1)
  layouts = [0x0001, 0x0100, 0xffff] + List.filled_by(3, _ => rng.below(1 << 16))
  moved = layouts.map(gaps => "{call}(:{crowd.name}, 0x{gaps.hex(4)})")
  all_within("{call}(:{crowd.name}, 0)", moved, most_percent_if_moved)
}

fn ignores_scattering(crowd: Crowd) -> Bool {
  scattered =
    [Layout.random, :every_64th].map(layout => "orients_scattered(:{crowd.name}, :{layout.name})")
  all_within("orients_scattered(:{crowd.name}, :first)", scattered, most_percent_if_scattered)
}

fn main() -> u8 {
  var results = tasks.map(Crowd.all, max_tasks: 3, crowd => ignores_scattering(crowd))
  results.push(ignores_wrappers())
  for crowd in [Crowd.one_ranking, :random_points] {
    results.push(ignores_gaps("orients_with_gaps", crowd))
    results.push(ignores_gaps("marks_guesses_with_gaps", crowd))
  }

  if results.has(false) { 1 } else { 0 }
}
