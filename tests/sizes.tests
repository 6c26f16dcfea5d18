// Sizes direct the guesses, as far as an order allows, and change nothing else. The worked examples
// are in size_cases.tests.

import hiddenorder { Certainty, Graph, find_orderings_by_size, orient_by_size, orient_with }
import random
import ./arcs { as_arcs, as_pairs }
import ./findings { check_finding }
import ./inputs { KnownCount, NodeCount }
import ./model { Pairs, random_directions }

type Outcome = all_by_size | some_against_size | contradiction | clash

// The edge of the first free choice, whichever way that points.
fn first_look_up(certainty: Certainty) -> (Int, Int)? {
  certainty.free_choices.first().map(arc => (min(arc.from, arc.to), max(arc.from, arc.to)))
}

fn guesses_down(arcs: Pairs, settled: Pairs, sizes: [Int]) -> Bool {
  arcs.any(((a, b)) => sizes[a] > sizes[b] and not settled.has((a, b)))
}

// Checks the answer against the one without sizes, and against trying every order. Returns which
// kind it was.
fn outcome(size: Size, pairs: Pairs, known: Pairs, sizes: [Int]) -> Outcome {
  graph = Graph(size, pairs)
  plain = orient_with(graph, as_arcs(known))
  answer = orient_by_size(graph, as_arcs(known), sizes)
  check_finding(graph, answer, find_orderings_by_size(graph, as_arcs(known), sizes))
  :transitive(order, certainty) = answer else {
    expect answer == plain
    return if answer is :clash(_) { :clash } else { :contradiction }
  }

  expect plain is :transitive(_, marks) and marks.settled_arcs() == certainty.settled_arcs()
  expect plain is :transitive(_, marks) and first_look_up(marks) == first_look_up(certainty)
  orders = model.orders_keeping(size, pairs, known, sizes)
  expect as_pairs(order.arcs()) == orders[0].sorted()
  expect as_pairs(certainty.free_choices) == model.free_choices(orders)

  // A guess only goes from a larger size to a smaller if every order has such a guess.
  settled = model.settled_arcs(orders)
  if guesses_down(as_pairs(order.arcs()), settled, sizes) {
    expect orders.all(other => guesses_down(other, settled, sizes))
  }

  // If pointing every edge that isn't settled by its sizes gives an order, that's the answer.
  wanted =
    model.guesses(pairs, sizes).map(((a, b)) => if settled.has((b, a)) { (b, a) } else { (a, b) })
  if not model.is_transitive_orientation(size, pairs, wanted) { return :some_against_size }
  expect as_pairs(order.arcs()) == wanted.sorted()
  :all_by_size
}

test "every graph of up to four nodes, with every way that their sizes can compare" {
  set_time_limit(120s)
  for size in 0..=4 {
    var size_lists: List<List<Int>> = [[]]
    for _ in 0..size {
      size_lists = size_lists.flat_map(sizes => List.filled_by(size, next => sizes + [next - 1]))
    }

    for number in 0..(1 << model.all_pairs(size).size) {
      for sizes in size_lists {
        _ = outcome(size, model.numbered_graph(size, number), [], sizes)
      }
    }
  }
}

// Some repeat, and some are zero or negative.
fn random_sizes(count: Size, edit rng: random.Rng) -> List<Int> {
  List.filled_by(count, _ => rng.below(count) - 2)
}

test "graphs of three to seven nodes, with sizes and a few known directions" {
  set_time_limit(120s)
  var rng = random.new(1), seen = Set<Outcome>()
  for _ in 0..2_000 {
    size = 3 + rng.below(5)
    pairs = model.all_pairs(size).filter(_ => rng.below(3) > 0)
    known = random_directions(pairs, rng.below(4), edit rng)
    seen.add(outcome(size, pairs, known, random_sizes(size, edit rng)))
  }

  expect seen.size == 4
}

test "the most extreme sizes give what trying every order gives" {
  sizes = [Int.max_value(), Int.min_value(), 0]
  expect outcome(3, model.ring(3), [], sizes) is :all_by_size
}

test "sizes give what the README's steps give" (size: NodeCount, count: KnownCount, seed: u64) {
  set_time_limit(120s)
  var rng = random.new(seed)
  (truth, known) = inputs.with_true_directions(size, count, edit rng)
  sizes = random_sizes(size, edit rng)
  graph = Graph(size, truth)
  answer = orient_by_size(graph, as_arcs(known), sizes)
  check_finding(graph, answer, find_orderings_by_size(graph, as_arcs(known), sizes))
  :transitive(order, certainty) = answer else panic("the truth clashed")
  expect (
    as_pairs(order.arcs()),
    as_pairs(certainty.settled_arcs()),
    as_pairs(certainty.free_choices),
  ) == model.guided_by_hand(size, truth, known, sizes)
}

test "equal sizes give the same answer as no sizes" (
  size: NodeCount,
  count: KnownCount,
  same: Int,
  seed: u64,
) {
  var rng = random.new(seed)
  (pairs, known) = inputs.with_any_directions(size, count, edit rng)
  graph = Graph(size, pairs)
  expect orient_by_size(graph, as_arcs(known), List.filled(size, same))
    == orient_with(graph, as_arcs(known))
}

// Pairs each folder of a random tree with all that hold it, which are numbered before it.
fn folder_tree(count: Size, edit rng: random.Rng) -> Pairs {
  var holders: List<List<Int>> = [[]], pairs: Pairs = []
  for folder in 1..count {
    parent = rng.below(folder)
    holders.push(holders[parent] + [parent])
    for outer in holders[folder] { pairs.push((folder, outer)) }
  }

  pairs
}

// Each folder has a byte of its own, along with those of the folders inside it.
fn true_bytes(count: Size, tree: Pairs) -> List<Int> {
  var bytes = List.filled(count, 1)
  for (_, outer) in tree { bytes[outer] += 1 }
  bytes
}

test "true sizes find the true order of 3,000 folders, and each arc is still a guess" {
  var rng = random.new(1)
  truth = model.renumbered(3_000, folder_tree(3_000, edit rng), edit rng)
  :transitive(order, certainty) = orient_by_size(Graph(3_000, truth), [], true_bytes(3_000, truth))
    else panic("real folders have an order")
  expect as_pairs(order.arcs()) == truth.sorted() and certainty.settled_arcs().is_empty()
}

test "one stale size leaves a tree of 3,000 folders the right way up" {
  var rng = random.new(1)
  truth = folder_tree(3_000, edit rng)
  var bytes = true_bytes(3_000, truth)
  bytes[1] = bytes[0] + 1
  :transitive(order, _) =
    orient_by_size(Graph(3_000, truth), [], bytes) else panic("real folders have an order")
  expect order.arcs().count(arc => bytes[arc.from] > bytes[arc.to]) == 1
}
