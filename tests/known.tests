// Known directions give what trying every order gives. The worked examples are in
// known_cases.tests.

import hiddenorder { Arc, Graph, find_orderings_with, orient, orient_with }
import random
import ./arcs { as_arcs, as_pairs }
import ./findings { check_finding }
import ./inputs { KnownCount, NodeCount }
import ./model { Pairs, random_directions }

type Outcome = transitive | contradiction | clash

// Checks a clash by the model, and that its size can't outgrow the graph's.
fn check_clash(size: Size, pairs: Pairs, known: Pairs, chains: List<Pairs>) {
  expect model.is_clash(pairs, known, chains)
  expect Graph(size, pairs).is_clash(as_arcs(known), chains.map(as_arcs))
  arcs = chains[..chains.size - 1].flat_map(chain => copy chain)
  expect model.edge_set(arcs).size == 2 * arcs.size and chains[chains.size - 1].size == 1
}

fn check_lists(size: Size, pairs: Pairs, known: Pairs) {
  graph = Graph(size, pairs)
  check_finding(
    graph,
    orient_with(graph, as_arcs(known)),
    find_orderings_with(graph, as_arcs(known)),
  )
}

// Checks the answer by the model, and returns which kind it was.
fn outcome(size: Size, pairs: Pairs, known: Pairs) -> Outcome {
  graph = Graph(size, pairs)
  check_lists(size, pairs, known)
  orders = model.orders_keeping(size, pairs, known)
  match orient_with(graph, as_arcs(known)) {
    :transitive(order, certainty) => {
      settled = model.settled_arcs(orders)
      expect as_pairs(order.arcs()) == orders[0].sorted()
      expect as_pairs(certainty.settled_arcs()) == settled
      expect as_pairs(certainty.free_choices) == model.free_choices(orders)
      for from in -1..=size {
        for to in -1..=size {
          expect certainty.is_settled(Arc { from, to }) == settled.has((from, to))
        }
      }

      :transitive
    }
    :contradiction(chain) => {
      expect orient(graph) is :contradiction(plain) and plain == chain
      :contradiction
    }
    :clash(chains) => {
      expect orders.is_empty() and orient(graph) is :transitive(_)
      check_clash(size, pairs, known, chains.map(chain => as_pairs(chain)))
      :clash
    }
  }
}

test "every graph of up to four nodes, with every set of known directions" {
  set_time_limit(120s)
  for size in 0..=4 {
    for number in 0..(1 << model.all_pairs(size).size) {
      pairs = model.numbered_graph(size, number)
      var sets: List<Pairs> = [[]]
      for arc in model.edge_set(pairs) { sets += sets.map(known => known + [arc]) }
      for known in sets { _ = outcome(size, pairs, known) }
    }
  }
}

test "graphs of five to seven nodes, with a few known directions" {
  set_time_limit(120s)
  var rng = random.new(1), seen = Set<Outcome>()
  for _ in 0..1_500 {
    size = 5 + rng.below(3)
    pairs = model.all_pairs(size).filter(_ => rng.below(3) > 0)
    seen.add(outcome(size, pairs, random_directions(pairs, rng.below(6), edit rng)))
  }

  expect seen.size == 3
}

test "known directions around a loop clash, however long it is" {
  size = each(3, 4, 7, 70)
  :clash(chains) = orient_with(Graph(size, model.all_pairs(size)), as_arcs(model.ring(size)))
    else panic("a loop was kept")
  expect chains.size == size
  check_clash(size, model.all_pairs(size), model.ring(size), chains.map(chain => as_pairs(chain)))
}

test "a graph with many orders keeps random directions, or shows a clash" (
  size: NodeCount,
  count: KnownCount,
  seed: u64,
) {
  var rng = random.new(seed)
  (pairs, known) = inputs.with_any_directions(size, count, edit rng)
  check_lists(size, pairs, known)
  match orient_with(Graph(size, pairs), as_arcs(known)) {
    :transitive(order, certainty) => {
      expect model.is_transitive_orientation(size, pairs, as_pairs(order.arcs()))
      expect known.all(((a, b)) => order.precedes(a, b))

      // Knowing the free choices too gives the same order, with everything settled.
      :transitive(same, sure) = orient_with(
        Graph(size, pairs),
        as_arcs(known) + certainty.free_choices,
      ) else panic("the order keeps its own choices")
      expect same.arcs() == order.arcs() and sure.settled_arcs() == order.arcs()
      expect sure.free_choices.is_empty()
    }
    :contradiction(_) => panic("the graph has an order")
    :clash(chains) => check_clash(size, pairs, known, chains.map(chain => as_pairs(chain)))
  }
}

test "directions that an order keeps give what the README's steps give" (
  size: NodeCount,
  count: KnownCount,
  seed: u64,
) {
  set_time_limit(120s)
  var rng = random.new(seed)
  (truth, known) = inputs.with_true_directions(size, count, edit rng)
  :transitive(order, certainty) =
    orient_with(Graph(size, truth), as_arcs(known)) else panic("the truth clashed")
  expect (
    as_pairs(order.arcs()),
    as_pairs(certainty.settled_arcs()),
    as_pairs(certainty.free_choices),
  ) == model.guided_by_hand(size, truth, known)
}

test "knowing nothing gives the order that `orient` gives" (size: NodeCount, seed: u64) {
  var rng = random.new(seed)
  graph = Graph(size, inputs.nested_pairs(size, edit rng))
  :transitive(plain) = orient(graph) else panic("the graph has an order")
  :transitive(order, certainty) = orient_with(graph, []) else panic("nothing can clash")
  expect order.arcs() == plain.arcs() and certainty.settled_arcs().is_empty()
}

test "no answer depends on the sequence of the known directions, or on repeats" (
  size: NodeCount,
  count: KnownCount,
  seed: u64,
) {
  var rng = random.new(seed)
  (pairs, known) = inputs.with_any_directions(size, count, edit rng)
  graph = Graph(size, pairs)
  var mixed = as_arcs(known).flat_map(arc => List.filled(1 + rng.below(3), arc))
  rng.shuffle(edit mixed)
  expect orient_with(graph, mixed) == orient_with(graph, as_arcs(known))
  expect find_orderings_with(graph, mixed) == find_orderings_with(graph, as_arcs(known))
}

// Looks up the first free choice until none is left. No arc may ever be settled the wrong way.
fn recovered(size: Size, truth: Pairs) -> Pairs {
  graph = Graph(size, truth)
  true_arcs = Set.of(as_arcs(truth))
  var known = List<Arc>()
  loop {
    :transitive(order, certainty) = orient_with(graph, known) else panic("the truth clashed")
    expect certainty.settled_arcs().all(arc => true_arcs.has(arc))
    guess = certainty.free_choices.first() else return as_pairs(order.arcs())
    expect not known.has(guess) and not known.has(guess.reversed())
    known.push(if true_arcs.has(guess) { guess } else { guess.reversed() })
  }
}

test "looking up the free choices finds the true order of 200 trees of 50 folders" {
  set_time_limit(120s)
  var rng = random.new(1)
  for _ in 0..200 {
    var truth: Pairs = []
    for folder in 1..50 {
      parent = rng.below(folder)
      truth += truth.filter(((inner, _)) => inner == parent).map(((_, outer)) => (folder, outer))
      truth.push((folder, parent))
    }

    truth = model.renumbered(50, truth, edit rng)
    expect recovered(50, truth) == truth.sorted()
  }
}
