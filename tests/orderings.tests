import hiddenorder { Graph, find_orderings }
import random
import ./arcs { as_pairs }
import ./inputs { NodeCount }
import ./model { Pairs }

type Outcome = two_orderings | order_only | contradiction

// Checks the answer by the model, and returns which kind it was.
fn outcome(size: Size, pairs: Pairs) -> Outcome {
  graph = Graph(size, pairs)
  match find_orderings(graph) {
    :two_orderings(order, lists) => {
      nodes = List.filled_by(size, node => Int(node))
      expect model.is_transitive_orientation(size, pairs, as_pairs(order.arcs()))
      expect lists.first.sorted() == nodes and lists.second.sorted() == nodes
      expect model.agreements(lists.first, lists.second) == as_pairs(order.arcs())
      points = lists.coordinates()
      expect points.size == size
      for a, p in points {
        expect lists.first[p.x] == a and lists.second[p.y] == a
        for b, q in points { expect order.precedes(a, b) == (p.x < q.x and p.y < q.y) }
      }

      :two_orderings
    }
    :order_only(order, chain) => {
      expect model.is_transitive_orientation(size, pairs, as_pairs(order.arcs()))
      expect model.is_contradiction(model.missing_pairs(size, pairs), as_pairs(chain))
      expect graph.complement().is_contradiction(chain)
      :order_only
    }
    :contradiction(chain) => {
      expect model.is_contradiction(pairs, as_pairs(chain))
      :contradiction
    }
  }
}

test "no edges give opposite lists, and all edges give equal ones" {
  :two_orderings(_, apart) = find_orderings(Graph(3, [])) else panic("it has two")
  expect apart.first == [0, 1, 2] and apart.second == [2, 1, 0]
  :two_orderings(_, ranked) = find_orderings(Graph(3, model.ring(3))) else panic("it has two")
  expect ranked.first == [0, 1, 2] and ranked.second == [0, 1, 2]
}

test "rings give each kind of answer" {
  expect outcome(4, model.ring(4)) == :two_orderings
  expect outcome(5, model.ring(5)) == :contradiction
  expect outcome(6, model.ring(6)) == :order_only
  expect outcome(130, model.ring(130)) == :order_only
}

test "a graph of up to five nodes gets two lists exactly when some two lists give it" {
  for size in 0..=5 {
    var possible = Set<Int>()
    lists = model.all_orderings(size)
    for first in lists {
      for second in lists {
        pairs = model.agreements(first, second).map(((a, b)) => (min(a, b), max(a, b)))
        possible.add(model.number_of(size, pairs))
      }
    }

    for number in 0..(1 << model.all_pairs(size).size) {
      found = outcome(size, model.numbered_graph(size, number))
      expect (found == :two_orderings) == possible.has(number)
    }
  }
}

// Six nodes is the fewest that can have an order and no two lists.
test "every graph of six nodes gets an answer that checks" {
  set_time_limit(120s)
  var seen = Set<Outcome>()
  for number in 0..(1 << 15) { seen.add(outcome(6, model.numbered_graph(6, number))) }
  expect seen.size == 3
}

test "two hidden lists are always found" (size: NodeCount, seed: u64) {
  var rng = random.new(seed)
  expect outcome(size, model.agreeing_pairs(size, 2, edit rng)) == :two_orderings
}

test "three hidden lists give an order, whether or not two can" (size: NodeCount, seed: u64) {
  var rng = random.new(seed)
  expect outcome(size, model.agreeing_pairs(size, 3, edit rng)) != :contradiction
}
