// The check of a clash accepts exactly the valid ones.

import hiddenorder { Graph }
import ./arcs { as_arcs }
import ./model { Pairs }

const path: Pairs = [(0, 1), (1, 2), (2, 3)]

// Returns the check's answer, which has to be the model's too.
fn accepts(size: Size, pairs: Pairs, known: Pairs, chains: List<Pairs>) -> Bool {
  answer = Graph(size, pairs).is_clash(as_arcs(known), chains.map(as_arcs))
  expect answer == model.is_clash(pairs, known, chains)
  answer
}

test "a clash is accepted only if each chain starts at a known direction" {
  chains: List<Pairs> = [[(0, 1), (2, 1), (2, 3)], [(3, 2)]]
  expect accepts(4, path, [(0, 1), (3, 2)], chains)
  expect not accepts(4, path, [(0, 1)], chains)
  expect not accepts(4, path, [(0, 1), (2, 3)], chains)
  expect accepts(4, path, [(0, 1), (1, 0)], [[(0, 1)], [(1, 0)]])
}

test "the last arcs have to form a loop, in the sequence of the chains" {
  pairs = model.missing_pairs(6, [(0, 1), (2, 3), (4, 5)])
  known: Pairs = [(0, 2), (3, 4), (5, 1)]
  chains: List<Pairs> = [[(0, 2)], [(3, 4), (2, 4)], [(5, 1), (4, 1), (4, 0)]]
  expect accepts(6, pairs, known, chains)
  expect accepts(6, pairs, known, chains[1..] + chains[..1])
  expect accepts(6, pairs, known, chains + chains)
  expect not accepts(6, pairs, known, chains.reversed())
  expect not accepts(6, pairs, known, copy chains[..2])
}

test "a clash with a step left out is rejected" {
  expect not accepts(4, path, [(0, 1), (3, 2)], [[(0, 1), (2, 3)], [(3, 2)]])
}

test "a clash with too few chains, or an empty one, is rejected" {
  known: Pairs = [(0, 1), (1, 0)]
  expect not accepts(4, path, known, [])
  expect not accepts(4, path, known, [[(0, 1)]])
  expect not accepts(4, path, known, [[(0, 1)], [], [(1, 0)]])
}

test "a chain of one arc has to be an edge, even if it's called known" {
  (a, b) = each((0, 2), (2, 2), (0, 9), (-1, Int.max_value()))
  expect not accepts(4, path, [(a, b), (b, a)], [[(a, b)], [(b, a)]])
}

test "the check agrees with the model on every two short chains in a graph of three nodes" {
  arcs = model.edge_set(model.all_pairs(3)).keys()
  chains = arcs.map(arc => List.filled(1, arc)) + arcs.flat_map(a => arcs.map(b => copy [a, b][..]))
  var accepted = 0
  for number in 0..8 {
    for one in chains {
      for other in chains {
        if accepts(3, model.numbered_graph(3, number), arcs[1..], [one, other]) { accepted += 1 }
      }
    }
  }

  expect accepted > 0
}
