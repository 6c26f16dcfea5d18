// Spreading a graph's nodes out among many others, in the same sequence, changes no answer. Most of
// these graphs are dense enough that the package then gives their nodes new places.

import hiddenorder { Arc, Graph, GuidedOrientation, orient, orient_by_size, orient_with }
import random
import ./arcs { as_arcs, as_pairs }
import ./inputs
import ./model { Pairs }

const paired_count = 120
const node_count = 8_000

fn moved(pairs: Pairs, numbers: [Int]) -> Pairs { pairs.map(((a, b)) => (numbers[a], numbers[b])) }

// Each list of arcs in an answer. For an order, those are its own, the settled ones and the
// choices.
fn lists_in(answer: GuidedOrientation) -> List<Pairs> {
  lists: List<List<Arc>> = match answer {
    :transitive(order, certainty) => [
      order.arcs(),
      certainty.settled_arcs(),
      certainty.free_choices,
    ]
    :contradiction(chain) => [chain]
    :clash(chains) => chains
  }

  lists.map(arcs => as_pairs(arcs))
}

type FewKnown = Int where 0 <= it <= 4

test "scattered nodes get the same answers" (seed: u64, count: FewKnown, has_stray_pairs: Bool) {
  set_time_limit(120s)
  var rng = random.new(seed)
  var pairs = inputs.nested_pairs(paired_count, edit rng)
  if has_stray_pairs { pairs.append(model.ring(9)) }
  known = model.random_directions(pairs, count, edit rng)
  numbers = model.shuffled_nodes(node_count, edit rng)[..paired_count].sorted()
  sizes = List.filled_by(node_count, _ => rng.below(100))

  near = Graph(paired_count, pairs)
  far = Graph(node_count, moved(pairs, numbers))
  edges = model.edge_set(pairs)
  for (a, b) in model.all_pairs(paired_count) {
    expect far.has_edge(numbers[a], numbers[b]) == edges.has((a, b))
  }

  far_known = as_arcs(moved(known, numbers))
  expect lists_in(orient_with(far, far_known))
    == lists_in(orient_with(near, as_arcs(known))).map(arcs => moved(arcs, numbers))
  expect lists_in(orient_by_size(far, far_known, sizes))
    == lists_in(orient_by_size(near, as_arcs(known), numbers.map(node => sizes[node])))
      .map(arcs => moved(arcs, numbers))
  match orient(near) {
    :transitive(order) => expect orient(far) is :transitive(same)
      and as_pairs(same.arcs()) == moved(as_pairs(order.arcs()), numbers)
    :contradiction(chain) =>
      expect orient(far) == :contradiction(as_arcs(moved(as_pairs(chain), numbers)))
  }
}
