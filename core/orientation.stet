// Finds a transitive orientation by following what each choice forces.
//
// This is Hell and Huang's lexicographic method. It visits the nodes in order, and points each edge
// that's still undirected away from the node. Arbitrary choices could close a cycle of three.
// Unlike Golumbic's method it never removes an edge, so each step of a chain holds in the whole
// graph.

part guided
part by_size
part certainty
part clash
part terms/answers
part proofs/implied
part proofs/paths
part proofs/certainty
part proofs/ranking
part proofs/listing
part proofs/ending

import ./arc { Arc, is_sorted_without_repeats }
import ./arc_set { ArcSet }
import ./graph {
  Graph, agree_before, are_edges, can_avoid_guessing_down, can_be_kept, can_be_oriented,
  can_follow_sizes, can_point, clash_rules_out_orders, clashes, comes_first, contradicts, fits,
  follows_sizes, goes_down, guesses_follow_sizes, has_arc, has_size_for_each, have_same_arcs,
  is_chain_from_known, is_earlier_edge, is_forced, is_hint, is_order, is_ranked, is_real_list,
  is_sorted_by_edge, is_transitive_orientation, keeps, meets, never_guesses_down, ranked_hints,
  ranks_before, rules_out_arcs,
}
import ./partial {
  adds_choice, has_all_forced, is_at_or_before, is_consistent, is_implied, is_open, leads_to, spans,
}
import ./trail as trails { Trail }

// A direction for each edge of a graph, such that two steps always imply a direct edge.
pub type Order { later: ArcSet }
  claim @later.ends_at_nodes()

pub type Orientation = transitive(Order) | contradiction(List<Arc>)

// Whether an edge points from a to b. Returns false if either number isn't a node.
pub fn Order.precedes(self, a: Int, b: Int) -> Bool {
  claim result == @points(a, b)

  @later.contains(a, b)
}

// Returns each edge once, with its direction, sorted by `from` and then by `to`.
pub fn Order.arcs(self) -> List<Arc> {
  claim every arc: Arc { result.has(arc) == @points(arc.from, arc.to) }
  claim is_sorted_without_repeats(result)

  @later.list()
}

pub fn orient(graph: Graph) -> Orientation {
  claim never panics
  claim terminates
  claim if result is :transitive(order) { order.orients(graph) }
  claim if result is :transitive(order) { order.is_first_for(graph) and can_be_oriented(graph) }
  claim if result is :contradiction(chain) { contradicts(graph, chain) }

  var search = Search(graph)
  for from in 0..graph.node_count() {
    targets = graph.neighbors(from)
    for at, to in targets {
      invariant search.is_at_rest(graph) and search.trail.has_reached(graph, from)
      invariant every i in 0..at { search.trail.directs(from, targets[i]) }

      arc = Arc { from, to }
      prove graph.joins(from, to)
      if search.has_taken(arc) or search.has_taken(arc.reversed()) { continue }
      if search.choose(graph, arc) is some(chain) { return :contradiction(chain) }
    }
  }

  // The edges that don't point into a node now all point out of it.
  spec ended = search
  order = Order { later: take search.unused_into }
  proof ends_with_first_order(graph, ended, order)
  :transitive(order)
}

// An arc from a to b that hasn't been taken is in `unused_from`, and its reverse in `unused_into`.
// These shrink as the search goes, so a node with many edges isn't scanned again for each of them.
type Search { trail: Trail, unused_from: ArcSet, unused_into: ArcSet }

fn Search.new(graph: Graph) -> Search {
  Search { trail: Trail(), unused_from: graph.arcs(), unused_into: graph.arcs() }
}

fn Search.has_taken(self, arc: Arc) -> Bool {
  require 0 <= arc.from < @unused_from.node_count(), 0 <= arc.to < @unused_from.node_count()

  not @unused_from.has(arc.from, arc.to)
}

fn Search.add(edit self, graph: Graph, arc: Arc, cause: Size) {
  proved require @matches(graph) and graph.joins(arc.from, arc.to)
  proved require not @trail.points(arc.from, arc.to)
  claim @matches(graph)
  claim @trail.arcs == old @trail.arcs + [arc] and @trail.causes == old @trail.causes + [cause]
  claim every a: Int, b: Int {
    @trail.points(a, b) == ((old @trail).points(a, b) or a == arc.from and b == arc.to)
  }

  @trail.push(arc, cause)
  @unused_from.remove(arc.from, arc.to)
  @unused_into.remove(arc.to, arc.from)
}

// Takes an arc and all that it forces, breadth first. Returns a contradiction if there is one.
fn Search.choose(edit self, graph: Graph, choice: Arc) -> List<Arc>? {
  spec before = old @trail
  spec start = before.arcs.size

  proved require @is_at_rest(graph) and @trail.directs_all_before(graph, choice)
  proved require choice.from < choice.to
  proved require graph.joins(choice.from, choice.to) and not @trail.directs(choice.from, choice.to)
  claim if result is some(chain) { contradicts(graph, chain) }
  claim if result is none { @is_at_rest(graph) }

  claim @trail.points(choice.from, choice.to)
  claim every a: Int, b: Int {
    if before.points(a, b) { @trail.points(a, b) }
  }

  var at = @trail.arcs.size
  @add(graph, choice, cause: at)
  while at < @trail.arcs.size {
    decreases graph.node_count() * graph.node_count() - at
    invariant @matches(graph) and @trail.is_justified(graph)

    // All that's been added comes from this one choice.
    invariant @trail.follows_choice(before, choice)
    invariant at >= start and @trail.has_followed(graph, at)

    proof trails.has_limited_size(@trail, graph)
    opposite = @trail.arcs[at].reversed()
    if @has_taken(opposite) {
      end = @trail.arcs.find(opposite) else panic("each arc that was taken is on the trail")
      proof trails.is_new_edge(@trail, before, graph, choice, at)
      return @trail.chain_between(at, end, proof_only(graph), proof_only(start))
    }

    @add_forced_by(graph, at)
    at += 1
  }

  proof trails.keeps_order(@trail, before, graph, choice)
  none
}

fn Search.add_forced_by(edit self, graph: Graph, cause: Size) {
  spec before = old @trail

  proved require @matches(graph) and @trail.is_justified(graph) and cause < @trail.arcs.size
  claim @matches(graph) and @trail.is_justified(graph) and @trail.adds_to(before, cause)
  claim every forced: Arc {
    if is_forced(graph, before.arcs[cause], forced) { @trail.points(forced.from, forced.to) }
  }

  arc = @trail.arcs[cause]

  // Without compacting, each scan of a busy node would pass over all that it had ever held.
  @unused_from.compact(arc.from)
  targets = @unused_from.targets_outside(arc.from, graph.arcs(), arc.to)
  for at, to in targets {
    // Each arc that's added has this one cause.
    invariant @matches(graph) and @trail.is_justified(graph) and @trail.adds_to(before, cause)
    invariant every i in 0..targets.size { @trail.points(arc.from, targets[i]) == (i < at) }

    prove is_forced(graph, arc, Arc { ..arc, to })
    @add(graph, Arc { ..arc, to }, cause)
  }

  // The forced arcs that leave the same node have been taken. Next are those that enter the other.
  spec middle = @trail
  prove every to: Int {
    if is_forced(graph, arc, Arc { ..arc, to }) { middle.points(arc.from, to) }
  }

  @unused_into.compact(arc.to)
  sources = @unused_into.targets_outside(arc.to, graph.arcs(), arc.from)
  for at, from in sources {
    // This keeps all that the first loop did.
    invariant @matches(graph) and @trail.is_justified(graph) and @trail.adds_to(before, cause)
    invariant every i in 0..sources.size { @trail.points(sources[i], arc.to) == (i < at) }

    prove is_forced(graph, arc, Arc { ..arc, from })
    @add(graph, Arc { ..arc, from }, cause)
  }
}

// The claims are written in these terms.

pub spec fn Order.points(self, a: Int, b: Int) -> Bool { @later.holds(a, b) }

pub spec fn Order.orients(self, graph: Graph) -> Bool {
  is_transitive_orientation(graph, (a, b) => @points(a, b))
}

// Of all the orders that fit, this is the one that points its earliest edges from lower to higher.
pub spec fn Order.is_first_for(self, graph: Graph) -> Bool {
  comes_first(graph, [], none, (a, b) => @points(a, b))
}

// The chain contradicts itself, and it's the one that `orient` gives.
pub spec fn is_plain_contradiction(graph: Graph, chain: [Arc]) -> Bool {
  contradicts(graph, chain)
    and if orient(graph) returns plain { plain is :contradiction(same) and same == chain }
}

// The sets of unused arcs agree with the trail, which has no arc twice.
spec fn Search.matches(self, graph: Graph) -> Bool {
  @trail.arcs.all_distinct(arc => arc)
    and @unused_from.is_laid_out_like(graph.arcs())
    and @unused_into.is_laid_out_like(graph.arcs())
    and (every a: Int, b: Int {
      @unused_from.holds(a, b) == (graph.joins(a, b) and not @trail.points(a, b))
    })
    and every a: Int, b: Int {
      @unused_into.holds(b, a) == (graph.joins(a, b) and not @trail.points(a, b))
    }
}

// What holds between one free choice and the next.
spec fn Search.is_at_rest(self, graph: Graph) -> Bool {
  @matches(graph)
    and @trail.is_justified(graph)
    and @trail.chose_in_order(graph)
    and @trail.has_followed(graph, @trail.arcs.size)
}
