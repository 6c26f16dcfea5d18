// The arcs that a search has taken, and why it took each one.

part proofs/no_cycles, proofs/new_edges, proofs/size, proofs/first_order

import ./arc { Arc }
import ./graph {
  Graph, agree_before, are_edges, can_be_oriented, comes_first, has_arc, is_chain, is_earlier_edge,
  is_forced, is_order, is_preferred, is_real_list, is_transitive_orientation,
}

// `causes[i]` is the position of the earlier arc that forced `arcs[i]`, or i for a free choice.
// In a search that keeps known directions, it may instead be one of two steps that imply it.
pub type Trail { pub readonly arcs: List<Arc>, pub readonly causes: List<Size> }
  where arcs.size == causes.size

pub fn Trail.new() -> Trail { Trail { arcs: [], causes: [] } }

pub fn Trail.push(edit self, arc: Arc, cause: Size) {
  @arcs.push(arc)
  @causes.push(cause)
}

// Returns a chain from one arc to another that came from the same free choice. Forcing works both
// ways, so it goes back from the first to the latest cause that they share, and then on to the
// second.
pub fn Trail.chain_between(
  self,
  start: Size,
  end: Size,
  graph: ProofOnly<Graph>,
  choice: ProofOnly<Int>,
) -> List<Arc> {
  proved require @is_justified(graph) and @last_choice_is(choice)
  proved require choice <= start < @arcs.size and choice <= end < @arcs.size
  claim is_chain(graph, result)
  claim result.size >= 1 and result[0] == @arcs[start] and result[result.size - 1] == @arcs[end]

  var head: List<Arc> = [@arcs[start]], tail: List<Arc> = [@arcs[end]], left = start, right = end
  while left != right {
    decreases left + right
    invariant choice <= left < @arcs.size and choice <= right < @arcs.size
    invariant head.size >= 1 and head[0] == @arcs[start] and head[head.size - 1] == @arcs[left]
    invariant tail.size >= 1 and tail[0] == @arcs[end] and tail[tail.size - 1] == @arcs[right]
    invariant is_chain(graph, head) and is_chain(graph, tail)

    if left > right {
      left = @causes[left]
      head.push(@arcs[left])
    } else {
      right = @causes[right]
      tail.push(@arcs[right])
    }
  }

  head + tail[..tail.size - 1].reversed()
}

// Returns the chain that led to an arc, starting from one that nothing forced.
pub fn Trail.chain_to(self, end: Size, graph: ProofOnly<Graph>) -> List<Arc> {
  proved require @is_justified(graph) and end < @arcs.size
  claim is_chain(graph, result) and result.size >= 1 and result[result.size - 1] == @arcs[end]
  claim any i in 0..@arcs.size { @causes[i] == i and result[0] == @arcs[i] }

  var chain: List<Arc> = [@arcs[end]], at = end
  while @causes[at] != at {
    decreases at
    invariant at < @arcs.size and is_chain(graph, chain)
    invariant chain.size >= 1 and chain[0] == @arcs[end] and chain[chain.size - 1] == @arcs[at]

    at = @causes[at]
    chain.push(@arcs[at])
  }

  chain.reversed()
}

// Each arc is an edge, and is either a free choice or forced by an earlier arc.
pub spec fn Trail.is_justified(self, graph: Graph) -> Bool {
  every i in 0..@arcs.size {
    graph.joins(@arcs[i].from, @arcs[i].to)
      and @causes[i] <= i
      and (@causes[i] == i or is_forced(graph, @arcs[@causes[i]], @arcs[i]))
  }
}

// All the arcs after this position were forced by it, directly or not.
pub spec fn Trail.last_choice_is(self, choice: Int) -> Bool {
  choice >= 0 and every i in choice + 1..@arcs.size { choice <= @causes[i] < i }
}

// Each free choice was the earliest edge that had no direction, and points away from its lower
// node.
pub spec fn Trail.chose_in_order(self, graph: Graph) -> Bool {
  (every i in 0..@arcs.size {
    if @causes[i] == i {
      @arcs[i].from < @arcs[i].to and @directs_all_before(graph, @arcs[i])
    }
  })
    and every j in 0..@arcs.size {
      every i in 0..=j {
        if @causes[i] == i {
          not is_earlier_edge(@arcs[j].from, @arcs[j].to, @arcs[i].from, @arcs[i].to)
        }
      }
    }
}

pub spec fn Trail.points(self, from: Int, to: Int) -> Bool {
  any arc in @arcs { arc.from == from and arc.to == to }
}

pub spec fn Trail.extends(self, earlier: Trail) -> Bool {
  earlier.arcs.size <= @arcs.size and every i in 0..earlier.arcs.size {
    @arcs[i] == earlier.arcs[i] and @causes[i] == earlier.causes[i]
  }
}

// All that the first few arcs force has been taken, and none of them is the reverse of another.
pub spec fn Trail.has_followed(self, graph: Graph, count: Int) -> Bool {
  0 <= count <= @arcs.size
    and (every i in 0..count {
      every forced: Arc {
        if is_forced(graph, @arcs[i], forced) { @points(forced.from, forced.to) }
      }
    })
    and every i in 0..count {
      every j in 0..count { @arcs[i].from != @arcs[j].to or @arcs[i].to != @arcs[j].from }
    }
}

pub spec fn Trail.directs(self, a: Int, b: Int) -> Bool { @points(a, b) or @points(b, a) }

pub spec fn Trail.directs_all_before(self, graph: Graph, arc: Arc) -> Bool {
  every a: Int, b: Int {
    if graph.joins(a, b) and is_earlier_edge(a, b, arc.from, arc.to) { @directs(a, b) }
  }
}

// Every edge that touches a lower node has a direction.
pub spec fn Trail.has_reached(self, graph: Graph, node: Int) -> Bool {
  every a: Int, b: Int {
    if graph.joins(a, b) and a < node { @directs(a, b) }
  }
}

// All that was added to an earlier trail has one cause.
pub spec fn Trail.adds_to(self, earlier: Trail, cause: Int) -> Bool {
  @extends(earlier)
    and (every i in earlier.arcs.size..@arcs.size { @causes[i] == cause })
    and every a: Int, b: Int {
      if earlier.points(a, b) { @points(a, b) }
    }
}

// All that was added to an earlier trail is one free choice, and arcs that it led to.
pub spec fn Trail.follows_choice(self, earlier: Trail, choice: Arc) -> Bool {
  @extends(earlier)
    and earlier.arcs.size < @arcs.size
    and @arcs[earlier.arcs.size] == choice
    and @causes[earlier.arcs.size] == earlier.arcs.size
    and @last_choice_is(earlier.arcs.size)
    and every a: Int, b: Int {
      if earlier.points(a, b) { @points(a, b) }
    }
}
