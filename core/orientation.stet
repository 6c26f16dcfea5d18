// Finds a transitive orientation by following what each choice forces.
//
// This is Hell and Huang's lexicographic method. It visits the nodes in order, and points each edge
// that's still undirected away from the node. Choices made in any other order could close a cycle
// of three. It never removes an edge, as Golumbic's method does, so each step holds in the whole
// graph.

import ./graph { Arc, Graph }
import ./node_set { NodeSet }
import ./trail { Trail }

// A direction for each edge of a graph, such that two steps always imply a direct edge.
pub type Order { later: List<NodeSet> }

pub type Orientation = transitive(Order) | contradiction(List<Arc>)

// Whether an edge points from a to b. Returns false if either number isn't a node.
pub fn Order.precedes(self, a: Int, b: Int) -> Bool {
  0 <= a < @later.size and 0 <= b < @later.size and @later[a].has(b)
}

// Returns each edge once, with its direction, sorted by `from` and then by `to`.
pub fn Order.arcs(self) -> List<Arc> {
  var arcs = List<Arc>()
  for from, row in @later {
    for to in row.list() { arcs.push(Arc { from, to }) }
  }

  arcs
}

pub fn orient(graph: Graph) -> Orientation {
  rows = graph.neighbors()
  var search = Search { trail: Trail(), unused_from: rows, unused_into: rows }
  for from, row in rows {
    for to in row.list() {
      arc = Arc { from, to }
      if search.has_taken(arc) or search.has_taken(arc.reversed()) { continue }
      if search.choose(graph, arc) is some(chain) { return :contradiction(chain) }
    }
  }

  // The edges that don't point into a node now all point out of it.
  :transitive(Order { later: take search.unused_into })
}

// An arc from a to b that hasn't been taken is b in `unused_from[a]`, and a in `unused_into[b]`.
// These shrink as the search goes, so a node with many edges isn't scanned again for each of them.
type Search { trail: Trail, unused_from: List<NodeSet>, unused_into: List<NodeSet> }

fn Search.has_taken(self, arc: Arc) -> Bool { not @unused_from[arc.from].has(arc.to) }

fn Search.add(edit self, arc: Arc, cause: Size) {
  @trail.push(arc, cause)
  @unused_from[arc.from].remove(arc.to)
  @unused_into[arc.to].remove(arc.from)
}

// Takes an arc and all that it forces, breadth first. Returns a contradiction if there is one.
fn Search.choose(edit self, graph: Graph, choice: Arc) -> List<Arc>? {
  var at = @trail.arcs.size
  @add(choice, cause: at)
  while at < @trail.arcs.size {
    opposite = @trail.arcs[at].reversed()
    if @has_taken(opposite) {
      end = @trail.arcs.find(opposite) else panic("each arc that was taken is on the trail")
      return @trail.chain_between(at, end)
    }

    @add_forced_by(graph, at)
    at += 1
  }

  none
}

fn Search.add_forced_by(edit self, graph: Graph, cause: Size) {
  rows = graph.neighbors()
  arc = @trail.arcs[cause]
  for to in @unused_from[arc.from].outside(rows[arc.to]) { @add(Arc { ..arc, to }, cause) }
  for from in @unused_into[arc.to].outside(rows[arc.from]) { @add(Arc { ..arc, from }, cause) }
}
