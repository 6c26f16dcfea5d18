// A set of arcs, kept as a row of targets for each node.

import ./arc { Arc, is_sorted_without_repeats }
import ./node_set { NodeSet, is_rising }
import ./numbering { Numbering, has_only_nodes }

// The rows go by node number, but their members are the targets' places.
pub type ArcSet { numbering: Numbering, rows: List<NodeSet> }

// Has an arc from each node to each member of its row.
pub fn ArcSet.new(take rows: List<NodeSet>) -> ArcSet {
  proved require has_only_nodes(rows)
  claim result.node_count() == rows.size
  claim every a: Int, b: Int { result.holds(a, b) == row_has(rows, a, b) }

  numbering = Numbering(rows)
  if numbering.moves_nothing() { return ArcSet { numbering, rows } }
  for from in 0..rows.size {
    invariant every a in 0..from {
      every b: Int { rows[a].holds(numbering.place(b)) == (old rows)[a].holds(b) }
    }

    rows[from] = numbering.places_of(rows[from])
  }

  ArcSet { numbering, rows }
}

pub fn ArcSet.node_count(self) -> Size { @rows.size }

pub fn ArcSet.has(self, from: Size, to: Size) -> Bool {
  require from < @node_count()
  claim result == @holds(from, to)

  @rows[from].has(@numbering.place_of(to))
}

// Like `has`, but it returns false if either number isn't a node.
pub fn ArcSet.contains(self, from: Int, to: Int) -> Bool {
  proved require @ends_at_nodes()
  claim result == @holds(from, to)

  0 <= from < @node_count() and 0 <= to < @node_count() and @has(from, to)
}

pub fn ArcSet.remove(edit self, from: Size, to: Size) {
  require from < @node_count()
  claim @is_laid_out_like(old self)
  claim every a: Int, b: Int {
    @holds(a, b) == ((old self).holds(a, b) and not (a == from and b == to))
  }

  @rows[from].remove(@numbering.place_of(to))
}

// Drops what `remove` has left in a row, so that scanning it is quicker.
pub fn ArcSet.compact(edit self, from: Size) {
  require from < @node_count()
  claim @is_laid_out_like(old self)
  claim every a: Int, b: Int { @holds(a, b) == (old self).holds(a, b) }

  @rows[from].compact()
}

// Starts loading two nodes' rows. Finding a row waits for memory too, so `later` only gets that
// far.
pub fn ArcSet.prefetch(self, soon: Int, later: Int) {
  if @rows.get(soon) is some(row) { row.prefetch() }
  @rows.prefetch(later)
}

// Returns each arc once, sorted by `from` and then by `to`.
pub fn ArcSet.list(self) -> List<Arc> {
  proved require @ends_at_nodes()
  claim every arc: Arc { result.has(arc) == @holds(arc.from, arc.to) }
  claim is_sorted_without_repeats(result)

  var arcs = List<Arc>()
  for from in 0..@node_count() {
    invariant every arc: Arc {
      arcs.has(arc) == (arc.from < from and @holds(arc.from, arc.to))
    }

    targets = @targets(from)
    for at, to in targets {
      invariant every arc: Arc {
        arcs.has(arc)
          == (@holds(arc.from, arc.to)
            and (arc.from < from
              or arc.from == from and (at == targets.size or arc.to < targets[at])))
      }

      arcs.push(Arc { from, to })
    }
  }

  arcs
}

// Returns the nodes that one has an arc to, in rising order.
pub fn ArcSet.targets(self, from: Size) -> List<Size> {
  require from < @node_count()
  claim every to: Size { result.has(to) == @holds(from, to) }
  claim is_rising(result)

  @numbering.nodes_at(@rows[from].list())
}

// Returns a node's targets that another node doesn't have in the other set, in rising order.
pub fn ArcSet.targets_outside(self, from: Size, other: ArcSet, other_from: Size) -> List<Size> {
  proved require @is_laid_out_like(other) and from < @node_count() and other_from < @node_count()
  claim every to: Size {
    result.has(to) == (@holds(from, to) and not other.holds(other_from, to))
  }

  claim is_rising(result)

  @numbering.nodes_at(@rows[from].outside(other.rows[other_from]))
}

// Returns the arcs that the other set doesn't have.
pub fn ArcSet.without(self, other: ArcSet) -> ArcSet {
  proved require @is_laid_out_like(other)
  claim result.is_laid_out_like(self)
  claim every a: Int, b: Int {
    result.holds(a, b) == (@holds(a, b) and not other.holds(a, b))
  }

  var rows = List<NodeSet>()
  for from, row in @rows {
    invariant rows.size == from
    invariant every a: Int, b: Int {
      row_has(rows, a, b) == (a < from and row_has(@rows, a, b) and not row_has(other.rows, a, b))
    }

    rows.push(NodeSet.of(row.outside(other.rows[from])))
  }

  ArcSet { numbering: @numbering, rows }
}

// The claims are written in these terms.

pub spec fn ArcSet.holds(self, from: Int, to: Int) -> Bool {
  opaque

  row_has(@rows, from, @numbering.place(to))
}

pub spec fn ArcSet.ends_at_nodes(self) -> Bool {
  every a: Int, b: Int {
    if @holds(a, b) { b < @node_count() }
  }
}

// The two sets' rows can be compared block by block.
pub spec fn ArcSet.is_laid_out_like(self, other: ArcSet) -> Bool {
  @rows.size == other.rows.size and identical(@numbering, other.numbering)
}

pub spec fn row_has(rows: [NodeSet], a: Int, b: Int) -> Bool {
  0 <= a < rows.size and rows[a].holds(b)
}
