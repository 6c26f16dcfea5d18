// Gives each node a place in the rows of an ArcSet, so that nodes which are paired with each other
// share blocks, however the user numbered them. The places only affect speed, and never an answer.

import ./node_set { NodeSet, is_rising }

// Moving a node or an arc to its place costs about as much as scanning this many blocks.
const blocks_per_move = 8

// A row is thin if its blocks have fewer members than this, on average.
const members_per_block = 16

// Each list undoes the other. They're empty if each node's place is its own number.
pub type Numbering { places: List<Size>, nodes: List<Size> }
  claim @places.size == @nodes.size
  claim every node, place in @places { place < @nodes.size and @nodes[place] == node }
  claim every place, node in @nodes { node < @places.size and @places[node] == place }

// Chooses places for the nodes of a graph, from each one's neighbors.
pub fn Numbering.new(rows: [NodeSet]) -> Numbering {
  proved require has_only_nodes(rows)

  if not is_scattered(rows) { return Numbering { places: [], nodes: [] } }
  groups = group_of_each(rows)
  var nodes = List.filled_by(rows.size, node => Size(node))
  nodes.sort_by_int(node => groups[node] else rows.size)

  var places = List.filled(rows.size, Size(0))
  for place, node in nodes {
    invariant places.size == rows.size and every i in 0..place { places[nodes[i]] == i }

    places[node] = place
  }

  Numbering { places, nodes }
}

pub fn Numbering.moves_nothing(self) -> Bool { @places.is_empty() }

pub fn Numbering.place_of(self, node: Size) -> Size { @places.get(node) else node }

fn Numbering.node_at(self, place: Size) -> Size { @nodes.get(place) else place }

// Returns the nodes that are at some places, in rising order.
pub fn Numbering.nodes_at(self, take places: List<Size>) -> List<Size> {
  proved require is_rising(places)
  claim every node: Size { result.has(node) == (old places).has(@place_of(node)) }
  claim is_rising(result)

  if @moves_nothing() or places.is_empty() { return places }
  var nodes = places.map(place => @node_at(place))
  nodes.sort()
  nodes.dedup()  // There are no repeats, but this is how the proof knows.
  nodes
}

// Returns the places of a set's nodes.
pub fn Numbering.places_of(self, set: NodeSet) -> NodeSet {
  claim every node: Int { result.holds(@place(node)) == set.holds(node) }

  var places = set.list().map(node => @place_of(node))
  places.sort()
  NodeSet.of(places)
}

// Whether scanning the thin rows would cost more than moving everything. A search scans a row about
// once for each of its edges that's in a triangle. One neighbor gives a rough count of those.
fn is_scattered(rows: [NodeSet]) -> Bool {
  proved require has_only_nodes(rows)

  are_thin = rows.map(row => is_thin(row))
  var budget = blocks_per_move * rows.sum(row => 1 + i128(row.count()))
  for node, row in rows {
    if not are_thin[node] { continue }
    neighbors = row.list().filter(neighbor => are_thin[neighbor])
    if neighbors.is_empty() { continue }
    other = rows[neighbors[neighbors.size / 2]]
    triangles = neighbors.count(neighbor => other.has(neighbor))
    budget -= i128(triangles) * min(row.block_count(), other.block_count())
    if budget < 0 { return true }
  }

  false
}

fn is_thin(row: NodeSet) -> Bool {
  row.block_count() > blocks_per_move and row.count() / members_per_block < row.block_count()
}

// Each node with a thin row that has no group yet starts one, with its neighbors of that kind.
// Those with the fewest neighbors go first, or else a folder would mix all the groups that it
// holds.
fn group_of_each(rows: [NodeSet]) -> List<Size?> {
  proved require has_only_nodes(rows)

  are_thin = rows.map(row => is_thin(row))
  counts = rows.map(row => row.count())
  var leaders = List.filled_by(rows.size, node => Size(node)).filter(node => are_thin[node])
  leaders.sort_by_int(node => counts[node])

  var groups = List<Size?>.filled(rows.size, none)
  for group, leader in leaders {
    if groups[leader] is not none { continue }
    groups[leader] = group
    for node in rows[leader].list() {
      if are_thin[node] and groups[node] is none { groups[node] = group }
    }
  }

  groups
}

// The claims are written in these terms.

pub spec fn Numbering.place(self, node: Int) -> Int {
  if 0 <= node < @places.size { @places[node] } else { node }
}

pub spec fn has_only_nodes(rows: [NodeSet]) -> Bool {
  every a in 0..rows.size {
    every b: Int {
      if rows[a].holds(b) { b < rows.size }
    }
  }
}
