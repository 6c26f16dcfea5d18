// Directions that the user already knows, and how to check a clash between them.

part of graph

// Whether the chains show that no order keeps the known directions. There are two or more, each
// starts at a known direction, each arc forces the next, and their last arcs form a loop.
pub fn Graph.is_clash(self, known: [Arc], chains: [List<Arc>]) -> Bool {
  if chains.size < 2 { return false }
  starts = Set.of(known)
  for chain in chains {
    if chain.is_empty() or not starts.has(chain[0]) { return false }
    if not @has_edge(chain[0].from, chain[0].to) or not @forces_each_step(chain) { return false }
  }

  for at, chain in chains {
    next = chains[if at + 1 < chains.size { at + 1 } else { 0 }]
    if chain[chain.size - 1].to != next[next.size - 1].from { return false }
  }

  true
}
