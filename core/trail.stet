// The arcs that a search has taken, and why it took each one.

import ./graph { Arc }

// `causes[i]` is the position of the earlier arc that forced `arcs[i]`, or i for a free choice.
pub type Trail { pub readonly arcs: List<Arc>, pub readonly causes: List<Size> }
  where arcs.size == causes.size

pub fn Trail.new() -> Trail { Trail { arcs: [], causes: [] } }

pub fn Trail.push(edit self, arc: Arc, cause: Size) {
  @arcs.push(arc)
  @causes.push(cause)
}

// Returns a chain from one arc to another that came from the same free choice. Forcing works both
// ways, so it goes back from the first to the latest cause that they share, and then on to the
// second.
pub fn Trail.chain_between(self, start: Size, end: Size) -> List<Arc> {
  var head = List<Arc>(), tail = List<Arc>(), left = start, right = end
  while left != right {
    if left > right {
      head.push(@arcs[left])
      left = @causes[left]
    } else {
      tail.push(@arcs[right])
      right = @causes[right]
    }
  }

  head + [@arcs[left]] + tail.reversed()
}
