// Large graphs for the scripts beside this file.

import random

pub type Pairs = List<(Int, Int)>

pub fn shuffled(size: Size) -> List<Int> {
  var rng = random.new(1), nodes = List.filled_by(size, node => Int(node))
  rng.shuffle(edit nodes)
  nodes
}

// A size for each node, which says nothing about any of these graphs.
pub fn random_sizes(count: Size) -> List<Int> {
  var rng = random.new(2)
  List.filled_by(count, _ => rng.below(count))
}

// Pairs each node of a tree with all those above it.
pub fn nested(nodes: [Int], width: Size) -> Pairs {
  var pairs: Pairs = []
  for at, node in nodes {
    var above = at
    while above > 0 {
      above = (above - 1) / width
      pairs.push((node, nodes[above]))
    }
  }

  pairs
}

pub fn rising_pairs(heights: [Int]) -> Pairs {
  var pairs: Pairs = []
  for b, height in heights {
    for a in 0..b {
      if heights[a] < height { pairs.push((a, b)) }
    }
  }

  pairs
}

// Pairs two nodes of a list if they're the right distance apart.
pub fn apart(nodes: [Int], is_paired: fn(Int) -> Bool) -> Pairs {
  var pairs: Pairs = []
  for j, b in nodes {
    for i, a in nodes[..j] {
      if is_paired(j - i) { pairs.push((a, b)) }
    }
  }

  pairs
}

pub fn ring(size: Size) -> Pairs { List.filled_by(size, node => (Int(node), (node + 1) % size)) }

// Joins each node to one of the first 64. Each of those then has a neighbor in every block of its
// NodeSet, which is the most blocks that so few edges can fill.
pub fn hubs(size: Size) -> Pairs { List.filled_by(size - 64, i => (i % 64, i + 64)) }

// 64 wrappers, one inside another, hold all the other nodes. They're numbered from `first`.
pub fn wrapped(size: Size, first: Size) -> Pairs {
  var pairs: Pairs = []
  for wrapper in first..first + 64 {
    for node in 0..size {
      if node < first or node > wrapper { pairs.push((wrapper, node)) }
    }
  }

  pairs
}

// Gives each node a new number, skipping 64 before the nth group of 64 if bit n of `gaps` is set.
pub fn numbers_with_gaps(size: Size, gaps: u16) -> List<Int> {
  var numbers = List<Int>(), skipped = 0
  for node in 0..size {
    if node % 64 == 0 and (gaps >> (node / 64)) & 1 == 1 { skipped += 64 }
    numbers.push(node + skipped)
  }

  numbers
}

// Pairs all of some nodes with each other.
pub fn clique(nodes: [Int]) -> Pairs {
  var pairs: Pairs = []
  for at, b in nodes {
    for a in nodes[..at] { pairs.push((a, b)) }
  }

  pairs
}

// Where the first few of many nodes end up in the numbering.
pub type Layout = first | random | every_64th

// Gives each node a new number. `count` is a multiple of 64.
pub fn Layout.numbers(self, count: Size) -> List<Int> {
  match self {
    :first => List.filled_by(count, node => Int(node))
    :random => shuffled(count)
    :every_64th => List.filled_by(count, node => node % (count / 64) * 64 + node / (count / 64))
  }
}
