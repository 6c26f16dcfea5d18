// A set of nodes, kept as one bit each in blocks of 64. A block is only stored once it has a
// member, so a sparse set is small, and a dense one is compared 64 nodes at a time.

part proofs/same_sets

import masks

const block_size = 64

// Moving this many blocks, which is 4 KB, costs about as much as the rest of the work on an edge.
const most_blocks_to_move = 256

// A node is a position in a list, so it's below the largest Size.
const node_limit = 1 << 56

type BlockNumber = Int where 0 <= it < node_limit / block_size
type Block { number: BlockNumber, bits: u64 }

pub type NodeSet { blocks: List<Block> }
  claim every j in 0..@blocks.size {
    every i in 0..j { @blocks[i].number < @blocks[j].number }
  }

pub fn NodeSet.new() -> NodeSet {
  claim every node: Int { not result.holds(node) }
  claim result.is_compact()

  NodeSet { blocks: [] }
}

// It's quickest if the nodes are in rising order.
pub fn NodeSet.of(nodes: [Size]) -> NodeSet {
  proved require every node in nodes { node < node_limit }
  claim every node: Int {
    result.holds(node) == any each in nodes { each == node }
  }

  claim result.is_compact()

  var set = NodeSet()
  for node in nodes { set.add(node) }
  set
}

pub fn NodeSet.has(self, node: Size) -> Bool {
  claim result == @holds(node)

  number = node / block_size
  at = @slot_of(number)
  @is_at(at, number) and @blocks[at].bits & bit_of(node) != 0
}

pub fn NodeSet.add(edit self, node: Size) {
  require node < node_limit
  claim every other: Int { @holds(other) == ((old self).holds(other) or other == node) }
  claim if (old self).is_compact() { @is_compact() }

  number = node / block_size
  at = @slot_of(number)
  if @is_at(at, number) {
    @blocks[at].bits |= bit_of(node)
  } else {
    @blocks.insert(at, Block { number, bits: bit_of(node) })
  }
}

// In a large set this may leave an empty block, for `compact` to drop. Closing each gap at once
// would make emptying the set take quadratic time.
pub fn NodeSet.remove(edit self, node: Size) {
  claim every other: Int { @holds(other) == ((old self).holds(other) and other != node) }

  number = node / block_size
  at = @slot_of(number)
  if @is_at(at, number) {
    @blocks[at].bits &= ~bit_of(node)
    if @blocks[at].bits == 0 and not @is_large() { _ = @blocks.remove(at) }
  }
}

// Drops the empty blocks that `remove` has left.
pub fn NodeSet.compact(edit self) {
  claim every node: Int { @holds(node) == (old self).holds(node) }

  if @is_large() { @blocks.retain(block => block.bits != 0) }
}

// Whether it's slow to insert or remove a block, which moves all the blocks after it.
pub fn NodeSet.is_large(self) -> Bool { @blocks.size > most_blocks_to_move }

pub fn NodeSet.prefetch(self) { @blocks.prefetch(0) }

pub fn NodeSet.count(self) -> Int { @blocks.sum(block => block.bits.count_ones()) }

pub fn NodeSet.block_count(self) -> Size { @blocks.size }

// Returns the members in rising order.
pub fn NodeSet.list(self) -> List<Size> {
  claim every node: Size { result.has(node) == @holds(node) }
  claim is_rising(result)

  @outside(NodeSet())
}

// Returns the members that the other set doesn't have, in rising order.
pub fn NodeSet.outside(self, other: NodeSet) -> List<Size> {
  claim every node: Size { result.has(node) == (@holds(node) and not other.holds(node)) }
  claim is_rising(result)

  var nodes = List<Size>(), at: Size = 0
  for block in @blocks {
    // Sets that share many members have runs of the same blocks, so try the next before searching.
    if not other.is_at(at, block.number) { at = other.slot_of(block.number) }
    var bits = block.bits
    if other.is_at(at, block.number) {
      bits &= ~other.blocks[at].bits
      at += 1
    }

    push_members(edit nodes, Block { ..block, bits })
  }

  nodes
}

fn push_members(edit nodes: List<Size>, block: Block) {
  spec start = block.number * block_size

  proved require is_rising(nodes) and every node in nodes { node < start }
  claim is_rising(nodes)
  claim every node: Size {
    nodes.has(node) == ((old nodes).has(node) or has_bit(block.bits, node - start))
  }

  var bits = block.bits
  spec var from = 0
  while bits != 0 {
    invariant every k in 0..block_size {
      has_bit(bits, k) == (k >= from and has_bit(block.bits, k))
    }

    invariant is_rising(nodes) and every node in nodes { node < start + from }
    invariant every node: Size {
      nodes.has(node)
        == ((old nodes).has(node) or node < start + from and has_bit(block.bits, node - start))
    }

    bit = masks.first_set_bit(bits)
    nodes.push(block.number * block_size + bit)
    bits = masks.clear_first_set_bit(bits)
    spec from = bit + 1
  }
}

fn bit_of(node: Size) -> u64 { u64(1) << (node % block_size) }

// Whether a position holds the block of that number.
fn NodeSet.is_at(self, at: Size, number: Size) -> Bool {
  at < @blocks.size and @blocks[at].number == number
}

// Returns where a block is, or where it would go.
fn NodeSet.slot_of(self, number: Size) -> Size {
  // There's no need to search if the set has every block before this one, or every one after it.
  if @is_at(number, number) { return number }
  last = @blocks.last() else return 0
  if number > last.number { return @blocks.size }
  from_end = @blocks.size - 1 - (last.number - number)
  if 0 <= from_end < @blocks.size and @is_at(from_end, number) { return from_end }
  @blocks.partition_point(block => block.number < number)
}

pub spec fn NodeSet.holds(self, node: Int) -> Bool {
  node >= 0 and any block in @blocks {
    block.number == node / block_size and has_bit(block.bits, node % block_size)
  }
}

pub spec fn NodeSet.is_compact(self) -> Bool {
  every block in @blocks { block.bits != 0 }
}

pub spec fn is_rising(nodes: [Size]) -> Bool {
  every j in 0..nodes.size {
    every i in 0..j { nodes[i] < nodes[j] }
  }
}
