// Why a set's members decide how it's stored, as long as it has no empty block.

part of node_set

pub proof fn same_members_are_identical(one: NodeSet, other: NodeSet) {
  require one.is_compact(), other.is_compact()
  require every node: Int { one.holds(node) == other.holds(node) }

  claim identical(one, other)

  prove every block in one.blocks { other.blocks.has(block) } by { shares_block(one, other, block) }
  prove every block in other.blocks { one.blocks.has(block) } by { shares_block(other, one, block) }

  // They have the same blocks, and both are sorted.
  same_members_sorted(one.blocks, other.blocks, (a, b) => a.number < b.number)
}

// The other set has the block's first member, so it has a block of that number.
proof fn shares_block(one: NodeSet, other: NodeSet, block: Block) {
  require one.blocks.has(block), block.bits != 0
  require every node: Int { one.holds(node) == other.holds(node) }

  claim other.blocks.has(block)

  holds_by_block(one, block, masks.first_set_bit(block.bits))
  if other.blocks.first_where(each => each.number == block.number) is some(twin) {
    // Each bit of the two blocks stands for the same node.
    prove every k in 0..block_size { has_bit(block.bits, k) == has_bit(twin.bits, k) } by {
      holds_by_block(one, block, k)   // The first set holds that node if the bit is set.
      holds_by_block(other, twin, k)  // The same goes for its twin.
    }

    same_bits(block.bits, twin.bits)
  }
}

proof fn holds_by_block(set: NodeSet, block: Block, bit: Int) {
  require set.blocks.has(block), 0 <= bit < block_size

  claim set.holds(block.number * block_size + bit) == has_bit(block.bits, bit)
}

proof fn same_bits(a: u64, b: u64) {
  require every k in 0..64 { has_bit(a, k) == has_bit(b, k) }

  claim a == b by bits
}
