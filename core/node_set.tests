// These span five blocks, so that steps often share one.
type Node = Int where 0 <= it < 300
type Change = add(Node) | remove(Node)

test "a set agrees with std's Set" (changes: List<Change>, others: List<Node>) {
  var set = NodeSet(), model = Set<Int>(), other = NodeSet()
  for node in others { other.add(node) }
  for change in changes {
    match change {
      :add(node) => {
        set.add(node)
        model.add(node)
      }
      :remove(node) => {
        set.remove(node)
        _ = model.swap_remove(node)
      }
    }
  }

  members = model.keys().sorted()
  expect set.list().map(node => Int(node)) == members
  expect set.outside(other).map(node => Int(node)) == members.filter(node => not others.has(node))
  for node in 0..320 { expect set.has(node) == model.has(node) }
}

test "only the blocks that have a member are stored" {
  var set = NodeSet()
  for node in [1 << 40, 64, 63, 0] { set.add(node) }
  expect set.list() == [0, 63, 64, 1 << 40] and set.blocks.size == 3
  set.remove(64)
  expect set.list() == [0, 63, 1 << 40] and set.blocks.size == 2
}

test "a large set keeps its empty blocks until it's compacted" {
  count = most_blocks_to_move + 10
  var set = NodeSet()
  for number in 0..count { set.add(number * block_size) }
  for number in 1..count - 1 { set.remove(number * block_size) }
  ends: List<Size> = [0, (count - 1) * block_size]
  expect set.list() == ends and not set.has(block_size) and set.blocks.size == count
  set.compact()
  expect set.list() == ends and set.blocks.size == 2
}
