// Nodes 0, 64, 128 and so on are all paired, and so are 1, 65, 129 and so on.
fn two_rankings(size: Size) -> List<NodeSet> {
  List.filled_by(64 * size, node => {
    var row = NodeSet()
    for other in node % 64..64 * size by 64 {
      if node % 64 < 2 and other != node { row.add(other) }
    }

    row
  })
}

test "nodes that are paired with each other get places side by side" {
  rows = two_rankings(128)
  numbering = Numbering(rows)
  expect [0, 64, 1, 65].map(node => Int(numbering.place_of(node))) == [0, 1, 128, 129]
  places = numbering.places_of(rows[1])
  expect places.block_count() == 2 and numbering.nodes_at(places.list()) == rows[1].list()
}

test "nothing moves if the rows are short anyway" {
  expect Numbering(two_rankings(each(0, 1, 8))).moves_nothing()
}

test "nothing moves if there are no triangles" {
  // Each of the nodes 0, 64, 128 and so on is paired with each of 1, 65, 129 and so on.
  rows = List.filled_by(64 * 128, node => {
    NodeSet.of(
      List.filled_by(if node % 64 < 2 { 128 } else { 0 }, i => Size(64 * i + 1 - node % 64))
    )
  })

  expect Numbering(rows).moves_nothing()
}
