import system { FakeStdout }

test "two look-ups settle five folders" {
  var stdout = FakeStdout.new()
  code = with Console = edit stdout { main() }
  expect code == 0
  expected = """
    it guessed 0->1, and the truth is 1->0
    it guessed 1->3, and the truth is 3->1
    [1->0, 2->0, 3->0, 3->1, 4->0, 4->1]
    """
  expect stdout.out.utf8_lossy() == "{expected}\n"
}

const readme: [u8] = embed "../README.md"

// Runs the loop on one ranking that's numbered in its true order.
fn look_ups_for_ranking(size: Size) -> Int {
  var pairs = List<(Int, Int)>(), count = 0
  for b in 0..size {
    for a in 0..b { pairs.push((a, b)) }
  }

  _ = true_order(Graph.new(size, pairs), guess => {
    count += 1
    Arc { from: min(guess.from, guess.to), to: max(guess.from, guess.to) }
  })

  count
}

test "the loop can ask about every pair, and README.md warns of that" {
  size = each(0..=20)
  expect look_ups_for_ranking(size) == size * (size - 1) / 2
  expect readme.contains("it asks about all {(200 * 199 / 2).with_commas()} pairs")
}
