import system { FakeStdout }

test "two look-ups settle five folders" {
  var stdout = FakeStdout.new()
  code = with Console = edit stdout { main() }
  expect code == 0
  expected = """
    it guessed 0->1, and the truth is 1->0
    it guessed 1->3, and the truth is 3->1
    [1->0, 2->0, 3->0, 3->1, 4->0, 4->1]
    """
  expect stdout.out.utf8_lossy() == "{expected}\n"
}
