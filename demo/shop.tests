import system { FakeStdout }

test "the shopper gets mostly hats, but still some socks" {
  var stdout = FakeStdout.new()
  with Console = edit stdout { main() }
  expect stdout.out.utf8_lossy() == """
    hat 1, hat 2, hat 3, socks 1, hat 4, hat 5, hat 6, socks 2
    hat 7
    hats: 1.00 behind (weight 1 of 2, seen 6 of 8, carried 0 of 6); next was socks, 1.00 ahead; shares were capped
    rank 7: first of 94 leaves left

    """
}
