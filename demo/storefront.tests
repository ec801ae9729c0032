import system { FakeStdout }

test "the storefront opens as README.md shows" {
  var stdout = FakeStdout.new()
  with Console = edit stdout { main() }
  expect stdout.out.utf8_lossy() == """
    kettle, beret, silk socks
    whisk
    kitchen: 0.67 behind (weight 1 of 3, seen 1 of 4); next was clothes, 0.33 behind
    rank 6: first of 1 leaf left

    """
}
