import system { FakeStdout }

test "the reviewer's six files come from every folder" {
  var stdout = FakeStdout.new()
  with Console = edit stdout { main() }
  expect stdout.out.utf8_lossy() == """
    docs/forms.md
    src/auth/session.stet
    package.stet
    src/ui/form.stet
    src/auth/password.stet
    src/ui/menu.stet

    If there's time for one more: docs/menus.md
    docs: 0.75 behind (weight 1 of 4, seen 1 of 6); next was src, 0.25 behind; 1 sibling had run out
    rank -45: first of 1 leaf left

    """
}
