// Promises that span several calls. Each function makes the calls, and is proved to return true for
// any arguments. There's no `pub module` line, so the package's users can't import this.

import ./spread { Tree }

// Asking for more never changes the picks already made.
pub fn more_picks_only_extend(tree: Tree<Int>, count: Size, more: Size) -> Bool {
  claim result

  var at_once = tree.picker(), in_turn = tree.picker()
  first = in_turn.next_batch(count)
  at_once.next_batch(count + more) == first + in_turn.next_batch(more)
}
