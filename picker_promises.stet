// What holds across several calls of a picker. Each function makes the calls, and its claim is
// proved for any arguments. There's no `pub module` line, so the package's users can't import this.

import ./spread { Tree, listing_resumes }

// Asking for more never changes the picks already made.
pub fn more_picks_only_extend(tree: Tree<Int>, count: Size, more: Size) -> Bool {
  claim result

  var at_once = tree.picker(), in_turn = tree.picker()
  first = in_turn.next_batch(count)
  at_once.next_batch(count + more) == first + in_turn.next_batch(more)
}

// A new picker carries on where an old one stopped, if the old one's picks are marked as seen.
pub fn new_picker_carries_on(tree: Tree<Int>, later: Tree<Int>, count: Size, more: Size) -> Bool {
  proved require later.resumes(tree, count)
  claim result

  proof listing_resumes(tree, later, count)
  var old_picker = tree.picker(), new_picker = later.picker()
  _ = old_picker.next_batch(count)
  new_picker.next_batch(more) == old_picker.next_batch(more)
}
