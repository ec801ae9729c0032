// Promises that span several calls. Each function makes the calls, and its claim is proved for any
// arguments. There's no `pub module` line, so the package's users can't import this.

import ./spread { Tree, listing_resumes }

// Asking for more never changes the picks already made.
pub fn more_picks_only_extend(tree: Tree<Int>, count: Size, more: Size) -> Bool {
  claim result

  var at_once = tree.picker(), in_turn = tree.picker()
  first = in_turn.next_batch(count)
  at_once.next_batch(count + more) == first + in_turn.next_batch(more)
}

// A new picker carries on where an old one stopped, if the old one's picks are marked as seen.
pub fn new_picker_carries_on(tree: Tree<Int>, later: Tree<Int>, count: Size, more: Size) -> Bool {
  proved require later.resumes(tree, count)
  claim result

  proof listing_resumes(tree, later, count)
  var old_picker = tree.picker(), new_picker = later.picker()
  _ = old_picker.next_batch(count)
  new_picker.next_batch(more) == old_picker.next_batch(more)
}

// A user's release proves the picker again for their own type of leaf, and fails if it can't. This
// type has the parts that have been hardest for those proofs.
pub unique type Awkward { name: Text, score: F64, note: ProofOnly<Int> }

pub fn lists_any_type(take tree: Tree<Awkward>, count: Size) -> List<Awkward> {
  claim result.is_prefix_of((old tree).listing())
  claim result.size == min(count + 1, (old tree).listing().size)

  var picker = tree.picker()
  var items = picker.next_batch(count)
  if take picker.next_explained() is some((item, _)) { items.push(item) }
  items
}
