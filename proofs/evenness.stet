// Why siblings of equal weight stay within one pick of each other. A pick goes to the one that
// has had the least, which then has at most one more than any other.

part of spread

proof fn pick_keeps_even(before: [Contender], after: [Contender], at: Int) {
  require is_even(before), is_furthest_behind(before, at), is_pick_at(before, after, at)
  claim is_even(after)

  equal_weights_ignore_cap(before, at)
}

proof fn next_pick_keeps_even<Item: Owned>(tree: Tree<Item>, id: Int) {
  require 0 <= id < tree.branches.size, is_even(tree.siblings(id))

  spec later = tree.after(1)
  claim later.branches.size == tree.branches.size and is_even(later.siblings(id))

  only_leader_changes(tree, id)
  if later.siblings(id) != tree.siblings(id) and tree.leader(id) is some(at) {
    pick_keeps_even(tree.siblings(id), later.siblings(id), at)
  }
}
