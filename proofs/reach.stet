// Why history never shuts a branch out. Among equal weights, a pick goes to the sibling that has
// had the least, and no sibling carries more than the rate for each of its picks and the coming
// one.

part of spread

proof fn pick_keeps_reach(before: [Contender], after: [Contender], at: Int, rate: Int) {
  require has_equal_weights(before), has_excesses(before, rate), is_within_reach(before, rate)
  require is_furthest_behind(before, at), is_pick_at(before, after, at)
  claim has_equal_weights(after) and is_within_reach(after, rate)

  prove every rival in before {
    if rival.unseen > 0 { before[at].seen + 1 <= (rate + 1) * (rival.seen + 1) }
  } by {
    equal_weights_ignore_cap(before, at)
  }
}

proof fn next_pick_keeps_reach<Item: Owned>(tree: Tree<Item>, id: Int) {
  require 0 <= id < tree.branches.size
  require has_equal_weights(tree.siblings(id)), is_within_reach(tree.siblings(id), tree.rate)

  spec later = tree.after(1)
  claim later.branches.size == tree.branches.size and later.rate == tree.rate
  claim has_equal_weights(later.siblings(id)) and is_within_reach(later.siblings(id), tree.rate)

  only_leader_changes(tree, id)
  if later.siblings(id) != tree.siblings(id) and tree.leader(id) is some(at) {
    pick_keeps_reach(tree.siblings(id), later.siblings(id), at, tree.rate)
  }
}
