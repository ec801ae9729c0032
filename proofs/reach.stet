// Why history never shuts a branch out. Among equal weights, a pick goes to the sibling that has
// had the least, and no sibling carries more than the rate for each of its picks and the coming
// one.

part of spread

proof fn none_has_had_a_pick<Item: Owned>(tree: Tree<Item>, id: Int) {
  require every leaf in tree.leaves { not leaf.is_seen }
  require 0 <= id < tree.branches.size
  claim is_within_reach(tree.siblings(id), tree.rate)

  prove every leaf in tree.ranked() { not leaf.is_seen }
}

proof fn pick_keeps_reach(before: [Contender], after: [Contender], at: Int, rate: Int) {
  require has_equal_weights(before), has_excesses(before, rate), is_within_reach(before, rate)
  require is_furthest_behind(before, at), is_pick_at(before, after, at)
  claim has_equal_weights(after) and is_within_reach(after, rate)

  prove every rival in before {
    if rival.unseen > 0 { before[at].seen + 1 <= (rate + 1) * (rival.seen + 1) }
  } by {
    equal_weights_ignore_cap(before, at)
  }
}

proof fn next_pick_keeps_reach<Item: Owned>(tree: Tree<Item>, id: Int) {
  require 0 <= id < tree.branches.size
  require has_equal_weights(tree.siblings(id)), is_within_reach(tree.siblings(id), tree.rate)

  spec later = tree.after(1)
  claim later.branches.size == tree.branches.size and later.rate == tree.rate
  claim has_equal_weights(later.siblings(id)) and is_within_reach(later.siblings(id), tree.rate)

  place = tree.next_below(root) else return
  spec branch = tree.ranked()[place].branch
  seeing_is_counted_once(tree, place, id)
  below_has_position(tree, branch, id)
  if not tree.is_below(branch, id) { return }
  prove tree.is_below(id, root)
  goes_through_leader(tree, root, id, place)
  at = tree.leader(id) else return
  is_in_at_position(tree, branch, id, at)
  pick_keeps_reach(tree.siblings(id), later.siblings(id), at, tree.rate)
}
