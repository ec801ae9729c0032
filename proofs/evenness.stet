// Why siblings of equal weight stay within one pick of each other. A pick goes to the one that
// has had the least, which then has at most one more than any other.

part of spread

// Among equal weights, any pace puts first the one that has had the least.
proof fn equal_weights_ignore_cap(all: [Contender], at: Int) {
  require is_furthest_behind(all, at)
  claim if has_equal_weights(all) {
    every other in all {
      other.unseen == 0
        or had_by(all[at]) < had_by(other)
        or (had_by(all[at]) == had_by(other) and not wins_tie(other, all[at]))
    }
  }

  if not has_equal_weights(all) { return }
  prove open_weight(all) > 0
  prove every other in all {
    other.unseen == 0
      or had_by(all[at]) < had_by(other)
      or (had_by(all[at]) == had_by(other) and not wins_tie(other, all[at]))
  } by {
    prove not goes_before(other, all[at], pace_in(all))
  }
}

proof fn pick_keeps_even(before: [Contender], after: [Contender], at: Int) {
  require is_even(before), is_furthest_behind(before, at), is_pick_at(before, after, at)
  claim is_even(after)

  equal_weights_ignore_cap(before, at)
}

proof fn next_pick_keeps_even<Item: Owned>(tree: Tree<Item>, id: Int) {
  require 0 <= id < tree.branches.size, is_even(tree.siblings(id))

  spec later = tree.after(1)
  claim later.branches.size == tree.branches.size and is_even(later.siblings(id))

  only_leader_changes(tree, id)
  if later.siblings(id) != tree.siblings(id) and tree.leader(id) is some(at) {
    pick_keeps_even(tree.siblings(id), later.siblings(id), at)
  }
}
