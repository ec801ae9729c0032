// Where the next pick goes, and what it changes. Several promises rest on these.

part of spread

proof fn none_has_had_a_pick<Item: Owned>(tree: Tree<Item>, id: Int) {
  require every leaf in tree.leaves { not leaf.is_seen }
  require 0 <= id < tree.branches.size
  claim every sibling in tree.siblings(id) { sibling.seen == 0 }

  prove every leaf in tree.ranked() { not leaf.is_seen }
}

// Among equal weights, any pace puts first the one that has had the least.
proof fn equal_weights_ignore_cap(all: [Contender], at: Int) {
  require is_furthest_behind(all, at)
  claim if has_equal_weights(all) {
    every other in all {
      other.unseen == 0
        or had_by(all[at]) < had_by(other)
        or (had_by(all[at]) == had_by(other) and not wins_tie(other, all[at]))
    }
  }
}

// If the pick that starts from `from` ends up below `id`, then it went through the leader there.
proof fn goes_through_leader<Item: Owned>(tree: Tree<Item>, from: Int, id: Int, place: Int) {
  require 0 <= from < tree.branches.size, 0 <= id < tree.branches.size
  require tree.next_below(from) == place

  spec branch = tree.ranked()[place].branch
  claim tree.is_below(branch, from)
  claim if tree.is_below(id, from) and tree.is_below(branch, id) {
    tree.leader(id) is some(at) and tree.is_in(branch, id, at)
  }

  decreases tree.branches.size - from

  at = tree.leader(from) else return
  if at == 0 {
    below_has_position(tree, id, from)
  } else {
    spec child = tree.child(from, at)
    goes_through_leader(tree, child, id, place)
    prove if id != from and tree.is_below(id, from) and tree.is_below(branch, id) {
      tree.is_below(id, child)
    }
  }
}

proof fn only_leader_is_picked<Item: Owned>(tree: Tree<Item>, id: Int, at: Int) {
  require 0 <= id < tree.branches.size, 0 <= at < tree.siblings(id).size
  claim if tree.next_pick() is some(number) and tree.is_in(tree.leaves[number].branch, id, at) {
    tree.leader(id) == at
  }

  place = tree.next_below(root) else return
  spec branch = tree.ranked()[place].branch
  prove tree.is_below(id, root)
  goes_through_leader(tree, root, id, place)
  below_has_position(tree, branch, id)
  is_in_at_position(tree, branch, id, at)
  if tree.leader(id) is some(leader) { is_in_at_position(tree, branch, id, leader) }
}

proof fn seeing_keeps_order<Item: Owned>(tree: Tree<Item>, place: Int) {
  require 0 <= place < tree.leaves.size

  spec after = tree.with_seen(tree.order()[place])
  claim after.order() == tree.order() and after.ranks_in_order() == tree.ranks_in_order()
  claim identical(
    after.ranked(),
    tree.ranked().with_item_at(place, Leaf { ..tree.ranked()[place], is_seen: true }),
  )
}

proof fn seeing_is_counted<Item: Owned>(tree: Tree<Item>, place: Int, id: Int, at: Int) {
  require 0 <= place < tree.leaves.size, not tree.ranked()[place].is_seen
  require 0 <= id < tree.branches.size, 0 <= at <= tree.branches[id].children.size

  spec was = tree.sibling(id, at)
  spec now = tree.with_seen(tree.order()[place]).sibling(id, at)
  spec step = if tree.is_in(tree.ranked()[place].branch, id, at) { 1 } else { 0 }
  claim now.seen == was.seen + step and now.unseen == was.unseen - step
  claim has_only_new_counts(was, now)

  spec later = tree.with_seen(tree.order()[place])
  prove every branch in 0..tree.branches.size {
    later.is_in(branch, id, at) == tree.is_in(branch, id, at)
  }

  seeing_keeps_order(tree, place)
}

// Seeing a leaf changes the counts of the sibling that holds it, and nothing else.
proof fn seeing_is_counted_once<Item: Owned>(tree: Tree<Item>, place: Int, id: Int) {
  require 0 <= place < tree.leaves.size, not tree.ranked()[place].is_seen
  require 0 <= id < tree.branches.size

  spec before = tree.siblings(id)
  spec after = tree.with_seen(tree.order()[place]).siblings(id)
  spec at = position_in(tree.homes, tree.ranked()[place].branch, id)
  claim if at >= 0 { is_pick_at(before, after, at) } else { after == before }

  below_has_position(tree, tree.ranked()[place].branch, id)
  prove every other in 0..before.size {
    step = if other == at { 1 } else { 0 }
    has_only_new_counts(bare(before[other]), bare(after[other]))
      and after[other].seen == before[other].seen + step
      and after[other].unseen == before[other].unseen - step
  } by {
    is_in_at_position(tree, tree.ranked()[place].branch, id, other)
    seeing_is_counted(tree, place, id, other)
  }

  same_excesses(before, after)
  prove every other in 0..before.size { has_only_new_counts(before[other], after[other]) }
}

// The next pick leaves a branch's siblings alone, or else counts as one pick for their leader.
proof fn only_leader_changes<Item: Owned>(tree: Tree<Item>, id: Int) {
  require 0 <= id < tree.branches.size

  spec later = tree.after(1)
  claim later.branches.size == tree.branches.size and later.rate == tree.rate
  claim later.siblings(id) == tree.siblings(id)
    or (tree.leader(id) is some(at) and is_pick_at(tree.siblings(id), later.siblings(id), at))

  place = tree.next_below(root) else return
  spec branch = tree.ranked()[place].branch
  seeing_is_counted_once(tree, place, id)
  below_has_position(tree, branch, id)
  if not tree.is_below(branch, id) { return }
  prove tree.is_below(id, root)
  goes_through_leader(tree, root, id, place)
  at = tree.leader(id) else return
  is_in_at_position(tree, branch, id, at)
}
