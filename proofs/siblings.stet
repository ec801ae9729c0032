// Why a picker's running totals are those that counting the tree's leaves would give. Both agree on
// each branch's own leaves, and in both a child is the total of the siblings inside it.

part of spread

// The leaves of a branch's first few siblings, counted together or one sibling at a time.
proof fn siblings_add_up<Item: Owned>(tree: Tree<Item>, id: Int, count: Int) {
  require 0 <= id < tree.branches.size, 0 <= count <= tree.branches[id].children.size + 1
  claim all_seen(tree.siblings(id)[..count]) == tree.ranked()
    .count(leaf => 0 <= position_in(tree.homes, leaf.branch, id) < count and leaf.is_seen)
  claim all_unseen(tree.siblings(id)[..count]) == tree.ranked()
    .count(leaf => 0 <= position_in(tree.homes, leaf.branch, id) < count and not leaf.is_seen)

  if count == 0 { return }
  siblings_add_up(tree, id, count - 1)
  prove every leaf in tree.ranked() {
    tree.is_in(leaf.branch, id, count - 1)
      == (position_in(tree.homes, leaf.branch, id) == count - 1)
  } by {
    is_in_at_position(tree, leaf.branch, id, count - 1)
  }
}

// Each leaf below a branch is in just one of its siblings.
proof fn siblings_divide_leaves<Item: Owned>(tree: Tree<Item>, id: Int) {
  require 0 <= id < tree.branches.size
  claim every leaf in tree.ranked() {
    position = position_in(tree.homes, leaf.branch, id)
    tree.is_below(leaf.branch, id) == (position >= 0) and position < tree.siblings(id).size
  } by {
    below_has_position(tree, leaf.branch, id)
  }

  claim every leaf in tree.ranked() {
    every at in 0..tree.siblings(id).size {
      tree.is_in(leaf.branch, id, at) == (position_in(tree.homes, leaf.branch, id) == at)
    }
  } by {
    is_in_at_position(tree, leaf.branch, id, at)
  }
}

proof fn child_is_total<Item: Owned>(tree: Tree<Item>, id: Int, at: Int) {
  require 0 <= id < tree.branches.size, 1 <= at <= tree.branches[id].children.size
  claim is_total_of(tree.sibling(id, at), tree.siblings(tree.child(id, at)))

  spec child = tree.child(id, at)
  spec parts = tree.siblings(child)
  spec total = tree.sibling(id, at)
  siblings_add_up(tree, child, parts.size)
  siblings_divide_leaves(tree, child)
  prove total.seen == all_seen(parts) and total.unseen == all_unseen(parts)
  prove every part in parts { total.precedence <= part.precedence }
  if total.precedence < tree.ranked().size {
    prove parts[position_in(tree.homes, tree.ranked()[total.precedence].branch, child)].precedence
      == total.precedence
  } else {
    prove parts[0].precedence == total.precedence
  }
}

// Whether a branch's other contenders are its children, with the weights and past picks that they
// were given.
spec fn has_children(shares: Shares, branches: [Branch], id: Int) -> Bool {
  parts = shares.contenders()
  0 <= id < branches.size
    and parts.size == branches[id].children.size + 1
    and every at in 1..parts.size {
      child = branches[id].children.values()[at - 1]
      child < branches.size
        and parts[at].id == child
        and parts[at].weight == branches[child].weight
        and parts[at].past_picks == branches[child].past_picks
    }
}

// Whether a contender stands for a branch's own leaves, among these ranked ones.
spec fn counts_own_leaves<Item: Owned>(
  own: Contender,
  id: Int,
  branch: Branch,
  ranked: [Leaf<Item>],
) -> Bool {
  own == bare(own)
    and own.id == id
    and own.weight == branch.own_leaves_weight
    and own.past_picks == branch.own_leaves_past_picks
    and own.seen == ranked.count(leaf => leaf.branch == id and leaf.is_seen)
    and own.unseen == ranked.count(leaf => leaf.branch == id and not leaf.is_seen)
    and own.precedence == (ranked.find_where(leaf => leaf.branch == id) else Int.max_value())
}

// Whether each branch's own leaves are counted truly, and its other contenders are its children.
spec fn is_grounded<Item: Owned>(shares: [Shares], tree: Tree<Item>) -> Bool {
  shares.size == tree.branches.size and every id in 0..shares.size {
    bare(shares[id].contenders()[0]) == tree.sibling(id, 0)
      and has_excesses(shares[id].contenders(), tree.rate)
      and has_children(shares[id], tree.branches, id)
  }
}

// Whether every branch's contenders are its siblings in the tree.
spec fn are_shares_of<Item: Owned>(shares: [Shares], tree: Tree<Item>) -> Bool {
  opaque
  shares.size == tree.branches.size
    and every id in 0..shares.size { shares[id].contenders() == tree.siblings(id) }
}

// A child's contender has no choice of counts. This leaves out the type of the leaves, so that the
// proof is as quick for a user's type as for Int.
proof fn total_is_settled(shares: [Shares], homes: [Home], id: Int, at: Int, total: Contender) {
  require is_linked(shares, homes), adds_up(shares, homes, none)
  require 0 <= id < shares.size, 1 <= at < shares[id].contenders().size

  spec child = shares[id].contenders()[at]

  require total.id == child.id, total.weight == child.weight, total.past_picks == child.past_picks
  require is_total_of(total, shares[child.id].contenders())

  claim bare(child) == bare(total)
}

proof fn true_from_the_bottom<Item: Owned>(shares: [Shares], tree: Tree<Item>, id: Int) {
  require is_linked(shares, tree.homes), adds_up(shares, tree.homes, none)
  require is_grounded(shares, tree), 0 <= id < shares.size
  claim shares[id].contenders() == tree.siblings(id)
  decreases shares.size - id

  prove every at in 1..tree.siblings(id).size {
    bare(shares[id].contenders()[at]) == tree.sibling(id, at)
  } by {
    true_from_the_bottom(shares, tree, tree.child(id, at))
    child_is_total(tree, id, at)
    total_is_settled(shares, tree.homes, id, at, tree.sibling(id, at))
  }

  excesses_are_settled(shares[id].contenders(), tree.siblings(id), tree.rate)
}

proof fn shares_are_true<Item: Owned>(shares: [Shares], tree: Tree<Item>) {
  require is_linked(shares, tree.homes),
    adds_up(shares, tree.homes, none),
    is_grounded(shares, tree)
  claim are_shares_of(shares, tree)

  prove every id in 0..shares.size { shares[id].contenders() == tree.siblings(id) } by {
    true_from_the_bottom(shares, tree, id)
  }
}

proof fn shares_start_true<Item: Owned>(shares: [Shares], tree: Tree<Item>) {
  require is_linked(shares, tree.homes), adds_up(shares, tree.homes, none)
  require shares.size == tree.branches.size
  require every id, branch in shares {
    counts_own_leaves(bare(branch.contenders()[0]), id, tree.branches[id], tree.ranked())
  }

  require every id, branch in shares { has_children(branch, tree.branches, id) }
  require every branch in shares { has_excesses(branch.contenders(), tree.rate) }
  claim are_shares_of(shares, tree)

  shares_are_true(shares, tree)
}

// Whether the only changes are to counts, and to no branch's own count but this one's, if any.
spec fn is_counted_in(before: [Shares], after: [Shares], branch: Int?) -> Bool {
  after.size == before.size and every id in 0..before.size {
    was = before[id].contenders()
    now = after[id].contenders()
    step = if id == branch { 1 } else { 0 }
    is_recount(was, now)
      and now[0].seen == was[0].seen + step
      and now[0].unseen == was[0].unseen - step
  }
}

proof fn shares_stay_true<Item: Owned>(
  before: [Shares],
  after: [Shares],
  tree: Tree<Item>,
  place: Int,
) {
  require 0 <= place < tree.leaves.size, not tree.ranked()[place].is_seen
  require are_shares_of(before, tree), is_counted_in(before, after, tree.ranked()[place].branch)
  require is_linked(after, tree.homes), adds_up(after, tree.homes, none)

  spec later = tree.with_seen(tree.order()[place])
  claim are_shares_of(after, later)

  prove every id in 0..after.size {
    bare(after[id].contenders()[0]) == later.sibling(id, 0)
      and has_excesses(after[id].contenders(), later.rate)
      and has_children(after[id], later.branches, id)
  } by {
    prove before[id].contenders() == tree.siblings(id)
    prove bare(before[id].contenders()[0]) == tree.sibling(id, 0)
    prove has_only_new_counts(before[id].contenders()[0], after[id].contenders()[0])
    seeing_is_counted(tree, place, id, 0)
    excesses_stay(before[id].contenders(), after[id].contenders(), tree.rate)
  }

  shares_are_true(after, later)
}
