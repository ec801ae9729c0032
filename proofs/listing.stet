// Why a picker follows its tree's listing, and why that has each leaf once, in order, and can be
// resumed.

part of spread

// No two siblings share a best leaf, so the rules leave no choice.
proof fn only_one_leads<Item: Owned>(tree: Tree<Item>, id: Int, at: Int) {
  require 0 <= id < tree.branches.size, is_furthest_behind(tree.siblings(id), at)
  claim tree.leader(id) == at

  if tree.leader(id) is some(other) { best_leaves_differ(tree, id, at, other) }
}

proof fn best_leaves_differ<Item: Owned>(tree: Tree<Item>, id: Int, a: Int, b: Int) {
  require 0 <= id < tree.branches.size
  require 0 <= a < tree.siblings(id).size, 0 <= b < tree.siblings(id).size
  require tree.sibling(id, a).unseen > 0
  claim a == b or tree.sibling(id, a).precedence != tree.sibling(id, b).precedence

  siblings_divide_leaves(tree, id)
}

proof fn descends_as_listed<Item: Owned>(shares: [Shares], tree: Tree<Item>, id: Int) {
  require are_shares_of(shares, tree), 0 <= id < tree.branches.size, id < shares.size
  require is_furthest_behind(shares[id].contenders(), shares[id].leader_at())

  spec chosen = shares[id].contenders()[shares[id].leader_at()].id
  claim tree.leader(id) == shares[id].leader_at()
  claim id <= chosen < tree.branches.size
  claim tree.next_below(id)
    == if chosen == id { tree.best_unseen(id) } else { tree.next_below(chosen) }

  only_one_leads(tree, id, shares[id].leader_at())
}

proof fn listing_moves_on<Item: Owned>(tree: Tree<Item>) {
  claim if tree.next_pick() is some(number) {
    identical(tree.after(1), tree.with_seen(number))
      and tree.picks() == [number] + tree.after(1).picks()
      and identical(tree.listing(), [tree.leaves[number].item] + tree.after(1).listing())
  } else {
    identical(tree.after(1), tree) and tree.picks().is_empty() and tree.listing().is_empty()
  }
}

proof fn ends_with_the_root<Item: Owned>(shares: [Shares], tree: Tree<Item>) {
  require are_shares_of(shares, tree), shares.size > 0
  claim if every part in shares[root].contenders() { part.unseen == 0 } { tree.next_pick() is none }
}

proof fn one_after_another<Item: Owned>(tree: Tree<Item>, count: Int) {
  require count >= 0
  claim identical(tree.after(count + 1), tree.after(count).after(1))
}

proof fn first_picks_are_seen<Item: Owned>(tree: Tree<Item>, count: Int) {
  require 0 <= count <= tree.picks().size
  claim tree.after(count).picks() == tree.picks()[count..]
  claim identical(tree.after(count).listing(), tree.listing()[count..])
  claim tree.after(count).resumes(tree, count)

  if count == 0 { return }
  first_picks_are_seen(tree, count - 1)
  one_after_another(tree, count - 1)
  prove tree.after(count - 1).next_pick() == tree.picks()[count - 1]
}

proof fn has_a_place<Item: Owned>(tree: Tree<Item>, number: Int) {
  require 0 <= number < tree.leaves.size
  claim tree.order().find(number) is some(place)
    and identical(tree.ranked()[place], tree.leaves[number])

  prove tree.order().count_of(number) == 1
}

proof fn comes_from_its_queue<Item: Owned>(tree: Tree<Item>, id: Int) {
  require 0 <= id < tree.branches.size
  claim if tree.next_below(id) is some(place) {
    tree.best_unseen(tree.ranked()[place].branch) == place
  }

  decreases tree.branches.size - id

  if tree.leader(id) is some(at) and at > 0 { comes_from_its_queue(tree, tree.child(id, at)) }
}

proof fn next_is_best<Item: Owned>(tree: Tree<Item>, first: Int, other: Int) {
  require tree.next_pick() == first, 0 <= other < tree.leaves.size, other != first
  require not tree.leaves[other].is_seen, tree.leaves[other].branch == tree.leaves[first].branch
  claim comes_before(tree.ranks(), first, other)

  comes_from_its_queue(tree, root)
  has_a_place(tree, other)
}

// The one of the first few contenders that none of the others among them goes before.
spec fn best_of_first(all: [Contender], count: Int) -> Int {
  require 1 <= count <= all.size
  claim 0 <= result < count
  claim every other in 0..count { not goes_before(all[other], all[result], pace_in(all)) }

  if count == 1 { return 0 }
  best = best_of_first(all, count - 1)
  if goes_before(all[count - 1], all[best], pace_in(all)) { count - 1 } else { best }
}

proof fn finds_a_leaf<Item: Owned>(tree: Tree<Item>, id: Int) {
  require 0 <= id < tree.branches.size, all_unseen(tree.siblings(id)) > 0
  claim tree.next_below(id) is not none
  decreases tree.branches.size - id

  spec at = best_of_first(tree.siblings(id), tree.siblings(id).size)
  only_one_leads(tree, id, at)
  if at > 0 {
    child_is_total(tree, id, at)
    finds_a_leaf(tree, tree.child(id, at))
  }
}

proof fn ends_with_all_seen<Item: Owned>(tree: Tree<Item>) {
  claim if tree.next_pick() is none {
    every leaf in tree.leaves { leaf.is_seen }
  }

  if tree.leaves.find_where(leaf => not leaf.is_seen) is some(number) {
    has_a_place(tree, number)
    prove tree.is_below(tree.leaves[number].branch, root)
    siblings_divide_leaves(tree, root)
    siblings_add_up(tree, root, tree.siblings(root).size)
    finds_a_leaf(tree, root)
  }
}
