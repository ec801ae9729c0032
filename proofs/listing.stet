// Why a Picker follows its tree's listing.

part of spread

// Whether each queue has just its branch's own unseen leaves, in order.
spec fn are_queues_of<Item: Owned>(queues: [Deque<Leaf<Item>>], tree: Tree<Item>) -> Bool {
  opaque
  every id, queue in queues { identical(queue.items(), unseen_in(tree.ranked(), id)) }
}

proof fn stable_sort_is_ranked<Item: Owned>(tree: Tree<Item>, sorted: [Leaf<Item>]) {
  require sorted.sorted((a, b) => a.rank < b.rank)
  require keeps_ties(sorted, tree.leaves, (a, b) => a.rank < b.rank)
  claim identical(sorted, tree.ranked())

  keeps_ties_by_indexes(tree.ranked(), tree.leaves, tree.order(), (a, b) => a.rank < b.rank)
  stable_sorts_agree(sorted, tree.ranked(), tree.leaves, (a, b) => a.rank < b.rank)
}

proof fn seeing_keeps_order<Item: Owned>(tree: Tree<Item>, place: Int) {
  require 0 <= place < tree.leaves.size

  spec after = tree.with_seen(tree.order()[place])
  claim after.order() == tree.order()
  claim identical(
    after.ranked(),
    tree.ranked().with_item_at(place, Leaf { ..tree.ranked()[place], is_seen: true }),
  )
}

proof fn queue_moves_up<Item: Owned>(ranked: [Leaf<Item>], place: Int, id: Int) {
  require 0 <= place < ranked.size, not ranked[place].is_seen
  require every leaf in ranked[..place] { leaf.branch != ranked[place].branch or leaf.is_seen }

  spec after = ranked.with_item_at(place, Leaf { ..ranked[place], is_seen: true })
  claim if id == ranked[place].branch {
    identical(unseen_in(ranked, id), [ranked[place]] + unseen_in(after, id))
  } else {
    identical(unseen_in(ranked, id), unseen_in(after, id))
  }
}

proof fn queues_move_up<Item: Owned>(
  before: [Deque<Leaf<Item>>],
  after: [Deque<Leaf<Item>>],
  tree: Tree<Item>,
  id: Int,
  item: Item,
) {
  require are_queues_of(before, tree), took_first(before, after, id, item)
  claim tree.best_unseen(id) is some(place)
    and identical(item, tree.ranked()[place].item)
    and are_queues_of(after, tree.with_seen(tree.order()[place]))

  prove unseen_in(tree.ranked(), id).size > 0

  if tree.best_unseen(id) is some(place) {
    seeing_keeps_order(tree, place)
    queue_moves_up(tree.ranked(), place, id)
    spec later = tree.with_seen(tree.order()[place])
    prove every other, queue in after {
      identical(queue.items(), unseen_in(later.ranked(), other))
    } by {
      queue_moves_up(tree.ranked(), place, other)
    }
  }
}

// Which of the siblings in `id` a branch belongs to, found by climbing from it, or -1 if none.
spec fn position_in(homes: [Home], branch: Int, id: Int) -> Int {
  decreases max(branch, 0)

  if branch == id { return 0 }
  if not (0 < branch < homes.size and 0 <= homes[branch].parent < branch) { return -1 }
  if homes[branch].parent == id {
    homes[branch].at
  } else {
    position_in(homes, homes[branch].parent, id)
  }
}

proof fn below_has_position<Item: Owned>(tree: Tree<Item>, branch: Int, id: Int) {
  require 0 <= branch < tree.branches.size, 0 <= id < tree.branches.size
  claim tree.is_below(branch, id) == (position_in(tree.homes, branch, id) >= 0)
  claim position_in(tree.homes, branch, id) <= tree.branches[id].children.size
  claim (position_in(tree.homes, branch, id) == 0) == (branch == id)
  claim if tree.is_below(branch, id) { id <= branch }
  decreases branch

  if branch != root { below_has_position(tree, tree.homes[branch].parent, id) }
}

proof fn is_in_at_position<Item: Owned>(tree: Tree<Item>, branch: Int, id: Int, at: Int) {
  require 0 <= branch < tree.branches.size
  require 0 <= id < tree.branches.size, 0 <= at <= tree.branches[id].children.size
  claim tree.is_in(branch, id, at) == (position_in(tree.homes, branch, id) == at)
  decreases branch

  if at == 0 { return }
  if branch != root { is_in_at_position(tree, tree.homes[branch].parent, id, at) }
}

// The leaves of a branch's first few siblings, counted together or one sibling at a time.
proof fn siblings_add_up<Item: Owned>(tree: Tree<Item>, id: Int, count: Int) {
  require 0 <= id < tree.branches.size, 0 <= count <= tree.branches[id].children.size + 1
  claim all_seen(tree.siblings(id)[..count]) == tree.ranked()
    .count(leaf => 0 <= position_in(tree.homes, leaf.branch, id) < count and leaf.is_seen)
  claim all_unseen(tree.siblings(id)[..count]) == tree.ranked()
    .count(leaf => 0 <= position_in(tree.homes, leaf.branch, id) < count and not leaf.is_seen)

  if count == 0 { return }
  siblings_add_up(tree, id, count - 1)
  prove every leaf in tree.ranked() {
    tree.is_in(leaf.branch, id, count - 1)
      == (position_in(tree.homes, leaf.branch, id) == count - 1)
  } by {
    is_in_at_position(tree, leaf.branch, id, count - 1)
  }
}

// Each leaf below a branch is in just one of its siblings.
proof fn siblings_divide_leaves<Item: Owned>(tree: Tree<Item>, id: Int) {
  require 0 <= id < tree.branches.size
  claim every leaf in tree.ranked() {
    position = position_in(tree.homes, leaf.branch, id)
    tree.is_below(leaf.branch, id) == (position >= 0) and position < tree.siblings(id).size
  } by {
    below_has_position(tree, leaf.branch, id)
  }

  claim every leaf in tree.ranked() {
    every at in 0..tree.siblings(id).size {
      tree.is_in(leaf.branch, id, at) == (position_in(tree.homes, leaf.branch, id) == at)
    }
  } by {
    is_in_at_position(tree, leaf.branch, id, at)
  }
}

proof fn child_is_total<Item: Owned>(tree: Tree<Item>, id: Int, at: Int) {
  require 0 <= id < tree.branches.size, 1 <= at <= tree.branches[id].children.size
  claim is_total_of(tree.sibling(id, at), tree.siblings(tree.child(id, at)))

  spec child = tree.child(id, at)
  spec parts = tree.siblings(child)
  spec total = tree.sibling(id, at)
  siblings_add_up(tree, child, parts.size)
  siblings_divide_leaves(tree, child)
  prove total.seen == all_seen(parts) and total.unseen == all_unseen(parts)
  prove every part in parts { total.precedence <= part.precedence }
  if total.precedence < tree.ranked().size {
    prove parts[position_in(tree.homes, tree.ranked()[total.precedence].branch, child)].precedence
      == total.precedence
  } else {
    prove parts[0].precedence == total.precedence
  }
}

proof fn own_leaves_are_counted<Item: Owned>(tree: Tree<Item>, id: Int) {
  require 0 <= id < tree.branches.size
  claim tree.sibling(id, 0).unseen == unseen_in(tree.ranked(), id).size

  filter_is(tree.ranked(), leaf => leaf.branch == id and not leaf.is_seen)
}

// Whether each branch's own leaves are counted truly, and its other contenders are its children.
spec fn is_grounded<Item: Owned>(shares: [Shares], tree: Tree<Item>) -> Bool {
  shares.size == tree.branches.size and every id in 0..shares.size {
    shares[id].contenders()[0] == tree.sibling(id, 0)
      and has_children(shares[id], tree.branches, id)
  }
}

// Whether every branch's contenders are its siblings in the tree.
spec fn are_shares_of<Item: Owned>(shares: [Shares], tree: Tree<Item>) -> Bool {
  opaque
  shares.size == tree.branches.size
    and every id in 0..shares.size { shares[id].contenders() == tree.siblings(id) }
}

proof fn true_from_the_bottom<Item: Owned>(shares: [Shares], tree: Tree<Item>, id: Int) {
  require is_linked(shares, tree.homes), adds_up(shares, tree.homes, root)
  require is_grounded(shares, tree), 0 <= id < shares.size
  claim shares[id].contenders() == tree.siblings(id)
  decreases shares.size - id

  prove every at in 1..tree.siblings(id).size {
    shares[id].contenders()[at] == tree.sibling(id, at)
  } by {
    true_from_the_bottom(shares, tree, tree.child(id, at))
    child_is_total(tree, id, at)
    prove is_total_of(shares[id].contenders()[at], shares[tree.child(id, at)].contenders())
  }
}

proof fn shares_are_true<Item: Owned>(shares: [Shares], tree: Tree<Item>) {
  require is_linked(shares, tree.homes),
    adds_up(shares, tree.homes, root),
    is_grounded(shares, tree)
  claim are_shares_of(shares, tree)

  prove every id in 0..shares.size { shares[id].contenders() == tree.siblings(id) } by {
    true_from_the_bottom(shares, tree, id)
  }
}

// Whether the only changes are to counts, and to no branch's own count but this one's.
spec fn is_counted_in(before: [Shares], after: [Shares], branch: Int) -> Bool {
  after.size == before.size and every id in 0..before.size {
    was = before[id].contenders()
    now = after[id].contenders()
    step = if id == branch { 1 } else { 0 }
    now.size == was.size
      and now[0].seen == was[0].seen + step
      and now[0].unseen == was[0].unseen - step
      and every at in 0..was.size {
        now[at].id == was[at].id
          and now[at].weight == was[at].weight
          and now[at].precedence == was[at].precedence
      }
  }
}

proof fn seeing_is_counted<Item: Owned>(tree: Tree<Item>, place: Int, id: Int) {
  require 0 <= place < tree.leaves.size,
    not tree.ranked()[place].is_seen,
    0 <= id < tree.branches.size

  spec was = tree.sibling(id, 0)
  spec now = tree.with_seen(tree.order()[place]).sibling(id, 0)
  spec step = if tree.ranked()[place].branch == id { 1 } else { 0 }
  claim now.seen == was.seen + step and now.unseen == was.unseen - step
  claim now.precedence == was.precedence

  seeing_keeps_order(tree, place)
}

proof fn shares_stay_true<Item: Owned>(
  before: [Shares],
  after: [Shares],
  tree: Tree<Item>,
  place: Int,
) {
  require 0 <= place < tree.leaves.size, not tree.ranked()[place].is_seen
  require are_shares_of(before, tree), is_counted_in(before, after, tree.ranked()[place].branch)
  require is_linked(after, tree.homes), adds_up(after, tree.homes, root)

  spec later = tree.with_seen(tree.order()[place])
  claim are_shares_of(after, later)

  prove every id in 0..after.size {
    after[id].contenders()[0] == later.sibling(id, 0)
      and has_children(after[id], later.branches, id)
  } by {
    seeing_is_counted(tree, place, id)
  }

  shares_are_true(after, later)
}

// No two siblings share a best leaf, so the rules leave no choice.
proof fn only_one_leads<Item: Owned>(tree: Tree<Item>, id: Int, at: Int) {
  require 0 <= id < tree.branches.size, is_furthest_behind(tree.siblings(id), at)
  claim tree.leader(id) == at

  if tree.leader(id) is some(other) { best_leaves_differ(tree, id, at, other) }
}

proof fn best_leaves_differ<Item: Owned>(tree: Tree<Item>, id: Int, a: Int, b: Int) {
  require 0 <= id < tree.branches.size
  require 0 <= a < tree.siblings(id).size, 0 <= b < tree.siblings(id).size
  require tree.sibling(id, a).unseen > 0
  claim a == b or tree.sibling(id, a).precedence != tree.sibling(id, b).precedence

  siblings_divide_leaves(tree, id)
}

proof fn descends_as_listed<Item: Owned>(shares: [Shares], tree: Tree<Item>, id: Int) {
  require are_shares_of(shares, tree), 0 <= id < tree.branches.size, id < shares.size
  require is_furthest_behind(shares[id].contenders(), shares[id].leader_at())

  spec chosen = shares[id].contenders()[shares[id].leader_at()].id
  claim tree.leader(id) == shares[id].leader_at()
  claim id <= chosen < tree.branches.size
  claim tree.next_below(id)
    == if chosen == id { tree.best_unseen(id) } else { tree.next_below(chosen) }

  only_one_leads(tree, id, shares[id].leader_at())
}

proof fn listing_moves_on<Item: Owned>(tree: Tree<Item>) {
  claim if tree.next_pick() is some(number) {
    identical(tree.after(1), tree.with_seen(number))
      and tree.picks() == [number] + tree.after(1).picks()
      and identical(tree.listing(), [tree.leaves[number].item] + tree.after(1).listing())
  } else {
    identical(tree.after(1), tree) and tree.picks().is_empty() and tree.listing().is_empty()
  }
}

proof fn one_after_another<Item: Owned>(tree: Tree<Item>, count: Int) {
  require count >= 0
  claim identical(tree.after(count + 1), tree.after(count).after(1))
}

proof fn first_picks_are_seen<Item: Owned>(tree: Tree<Item>, count: Int) {
  require 0 <= count <= tree.picks().size
  claim tree.after(count).picks() == tree.picks()[count..]
  claim identical(tree.after(count).listing(), tree.listing()[count..])
  claim tree.after(count).resumes(tree, count)

  if count == 0 { return }
  first_picks_are_seen(tree, count - 1)
  one_after_another(tree, count - 1)
  listing_moves_on(tree.after(count - 1))
  prove tree.after(count - 1).next_pick() == tree.picks()[count - 1]
  prove tree.picks()[..count] == tree.picks()[..count - 1] + [tree.picks()[count - 1]]
}

proof fn has_a_place<Item: Owned>(tree: Tree<Item>, number: Int) {
  require 0 <= number < tree.leaves.size
  claim tree.order().find(number) is some(place)
    and identical(tree.ranked()[place], tree.leaves[number])

  prove tree.order().count_of(number) == 1
}

proof fn comes_from_its_queue<Item: Owned>(tree: Tree<Item>, id: Int) {
  require 0 <= id < tree.branches.size
  claim if tree.next_below(id) is some(place) {
    tree.best_unseen(tree.ranked()[place].branch) == place
  }

  decreases tree.branches.size - id

  if tree.leader(id) is some(at) and at > 0 { comes_from_its_queue(tree, tree.child(id, at)) }
}

proof fn next_is_best<Item: Owned>(tree: Tree<Item>, first: Int, other: Int) {
  require tree.next_pick() == first, 0 <= other < tree.leaves.size, other != first
  require not tree.leaves[other].is_seen, tree.leaves[other].branch == tree.leaves[first].branch
  claim comes_before(tree.ranks(), first, other)

  comes_from_its_queue(tree, root)
  has_a_place(tree, other)
}

// The one of the first few contenders that the others among them give way to.
spec fn best_of_first(all: [Contender], count: Int) -> Int {
  require 1 <= count <= all.size
  claim 0 <= result < count
  claim every other in 0..count {
    all[other].unseen == 0 or (all[result].unseen > 0 and gives_way(all, other, result))
  }

  if count == 1 { return 0 }
  best = best_of_first(all, count - 1)
  if all[count - 1].unseen == 0 or (all[best].unseen > 0 and gives_way(all, count - 1, best)) {
    best
  } else {
    count - 1
  }
}

proof fn finds_a_leaf<Item: Owned>(tree: Tree<Item>, id: Int) {
  require 0 <= id < tree.branches.size, all_unseen(tree.siblings(id)) > 0
  claim tree.next_below(id) is not none
  decreases tree.branches.size - id

  spec at = best_of_first(tree.siblings(id), tree.siblings(id).size)
  only_one_leads(tree, id, at)
  if at > 0 {
    child_is_total(tree, id, at)
    finds_a_leaf(tree, tree.child(id, at))
  }
}

proof fn ends_with_all_seen<Item: Owned>(tree: Tree<Item>) {
  claim if tree.next_pick() is none {
    every leaf in tree.leaves { leaf.is_seen }
  }

  if tree.leaves.find_where(leaf => not leaf.is_seen) is some(number) {
    has_a_place(tree, number)
    prove tree.is_below(tree.leaves[number].branch, root)
    siblings_divide_leaves(tree, root)
    siblings_add_up(tree, root, tree.siblings(root).size)
    finds_a_leaf(tree, root)
  }
}
