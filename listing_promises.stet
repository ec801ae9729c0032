// What holds of a tree's whole listing, whichever calls a picker hands it out by.

part of spread

// No leaf is lost or repeated, and none that was seen comes again.
pub proof fn lists_unseen_once<Item: Owned>(tree: Tree<Item>) {
  claim every number, leaf in tree.leaves {
    tree.picks().count_of(number) == if leaf.is_seen { 0 } else { 1 }
  }

  decreases tree.picks().size

  // A pick is unseen until it's made and seen afterward, and the picks only end when all are seen.
  listing_moves_on(tree)
  ends_with_all_seen(tree)
  if tree.next_pick() is not none { lists_unseen_once(tree.after(1)) }
}

// A branch's own leaves come by rank, and then in the order in which they were added.
pub proof fn lists_siblings_in_order<Item: Owned>(tree: Tree<Item>) {
  claim every later, b in tree.picks() {
    every a in tree.picks()[..later] {
      if tree.leaves[a].branch == tree.leaves[b].branch { comes_before(tree.ranks(), a, b) }
    }
  }

  decreases tree.picks().size

  if tree.next_pick() is some(first) {
    lists_siblings_in_order(tree.after(1))
    lists_unseen_once(tree.after(1))
    prove tree.after(1).ranks() == tree.ranks()
    prove every b in tree.after(1).picks() {
      if tree.leaves[first].branch == tree.leaves[b].branch { comes_before(tree.ranks(), first, b) }
    } by {
      prove not tree.after(1).leaves[b].is_seen
      next_is_best(tree, first, b)
    }
  }
}

// At every level, the next pick comes from the sibling that's furthest behind, and never from one
// that has run out or already has its share. The tree may be at any point in a listing.
pub proof fn picks_furthest_behind<Item: Owned>(tree: Tree<Item>, id: Int, at: Int) {
  require 0 <= id < tree.branches.size

  spec all = tree.siblings(id)

  require 0 <= at < all.size
  require tree.next_pick() is some(number) and tree.is_in(tree.leaves[number].branch, id, at)

  claim is_furthest_behind(all, at) and all[at].unseen > 0
  claim scaled_behind(all[at], pace_in(all)) > 0

  only_leader_is_picked(tree, id, at)
  leader_is_behind(all, at)
}

// With equal weights, nothing seen and no past picks, siblings that still have leaves are within
// one pick of each other, at any point in a listing.
pub proof fn stays_within_one_pick<Item: Owned>(tree: Tree<Item>, id: Int, count: Int) {
  require every leaf in tree.leaves { not leaf.is_seen }
  require 0 <= id < tree.branches.size, has_equal_weights(tree.siblings(id)), count >= 0
  require every sibling in tree.siblings(id) { sibling.past_picks == 0 }

  spec later = tree.after(count)
  claim later.branches.size == tree.branches.size and is_even(later.siblings(id))

  none_has_had_a_pick(tree, id)
  stays_even(tree, id, count)
}

// Siblings that are even stay so, whatever has been seen.
pub proof fn stays_even<Item: Owned>(tree: Tree<Item>, id: Int, count: Int) {
  require 0 <= id < tree.branches.size, is_even(tree.siblings(id)), count >= 0

  spec later = tree.after(count)
  claim later.branches.size == tree.branches.size and is_even(later.siblings(id))

  decreases count

  if count == 0 { return }
  stays_even(tree, id, count - 1)
  next_pick_keeps_even(tree.after(count - 1), id)
}

// Whether none has an excess, and those that still have leaves are of equal weight and within one
// pick of each other.
spec fn is_even(all: [Contender]) -> Bool {
  has_equal_weights(all) and has_no_excess(all) and every a in all {
    every b in all {
      if a.unseen > 0 and b.unseen > 0 { a.seen <= b.seen + 1 }
    }
  }
}

spec fn has_equal_weights(all: [Contender]) -> Bool {
  every a in all {
    every b in all {
      if a.unseen > 0 and b.unseen > 0 { a.weight == b.weight }
    }
  }
}

spec fn has_no_excess(all: [Contender]) -> Bool {
  every c in all { c.excess == 0 }
}

// History never shuts a branch out, at any point in a listing and whatever the past picks.
pub proof fn shuts_none_out<Item: Owned>(tree: Tree<Item>, id: Int, count: Int) {
  require every leaf in tree.leaves { not leaf.is_seen }
  require 0 <= id < tree.branches.size, has_equal_weights(tree.siblings(id)), count >= 0

  spec later = tree.after(count)
  claim later.branches.size == tree.branches.size and later.rate == tree.rate
  claim has_equal_weights(later.siblings(id)) and is_within_reach(later.siblings(id), tree.rate)

  decreases count

  if count == 0 {
    none_has_had_a_pick(tree, id)
  } else {
    shuts_none_out(tree, id, count - 1)
    next_pick_keeps_reach(tree.after(count - 1), id)
  }
}

// Of the siblings that still have leaves, none has had more than (rate + 1) * (n + 1) picks while
// another has had n.
spec fn is_within_reach(all: [Contender], rate: Int) -> Bool {
  opaque
  every a in all {
    every b in all {
      if a.unseen > 0 and b.unseen > 0 { a.seen <= (rate + 1) * (b.seen + 1) }
    }
  }
}

// For its weight, no sibling gets a pick once it has had as much as another would have with one
// more, if that one still has leaves. The tree may be at any point in a listing.
pub proof fn passes_none_over<Item: Owned>(tree: Tree<Item>, id: Int, at: Int, other: Int) {
  require 0 <= id < tree.branches.size

  spec all = tree.siblings(id)

  require 0 <= at < all.size, 0 <= other < all.size, all[other].unseen > 0
  require had_by(all[at]) * all[other].weight >= (had_by(all[other]) + 1) * all[at].weight

  claim if tree.next_pick() is some(number) { not tree.is_in(tree.leaves[number].branch, id, at) }

  only_leader_is_picked(tree, id, at)
  if tree.leader(id) == at { leader_is_behind(all, at) }
}

// Among siblings of equal weight, the cap changes no pick, whatever they have had.
pub proof fn equal_weights_need_no_cap<Item: Owned>(tree: Tree<Item>, id: Int) {
  require 0 <= id < tree.branches.size, has_equal_weights(tree.siblings(id))
  claim if tree.leader(id) is some(at) {
    leads_at(tree.siblings(id), at, usual_in(tree.siblings(id)))
  }

  at = tree.leader(id) else return
  equal_weights_ignore_cap(tree.siblings(id), at)
  weighs_if_open(tree.siblings(id))
}

// Of two siblings that still have leaves and are equally far behind, the next pick never comes from
// the one with more still to make up for. The tree may be at any point in a listing.
pub proof fn more_to_make_up_loses_tie<Item: Owned>(
  tree: Tree<Item>,
  id: Int,
  at: Int,
  other: Int,
) {
  require 0 <= id < tree.branches.size

  spec all = tree.siblings(id)

  require 0 <= at < all.size, 0 <= other < all.size, all[other].unseen > 0
  require are_equally_behind(all, at, other)
  require all[at].excess - carried_by(all[at]) > all[other].excess - carried_by(all[other])

  claim if tree.next_pick() is some(number) { not tree.is_in(tree.leaves[number].branch, id, at) }

  only_leader_is_picked(tree, id, at)
}

// Where siblings' past picks are in proportion to their weights, as they are if there are none, the
// pick goes by seen leaves alone, and a tie by the best leaf.
pub proof fn proportion_settles_nothing<Item: Owned>(tree: Tree<Item>, id: Int) {
  require 0 <= id < tree.branches.size, are_in_proportion(tree.siblings(id))
  claim if tree.leader(id) is some(at) {
    is_furthest_behind(without_history(tree.siblings(id)), at)
  }

  if tree.leader(id) is some(at) { leads_as_without_history(tree.siblings(id), tree.rate, at) }
}

spec fn without_history(all: [Contender]) -> [Contender] {
  all.map(sibling => Contender { ..sibling, past_picks: 0, excess: 0, rate: 1 })
}

// A tree whose past picks are in proportion at every level lists as it would with none, at any
// rate.
pub proof fn lists_as_without_history<Item: Owned>(tree: Tree<Item>, plain: Tree<Item>) {
  require tree.differs_only_in_history(plain), tree.is_in_proportion()
  require every branch in plain.branches {
    branch.past_picks == 0 and branch.own_leaves_past_picks == 0
  }

  claim identical(tree.listing(), plain.listing())
  decreases tree.picks().size

  same_way_down(tree, plain, root)
  listing_moves_on(tree)
  listing_moves_on(plain)
  if tree.next_below(root) is some(place) {
    stays_in_proportion(tree, place)
    lists_as_without_history(tree.after(1), plain.after(1))
  }
}

spec fn Tree.is_in_proportion(self) -> Bool {
  every id in 0..@branches.size { are_in_proportion(@siblings(id)) }
}

// Whether the only differences are in the past picks and the rate.
spec fn Tree.differs_only_in_history(self, other: Tree<Item>) -> Bool {
  identical(@leaves, other.leaves)
    and identical(@homes, other.homes)
    and @branches.size == other.branches.size
    and every id, branch in @branches {
      identical(branch.children, other.branches[id].children)
        and branch.weight == other.branches[id].weight
        and branch.own_leaves_weight == other.branches[id].own_leaves_weight
    }
}

// A picker that has given `count` picks carries on as a new one would, if those are marked as seen.
pub proof fn listing_resumes<Item: Owned>(tree: Tree<Item>, later: Tree<Item>, count: Int) {
  require later.resumes(tree, count)
  claim count <= tree.listing().size and identical(later.listing(), tree.listing()[count..])

  first_picks_are_seen(tree, count)
}

// Whether this is the other tree, with its first few picks marked as seen.
pub spec fn Tree.resumes(self, other: Tree<Item>, count: Int) -> Bool {
  0 <= count <= other.picks().size
    and identical(@branches, other.branches)
    and identical(@homes, other.homes)
    and @rate == other.rate
    and @leaves.size == other.leaves.size
    and every number, leaf in other.leaves {
      is_seen = leaf.is_seen or other.picks()[..count].has(number)
      identical(@leaves[number], Leaf { ..leaf, is_seen })
    }
}
