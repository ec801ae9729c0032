// What holds of a tree's whole listing, whichever calls a picker hands it out by.

part of spread

// No leaf is lost or repeated, and none that was seen comes again.
pub proof fn lists_unseen_once<Item: Owned>(tree: Tree<Item>) {
  claim every number, leaf in tree.leaves {
    tree.picks().count_of(number) == if leaf.is_seen { 0 } else { 1 }
  }

  decreases tree.picks().size

  // A pick is unseen until it's made and seen afterward, and the picks only end when all are seen.
  listing_moves_on(tree)
  ends_with_all_seen(tree)
  if tree.next_pick() is not none { lists_unseen_once(tree.after(1)) }
}

// A branch's own leaves come by rank, and then in the order in which they were added.
pub proof fn lists_siblings_in_order<Item: Owned>(tree: Tree<Item>) {
  claim every later, b in tree.picks() {
    every a in tree.picks()[..later] {
      if tree.leaves[a].branch == tree.leaves[b].branch { comes_before(tree.ranks(), a, b) }
    }
  }

  decreases tree.picks().size

  if tree.next_pick() is some(first) {
    lists_siblings_in_order(tree.after(1))
    lists_unseen_once(tree.after(1))
    prove tree.after(1).ranks() == tree.ranks()
    prove every b in tree.after(1).picks() {
      if tree.leaves[first].branch == tree.leaves[b].branch { comes_before(tree.ranks(), first, b) }
    } by {
      prove not tree.after(1).leaves[b].is_seen
      next_is_best(tree, first, b)
    }
  }
}

// A picker that has given `count` picks carries on as a new one would, if those are marked as seen.
pub proof fn listing_resumes<Item: Owned>(tree: Tree<Item>, later: Tree<Item>, count: Int) {
  require later.resumes(tree, count)
  claim count <= tree.listing().size and identical(later.listing(), tree.listing()[count..])

  first_picks_are_seen(tree, count)
}

// Whether this is the other tree, with its first few picks marked as seen.
pub spec fn Tree.resumes(self, other: Tree<Item>, count: Int) -> Bool {
  0 <= count <= other.picks().size
    and identical(@branches, other.branches)
    and identical(@homes, other.homes)
    and @rate == other.rate
    and @leaves.size == other.leaves.size
    and every number, leaf in other.leaves {
      is_seen = leaf.is_seen or other.picks()[..count].has(number)
      identical(@leaves[number], Leaf { ..leaf, is_seen })
    }
}
