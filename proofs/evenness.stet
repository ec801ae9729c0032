// Why siblings of equal weight stay within one pick of each other.

part of spread

// If no branch's own leaves have been seen, then no contender's have, from this branch on.
proof fn none_seen_from_the_bottom(shares: [Shares], homes: [Home], from: Int) {
  require is_linked(shares, homes), adds_up(shares, homes, none), 0 <= from <= shares.size
  claim if every id in 0..shares.size { shares[id].contenders()[0].seen == 0 } {
    every id in from..shares.size {
      every part in shares[id].contenders() { part.seen == 0 }
    }
  }

  decreases shares.size - from

  if from < shares.size { none_seen_from_the_bottom(shares, homes, from + 1) }
}

proof fn starts_even(shares: [Shares], homes: [Home], rate: Int) {
  require is_linked(shares, homes), adds_up(shares, homes, none)
  require every branch in shares { has_excesses(branch.contenders(), rate) }
  require every id in 0..shares.size { shares[id].contenders()[0].seen == 0 }
  claim are_even_without_history(shares)

  none_seen_from_the_bottom(shares, homes, 0)
}

proof fn unseen_tree_starts_even<Item: Owned>(shares: [Shares], tree: Tree<Item>) {
  require is_linked(shares, tree.homes), adds_up(shares, tree.homes, none)
  require is_grounded(shares, tree)
  claim if every leaf in tree.leaves { not leaf.is_seen } { are_even_without_history(shares) }

  if tree.leaves.any(leaf => leaf.is_seen) { return }

  starts_even(shares, tree.homes, tree.rate)
}
