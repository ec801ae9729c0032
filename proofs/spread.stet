// What holds of every Tree and Picker.

part of spread

// Where a branch competes: its parent, and its position among the parent's contenders. The parent's
// own leaves are at 0. Only the path means anything for the root.
spec data Home { parent: Int, at: Int, path: List<Text> }

// Whether each branch but the root is the child of exactly one, which comes before it.
spec fn is_tree(branches: [Branch], homes: [Home]) -> Bool {
  branches.size > 0
    and homes.size == branches.size
    and (every id, branch in branches {
      every at, child in branch.children.values() {
        id < child < homes.size and homes[child].parent == id and homes[child].at == at + 1
      }
    })
    and every id in 1..homes.size {
      home = homes[id]
      0 <= home.parent < id
        and 1 <= home.at <= branches[home.parent].children.size
        and branches[home.parent].children.values()[home.at - 1] == id
    }
}

// The same, of a picker's contenders.
spec fn is_linked(shares: [Shares], homes: [Home]) -> Bool {
  shares.size > 0
    and homes.size == shares.size
    and (every id in 0..shares.size { shares[id].contenders()[0].id == id })
    and (every id in 0..shares.size {
      every at in 1..shares[id].contenders().size {
        child = shares[id].contenders()[at].id
        id < child < homes.size and homes[child].parent == id and homes[child].at == at
      }
    })
    and every id in 1..homes.size {
      home = homes[id]
      0 <= home.parent < id
        and 1 <= home.at < shares[home.parent].contenders().size
        and shares[home.parent].contenders()[home.at].id == id
    }
}

// Whether each branch's path is its parent's and then its name, which its parent finds it by.
spec fn has_paths(branches: [Branch], homes: [Home]) -> Bool {
  require is_tree(branches, homes)

  homes[root].path.is_empty()
    and (every id in 1..homes.size {
      home = homes[id]
      home.path == homes[home.parent].path + [branches[id].name]
        and branches[home.parent].children.entry_list()[home.at - 1].key == branches[id].name
    })
    and every id in 0..homes.size {
      every earlier in 0..id { homes[earlier].path != homes[id].path }
    }
}

spec fn all_seen(parts: [Contender]) -> Int { parts.sum(part => part.seen) }
spec fn all_unseen(parts: [Contender]) -> Int { parts.sum(part => part.unseen) }

spec fn is_total_of(total: Contender, parts: [Contender]) -> Bool {
  total.seen == all_seen(parts)
    and total.unseen == all_unseen(parts)
    and is_best_of(total.precedence, parts)
}

spec fn is_best_of(precedence: Int, parts: [Contender]) -> Bool {
  opaque
  (every part in parts { precedence <= part.precedence })
    and any part in parts { precedence == part.precedence }
}

// Whether each branch competes with the totals of its own contenders. A pick that's on its way down
// has been counted by the parent of the branch that it has reached, but not yet by that branch.
spec fn adds_up(shares: [Shares], homes: [Home], reached: Int) -> Bool {
  require is_linked(shares, homes)

  every id in 1..homes.size {
    total = shares[homes[id].parent].contenders()[homes[id].at]
    pending = if id == reached { 1 } else { 0 }
    total.seen == all_seen(shares[id].contenders()) + pending
      and total.unseen == all_unseen(shares[id].contenders()) - pending
      and is_best_of(total.precedence, shares[id].contenders())
  }
}

spec fn matches_queues<Item: Owned>(shares: [Shares], queues: [Deque<Item>]) -> Bool {
  queues.size == shares.size
    and every id in 0..shares.size { shares[id].contenders()[0].unseen == queues[id].size }
}

// Whether a branch's Shares has its own leaves and then its children, and its total is theirs.
spec fn is_built(
  shares: Shares,
  id: Int,
  branch: Branch,
  own: Contender,
  totals: [Contender],
  rate: Int,
) -> Bool {
  parts = shares.contenders()
  0 <= id < totals.size
    and parts.size == branch.children.size + 1
    and has_excesses(parts, rate)
    and bare(parts[0]) == bare(own)
    and (every at in 1..parts.size {
      child = branch.children.values()[at - 1]
      id < child < totals.size and bare(parts[at]) == bare(totals[child])
    })
    and totals[id].id == id
    and totals[id].weight == branch.weight
    and totals[id].past_picks == branch.past_picks
    and is_total_of(totals[id], parts)
}

proof fn excesses_keep_total(total: Contender, parts: [Contender], rate: CatchUpRate) {
  require is_total_of(total, parts)
  claim is_total_of(total, with_excesses(parts, rate))
}

// Once a branch has counted a pick, it has reached the chosen child, or else it has arrived.
proof fn pick_moves_down(before: [Shares], after: [Shares], homes: [Home], id: Int) {
  require is_linked(before, homes), adds_up(before, homes, id), 0 <= id < before.size
  require after.size == before.size, identical(after, before.with_item_at(id, after[id]))
  require is_pick_at(before[id].contenders(), after[id].contenders(), before[id].leader_at())

  spec chosen = before[id].contenders()[before[id].leader_at()].id
  claim is_linked(after, homes)
  claim adds_up(after, homes, if chosen == id { root } else { chosen })

  prove all_seen(after[id].contenders()) == all_seen(before[id].contenders()) + 1
  prove all_unseen(after[id].contenders()) == all_unseen(before[id].contenders()) - 1
  if id != root {
    spec total = before[homes[id].parent].contenders()[homes[id].at]
    prove is_best_of(total.precedence, after[id].contenders())
  }
}

// If no branch's own leaves have been seen, then no contender's have, from this branch on.
proof fn none_seen_from_the_bottom(shares: [Shares], homes: [Home], from: Int) {
  require is_linked(shares, homes), adds_up(shares, homes, root), 0 <= from <= shares.size
  claim if every id in 0..shares.size { shares[id].contenders()[0].seen == 0 } {
    every id in from..shares.size {
      every part in shares[id].contenders() { part.seen == 0 }
    }
  }

  decreases shares.size - from

  if from < shares.size { none_seen_from_the_bottom(shares, homes, from + 1) }
}

proof fn starts_even(shares: [Shares], homes: [Home], rate: Int) {
  require is_linked(shares, homes), adds_up(shares, homes, root)
  require every branch in shares { has_excesses(branch.contenders(), rate) }
  require every id in 0..shares.size { shares[id].contenders()[0].seen == 0 }
  claim are_even_without_history(shares)

  none_seen_from_the_bottom(shares, homes, 0)
}

proof fn unseen_tree_starts_even<Item: Owned>(shares: [Shares], tree: Tree<Item>) {
  require is_linked(shares, tree.homes), adds_up(shares, tree.homes, root)
  require is_grounded(shares, tree)
  claim if every leaf in tree.leaves { not leaf.is_seen } { are_even_without_history(shares) }

  if tree.leaves.any(leaf => leaf.is_seen) { return }

  starts_even(shares, tree.homes, tree.rate)
}

proof fn one_more_prefix(path: [Str], depth: Int) {
  require 0 <= depth < path.size
  claim every other: List<Text> {
    other.is_prefix_of(path[..depth + 1])
      == (other.is_prefix_of(path[..depth]) or other == path[..depth + 1])
  }
}
