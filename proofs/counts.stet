// Why a picker's counts add up: a branch competes with the total of the contenders inside it.

part of spread

// Whether the contenders have the tree's shape, as `is_tree` says of its branches.
spec fn is_linked(shares: [Shares], homes: [Home]) -> Bool {
  shares.size > 0
    and homes.size == shares.size
    and (every id in 0..shares.size { shares[id].contenders()[0].id == id })
    and (every id in 0..shares.size {
      every at in 1..shares[id].contenders().size {
        child = shares[id].contenders()[at].id
        id < child < homes.size and homes[child].parent == id and homes[child].at == at
      }
    })
    and every id in 1..homes.size {
      home = homes[id]
      0 <= home.parent < id
        and 1 <= home.at < shares[home.parent].contenders().size
        and shares[home.parent].contenders()[home.at].id == id
    }
}

spec fn all_seen(parts: [Contender]) -> Int { parts.sum(part => part.seen) }
spec fn all_unseen(parts: [Contender]) -> Int { parts.sum(part => part.unseen) }

spec fn is_total_of(total: Contender, parts: [Contender]) -> Bool {
  total.seen == all_seen(parts)
    and total.unseen == all_unseen(parts)
    and is_best_of(total.precedence, parts)
}

spec fn is_best_of(precedence: Int, parts: [Contender]) -> Bool {
  opaque
  (every part in parts { precedence <= part.precedence })
    and any part in parts { precedence == part.precedence }
}

// Whether each branch competes with the totals of its own contenders. If a pick is on its way down,
// it has been counted by the parent of the branch that it has reached, but not yet by that branch.
spec fn adds_up(shares: [Shares], homes: [Home], reached: Int?) -> Bool {
  require is_linked(shares, homes)

  every id in 1..homes.size {
    total = shares[homes[id].parent].contenders()[homes[id].at]
    pending = if id == reached { 1 } else { 0 }
    total.seen == all_seen(shares[id].contenders()) + pending
      and total.unseen == all_unseen(shares[id].contenders()) - pending
      and is_best_of(total.precedence, shares[id].contenders())
  }
}

spec fn matches_queues<Item: Owned>(shares: [Shares], queues: [Deque<Item>]) -> Bool {
  queues.size == shares.size
    and every id in 0..shares.size { shares[id].contenders()[0].unseen == queues[id].size }
}

// Whether a branch's Shares has its own leaves and then its children, and its total is theirs.
spec fn is_built(
  shares: Shares,
  id: Int,
  branch: Branch,
  own: Contender,
  totals: [Contender],
  rate: Int,
) -> Bool {
  parts = shares.contenders()
  0 <= id < totals.size
    and parts.size == branch.children.size + 1
    and has_excesses(parts, rate)
    and bare(parts[0]) == bare(own)
    and (every at in 1..parts.size {
      child = branch.children.values()[at - 1]
      id < child < totals.size and bare(parts[at]) == bare(totals[child])
    })
    and totals[id].id == id
    and totals[id].weight == branch.weight
    and totals[id].past_picks == branch.past_picks
    and is_total_of(totals[id], parts)
}

proof fn excesses_keep_total(total: Contender, parts: [Contender], rate: CatchUpRate) {
  require is_total_of(total, parts)
  claim is_total_of(total, with_excesses(parts, rate))
}

// Once a branch has counted a pick, it has reached the chosen child, or else it has arrived.
proof fn pick_moves_down(before: [Shares], after: [Shares], homes: [Home], id: Int) {
  require is_linked(before, homes), adds_up(before, homes, id), 0 <= id < before.size
  require after.size == before.size, identical(after, before.with_item_at(id, after[id]))
  require is_pick_at(before[id].contenders(), after[id].contenders(), before[id].leader_at())

  spec chosen = before[id].contenders()[before[id].leader_at()].id
  claim is_linked(after, homes)
  claim adds_up(after, homes, if chosen == id { none } else { some(chosen) })

  prove all_seen(after[id].contenders()) == all_seen(before[id].contenders()) + 1
  prove all_unseen(after[id].contenders()) == all_unseen(before[id].contenders()) - 1
  if id != root {
    spec total = before[homes[id].parent].contenders()[homes[id].at]
    prove is_best_of(total.precedence, after[id].contenders())
  }
}
