// Why each of a picker's queues has its branch's unseen leaves, in the tree's order.

part of spread

// A branch's own leaves that haven't been seen.
spec fn unseen_in<Item: Owned>(leaves: [Leaf<Item>], id: Int) -> [Leaf<Item>] {
  leaves.filter(leaf => leaf.branch == id and not leaf.is_seen)
}

// Whether each queue has just its branch's own unseen leaves, in order.
spec fn are_queues_of<Item: Owned>(queues: [Deque<Leaf<Item>>], tree: Tree<Item>) -> Bool {
  opaque
  every id, queue in queues { identical(queue.items(), unseen_in(tree.ranked(), id)) }
}

proof fn stable_sort_is_ranked<Item: Owned>(tree: Tree<Item>, sorted: [Leaf<Item>]) {
  require sorted.sorted((a, b) => a.rank < b.rank)
  require keeps_ties(sorted, tree.leaves, (a, b) => a.rank < b.rank)
  claim identical(sorted, tree.ranked())

  keeps_ties_by_indexes(tree.ranked(), tree.leaves, tree.order(), (a, b) => a.rank < b.rank)
  stable_sorts_agree(sorted, tree.ranked(), tree.leaves, (a, b) => a.rank < b.rank)
}

proof fn queues_match_shares<Item: Owned>(
  queues: [Deque<Leaf<Item>>],
  shares: [Shares],
  tree: Tree<Item>,
) {
  require are_queues_of(queues, tree), are_shares_of(shares, tree), queues.size == shares.size
  claim matches_queues(shares, queues)

  prove every id in 0..shares.size { shares[id].contenders()[0].unseen == queues[id].size } by {
    prove bare(shares[id].contenders()[0]) == tree.sibling(id, 0)
    prove queues[id].size == unseen_in(tree.ranked(), id).size
    filter_is(tree.ranked(), leaf => leaf.branch == id and not leaf.is_seen)
  }
}

proof fn queue_moves_up<Item: Owned>(ranked: [Leaf<Item>], place: Int, id: Int) {
  require 0 <= place < ranked.size, not ranked[place].is_seen
  require every leaf in ranked[..place] { leaf.branch != ranked[place].branch or leaf.is_seen }

  spec after = ranked.with_item_at(place, Leaf { ..ranked[place], is_seen: true })
  claim if id == ranked[place].branch {
    identical(unseen_in(ranked, id), [ranked[place]] + unseen_in(after, id))
  } else {
    identical(unseen_in(ranked, id), unseen_in(after, id))
  }
}

// Whether the only change is that a branch's first leaf, which holds this item, has gone.
spec fn took_first<Item: Owned>(
  before: [Deque<Leaf<Item>>],
  after: [Deque<Leaf<Item>>],
  id: Int,
  item: Item,
) -> Bool {
  0 <= id < before.size
    and after.size == before.size
    and before[id].size > 0
    and identical(before[id].items()[0].item, item)
    and identical(after[id].items(), before[id].items()[1..])
    and every other in 0..before.size { other == id or identical(after[other], before[other]) }
}

proof fn queues_move_up<Item: Owned>(
  before: [Deque<Leaf<Item>>],
  after: [Deque<Leaf<Item>>],
  tree: Tree<Item>,
  id: Int,
  item: Item,
) {
  require are_queues_of(before, tree), took_first(before, after, id, item)
  claim tree.best_unseen(id) is some(place)
    and identical(item, tree.ranked()[place].item)
    and are_queues_of(after, tree.with_seen(tree.order()[place]))

  prove unseen_in(tree.ranked(), id).size > 0

  if tree.best_unseen(id) is some(place) {
    seeing_keeps_order(tree, place)
    queue_moves_up(tree.ranked(), place, id)
    spec later = tree.with_seen(tree.order()[place])
    prove every other, queue in after {
      identical(queue.items(), unseen_in(later.ranked(), other))
    } by {
      queue_moves_up(tree.ranked(), place, other)
    }
  }
}
