// Says which leaves a tree lists and in what order, slowly and plainly, from the tree alone. None
// of this runs. A Picker is proved to follow it.
//
// A leaf's number is its position among the leaves as they were added, and its place is its
// position once they're ranked.

part of spread

// Every leaf's number. Lower ranks come first, and equal ones in the order they were added.
spec fn by_rank(ranks: [Int]) -> [Int] {
  opaque

  claim result.size == ranks.size and every number in result { 0 <= number < ranks.size }
  claim every number in 0..ranks.size { result.count_of(number) == 1 }
  claim every later in 0..result.size {
    every earlier in 0..later { comes_before(ranks, result[earlier], result[later]) }
  }

  if ranks.is_empty() { return [] }
  last = ranks.size - 1
  others = by_rank(ranks[..last])
  at = others.find_where(number => ranks[number] > ranks[last]) else others.size
  others[..at] + [last] + others[at..]
}

spec fn comes_before(ranks: [Int], a: Int, b: Int) -> Bool {
  require 0 <= a < ranks.size, 0 <= b < ranks.size

  ranks[a] < ranks[b] or (ranks[a] == ranks[b] and a < b)
}

spec fn Tree.ranks(self) -> [Int] { @leaves.map(leaf => leaf.rank) }
spec fn Tree.order(self) -> [Int] { by_rank(@ranks()) }

// The leaves in that order.
spec fn Tree.ranked(self) -> [Leaf<Item>] {
  opaque

  claim result.size == @leaves.size
  claim every place, leaf in result { identical(leaf, @leaves[@order()[place]]) }

  @order().map(number => @leaves[number])
}

// The place of the best of a branch's own leaves that hasn't been seen.
spec fn Tree.best_unseen(self, id: Int) -> Int? {
  @ranked().find_where(leaf => leaf.branch == id and not leaf.is_seen)
}

// The same tree, with one more leaf marked as seen.
spec fn Tree.with_seen(self, number: Int) -> Tree<Item> {
  require 0 <= number < @leaves.size

  Tree { ..self, leaves: @leaves.with_item_at(number, Leaf { ..@leaves[number], is_seen: true }) }
}
