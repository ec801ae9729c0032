// Says which leaves a tree lists and in what order, slowly and plainly, from the tree alone. None
// of this runs. A Picker is proved to follow it.
//
// A leaf's number is its position among the leaves as they were added, and its place is its
// position once they're ranked.

part of spread

// The items that a picker yields, in order.
pub spec fn Tree.listing(self) -> [Item] {
  opaque

  claim result.size == @picks().size
  claim every at, item in result { identical(item, @leaves[@picks()[at]].item) }

  @picks().map(number => @leaves[number].item)
}

// Their numbers. Each pick counts as seen for the next.
spec fn Tree.picks(self) -> [Int] {
  opaque

  claim every number in result { 0 <= number < @leaves.size }
  decreases @leaves.count(leaf => not leaf.is_seen)

  number = @next_pick() else return []
  [number] + @with_seen(number).picks()
}

spec fn Tree.next_pick(self) -> Int? {
  opaque

  claim if result is some(number) { 0 <= number < @leaves.size and not @leaves[number].is_seen }

  @order()[try @next_below(root)]
}

// Descends into the sibling that's furthest behind until that's a branch's own leaves, and returns
// the place of the best of those.
spec fn Tree.next_below(self, id: Int) -> Int? {
  opaque

  require 0 <= id < @branches.size
  claim if result is some(place) { 0 <= place < @leaves.size and not @ranked()[place].is_seen }
  decreases @branches.size - id

  at = try @leader(id)
  if at == 0 { @best_unseen(id) } else { @next_below(@child(id, at)) }
}

spec fn Tree.leader(self, id: Int) -> Int? {
  opaque

  require 0 <= id < @branches.size
  claim if result is some(at) { is_furthest_behind(@siblings(id), at) }

  range_list(0, @siblings(id).size).find_where(at => is_furthest_behind(@siblings(id), at))
}

// The tree once that many of its picks have been seen.
spec fn Tree.after(self, count: Int) -> Tree<Item> {
  opaque
  if count <= 0 { return self }
  before = @after(count - 1)
  if before.next_pick() is some(number) { before.with_seen(number) } else { before }
}

// Whether an explanation gives the next pick's rank and path, and the real reasons in each branch
// on the way down to it.
spec fn Tree.is_explained_by(self, why: Explanation) -> Bool {
  number = @next_pick() else return false
  leaf = @leaves[number]
  why.rank == leaf.rank
    and why.path() == @path_of(leaf.branch)
    and @are_steps_to(why.steps, leaf.branch)
}

spec fn Tree.are_steps_to(self, steps: [Step], branch: Int) -> Bool {
  opaque

  require 0 <= branch < @branches.size

  path = @path_of(branch)
  steps.size == path.size + 1
    and (every depth, step in steps { step.chosen.branch == path.get(depth) })
    and every id in 0..@branches.size {
      if @is_below(branch, id) {
        steps.get(@path_of(id).size) is some(step) and @is_step_in(step, id)
      }
    }
}

spec fn Tree.is_step_in(self, step: Step, id: Int) -> Bool {
  opaque

  require 0 <= id < @branches.size

  @leader(id) is some(at)
    and explains(step, @siblings(id), at, @ranks_in_order(), sibling => @name_in(id, sibling))
}

// A branch's own leaves have no name.
spec fn Tree.name_in(self, id: Int, sibling: Int) -> Text? {
  if sibling == id { none } else { @branches.get(sibling)?.name }
}

// Every leaf's number. Lower ranks come first, and equal ones in the order they were added.
spec fn by_rank(ranks: [Int]) -> [Int] {
  opaque

  claim result.size == ranks.size and every number in result { 0 <= number < ranks.size }
  claim every number in 0..ranks.size { result.count_of(number) == 1 }
  claim every later in 0..result.size {
    every earlier in 0..later { comes_before(ranks, result[earlier], result[later]) }
  }

  if ranks.is_empty() { return [] }
  last = ranks.size - 1
  others = by_rank(ranks[..last])
  at = others.find_where(number => ranks[number] > ranks[last]) else others.size
  others[..at] + [last] + others[at..]
}

spec fn comes_before(ranks: [Int], a: Int, b: Int) -> Bool {
  require 0 <= a < ranks.size, 0 <= b < ranks.size

  ranks[a] < ranks[b] or (ranks[a] == ranks[b] and a < b)
}

spec fn Tree.ranks(self) -> [Int] { @leaves.map(leaf => leaf.rank) }
spec fn Tree.order(self) -> [Int] { by_rank(@ranks()) }

// The leaves in that order.
spec fn Tree.ranked(self) -> [Leaf<Item>] {
  opaque

  claim result.size == @leaves.size
  claim every leaf in result { leaf.branch < @branches.size }
  claim every place, leaf in result { identical(leaf, @leaves[@order()[place]]) }

  @order().map(number => @leaves[number])
}

spec fn Tree.ranks_in_order(self) -> [Int] {
  opaque
  @ranked().map(leaf => leaf.rank)
}

// The siblings that compete for a branch's picks: its own leaves at 0, and then its children.
spec fn Tree.siblings(self, id: Int) -> [Contender] {
  opaque

  require 0 <= id < @branches.size
  claim result.size == @branches[id].children.size + 1
  claim every at, sibling in result { bare(sibling) == @sibling(id, at) }
  claim has_excesses(result, @rate)

  all = range_list(0, @branches[id].children.size + 1).map(at => @sibling(id, at))
  proof excesses_are_set(all, @rate)
  with_excesses(all, @rate)
}

// One of them, but for its excess. Its precedence is the place of its best leaf, seen or not.
spec fn Tree.sibling(self, id: Int, at: Int) -> Contender {
  require 0 <= id < @branches.size, 0 <= at <= @branches[id].children.size

  branch = if at == 0 { id } else { @child(id, at) }
  Contender {
    id: branch,
    weight: if at == 0 { @branches[id].own_leaves_weight } else { @branches[branch].weight },
    seen: @ranked().count(leaf => @is_in(leaf.branch, id, at) and leaf.is_seen),
    unseen: @ranked().count(leaf => @is_in(leaf.branch, id, at) and not leaf.is_seen),
    precedence: @ranked().find_where(leaf => @is_in(leaf.branch, id, at)) else Int.max_value(),
    past_picks: if at == 0 {
      @branches[id].own_leaves_past_picks
    } else {
      @branches[branch].past_picks
    },
  }
}

spec fn Tree.child(self, id: Int, at: Int) -> Int {
  require 0 <= id < @branches.size, 1 <= at <= @branches[id].children.size
  claim id < result < @branches.size

  @branches[id].children.values()[at - 1]
}

// Whether a branch's leaves belong to one of the siblings in the branch `id`.
spec fn Tree.is_in(self, branch: Int, id: Int, at: Int) -> Bool {
  require 0 <= id < @branches.size, 0 <= at <= @branches[id].children.size

  if at == 0 { branch == id } else { @is_below(branch, @child(id, at)) }
}

// Whether a branch is the other one, or anywhere under it.
spec fn Tree.is_below(self, branch: Int, other: Int) -> Bool {
  opaque
  0 <= branch < @branches.size
    and 0 <= other < @branches.size
    and @path_of(other).is_prefix_of(@path_of(branch))
}

// The place of the best of a branch's own leaves that hasn't been seen.
spec fn Tree.best_unseen(self, id: Int) -> Int? {
  @ranked().find_where(leaf => leaf.branch == id and not leaf.is_seen)
}

// The same tree, with one more leaf marked as seen.
spec fn Tree.with_seen(self, number: Int) -> Tree<Item> {
  require 0 <= number < @leaves.size

  Tree { ..self, leaves: @leaves.with_item_at(number, Leaf { ..@leaves[number], is_seen: true }) }
}
