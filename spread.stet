// Lists the leaves of a hierarchy so that any opening stretch is spread across its branches, at
// every level.
//
// Add the leaves to a Tree, and then take them one at a time from its Picker. Each pick starts at
// the root, and keeps descending into the branch that's furthest behind its share.

pub module

part picker, listing, listing_promises
part proofs/shape, proofs/paths, proofs/counts, proofs/queues, proofs/siblings, proofs/listing
part proofs/explaining, proofs/next_pick, proofs/evenness, proofs/reach, proofs/proportion

import ./cap { cap_in }
import ./contender {
  Contender, PastTotal, carried_by, goes_before, had_by, has_only_new_counts, is_pick_at,
  scaled_behind, wins_tie,
}
import ./explanation
import ./history {
  are_in_proportion, bare, excesses_are_set, excesses_are_settled, excesses_stay, has_excesses,
  has_same_past, is_recount, proportion_leaves_no_excess, set_excesses, same_excesses,
  with_excesses,
}
import ./shares {
  Shares, are_equally_behind, explains, is_furthest_behind, leader_is_behind, leads_at, pace_in,
}
import ./totals { open_carried, open_seen, open_weight, usual_in, weighs_if_open }

// A branch's id is its position in the list of branches, where it comes after its parent. The lists
// are flat, so that a deep tree needs no deep recursion.
const root = 0

// A branch's share of its parent's picks is its weight over the total of its siblings' and its own.
// It's a whole number from 1 up.
pub type Weight = contender.Weight

// The number of past picks that one call can add.
pub type PastPicks = Int where 0 <= it <= 1_000_000_000

// How many more of a branch's past picks count against it with each new pick, from 1 to 100.
pub type CatchUpRate = contender.CatchUpRate

// Why a leaf was picked. It has a Step for each level, and can be printed.
pub type Explanation = explanation.Explanation
pub type Step = explanation.Step
pub type Reason = explanation.Reason
pub type Standing = explanation.Standing

// A hierarchy of leaves of any type. A branch is named by its path from the root, and the root's
// own path is empty.
pub type Tree<Item: Owned> {
  branches: List<Branch>,
  leaves: List<Leaf<Item>>,
  rate: CatchUpRate,
  homes: ProofOnly<List<Home>>,
}
  claim is_tree(@branches, @homes) and has_paths(@branches, @homes)
  claim every leaf in @leaves { leaf.branch < @branches.size }

type Branch {
  name: Text,
  weight: Weight = 1,
  own_leaves_weight: Weight = 1,
  past_picks: PastTotal = 0,  // Those at its own path, and anywhere below it.
  own_leaves_past_picks: PastTotal = 0,
  children: Map<Text, Size> = Map(),
}

type Leaf<Item: Owned> { item: Item, branch: Size, rank: Int, is_seen: Bool }

pub fn Tree.new() -> Tree<Item> {
  claim result.leaves.is_empty() and result.rate == 1
  claim every path: List<Text> {
    result.weight_at(path) == 1 and result.own_leaves_weight_at(path) == 1
  }

  claim every path: List<Text> {
    result.past_picks_at(path) == 0 and result.own_leaves_past_picks_at(path) == 0
  }

  Tree {
    branches: [Branch { name: "" }],
    leaves: [],
    rate: 1,
    homes: proof_only([Home { parent: root, at: 0, path: [] }]),
  }
}

// Adds a leaf to the branch at the path, and creates any branches that are missing. Lower ranks
// come first, and equal ones come in the order in which they were added. A leaf that was already
// seen is never yielded, but counts as an earlier pick of each branch above it.
pub fn Tree.add(edit self, path: [Str], take item: Item, rank: Int = 0, is_seen: Bool = false) {
  claim @leaves.size == (old @leaves).size + 1
    and identical(@leaves[..@leaves.size - 1], old @leaves)
  claim @leaves.last() is some(leaf)
    and identical(leaf.item, old item)
    and leaf.rank == rank
    and leaf.is_seen == is_seen
    and @path_of(leaf.branch) == path
  claim @keeps_branches_of(old self) and @has_weights_of(old self) and @has_history_of(old self)

  branch = @find_or_add_branch(path)
  @leaves.push(Leaf { item, branch, rank, is_seen })
}

// Sets a branch's weight, which is 1 otherwise. The branch doesn't have to have any leaves. The
// root has no siblings, so its weight makes no difference.
pub fn Tree.set_weight(edit self, path: [Str], weight: Weight) {
  claim identical(@leaves, old @leaves) and @keeps_branches_of(old self)
  claim @has_history_of(old self)
  claim every other: List<Text> {
    @weight_at(other) == (if other == path { weight } else { (old self).weight_at(other) })
      and @own_leaves_weight_at(other) == (old self).own_leaves_weight_at(other)
  }

  branch = @find_or_add_branch(path)
  @branches[branch].weight = weight
}

// The leaves that are directly in a branch compete with its children together, as one more child.
// This sets their weight, which is 1 otherwise.
pub fn Tree.set_own_leaves_weight(edit self, path: [Str], weight: Weight) {
  claim identical(@leaves, old @leaves) and @keeps_branches_of(old self)
  claim @has_history_of(old self)
  claim every other: List<Text> {
    @own_leaves_weight_at(other)
        == (if other == path { weight } else { (old self).own_leaves_weight_at(other) })
      and @weight_at(other) == (old self).weight_at(other)
  }

  branch = @find_or_add_branch(path)
  @branches[branch].own_leaves_weight = weight
}

// Adds to the picks that a path had on earlier visits. They count for the branch's own leaves, for
// the branch and for every branch above, but only gradually, so that they tilt a list without
// taking it over. The branch doesn't have to have any leaves.
pub fn Tree.add_past_picks(edit self, path: [Str], count: PastPicks) {
  claim identical(@leaves, old @leaves) and @keeps_branches_of(old self)
  claim @has_weights_of(old self) and @rate == old @rate
  claim every other: List<Text> {
    @past_picks_at(other)
        == (old self).past_picks_at(other) + (if other.is_prefix_of(path) { count } else { 0 })
      and @own_leaves_past_picks_at(other)
        == (old self).own_leaves_past_picks_at(other) + (if other == path { count } else { 0 })
  }

  var at: Size = root
  @count_past_picks(at, count)
  for depth, name in path {
    invariant at < @branches.size and @path_of(at) == path[..depth]
    invariant @keeps_branches_of(old self) and @has_weights_of(old self)
    invariant every other: List<Text> {
      added = if other.is_prefix_of(path[..depth]) { count } else { 0 }
      @past_picks_at(other) == (old self).past_picks_at(other) + added
        and @own_leaves_past_picks_at(other) == (old self).own_leaves_past_picks_at(other)
    }

    at = @find_or_add_child(at, name)
    prove @path_of(at) == path[..depth + 1]
    proof one_more_prefix(path, depth)
    @count_past_picks(at, count)
  }

  @branches[at].own_leaves_past_picks += count
}

fn Tree.count_past_picks(edit self, id: Size, count: PastPicks) {
  proved require id < @branches.size
  claim identical(@homes, old @homes) and @has_weights_of(old self)
  claim every other: List<Text> {
    @past_picks_at(other)
        == (old self).past_picks_at(other) + (if other == @path_of(id) { count } else { 0 })
      and @own_leaves_past_picks_at(other) == (old self).own_leaves_past_picks_at(other)
  }

  @branches[id].past_picks += count
}

// Sets how quickly past picks are made up for, which is 1 otherwise. Between equal siblings, one
// with many more past picks gets one turn for every `rate + 1` of the other's, once the other
// has nothing left to make up for. While both have, they get the same turns.
pub fn Tree.set_catch_up_rate(edit self, rate: CatchUpRate) {
  claim identical(self, Tree { ..old self, rate })

  @rate = rate
}

fn Tree.find_or_add_branch(edit self, path: [Str]) -> Size {
  claim result < @branches.size and @path_of(result) == path
  claim @keeps_branches_of(old self) and @has_weights_of(old self) and @has_history_of(old self)

  var at: Size = root
  for depth, name in path {
    // The prover can search for these, but would have to again for each user's type of leaf.
    invariant at < @branches.size and @path_of(at) == path[..depth]
    invariant @keeps_branches_of(old self) and @has_weights_of(old self)
    invariant @has_history_of(old self)

    at = @find_or_add_child(at, name)
  }

  at
}

fn Tree.find_or_add_child(edit self, parent: Size, name: Str) -> Size {
  proved require parent < @branches.size
  claim result < @branches.size and @path_of(result) == @path_of(parent) + [name]
  claim @keeps_branches_of(old self) and @has_weights_of(old self) and @has_history_of(old self)

  @branches[parent].children.get(name) else @add_branch(parent, name)
}

fn Tree.add_branch(edit self, parent: Size, name: Str) -> Size {
  proved require parent < @branches.size and not @branches[parent].children.has(name)
  claim result < @branches.size and @path_of(result) == @path_of(parent) + [name]
  claim @keeps_branches_of(old self) and @has_weights_of(old self) and @has_history_of(old self)

  spec path = @path_of(parent) + [name]
  id = @branches.size
  @branches[parent].children[name] = id
  @branches.push(Branch { name })
  @homes = proof_only(@homes + [Home { parent, at: @branches[parent].children.size, path }])
  id
}

// The claims above are written in terms of these definitions.

// Where a branch competes: its parent, and its position among the parent's contenders. The parent's
// own leaves are at 0. Only the path means anything for the root.
spec data Home { parent: Int, at: Int, path: List<Text> }

// The names that lead from the root to a branch. No two branches have the same path.
spec fn Tree.path_of(self, id: Int) -> [Text] {
  require 0 <= id < @branches.size

  @homes[id].path
}

spec fn Tree.branch_at(self, path: [Text]) -> Int? { @homes.find_where(home => home.path == path) }

spec fn Tree.weight_at(self, path: [Text]) -> Int {
  if @branch_at(path) is some(id) { @branches[id].weight } else { 1 }
}

spec fn Tree.own_leaves_weight_at(self, path: [Text]) -> Int {
  if @branch_at(path) is some(id) { @branches[id].own_leaves_weight } else { 1 }
}

// The past picks that count for a branch, and those that count for its own leaves.
spec fn Tree.past_picks_at(self, path: [Text]) -> Int {
  if @branch_at(path) is some(id) { @branches[id].past_picks } else { 0 }
}

spec fn Tree.own_leaves_past_picks_at(self, path: [Text]) -> Int {
  if @branch_at(path) is some(id) { @branches[id].own_leaves_past_picks } else { 0 }
}

// Whether every branch is still at its path, so that no leaf has moved.
spec fn Tree.keeps_branches_of(self, before: Tree<Item>) -> Bool {
  before.homes.is_prefix_of(@homes)
}

spec fn Tree.has_weights_of(self, before: Tree<Item>) -> Bool {
  every path: List<Text> {
    @weight_at(path) == before.weight_at(path)
      and @own_leaves_weight_at(path) == before.own_leaves_weight_at(path)
  }
}

spec fn Tree.has_history_of(self, before: Tree<Item>) -> Bool {
  @rate == before.rate and every path: List<Text> {
    @past_picks_at(path) == before.past_picks_at(path)
      and @own_leaves_past_picks_at(path) == before.own_leaves_past_picks_at(path)
  }
}
