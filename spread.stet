// Lists the leaves of a hierarchy so that any opening stretch is spread across its branches, at
// every level.
//
// Add the leaves to a Tree, and then take them one at a time from its Picker. Each pick starts at
// the root, and keeps descending into the branch that's furthest behind its share.

pub module

import ./contender { Contender }
import ./explanation
import ./shares { Shares }

// A branch's id is its position in the list of branches, where it comes after its parent. The lists
// are flat, so that a deep tree needs no deep recursion.
const root = 0

// A branch's share of its parent's picks is its weight over the total of its siblings' and its own.
// It's a whole number from 1 up.
pub type Weight = contender.Weight

// Why a leaf was picked. It has a Step for each level, and can be printed.
pub type Explanation = explanation.Explanation
pub type Step = explanation.Step
pub type Reason = explanation.Reason
pub type Standing = explanation.Standing

// A hierarchy of leaves of any type. A branch is named by its path from the root, and the root's
// own path is empty.
pub type Tree<Item: Owned> { branches: List<Branch>, leaves: List<Leaf<Item>> }

type Branch {
  name: Text,
  weight: Weight = 1,
  own_leaves_weight: Weight = 1,
  children: Map<Text, Size> = Map(),
}

type Leaf<Item: Owned> { item: Item, branch: Size, rank: Int, is_seen: Bool }

pub fn Tree.new() -> Tree<Item> { Tree { branches: [Branch { name: "" }], leaves: [] } }

// Adds a leaf to the branch at the path, and creates any branches that are missing. Lower ranks
// come first, and equal ones come in the order in which they were added. A leaf that was
// already seen is never yielded, but counts as an earlier pick of each branch above it.
pub fn Tree.add(edit self, path: [Str], take item: Item, rank: Int = 0, is_seen: Bool = false) {
  branch = @find_or_add_branch(path)
  @leaves.push(Leaf { item, branch, rank, is_seen })
}

// Sets a branch's weight, which is 1 otherwise. The branch doesn't have to have any leaves. The
// root has no siblings, so its weight makes no difference.
pub fn Tree.set_weight(edit self, path: [Str], weight: Weight) {
  branch = @find_or_add_branch(path)
  @branches[branch].weight = weight
}

// The leaves that are directly in a branch compete with its children together, as one more child.
// This sets their weight, which is 1 otherwise.
pub fn Tree.set_own_leaves_weight(edit self, path: [Str], weight: Weight) {
  branch = @find_or_add_branch(path)
  @branches[branch].own_leaves_weight = weight
}

fn Tree.find_or_add_branch(edit self, path: [Str]) -> Size {
  var at: Size = root
  for name in path {
    next_id = @branches.size
    at = @branches[at].children.get_or_insert(name, next_id)
    if at == next_id { @branches.push(Branch { name }) }
  }

  at
}

// Yields a tree's leaves, one at a time.
pub type Picker<Item: Owned> {
  // A branch's contenders are its children, and its own leaves, which compete together under the
  // branch's own id.
  shares: List<Shares>,
  queues: List<Deque<Leaf<Item>>>,  // Each branch's own leaves that are still to come, in order.
  names: List<Text>,
}

// Starts listing the leaves. Later changes to the tree don't affect the picker.
pub fn Tree.picker(take self) -> Picker<Item> {
  Tree { branches, leaves } = take self
  var ranked = leaves
  ranked.sort_by_int(leaf => leaf.rank)

  var queues = List.filled_by(branches.size, _ => Deque<Leaf<Item>>())
  var own_leaves = List<Contender>()
  for id, branch in branches {
    own_leaves.push(without_leaves(id, branch.own_leaves_weight))
  }

  for place, leaf in take ranked {
    edit own = own_leaves[leaf.branch]

    // Seen leaves count here too. Otherwise a list that's resumed would break its ties differently.
    own.precedence = min(own.precedence, place)
    if leaf.is_seen {
      own.seen += 1
    } else {
      own.unseen += 1
      queues[leaf.branch].push_back(leaf)
    }
  }

  Picker { shares: shares_of(branches, own_leaves), queues, names: branches.map(b => b.name) }
}

fn without_leaves(id: Size, weight: Weight) -> Contender {
  Contender { id, weight, seen: 0, unseen: 0, precedence: Int.max_value() }
}

// Works from the last branch to the first, so that a branch's children are added up before it is.
fn shares_of(branches: [Branch], own_leaves: [Contender]) -> List<Shares> {
  var totals = copy own_leaves, shares = List<Shares>()
  for id, branch in reverse branches {
    var contenders: List<Contender> = [own_leaves[id]]
    for _, child in branch.children { contenders.push(totals[child]) }
    totals[id] = combined(id, branch.weight, contenders)
    shares.push(Shares.new(contenders))
  }

  shares.reverse()
  shares
}

// A branch as its parent sees it, which is as all of the leaves below it.
fn combined(id: Size, weight: Weight, parts: [Contender]) -> Contender {
  var total = without_leaves(id, weight)
  for part in parts {
    total.seen += part.seen
    total.unseen += part.unseen
    total.precedence = min(total.precedence, part.precedence)
  }

  total
}

pub Picker<Item> is Iterator {
  // Returns the next leaf, or none if there are no more.
  fn next(edit self) -> Item? {
    var at: Size = root
    loop {
      // Only the root can be exhausted here, since no pick descends into an exhausted branch.
      chosen = try @shares[at].pick()
      if chosen == at { break }
      at = chosen
    }

    leaf = @queues[at].pop_front() else panic("a contender's unseen leaves are in its queue")
    leaf.item
  }
}

// Returns the next few leaves, or all that are left if there aren't that many.
pub fn Picker.next_batch(edit self, count: Size) -> List<Item> {
  var items = List<Item>()
  while items.size < count and @next() is some(item) { items.push(item) }
  items
}

// Returns the leaf that `next` would, along with the reasons for picking it.
pub fn Picker.next_explained(edit self) -> (Item, Explanation)? {
  why = try @explain_next()
  (try @next(), why)
}

fn Picker.explain_next(self) -> Explanation? {
  var at: Size = root, steps = List<Step>()
  loop {
    (chosen, step) = try @shares[at].explain(id => if id == at { none } else { @names[id] })
    steps.push(step)
    if chosen == at { return Explanation { steps, rank: @queues[at][0].rank } }
    at = chosen
  }
}
