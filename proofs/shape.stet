// The shape of every Tree, and which sibling a branch belongs to at each level above it.

part of spread

// Whether each branch but the root is the child of exactly one, which comes before it.
spec fn is_tree(branches: [Branch], homes: [Home]) -> Bool {
  branches.size > 0
    and homes.size == branches.size
    and (every id, branch in branches {
      every at, child in branch.children.values() {
        id < child < homes.size and homes[child].parent == id and homes[child].at == at + 1
      }
    })
    and every id in 1..homes.size {
      home = homes[id]
      0 <= home.parent < id
        and 1 <= home.at <= branches[home.parent].children.size
        and branches[home.parent].children.values()[home.at - 1] == id
    }
}

// Which of the siblings in `id` a branch belongs to, found by climbing from it, or -1 if none.
spec fn position_in(homes: [Home], branch: Int, id: Int) -> Int {
  decreases max(branch, 0)

  if branch == id { return 0 }
  if not (0 < branch < homes.size and 0 <= homes[branch].parent < branch) { return -1 }
  if homes[branch].parent == id {
    homes[branch].at
  } else {
    position_in(homes, homes[branch].parent, id)
  }
}

proof fn below_has_position<Item: Owned>(tree: Tree<Item>, branch: Int, id: Int) {
  require 0 <= branch < tree.branches.size, 0 <= id < tree.branches.size
  claim tree.is_below(branch, id) == (position_in(tree.homes, branch, id) >= 0)
  claim position_in(tree.homes, branch, id) <= tree.branches[id].children.size
  claim (position_in(tree.homes, branch, id) == 0) == (branch == id)
  claim if tree.is_below(branch, id) { id <= branch }
  decreases branch

  if branch != root { below_has_position(tree, tree.homes[branch].parent, id) }
}

proof fn is_in_at_position<Item: Owned>(tree: Tree<Item>, branch: Int, id: Int, at: Int) {
  require 0 <= branch < tree.branches.size
  require 0 <= id < tree.branches.size, 0 <= at <= tree.branches[id].children.size
  claim tree.is_in(branch, id, at) == (position_in(tree.homes, branch, id) == at)
  decreases branch

  if at == 0 { return }
  if branch != root { is_in_at_position(tree, tree.homes[branch].parent, id, at) }
}
