// Why an explanation gives the real reasons for the next pick.

part of spread

spec fn are_names_of(names: [Text], branches: [Branch]) -> Bool {
  names.size == branches.size and every id, name in names { name == branches[id].name }
}

// Whether these are the steps in each branch above this one.
spec fn Tree.is_way_down(self, steps: [Step], branch: Int) -> Bool {
  opaque

  require 0 <= branch < @branches.size

  path = @path_of(branch)
  steps.size == path.size
    and (every depth, step in steps { step.chosen.branch == path.get(depth) })
    and every id in 0..@branches.size {
      if id != branch and @is_below(branch, id) {
        steps.get(@path_of(id).size) is some(step) and @is_step_in(step, id)
      }
    }
}

proof fn nothing_is_above_the_root<Item: Owned>(tree: Tree<Item>) {
  claim tree.is_way_down([], root)
}

proof fn one_more_step<Item: Owned>(tree: Tree<Item>, steps: [Step], step: Step, id: Int, at: Int) {
  require 0 <= id < tree.branches.size, tree.leader(id) == at
  require tree.is_way_down(steps, id), tree.is_step_in(step, id)
  claim if at == 0 {
    tree.are_steps_to(steps + [step], id)
  } else {
    tree.is_way_down(steps + [step], tree.child(id, at))
  }

  if at == 0 { return }
  spec child = tree.child(id, at)
  prove every other in 0..tree.branches.size {
    if other != child and tree.is_below(child, other) { tree.is_below(id, other) }
  }
}

proof fn steps_spell_path<Item: Owned>(tree: Tree<Item>, steps: [Step], id: Int) {
  require 0 <= id < tree.branches.size, tree.are_steps_to(steps, id)
  claim steps.filter_map(step => step.chosen.branch) == tree.path_of(id)
}

proof fn none_listed_if_exhausted<Item: Owned>(shares: [Shares], tree: Tree<Item>, id: Int) {
  require are_shares_of(shares, tree), 0 <= id < tree.branches.size, id < shares.size
  claim if every part in shares[id].contenders() { part.unseen == 0 } {
    tree.next_below(id) is none
  }
}

proof fn queue_starts_with_best<Item: Owned>(
  queues: [Deque<Leaf<Item>>],
  tree: Tree<Item>,
  id: Int,
) {
  require are_queues_of(queues, tree), 0 <= id < queues.size, queues[id].size > 0
  claim tree.best_unseen(id) is some(place)
    and identical(queues[id].items()[0], tree.ranked()[place])

  if tree.best_unseen(id) is some(place) { queue_moves_up(tree.ranked(), place, id) }
}
