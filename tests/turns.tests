// Worked examples of how branches take turns, by their weights and seen leaves.

import spread { Tree, Weight }
import ./helpers { folder_of, order, tree_of_files }

test "branches take turns, and hand them on when they run out" {
  expect order(tree_of_files("a/1 a/2 a/3 a/4 b/1 c/1 c/2")) == "a/1 b/1 c/1 a/2 c/2 a/3 a/4"
}

test "picks are spread at every level" {
  expect order(tree_of_files("a/x/1 a/x/2 a/y/1 a/y/2 b/1 b/2"))
    == "a/x/1 b/1 a/y/1 b/2 a/x/2 a/y/2"
}

test "a branch's own leaves compete together, as one more branch" {
  expect order(tree_of_files("1 2 3 a/1 a/2 b/1")) == "1 a/1 b/1 2 a/2 3"
}

test "sibling leaves come by rank, and then in the order they were added" {
  var tree = Tree<Text>.new()
  tree.add(["a"], "last", rank: Int.max_value())
  tree.add(["a"], "second", rank: 5)
  tree.add(["a"], "first", rank: Int.min_value())
  tree.add(["a"], "third", rank: 5)
  expect order(tree) == "first second third last"
}

test "a name only means something under its parent, and may be any text" {
  var tree = tree_of_files("a/x/1 a/x/2 b/x/1")
  tree.add(["a/x"], "slash")
  tree.add([""], "blank")
  expect order(tree) == "a/x/1 b/x/1 slash blank a/x/2"
}

test "equal items are separate leaves" { expect order(tree_of_files("a/1 a/1")) == "a/1 a/1" }

test "weights apply at each level" {
  var tree = tree_of_files("a/x/1 a/y/1 a/y/2 a/y/3 b/1 b/2")
  tree.set_weight(["a"], 2)
  tree.set_weight(["a", "y"], 3)
  expect order(tree) == "a/y/1 b/1 a/x/1 a/y/2 b/2 a/y/3"
}

test "a branch's own leaves have a weight of their own" {
  var tree = tree_of_files("1 2 3 4 a/1 a/2")
  tree.set_own_leaves_weight([], 2)
  expect order(tree) == "1 a/1 2 3 a/2 4"
}

test "the weight of the root, or of a branch with no leaves, makes no difference" {
  var tree = Tree<Text>.new()
  tree.set_weight([], 7)
  tree.set_weight(["empty"], 100)
  tree.set_weight(["b"], 1)
  for name in ["a", "a", "b", "b"] { tree.add([name], name) }
  expect order(tree) == "a b a b"
}

test "the last weight that was set holds, whatever is added after it" {
  var tree = tree_of_files("a/1 b/1")
  tree.set_weight(["b"], 9)
  tree.set_weight(["b"], 2)
  tree.set_own_leaves_weight(["b"], 3)
  for file in "a/2 b/x/1 b/2 b/3".words() { tree.add(folder_of(file), file) }
  expect order(tree) == "b/1 a/1 b/2 b/x/1 a/2 b/3"
}

test "a weight has to be at least 1" { expect Weight.of(each(0, -1)) is none and Weight.of(1) == 1 }

test "seen leaves aren't yielded, and their branch waits for the others to catch up" {
  expect order(tree_of_files("a/1! a/2 a/3! b/1 b/2 b/3")) == "b/1 b/2 a/2 b/3"
  expect order(tree_of_files("a/1! b/1!")) == ""
}

test "seen leaves count at every level, even in a branch that has run out" {
  expect order(tree_of_files("a/x/1! a/x/2! a/y/1 b/1 b/2 b/3")) == "b/1 b/2 a/y/1 b/3"
}
