// Worked examples of ties, which history settles, or else the best leaf.

import spread { Tree }
import ./example_trees { clothes, shop, three_branches, two_to_make_up }
import ./helpers { order, start, tree_of }

test "a tie goes to the branch with the best-ranked leaf" {
  var tree = Tree<Text>.new()
  tree.add([], "loose", rank: 3)
  tree.add(["a"], "plain", rank: 2)
  tree.add(["b", "deep"], "best", rank: 1)
  expect order(tree) == "best plain loose"
}

test "a tie goes to the sibling with less still to make up for, also in a resumed list" {
  expect order(three_branches(a: 1000, b: 10)) == "c1 c2 b1 a1 c3 b2 a2 b3 a3"
  expect order(three_branches(a: 1000, b: 10, seen: "c1 c2 b1")) == "a1 c3 b2 a2 b3 a3"
}

test "the best leaf settles a tie between siblings with as much to make up for" {
  expect order(three_branches(a: 10, b: 10)) == "c1 c2 a1 b1 c3 a2 b2 a3 b3"
}

test "history that has been made up for settles nothing" {
  expect order(two_to_make_up()) == "b1 b2 a1 b3 a2 b4 a3 b5 a4 a5"
}

test "history settles ties below the root, and for a branch's own leaves" {
  expect order(clothes()) == "g1 g2 h1 s1 c1 h2 s2 c2"
}

test "what's still to make up for is counted in whole picks, whatever the weight" {
  var tree = tree_of([("a", 6), ("b", 3), ("c", 3)])
  tree.set_weight(["a"], 2)
  tree.add_past_picks(["a"], 30)
  tree.add_past_picks(["b"], 20)
  expect order(tree) == "c1 a1 c2 b1 a2 c3 a3 b2 a4 a5 b3 a6"
}

test "past picks that are in proportion to the weights settle no tie" {
  var tree = each(shop(socks: 30, hats: 10), shop(socks: 0, hats: 0))
  tree.set_weight(["socks"], 3)
  expect start(tree, 8) == "s1 s2 h1 s3 s4 s5 h2 s6"
}
