// Worked examples of lists that make up for past picks.

import spread { CatchUpRate, PastPicks, Tree }
import ./example_trees { shop, weighted_shop }
import ./helpers { first, order, start, tree_of }

fn count_with_initial(picks: [Text], initial: Str) -> Int {
  picks.count(leaf => leaf.starts_with(initial))
}

test "past picks add up, and tilt a list until they're made up for" {
  var tree = tree_of([("socks", 100), ("hats", 100)])
  tree.add_past_picks(["socks"], 25)
  tree.add_past_picks(["socks"], 15)
  expect start(tree, 9) == "h1 h2 s1 h3 h4 s2 h5 h6 s3"
  expect count_with_initial(first(tree, 30), "s") == 10
  expect count_with_initial(first(tree, 120), "s") == 40
    and count_with_initial(first(tree, 120), "h") == 80
  expect first(tree, 124)[120..].join(" ") == "s41 h81 s42 h82"
}

test "a list with past picks carries on, if its picks are marked as seen" {
  expect start(shop(socks: 40, hats: 0, seen: "h1 s1 h2 h3"), 5) == "h4 s2 h5 h6 s3"
}

test "a higher rate makes up for them sooner, and the last one that was set holds" {
  var tree = shop(socks: 40, hats: 0)
  tree.set_catch_up_rate(100)
  tree.set_catch_up_rate(3)
  expect start(tree, 10) == "h1 h2 h3 h4 s1 h5 h6 h7 h8 s2"
}

test "only the past picks above the level count" {
  expect order(shop(socks: 100, hats: 100)) == order(tree_of([("socks", 100), ("hats", 100)]))
  expect start(shop(socks: 102, hats: 100), 8) == "h1 h2 s1 h3 s2 h4 s3 h5"
}

test "the level goes by weight" {
  expect start(weighted_shop(), 8) == "s1 s2 h1 s3 s4 s5 h2 s6"
}

test "a new branch gets more of the first page, but not all of it" {
  var tree = tree_of([("a", 100), ("b", 100), ("c", 100), ("new", 100)])
  for name in ["a", "b", "c"] { tree.add_past_picks([name], 100) }
  page = first(tree, 30)
  expect ["a", "b", "c", "n"].map(initial => count_with_initial(page, initial)) == [6, 6, 6, 12]
}

test "past picks count for every branch above, even from a branch with no leaves" {
  var tree = tree_of([("clothes/socks", 3), ("clothes/hats", 3), ("kitchen", 6)])
  tree.add_past_picks(["clothes", "socks"], 1)
  expect order(tree) == "k1 h1 k2 s1 k3 h2 k4 s2 k5 h3 k6 s3"
  tree.add_past_picks(["clothes", "gloves"], 5)
  expect order(tree) == "k1 k2 h1 k3 k4 s1 k5 k6 h2 s2 h3 s3"
}

fn with_ten_and_five(take tree: Tree<Text>) -> Tree<Text> {
  tree.add_past_picks(["a"], 10)
  tree.add_past_picks(["b"], 5)
  tree
}

test "the level stays when the sibling that set it runs out" {
  branches = [("a", 4), ("b", 4), ("c", 1)]
  expect order(with_ten_and_five(tree_of(branches))) == "c1 b1 a1 b2 a2 b3 a3 b4 a4"
  expect order(with_ten_and_five(tree_of(branches, seen: "c1"))) == "b1 a1 b2 a2 b3 a3 b4 a4"
  expect order(with_ten_and_five(tree_of(branches[..2]))) == "b1 b2 a1 b3 b4 a2 a3 a4"
}

test "a branch with no leaves doesn't set the level" {
  var tree = with_ten_and_five(tree_of([("a", 4), ("b", 4)]))
  tree.add_past_picks(["c"], each(0, 1))
  expect order(tree) == "b1 b2 a1 b3 b4 a2 a3 a4"
}

test "past picks at a branch's path count for its own leaves" {
  var tree = tree_of([("", 3), ("a", 3)])
  tree.add_past_picks([], 5)
  expect order(tree) == "a1 a2 r1 a3 r2 r3"
}

test "past picks alone are never yielded" {
  var tree = Tree<Text>.new()
  tree.add_past_picks(["gone"], 5)
  expect order(tree) == ""
}

test "a count or a rate from outside can be checked" {
  expect PastPicks.of(each(-1, 1_000_000_001)) is none
  expect PastPicks.of(0) == 0 and PastPicks.of(1_000_000_000) == 1_000_000_000
  expect CatchUpRate.of(each(0, 101)) is none
  expect CatchUpRate.of(1) == 1 and CatchUpRate.of(100) == 100
}

test "the largest weights, counts and rate work together" {
  var tree = tree_of([("a", 4), ("b", 4)])
  for name in ["a", "b"] { tree.set_weight([name], Int.max_value()) }
  tree.set_catch_up_rate(100)
  for _ in 0..each(1, 1000) { tree.add_past_picks(["a"], 1_000_000_000) }
  expect order(tree) == "b1 b2 b3 b4 a1 a2 a3 a4"
}
