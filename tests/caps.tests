// Worked examples of lists whose shares are capped.

import ./example_trees { review, with_own_leaves }
import ./helpers { best, order, start, tree_of }

test "reviewing one folder doesn't keep a second off the page" {
  tree = review(seen: best("t", 100))
  page = start(tree, 30)
  expect start(tree, 8) == "s1 s2 s3 d1 s4 s5 s6 d2"
  expect page.count("s") == 23 and page.count("d") == 7
  expect start(review(seen: best("t", 50), test_count: 100), 30) == page
}

test "a capped list carries on, if its picks are marked as seen" {
  expect start(review(seen: "{best("t", 100)} s1 s2 s3 s4 d1"), 6) == "s5 s6 d2 s7 s8 s9"
}

test "a sibling that has run out raises no share" {
  expect start(review(seen: best("t", 101)), 8) == "s1 s2 d1 s3 s4 s5 d2 s6"
}

test "the share of a branch's own leaves is capped too" {
  expect order(with_own_leaves()) == "r1 r2 a1 r3 r4 a2 r5 r6 a3 b11"
}

test "shares are capped below the root" {
  var tree =
    tree_of([("app", 4), ("app/core", 6), ("app/gen", 11), ("lib", 3)], seen: best("g", 10))
  tree.set_weight(["app", "core"], 2)
  expect order(tree) == "l1 l2 l3 c1 a1 c2 c3 a2 c4 c5 a3 c6 a4 g11"
}

test "what one sibling carries doesn't keep a second waiting" {
  var tree = tree_of([("a", 6), ("b", 3), ("c", 3)])
  tree.set_weight(["a"], 3)
  tree.add_past_picks(["c"], 50)
  tree.set_catch_up_rate(10)
  expect order(tree) == "a1 a2 a3 b1 a4 a5 a6 b2 b3 c1 c2 c3"
}
