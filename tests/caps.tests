// Worked examples of lists whose shares are capped.

import spread { Tree }
import ./helpers { best, order, shop, start, step_of, tree_of }

fn review(seen: Str, test_count: Int = 101) -> Tree<Text> {
  var tree = tree_of([("src", 100), ("docs", 100), ("tests", test_count)], seen)
  tree.set_weight(["src"], 3)
  tree
}

test "reviewing one folder doesn't keep a second off the page" {
  tree = review(seen: best("t", 100))
  page = start(tree, 30)
  expect start(tree, 8) == "s1 s2 s3 d1 s4 s5 s6 d2"
  expect page.count("s") == 23 and page.count("d") == 7
  expect start(review(seen: best("t", 50), test_count: 100), 30) == page
}

test "a capped list carries on, if its picks are marked as seen" {
  expect start(review(seen: "{best("t", 100)} s1 s2 s3 s4 d1"), 6) == "s5 s6 d2 s7 s8 s9"
}

test "a sibling that has run out raises no share" {
  expect start(review(seen: best("t", 101)), 8) == "s1 s2 d1 s3 s4 s5 d2 s6"
}

fn with_own_leaves() -> Tree<Text> {
  var tree = tree_of([("", 6), ("a", 3), ("b", 11), ("c", 1)], seen: "{best("b", 10)} c1")
  tree.set_own_leaves_weight([], 2)
  tree
}

test "the share of a branch's own leaves is capped too" {
  expect order(with_own_leaves()) == "r1 r2 a1 r3 r4 a2 r5 r6 a3 b11"
}

test "shares are capped below the root" {
  var tree =
    tree_of([("app", 4), ("app/core", 6), ("app/gen", 11), ("lib", 3)], seen: best("g", 10))
  tree.set_weight(["app", "core"], 2)
  expect order(tree) == "l1 l2 l3 c1 a1 c2 c3 a2 c4 c5 a3 c6 a4 g11"
}

test "what one sibling carries doesn't keep a second waiting" {
  var tree = tree_of([("a", 6), ("b", 3), ("c", 3)])
  tree.set_weight(["a"], 3)
  tree.add_past_picks(["c"], 50)
  tree.set_catch_up_rate(10)
  expect order(tree) == "a1 a2 a3 b1 a4 a5 a6 b2 b3 c1 c2 c3"
}

test "an explanation says that shares were capped" {
  (pick, words) = each(
    (1, "src: 1.00 behind (weight 3 of 5, seen 0 of 100); next was docs, 0.33 behind"),
    (
      3,
      "src: 1.00 behind (weight 3 of 5, seen 2 of 102); "
        + "won a tie with docs, whose best leaf has the same rank but was added later",
    ),
    (4, "docs: 1.00 behind (weight 1 of 5, seen 0 of 103); next was src, 0.00 behind"),
  )

  step = step_of(review(seen: best("t", 100)), pick)
  expect step.is_capped and "{step}" == "{words}; shares were capped"
}

test "the words about the cap come before those about siblings that had run out" {
  expect "{step_of(with_own_leaves(), pick: 1)}"
    == "(own leaves): 1.00 behind (weight 2 of 4, seen 0 of 10); next was a, 0.50 behind; "
      + "shares were capped; 1 sibling had run out"
}

test "shares aren't capped if the cap is above the usual share" {
  step = step_of(review(seen: best("t", 101)), pick: 1)
  expect not step.is_capped
  expect "{step}"
    == "src: 0.75 behind (weight 3 of 4, seen 0 of 0); next was docs, 0.25 behind; "
      + "1 sibling had run out"
}

test "shares aren't capped if the cap equals the usual share" {
  step = step_of(shop(socks: 40, hats: 0), pick: 4)
  expect not step.is_capped and step.chosen.behind == 1.0
}
