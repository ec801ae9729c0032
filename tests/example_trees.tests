// The trees whose lists and explanations are both worked examples.

import spread { PastPicks, Tree }
import ./helpers { best, tree_of }

pub fn shop(socks: PastPicks, hats: PastPicks, seen: Str = "") -> Tree<Text> {
  var tree = tree_of([("socks", 100), ("hats", 100)], seen)
  tree.add_past_picks(["socks"], socks)
  tree.add_past_picks(["hats"], hats)
  tree
}

pub fn weighted_shop() -> Tree<Text> {
  var tree = shop(socks: 10, hats: 9)
  tree.set_weight(["socks"], 3)
  tree.set_weight(["hats"], 2)
  tree
}

pub fn three_branches(a: PastPicks, b: PastPicks, seen: Str = "") -> Tree<Text> {
  var tree = tree_of([("a", 3), ("b", 3), ("c", 3)], seen)
  tree.add_past_picks(["a"], a)
  tree.add_past_picks(["b"], b)
  tree
}

pub fn two_to_make_up() -> Tree<Text> {
  var tree = tree_of([("a", 5), ("b", 5)])
  tree.add_past_picks(["a"], 2)
  tree
}

pub fn clothes() -> Tree<Text> {
  var tree =
    tree_of([("clothes", 2), ("clothes/socks", 2), ("clothes/hats", 2), ("clothes/gloves", 2)])
  tree.add_past_picks(["clothes"], 9)
  tree.add_past_picks(["clothes", "socks"], 7)
  tree.add_past_picks(["clothes", "hats"], 5)
  tree
}

pub fn review(seen: Str, test_count: Int = 101) -> Tree<Text> {
  var tree = tree_of([("src", 100), ("docs", 100), ("tests", test_count)], seen)
  tree.set_weight(["src"], 3)
  tree
}

pub fn with_own_leaves() -> Tree<Text> {
  var tree = tree_of([("", 6), ("a", 3), ("b", 11), ("c", 1)], seen: "{best("b", 10)} c1")
  tree.set_own_leaves_weight([], 2)
  tree
}
