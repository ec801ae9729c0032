// Worked examples of ties that history settles.

import spread { PastPicks, Tree }
import ./helpers { order, shop, start, step_of, tree_of }

fn three_branches(a: PastPicks, b: PastPicks, seen: Str = "") -> Tree<Text> {
  var tree = tree_of([("a", 3), ("b", 3), ("c", 3)], seen)
  tree.add_past_picks(["a"], a)
  tree.add_past_picks(["b"], b)
  tree
}

test "a tie goes to the sibling with less still to make up for, also in a resumed list" {
  expect order(three_branches(a: 1000, b: 10)) == "c1 c2 b1 a1 c3 b2 a2 b3 a3"
  expect order(three_branches(a: 1000, b: 10, seen: "c1 c2 b1")) == "a1 c3 b2 a2 b3 a3"
}

test "the best leaf settles a tie between siblings with as much to make up for" {
  expect order(three_branches(a: 10, b: 10)) == "c1 c2 a1 b1 c3 a2 b2 a3 b3"
}

fn two_to_make_up() -> Tree<Text> {
  var tree = tree_of([("a", 5), ("b", 5)])
  tree.add_past_picks(["a"], 2)
  tree
}

test "history that has been made up for settles nothing" {
  expect order(two_to_make_up()) == "b1 b2 a1 b3 a2 b4 a3 b5 a4 a5"
}

fn clothes() -> Tree<Text> {
  var tree =
    tree_of([("clothes", 2), ("clothes/socks", 2), ("clothes/hats", 2), ("clothes/gloves", 2)])
  tree.add_past_picks(["clothes"], 9)
  tree.add_past_picks(["clothes", "socks"], 7)
  tree.add_past_picks(["clothes", "hats"], 5)
  tree
}

test "history settles ties below the root, and for a branch's own leaves" {
  expect order(clothes()) == "g1 g2 h1 s1 c1 h2 s2 c2"
}

test "what's still to make up for is counted in whole picks, whatever the weight" {
  var tree = tree_of([("a", 6), ("b", 3), ("c", 3)])
  tree.set_weight(["a"], 2)
  tree.add_past_picks(["a"], 30)
  tree.add_past_picks(["b"], 20)
  expect order(tree) == "c1 a1 c2 b1 a2 c3 a3 b2 a4 a5 b3 a6"
}

test "past picks that are in proportion to the weights settle no tie" {
  var tree = each(shop(socks: 30, hats: 10), shop(socks: 0, hats: 0))
  tree.set_weight(["socks"], 3)
  expect start(tree, 8) == "s1 s2 h1 s3 s4 s5 h2 s6"
}

test "an explanation says that history settled a tie, against the runner-up by history" {
  step = step_of(three_branches(a: 1000, b: 10), pick: 2)
  expect "{step}"
    == "c: 0.33 behind (weight 1 of 3, seen 1 of 1, carried 0 of 2); "
      + "won a tie with b by having less still to make up for, 0 against 9"
  expect step.reason is :won_tie(b) and (b.branch, b.excess, b.carried) == (some("b"), 10, 1)
}

test "an explanation gives history as the reason even if the winner has the better leaf too" {
  step = step_of(three_branches(a: 10, b: 1000), pick: 3)
  expect "{step}".ends_with("won a tie with b by having less still to make up for, 9 against 999")
}

test "an explanation names own leaves that lost a tie by history" {
  step = step_of(clothes(), pick: 4, depth: 1)
  expect "{step}"
    == "socks: 1.00 behind (weight 1 of 3, seen 0 of 1, carried 1 of 4); won a tie "
      + "with (own leaves) by having less still to make up for, 6 against 8; 1 sibling had run out"
}

test "an explanation gives the best leaf as the reason where history settles nothing" {
  step = each(step_of(three_branches(a: 10, b: 10), pick: 3), step_of(two_to_make_up(), pick: 5))
  expect "{step}".ends_with("with b, whose best leaf has the same rank but was added later")
}
