// Worked examples of explanations, as words and as data.

import spread { Tree }
import ./example_trees {
  clothes, review, shop, three_branches, two_to_make_up, weighted_shop, with_own_leaves,
}
import ./helpers { best, explained, explanations, order, step_of, tree_of, tree_of_files }

test "each pick is explained in words" {
  var tree = tree_of_files("a/x/1! a/y/1 a/y/2 b/1 c/1! c/2! c/3 4")
  tree.set_weight(["a"], 5)
  var picker = tree.picker()
  expect explained(edit picker) == """
    a/y/1
    a: 1.00 behind (weight 5 of 8, seen 1 of 3); next was b, 0.40 behind; shares were capped
    y: the only one with leaves left; 1 sibling had run out
    rank 0: first of 2 leaves left
    """

  expect picker.next() == "a/y/2"
  expect explained(edit picker) == """
    b/1
    b: 1.00 behind (weight 1 of 3, seen 0 of 2); won a tie with (own leaves), whose best leaf has the same rank but was added later; 1 sibling had run out
    rank 0: first of 1 leaf left
    """

  expect explained(edit picker) == """
    4
    (own leaves): 1.00 behind (weight 1 of 2, seen 0 of 2); next was c, 1.00 ahead; shares were capped; 2 siblings had run out
    rank 0: first of 1 leaf left
    """

  expect picker.next() == "c/3"
  expect explained(edit picker) == "nothing"
}

test "own leaves that never had a sibling get no line of their own" {
  expect "{explanations(tree_of([("", 2)]))[0]}" == "rank 1: first of 2 leaves left"
}

test "each level has a line, even with nothing to choose" {
  tree = tree_of([("app", 1), ("app/core", 2)], seen: "a1")
  expect "{explanations(tree)[0]}" == """
    app: the only one with leaves left
    core: the only one with leaves left; 1 sibling had run out
    rank 1: first of 2 leaves left
    """
}

test "one line can have every clause" {
  var tree = tree_of([("a", 3), ("b", 3), ("c", 7), ("d", 1)], seen: "{best("c", 6)} d1")
  tree.add_past_picks(["a"], 9)
  tree.add_past_picks(["b"], 4)
  expect order(tree) == "b1 a1 b2 a2 b3 a3 c7"
  expect "{explanations(tree)[0]}" == """
    b: 1.00 behind (weight 1 of 3, seen 0 of 6, carried 1 of 2); won a tie with a by having less still to make up for, 3 against 8; shares were capped; 1 sibling had run out
    rank 1: first of 3 leaves left
    """
}

// Ties.

test "a tie between equal ranks is explained by the order in which they were added" {
  var picker = tree_of_files("a/1 b/1").picker()
  expect explained(edit picker) == """
    a/1
    a: 0.50 behind (weight 1 of 2, seen 0 of 0); won a tie with b, whose best leaf has the same rank but was added later
    rank 0: first of 1 leaf left
    """
}

test "a tie that's won by rank gives both sides' best ranks, even of seen leaves" {
  var tree = Tree<Text>.new()
  tree.add(["b"], "b/1", rank: 3, is_seen: true)
  tree.add(["b"], "b/2", rank: 2)
  tree.add(["a"], "a/1", rank: 1, is_seen: true)
  tree.add(["a"], "a/2", rank: 9)
  var picker = tree.picker()
  (item, why) = picker.next_explained() else panic("the tree has leaves")
  step = why.steps[0]
  expect item == "a/2" and step.chosen.best_rank == 1
  expect step.reason is :won_tie(rival) and rival.best_rank == 2
  expect "{step}" == "a: 0.50 behind (weight 1 of 2, seen 1 of 2); won a tie with b by rank"
}

test "a choice that's too close for the rounded numbers isn't explained as a tie" {
  var tree = tree_of_files("a/1 b/1")
  tree.set_weight(["a"], Int.max_value() - 1)
  tree.set_weight(["b"], Int.max_value())
  var picker = tree.picker()
  (item, why) = picker.next_explained() else panic("the tree has leaves")
  expect item == "b/1" and why.steps[0].reason is :furthest_behind(_)
}

test "an explanation says that history settled a tie, against the runner-up by history" {
  step = step_of(three_branches(a: 1000, b: 10), pick: 2)
  expect "{step}"
    == "c: 0.33 behind (weight 1 of 3, seen 1 of 1, carried 0 of 2); "
      + "won a tie with b by having less still to make up for, 0 against 9"
  expect step.reason is :won_tie(b) and (b.branch, b.excess, b.carried) == (some("b"), 10, 1)
}

test "an explanation gives history as the reason even if the winner has the better leaf too" {
  step = step_of(three_branches(a: 10, b: 1000), pick: 3)
  expect "{step}".ends_with("won a tie with b by having less still to make up for, 9 against 999")
}

test "an explanation names own leaves that lost a tie by history" {
  step = step_of(clothes(), pick: 4, depth: 1)
  expect "{step}"
    == "socks: 1.00 behind (weight 1 of 3, seen 0 of 1, carried 1 of 4); won a tie "
      + "with (own leaves) by having less still to make up for, 6 against 8; 1 sibling had run out"
}

test "an explanation gives the best leaf as the reason where history settles nothing" {
  step = each(step_of(three_branches(a: 10, b: 10), pick: 3), step_of(two_to_make_up(), pick: 5))
  expect "{step}".ends_with("with b, whose best leaf has the same rank but was added later")
}

// Past picks.

fn printed(tree: Tree<Text>) -> List<Text> { explanations(tree).map(why => "{why}") }

test "an explanation says what's carried" {
  why = explanations(shop(socks: 40, hats: 0))[3]
  expect "{why}" == """
    hats: 1.00 behind (weight 1 of 2, seen 2 of 3, carried 0 of 2); next was socks, 0.00 behind
    rank 3: first of 98 leaves left
    """

  step = why.steps[0]
  expect step.total_seen == 3 and step.total_carried == 2
  expect step.reason is :furthest_behind(socks)
    and (socks.past_picks, socks.excess, socks.carried, socks.seen) == (40, 40, 2, 1)
}

test "past picks that are in proportion print just as none do, at any rate" {
  var tree = shop(socks: 100, hats: 100)
  tree.set_catch_up_rate(each(1, 100))
  expect printed(tree) == printed(tree_of([("socks", 100), ("hats", 100)]))
}

test "an excess is what's above the level, which is rounded down" {
  step = explanations(weighted_shop())[0].steps[0]
  expect (step.chosen.past_picks, step.chosen.excess) == (10, 0)
  expect step.reason is :furthest_behind(hats) and (hats.past_picks, hats.excess) == (9, 3)
}

test "a branch with only past picks hasn't run out, and carries nothing" {
  var tree = tree_of([("a", 2), ("b", 2)])
  tree.add_past_picks(["gone"], 5)
  expect printed(tree) == printed(tree_of([("a", 2), ("b", 2)]))
}

test "what a sibling carried goes when it runs out" {
  var tree = tree_of([("a", 1), ("b", 3), ("c", 3)], seen: "a1")
  tree.add_past_picks(["a"], 5)
  expect printed(tree)[0].starts_with("b: 0.50 behind (weight 1 of 2, seen 0 of 0); won a tie")
}

test "the only one left has no brackets, but its data says what it carries" {
  var tree = tree_of([("a", 1), ("b", 1)])
  tree.add_past_picks(["b"], 5)
  step = explanations(tree)[1].steps[0]
  expect "{step}" == "b: the only one with leaves left; 1 sibling had run out"
  expect step.chosen.carried == 1 and step.total_carried == 1
}

test "counts beyond one call's limit are kept exactly" {
  var tree = tree_of([("a", 2), ("b", 2), ("c", 2)])
  for name in ["a", "a", "a", "b", "b"] { tree.add_past_picks([name], 1_000_000_000) }
  expect order(tree) == "c1 c2 b1 a1 b2 a2"
  expect "{step_of(tree, pick: 3)}"
    == "b: 0.50 behind (weight 1 of 2, seen 0 of 0, carried 1 of 2); won a tie with a by having "
      + "less still to make up for, 1999999999 against 2999999999; 1 sibling had run out"
}

// Capped shares.

test "an explanation says that shares were capped" {
  (pick, words) = each(
    (1, "src: 1.00 behind (weight 3 of 5, seen 0 of 100); next was docs, 0.33 behind"),
    (
      3,
      "src: 1.00 behind (weight 3 of 5, seen 2 of 102); "
        + "won a tie with docs, whose best leaf has the same rank but was added later",
    ),
    (4, "docs: 1.00 behind (weight 1 of 5, seen 0 of 103); next was src, 0.00 behind"),
  )

  step = step_of(review(seen: best("t", 100)), pick)
  expect step.is_capped and "{step}" == "{words}; shares were capped"
}

test "one pick can be capped at two levels" {
  branches = [("app/core", 4), ("app/util", 2), ("app/gen", 7), ("lib", 21)]
  var tree = tree_of(branches, seen: "{best("g", 6)} {best("l", 20)}")
  tree.set_weight(["app", "core"], 2)
  expect order(tree) == "c1 c2 u1 c3 c4 u2 g7 l21"
  expect "{explanations(tree)[0]}" == """
    app: 1.00 behind (weight 1 of 2, seen 6 of 26); next was lib, 13.00 ahead; shares were capped
    core: 1.00 behind (weight 2 of 4, seen 0 of 6); next was util, 0.50 behind; shares were capped
    rank 1: first of 4 leaves left
    """
}

test "the words about the cap come before those about siblings that had run out" {
  expect "{step_of(with_own_leaves(), pick: 1)}"
    == "(own leaves): 1.00 behind (weight 2 of 4, seen 0 of 10); next was a, 0.50 behind; "
      + "shares were capped; 1 sibling had run out"
}

test "shares aren't capped if the cap is above the usual share" {
  step = step_of(review(seen: best("t", 101)), pick: 1)
  expect not step.is_capped
  expect "{step}"
    == "src: 0.75 behind (weight 3 of 4, seen 0 of 0); next was docs, 0.25 behind; "
      + "1 sibling had run out"
}

test "shares aren't capped if the cap equals the usual share" {
  step = step_of(shop(socks: 40, hats: 0), pick: 4)
  expect not step.is_capped and step.chosen.behind == 1.0
}
