// Worked examples of lists whose shares are capped.

import spread { Tree }
import ./past_picks { start, tree_of }

// The names of a branch's best few leaves.
fn best(initial: Str, count: Size) -> Text {
  List.filled_by(count, at => "{initial}{at + 1}").join(" ")
}

fn review(seen: Str, test_count: Int = 101) -> Tree<Text> {
  var tree = tree_of([("src", 100), ("docs", 100), ("tests", test_count)], seen)
  tree.set_weight(["src"], 3)
  tree
}

test "reviewing one folder doesn't keep a second off the page" {
  tree = review(seen: best("t", 100))
  page = start(tree, 30)
  expect start(tree, 8) == "s1 s2 s3 d1 s4 s5 s6 d2"
  expect page.count("s") == 23 and page.count("d") == 7
  expect start(review(seen: best("t", 50), test_count: 100), 30) == page
}
