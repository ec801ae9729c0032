// Measures the times that README.md gives. It takes a minute or two, so the gate doesn't run it.

import random
import spread { Tree }
import ../test/large_trees { million, with_past_picks, with_weights }

fn with_shuffled_ranks(path_of: fn(Int) -> List<Text>) -> Tree<Int> {
  var tree = Tree<Int>.new(), rng = random.new(1)
  for n in 0..million {
    path = path_of(n)
    tree.add(path.map(name => name[..]), n, rank: rng.below(million))
  }

  tree
}

fn siblings(count: Int) -> Tree<Int> { with_shuffled_ranks(n => ["{n % count}"]) }

fn siblings_in_order() -> Tree<Int> {
  var tree = Tree<Int>.new()
  for n in 0..million { tree.add(["{n}"], n, rank: n) }
  tree
}

fn weighted(count: Int) -> Tree<Int> { with_weights(siblings(count), count) }

fn time_to_list(take tree: Tree<Int>, is_explained: Bool) -> Text {
  start = Clock.monotonic()
  var picker = tree.picker(), count = 0
  if is_explained {
    while picker.next_explained() is not none { count += 1 }
  } else {
    count = picker.next_batch(million + 1).size
  }

  if count != million { panic("a leaf was lost or repeated") }
  "{(Clock.monotonic() - start).float_seconds().to_fixed(1)} s"
}

fn report(title: Str, tree: Tree<Int>) {
  plain = time_to_list(tree, is_explained: false)
  Console.print("{title}: {plain}, or {time_to_list(tree, is_explained: true)} with explanations")
}

fn main() {
  report("four levels", with_shuffled_ranks(n => [7, 11, 13, 17].map(width => "{n % width}")))
  report("100,000 weights", weighted(100_000))
  report("a million equal siblings, in order", siblings_in_order())
  report("a million equal siblings", siblings(million))
  report("a million weights", weighted(million))
  report("a million weights, with past picks", with_past_picks(weighted(million), million, 100))
  report("20 levels", with_shuffled_ranks(n => List.filled_by(20, bit => "{(n >> bit) & 1}")))
}
