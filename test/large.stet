// Lists all the leaves of some large and lopsided trees. Each takes a few seconds, and the wide
// ones would take hours if a pick looked at every sibling.

import spread { Tree, Weight }

const million = 1_000_000

fn bushy() -> Tree<Int> {
  var tree = Tree<Int>.new()
  for n in 0..million {
    tree.add(["{n % 7}", "{n % 11}", "{n % 13}", "{n % 17}"], n, rank: n * 7919 % 10_007)
  }

  tree
}

fn wide(branch_count: Int) -> Tree<Int> {
  var tree = Tree<Int>.new()
  for n in 0..million { tree.add(["{n % branch_count}"], n) }
  tree
}

// No two weights are the same, so the branches keep overtaking each other.
fn wide_and_weighted(branch_count: Int) -> Tree<Int> {
  var tree = wide(branch_count)
  for n in 0..branch_count { tree.set_weight(["{n}"], Weight(1 + n * 7919 % 1_000_003)) }
  tree
}

fn deep() -> Tree<Int> {
  var tree = Tree<Int>.new()
  path: List<Str> = List.filled(million, "down")
  for n in 0..10 { tree.add(path[..million - n], n) }
  tree
}

fn list_all(title: Str, take tree: Tree<Int>, leaf_count: Size) {
  start = Clock.monotonic()
  var picks = tree.picker().list()
  Console.print("{title}: {picks.size} picks in {(Clock.monotonic() - start).ms()} ms")
  picks.sort()
  if picks != List.filled_by(leaf_count, n => n) { panic("a leaf was lost or repeated") }
}

fn explain_all(title: Str, take tree: Tree<Int>, leaf_count: Size) {
  start = Clock.monotonic()
  var picker = tree.picker(), count = 0
  while picker.next_explained() is not none { count += 1 }
  Console.print("{title}: {count} explanations in {(Clock.monotonic() - start).ms()} ms")
  if count != leaf_count { panic("a leaf was lost or repeated") }
}

fn main() {
  list_all("four levels", bushy(), million)
  list_all("one branch", wide(1), million)
  list_all("a branch for each leaf", wide(million), million)
  list_all("100,000 different weights", wide_and_weighted(100_000), million)
  list_all("a million levels", deep(), 10)
  explain_all("a branch for each leaf", wide(million), million)
  explain_all("a million levels", deep(), 10)
}
