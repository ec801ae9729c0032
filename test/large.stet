// Lists all the leaves of some large and lopsided trees. Each takes a few seconds, and the wide
// ones would take hours if a pick looked at every sibling.

import spread { Explanation, PastPicks, Standing, Tree, Weight }
import ./large_trees { jumbled, million, past_picks_of, weight_of, with_past_picks, with_weights }

// The widths have no common factor, so the leaves reach every one of the 17,017 paths.
fn bushy() -> Tree<Int> {
  var tree = Tree<Int>.new()
  for n in 0..million {
    tree.add(["{n % 7}", "{n % 11}", "{n % 13}", "{n % 17}"], n, rank: jumbled(n, limit: 10_007))
  }

  tree
}

fn wide(branch_count: Int) -> Tree<Int> {
  var tree = Tree<Int>.new()
  for n in 0..million { tree.add(["{n % branch_count}"], n) }
  tree
}

fn wide_and_weighted(branch_count: Int) -> Tree<Int> {
  with_weights(wide(branch_count), branch_count)
}

// Each branch gets as much as one call can add, and the weights are the largest.
fn wide_and_extreme() -> Tree<Int> {
  var tree = wide(million)
  for n in 0..million {
    tree.set_weight(["{n}"], Int.max_value() - n)
    if n > 0 { tree.add_past_picks(["{n}"], 1_000_000_000) }
  }

  tree.set_catch_up_rate(100)
  tree
}

// The odd branches are far ahead. The even ones, of 100 different weights, are all one pick behind,
// so the cap stays where it is until each of those has had its pick.
fn wide_and_tied_at_the_cap() -> Tree<Int> {
  var tree = wide(million)
  for n in 0..million by 2 {
    tree.set_weight(["{n}"], Weight(1 + n / 2 % 100))
    tree.add_past_picks(["{n}"], PastPicks(n / 2 % 100))
    tree.add_past_picks(["{n + 1}"], 100)
  }

  tree.set_catch_up_rate(100)
  tree
}

fn deep() -> Tree<Int> {
  var tree = Tree<Int>.new()
  path: List<Str> = List.filled(million, "down")
  for n in 0..10 { tree.add(path[..million - n], n) }
  tree
}

fn deep_with_past_picks() -> Tree<Int> {
  var tree = deep()
  tree.add_past_picks(List.filled(million, "down"), 1_000_000_000)
  tree
}

// These take well under a second, and minutes if a pick looks at every sibling. Without this limit,
// that mistake would only show as a script that never ends.
fn pick_first_quickly(title: Str, take tree: Tree<Int>) {
  var picker = tree.picker()
  start = Clock.monotonic()
  for count in 0..10_000 {
    _ = picker.next_explained()
    if Clock.monotonic() - start > 10s { panic("{title}: only {count} picks in 10 seconds") }
  }

  Console.print("{title}: the first 10,000 picks in {(Clock.monotonic() - start).ms()} ms")
}

fn list_all(title: Str, take tree: Tree<Int>, leaf_count: Size) {
  start = Clock.monotonic()
  var picker = tree.picker()
  var picks = picker.next_batch(leaf_count / 2)
  picks.append((take picker).list())
  Console.print("{title}: {picks.size} picks in {(Clock.monotonic() - start).ms()} ms")
  picks.sort()
  if picks != List.filled_by(leaf_count, n => n) { panic("a leaf was lost or repeated") }
}

// `is_right` is given the number of earlier picks, the leaf and its explanation.
fn explain_all(
  title: Str,
  take tree: Tree<Int>,
  leaf_count: Size,
  is_right: fn(Int, Int, Explanation) -> Bool,
) {
  start = Clock.monotonic()
  var picker = tree.picker(), count = 0
  while picker.next_explained() is some((item, why)) {
    if not is_right(count, item, why) { panic("pick {count} was explained wrongly") }
    count += 1
  }

  Console.print("{title}: {count} explanations in {(Clock.monotonic() - start).ms()} ms")
  if count != leaf_count { panic("a leaf was lost or repeated") }
}

// With one leaf in each branch, each wins a tie with the one that was added after it.
fn is_in_turn(count: Int, item: Int, why: Explanation) -> Bool {
  step = why.steps[0]
  has_reason = match step.reason {
    :won_tie(rival) => rival.branch == "{count + 1}"
    :only_one_left => count == million - 1
    :furthest_behind(_) => false
  }

  has_reason
    and item == count
    and step.chosen.branch == "{count}"
    and step.total_weight == million - count
    and step.exhausted_count == count
}

// All but the first branch carry the rate, so they come by weight.
fn is_heaviest_first(count: Int, item: Int, why: Explanation) -> Bool {
  step = why.steps[0]
  item == count
    and step.chosen.carried == (if count == 0 { 0 } else { 100 })
    and step.total_carried == 100 * (million - max(count, 1))
}

// The branches that are tied at the cap come first, and then those that were far ahead.
fn is_tied_half_first(count: Int, item: Int, why: Explanation) -> Bool {
  step = why.steps[0]
  if count >= million / 2 {
    return item == 2 * count - million + 1 and not step.is_capped
  }

  item == 2 * count and step.is_capped and step.chosen.behind == 1.0
}

// Whether an explanation names the two branches that a search of them all finds furthest behind.
fn names_the_first_two(why: Explanation, seen: [Int], leaves_each: Int) -> Bool {
  var picks = 1, weight = 0
  for branch, count in seen {
    if count == leaves_each { continue }
    picks += count
    weight += weight_of(branch)
  }

  step = why.steps[0]
  if step.total_weight != weight or step.total_seen != picks - 1 { return false }

  var is_capped = false
  for branch, count in seen {
    if count < leaves_each and (count + 1) * weight < picks * weight_of(branch) {
      picks = count + 1
      weight = weight_of(branch)
      is_capped = true
    }
  }

  // Each is how far a branch is ahead, and its number, which settles a tie.
  var first = (Int.max_value(), 0), second = (Int.max_value(), 0)
  for branch, count in seen {
    if count == leaves_each { continue }
    var entry = (count * weight - picks * weight_of(branch), branch)
    if entry < first { swap(edit entry, edit first) }
    if entry < second { second = entry }
  }

  step.is_capped == is_capped and is_branch(step.chosen, first.1, seen) and match step.reason {
    :furthest_behind(rival) => first.0 < second.0 and is_branch(rival, second.1, seen)
    :won_tie(rival) => first.0 == second.0 and is_branch(rival, second.1, seen)
    :only_one_left => second.0 == Int.max_value()
  }
}

fn is_branch(standing: Standing, branch: Int, seen: [Int]) -> Bool {
  standing.branch == "{branch}"
    and standing.weight == weight_of(branch)
    and standing.seen == seen[branch]
}

// A search for every pick would take too long, so this checks one in a thousand.
fn explain_weighted(title: Str, branch_count: Size) {
  var seen = List.filled(branch_count, 0)
  explain_all(title, wide_and_weighted(branch_count), million, (count, item, why) => {
    is_right = count % 1000 != 0 or names_the_first_two(why, seen, million / branch_count)
    seen[item % branch_count] += 1
    is_right
  })
}

// Every branch with past picks carries one, so they all tie, and come by the fewest past picks.
fn explain_ties(title: Str) {
  in_order = List.filled_by(million, n => n).sorted_by(n => past_picks_of(n))
  explain_all(title, with_past_picks(wide(million), million, 1), million, (count, item, why) => {
    item == in_order[count] and match why.steps[0].reason {
      :won_tie(rival) => rival.branch == "{in_order[count + 1]}"
      :furthest_behind(rival) => past_picks_of(item) == 0 and rival.past_picks == 1
      :only_one_left => count == million - 1
    }
  })
}

fn main() {
  // These come first, so that a pick that looks at every sibling fails quickly.
  pick_first_quickly("a branch for each leaf", wide(million))
  pick_first_quickly("a weight for each leaf", wide_and_weighted(million))
  pick_first_quickly("past picks for each leaf", with_past_picks(wide(million), million, 100))
  pick_first_quickly("ties at the cap", wide_and_tied_at_the_cap())

  // No leaf is lost or repeated.
  list_all("one branch", wide(1), million)
  list_all("a branch for each leaf", wide(million), million)
  list_all("100,000 different weights", wide_and_weighted(100_000), million)
  list_all(
    "100,000 weights, with past picks",
    with_past_picks(wide_and_weighted(100_000), 100_000, 3),
    million,
  )
  list_all(
    "a weight and past picks for each leaf",
    with_past_picks(wide_and_weighted(million), million, 100),
    million,
  )
  list_all("four levels", bushy(), million)
  list_all("a million levels", deep(), 10)
  list_all("a million levels, with past picks", deep_with_past_picks(), 10)

  // The picks and their explanations are right.
  explain_all("a branch for each leaf", wide(million), million, is_in_turn)
  explain_weighted("100,000 different weights", 100_000)
  explain_ties("ties that history settles")
  explain_all("ties at the cap", wide_and_tied_at_the_cap(), million, is_tied_half_first)
  explain_all("the largest numbers", wide_and_extreme(), million, is_heaviest_first)
  explain_all("a million levels", deep(), 10, (_, item, why) => why.path().size == million - item)
}
