// What a shopper who keeps coming back is shown. These include README.md's limits of past picks.

import spread { CatchUpRate, PastPicks, Tree }
import ./helpers { tree_of }

// A leaf's item is the name of its aisle.
fn add_aisle(edit tree: Tree<Text>, aisle: Str, leaf_count: Int, past_picks: PastPicks = 0) {
  for rank in 1..=leaf_count { tree.add([aisle], aisle, rank) }
  tree.add_past_picks([aisle], past_picks)
}

// Each visit takes a page, and then adds each pick to its aisle's past picks.
fn picks_in_visits(take tree: Tree<Text>, visits: Int, page_size: Size) -> List<Text> {
  var picks = List<Text>()
  for _ in 0..visits {
    var picker = tree.picker()
    page = picker.next_batch(page_size)
    for aisle in page { tree.add_past_picks([aisle], 1) }
    picks.append(page)
  }

  picks
}

fn count_in_aisle(picks: [Text], aisle: Str) -> Int { picks.count(pick => pick == aisle) }

fn socks_and_hats() -> Tree<Text> {
  var tree = Tree<Text>.new()
  add_aisle(edit tree, "socks", 100, past_picks: 1000)
  add_aisle(edit tree, "hats", 100, past_picks: 100)
  tree
}

test "an aisle with many more past picks gets one turn for every two of the one with the fewest" {
  picks = picks_in_visits(socks_and_hats(), visits: 50, page_size: 30)
  expect count_in_aisle(picks, "socks") == 500 and count_in_aisle(picks, "hats") == 1000
}

test "two aisles that both have many more past picks than a third split every page evenly" {
  var tree = socks_and_hats()
  tree.add(["gifts"], "gifts", is_seen: true)
  picks = picks_in_visits(tree, visits: 50, page_size: 30)
  expect count_in_aisle(picks, "socks") == 750 and count_in_aisle(picks, "hats") == 750
  expect picks.chunks(30).all(page => count_in_aisle(page, "socks") == 15)
}

fn forty_aisles(past_picks: PastPicks) -> Tree<Text> {
  var tree = Tree<Text>.new()
  for aisle in 1..=40 { add_aisle(edit tree, "{aisle}", 20, past_picks) }
  tree
}

test "a shopper who takes short pages gets to see every aisle" {
  var tree = forty_aisles(past_picks: 50)
  add_aisle(edit tree, "41", 20)
  picks = picks_in_visits(tree, visits: 5, page_size: 10)
  expect picks[..10].join(" ") == "41 41 1 2 3 4 5 6 7 8"
  expect picks[10..20].join(" ") == "41 41 9 10 11 12 13 14 15 16"
  expect Set.of(picks).size == 41
}

fn picks_with_ten_heavy(rate: CatchUpRate) -> List<Text> {
  var tree = forty_aisles(past_picks: 0)
  for aisle in 1..=10 { tree.set_weight(["{aisle}"], 3) }
  tree.set_catch_up_rate(rate)
  picks_in_visits(tree, visits: 150, page_size: 10)
}

test "heavy aisles can keep light ones off every short page" {
  picks = picks_with_ten_heavy(rate: 1)
  for aisle in 31..=40 { expect count_in_aisle(picks, "{aisle}") == 0 }
}

test "a higher rate can bring light aisles onto short pages" {
  picks = picks_with_ten_heavy(rate: 2)
  for aisle in 1..=40 {
    expect count_in_aisle(picks, "{aisle}") == if aisle <= 10 { 75 } else { 25 }
  }
}

fn first_page_with_big(others: PastPicks, big: PastPicks) -> List<Text> {
  var tree = forty_aisles(past_picks: others)
  add_aisle(edit tree, "new", 20)
  add_aisle(edit tree, "big", 20, past_picks: big)
  tree.set_weight(["big"], 10)
  picks_in_visits(tree, visits: 1, page_size: 10)
}

test "a heavy aisle among light ones can get more of a page with history than without" {
  expect count_in_aisle(first_page_with_big(others: 0, big: 0), "big") == 2
  expect count_in_aisle(first_page_with_big(others: 50, big: 100_000), "big") == 6
}

test "new aisles can fill whole pages until they've caught up" {
  var tree = forty_aisles(past_picks: 50)
  for number in 1..=5 { add_aisle(edit tree, "new {number}", 20) }
  picks = picks_in_visits(tree, visits: 26, page_size: 10)
  expect picks.find_where(aisle => not aisle.starts_with("new")) == 250
}

test "an explanation's path can be given back to the tree" {
  var tree = tree_of([("clothes/socks", 4), ("clothes/hats", 4), ("kitchen", 4)])
  for expected in ["s1 k1 h1", "k1 s1 k2", "h1 k1 s1", "k1 h1 k2"] {
    var picker = tree.picker(), page = List<Text>()
    for _ in 0..3 {
      (leaf, why) = picker.next_explained() else panic("the tree has leaves")
      path = why.path()
      tree.add_past_picks(path.map(name => name[..]), 1)
      page.push(leaf)
    }

    expect page.join(" ") == expected
  }
}
