import random
import ./contender { Weight }

// Each sibling is its weight, its seen leaves and its unseen leaves. Earlier ones win ties.
fn shares_of(siblings: [(Weight, Size, Size)]) -> Shares {
  var contenders = List<Contender>()
  for id, (weight, seen, unseen) in siblings {
    contenders.push(Contender { id, weight, seen, unseen, precedence: id })
  }

  Shares.new(contenders)
}

// Spells out every pick, with "a" for the first sibling, "b" for the second, and so on.
fn turns(siblings: [(Weight, Size, Size)]) -> Text {
  var shares = shares_of(siblings), letters = ""
  while shares.pick() is some(id) { letters.push_char(Char(u8(97 + id))) }
  letters
}

test "equal siblings take turns" { expect turns([(1, 0, 2), (1, 0, 2), (1, 0, 2)]) == "abcabc" }

test "a heavier sibling's extra turns are spread out" {
  expect turns([(2, 0, 6), (1, 0, 3)]) == "abaabaaba"
}

test "those who have had less catch up first" { expect turns([(1, 3, 2), (1, 0, 5)]) == "bbbabab" }

test "an exhausted sibling's turns go to the others, by their weights" {
  expect turns([(2, 0, 4), (1, 0, 2), (9, 0, 1)]) == "cabaaba"
  expect turns([(2, 0, 4), (1, 0, 2), (9, 50, 0)]) == "abaaba"
}

test "there's no pick if nobody has a leaf" {
  expect turns([(1, 0, 0)]) == "" and turns([(1, 4, 0), (2, 0, 0)]) == ""
}

test "the largest weights are compared exactly" {
  most = Int.max_value()
  expect turns([(most - 1, 0, 2), (most, 0, 2), (1, 0, 1)]) == "babac"
}

test "half of the weight gets half of an opening stretch, among many light siblings" {
  var shares = shares_of(List.filled_by(101, at => (Weight(if at == 0 { 100 } else { 1 }), 0, 99)))
  expect List.filled_by(30, _ => shares.pick()).count(id => id == 0) == 15
}

// The position of the sibling that's furthest behind, found by looking at each one.
fn furthest_behind(siblings: [(Weight, Size, Size)]) -> Int? {
  var open = List<(Int, i128, i128)>(), picks: i128 = 1, total_weight: i128 = 0
  for at, (weight, seen, unseen) in siblings {
    if unseen == 0 { continue }
    open.push((at, weight, seen))
    picks += seen
    total_weight += weight
  }

  open.min_by(((_, weight, seen)) => seen * total_weight - picks * weight)?.0
}

test "many siblings get the turns that a search of them all would give" (seed: u32) {
  // Small weights make for ties, and large ones for near misses.
  most_weight = each(3, 1000, Int.max_value())
  var rng = random.new(seed), siblings = List<(Weight, Size, Size)>()
  for _ in 0..=rng.below(40) {
    siblings.push((Weight(1 + rng.below(most_weight)), Size(rng.below(9)), Size(rng.below(20))))
  }

  var shares = shares_of(siblings)
  while furthest_behind(siblings) is some(at) {
    expect shares.pick() == at
    siblings[at].1 += 1
    siblings[at].2 -= 1
  }

  expect shares.pick() is none
}
