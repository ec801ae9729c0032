import random
import ./contender { CatchUpRate, Weight }

// Each sibling is its weight, its seen leaves and its unseen leaves. The first few may have an
// excess. Earlier ones win the ties that it doesn't settle.
fn shares_of(
  siblings: [(Weight, Size, Size)],
  excesses: [Size] = [],
  rate: CatchUpRate = 1,
) -> Shares {
  var contenders = List<Contender>()
  for id, (weight, seen, unseen) in siblings {
    excess = excesses.get(id) else 0
    contenders.push(Contender { id, weight, seen, unseen, precedence: id, excess, rate })
  }

  Shares.new(contenders)
}

// Spells out every pick, with "a" for the first sibling, "b" for the second, and so on.
fn turns(siblings: [(Weight, Size, Size)], excesses: [Size] = [], rate: CatchUpRate = 1) -> Text {
  var shares = shares_of(siblings, excesses, rate), letters = ""
  while shares.pick() is some(id) { letters.push_char(Char(u8(97 + id))) }
  letters
}

test "equal siblings take turns" { expect turns([(1, 0, 2), (1, 0, 2), (1, 0, 2)]) == "abcabc" }

test "a heavier sibling's extra turns are spread out" {
  expect turns([(2, 0, 6), (1, 0, 3)]) == "abaabaaba"
}

test "those who have had less catch up first" { expect turns([(1, 3, 2), (1, 0, 5)]) == "bbbabab" }

test "an exhausted sibling's turns go to the others, by their weights" {
  expect turns([(2, 0, 4), (1, 0, 2), (9, 0, 1)]) == "cabaaba"
  expect turns([(2, 0, 4), (1, 0, 2), (9, 50, 0)]) == "abaaba"
}

test "an excess is made up for gradually, and sooner at a higher rate" {
  expect turns([(1, 0, 5), (1, 0, 8)], excesses: [3]) == "bbabbabababab"
  expect turns([(1, 0, 5), (1, 0, 8)], excesses: [3], rate: 3) == "bbbababababab"
}

test "an exhausted sibling's excess is left out" {
  expect turns([(9, 1, 0), (2, 0, 4), (1, 0, 2)], excesses: [50], rate: 50) == "bcbbcb"
}

test "there's no pick if nobody has a leaf" {
  expect turns([(1, 0, 0)]) == "" and turns([(1, 4, 0), (2, 0, 0)]) == ""
}

test "the largest weights are compared exactly" {
  most = Int.max_value()
  expect turns([(most - 1, 0, 2), (most, 0, 2), (1, 0, 1)]) == "babac"
}

test "half of the weight gets half of an opening stretch, among many light siblings" {
  var shares = shares_of(List.filled_by(101, at => (Weight(if at == 0 { 100 } else { 1 }), 0, 99)))
  expect List.filled_by(30, _ => shares.pick()).count(id => id == 0) == 15
}

// The position of the sibling that's furthest behind, found by looking at each one.
fn furthest_behind(siblings: [(Weight, Size, Size)], excesses: [Size], rate: Int) -> Int? {
  var open = List<(Int, i128, i128, Int)>(), picks: i128 = 1, per_weight: i128 = 0
  for at, (weight, seen, unseen) in siblings {
    if unseen == 0 { continue }
    carried = min(excesses[at], rate * (seen + 1))
    had = seen + carried
    open.push((at, weight, had, excesses[at] - carried))
    picks += had
    per_weight += weight
  }

  for (_, weight, had, _) in open {
    if (had + 1) * per_weight < picks * weight {
      picks = had + 1
      per_weight = weight
    }
  }

  open.min_by(((_, weight, had, to_make_up)) => (had * per_weight - picks * weight, to_make_up))?.0
}

test "many siblings get the turns that a search of them all would give" (seed: u32) {
  // Small weights make for ties, and large ones for near misses.
  most_weight = each(3, 1000, Int.max_value())
  var rng = random.new(seed), siblings = List<(Weight, Size, Size)>()
  for _ in 0..=rng.below(40) {
    siblings.push((Weight(1 + rng.below(most_weight)), Size(rng.below(9)), Size(rng.below(20))))
  }

  (most_excess, rate) = each((0, 1), (9, 1), (40, 3), (2000, 100))
  excesses = List.filled_by(siblings.size, _ => Size(rng.between(0, most_excess)))
  var shares = shares_of(siblings, excesses, rate)
  while furthest_behind(siblings, excesses, rate) is some(at) {
    expect shares.pick() == at
    siblings[at].1 += 1
    siblings[at].2 -= 1
  }

  expect shares.pick() is none
}
