import ./contender { Weight }

// Each sibling is its weight, its seen leaves and its unseen leaves. Earlier ones win ties.
fn shares_of(siblings: [(Weight, Size, Size)]) -> Shares {
  var contenders = List<Contender>()
  for id, (weight, seen, unseen) in siblings {
    contenders.push(Contender { id, weight, seen, unseen, precedence: id })
  }

  Shares.new(contenders)
}

// Spells out every pick, with "a" for the first sibling, "b" for the second, and so on.
fn turns(siblings: [(Weight, Size, Size)]) -> Text {
  var shares = shares_of(siblings), letters = ""
  while shares.pick() is some(id) { letters.push_char(Char(u8(97 + id))) }
  letters
}

test "equal siblings take turns" { expect turns([(1, 0, 2), (1, 0, 2), (1, 0, 2)]) == "abcabc" }

test "a heavier sibling's extra turns are spread out" {
  expect turns([(2, 0, 6), (1, 0, 3)]) == "abaabaaba"
}

test "those who have had less catch up first" { expect turns([(1, 3, 2), (1, 0, 5)]) == "bbbabab" }

test "an exhausted sibling's turns go to the others, by their weights" {
  expect turns([(2, 0, 4), (1, 0, 2), (9, 0, 1)]) == "cabaaba"
  expect turns([(2, 0, 4), (1, 0, 2), (9, 50, 0)]) == "abaaba"
}

test "there's no pick if nobody has a leaf" {
  expect turns([(1, 0, 0)]) == "" and turns([(1, 4, 0), (2, 0, 0)]) == ""
}

test "the largest weights are compared exactly" {
  most = Int.max_value()
  expect turns([(most - 1, 0, 2), (most, 0, 2), (1, 0, 1)]) == "babac"
}

test "half of the weight gets half of an opening stretch, among many light siblings" {
  var shares = shares_of(List.filled_by(101, at => (Weight(if at == 0 { 100 } else { 1 }), 0, 99)))
  expect List.filled_by(30, _ => shares.pick()).count(id => id == 0) == 15
}
