// An exact number of picks for each unit of weight, and how two of them compare.
//
// The pace is one: a sibling's share is its weight times the pace, which is the lesser of the usual
// pace (totals.stet) and the cap (cap.stet). The level of past picks is another (history.stet).

// The weight may be the total of many siblings'. It's never negative, and picks over a weight of 0
// are above every other fraction.
pub data Fraction { picks: Int, weight: i128 }

// These two are inline, or picks would be slower.
pub inline fn Fraction.is_below(self, other: Fraction) -> Bool {
  claim result == not is_at_most(other.exact(), @exact())

  @picks * other.weight < other.picks * @weight
}

pub inline fn Fraction.min(self, other: Fraction) -> Fraction {
  claim result.exact() == lesser(@exact(), other.exact())

  if other.is_below(self) { other } else { self }
}

// The claims are written in terms of these definitions, whose arithmetic is exact.

// A Fraction as the claims see it. They add up lists of any size, so their totals needn't fit in
// the fields of one.
pub spec data ExactFraction { picks: Int, weight: Int }

pub spec fn Fraction.exact(self) -> ExactFraction {
  ExactFraction { picks: @picks, weight: @weight }
}

pub spec fn is_at_most(a: ExactFraction, b: ExactFraction) -> Bool {
  a.picks * b.weight <= b.picks * a.weight
}

pub spec fn lesser(a: ExactFraction, b: ExactFraction) -> ExactFraction {
  if is_at_most(a, b) { a } else { b }
}

// The pace can't fall. Its weight is 0 once every contender is exhausted.
pub spec fn can_follow(last: ExactFraction, next: ExactFraction) -> Bool {
  last.weight > 0 and next.weight >= 0 and is_at_most(last, next)
}

pub proof fn at_most_in_turn(a: ExactFraction, b: ExactFraction, c: ExactFraction) {
  require a.weight >= 0, b.weight > 0, c.weight >= 0
  claim if is_at_most(a, b) and is_at_most(b, c) { is_at_most(a, c) }
}
