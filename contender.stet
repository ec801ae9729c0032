// The rule that says which of two siblings is further behind its share.

import ./fraction { ExactFraction, Fraction }

pub type Weight = Int where it >= 1
pub type CatchUpRate = Int where 1 <= it <= 100
pub type PastTotal = Int where it >= 0

// One of the siblings that compete for a branch's picks.
pub data Contender {
  id: Size,
  weight: Weight,
  seen: Size,  // Its leaves that were seen before, or have been picked since.
  unseen: Size,
  precedence: Int,  // The lower one wins a tie that history doesn't settle.
  past_picks: PastTotal = 0,

  // How many of those it has to make up for, and how many more of them count with each pick. Its
  // excess depends on its siblings, so these are set last (history.stet).
  excess: PastTotal = 0,
  rate: CatchUpRate = 1,
}

pub fn Contender.is_exhausted(self) -> Bool { @unseen == 0 }
pub fn Contender.holds_leaves(self) -> Bool { @seen > 0 or @unseen > 0 }

pub fn Contender.after_pick(self) -> Contender {
  Contender { ..self, seen: @seen + 1, unseen: @unseen - 1 }
}

// The part of its excess that counts for the coming pick.
pub fn Contender.carried(self) -> Int { min(@excess, @rate * (@seen + 1)) }

// What counts against its share.
pub fn Contender.had(self) -> Int { @seen + @carried() }

// All that it takes to compare a contender with another. A bracket copies these for every game that
// it plays, so picks get slower if they grow.
pub data Score {
  weight: Weight,
  had: Int,
  to_make_up: Int,  // The part of its excess that it doesn't carry yet.
  precedence: Int,
  is_exhausted: Bool,
}

pub fn Contender.score(self) -> Score {
  Score {
    weight: @weight,
    had: @had(),
    to_make_up: @excess - @carried(),
    precedence: @precedence,
    is_exhausted: @is_exhausted(),
  }
}

// Its share less what it has had. This is scaled by the pace's weight, to keep it whole.
pub fn Score.scaled_behind(self, pace: Fraction) -> i128 {
  i128(@weight) * pace.picks - @had * pace.weight
}

// Whether this contender should get a pick before the other one does.
pub fn Score.beats(self, other: Score, pace: Fraction) -> Bool {
  claim every a: Contender {
    every b: Contender {
      if is_score_of(self, a) and is_score_of(other, b) {
        result == goes_before(a, b, pace.exact())
      }
    }
  }

  if @is_exhausted or other.is_exhausted { return not @is_exhausted }

  // This is the difference of their `scaled_behind`, with half as many products.
  lead = i128(@weight - other.weight) * pace.picks - (@had - other.had) * pace.weight
  if lead != 0 { return lead > 0 }
  if @to_make_up != other.to_make_up { return @to_make_up < other.to_make_up }
  @precedence < other.precedence
}

// Returns the pace at which this contender would be as far behind as one that beats it now, if
// neither gets a pick. Only a heavier one's share grows fast enough for that to happen.
pub fn Score.catches_up(self, winner: Score) -> Fraction? {
  if @is_exhausted or @weight <= winner.weight { return none }
  Fraction { picks: @had - winner.had, weight: @weight - winner.weight }
}

// The claims are written in terms of these definitions, whose arithmetic is exact.

pub spec fn carried_by(contender: Contender) -> Int {
  min(contender.excess, contender.rate * (contender.seen + 1))
}

pub spec fn had_by(contender: Contender) -> Int { contender.seen + carried_by(contender) }

pub spec fn still_to_make_up(contender: Contender) -> Int {
  contender.excess - carried_by(contender)
}

pub spec fn is_score_of(score: Score, contender: Contender) -> Bool {
  score.weight == contender.weight
    and score.had == had_by(contender)
    and score.to_make_up == still_to_make_up(contender)
    and score.precedence == contender.precedence
    and score.is_exhausted == (contender.unseen == 0)
}

pub spec fn scaled_behind(contender: Contender, pace: ExactFraction) -> Int {
  contender.weight * pace.picks - had_by(contender) * pace.weight
}

pub spec fn goes_before(a: Contender, b: Contender, pace: ExactFraction) -> Bool {
  a.unseen > 0
    and (b.unseen == 0
      or scaled_behind(a, pace) > scaled_behind(b, pace)
      or (scaled_behind(a, pace) == scaled_behind(b, pace) and wins_tie(a, b)))
}

pub spec fn wins_tie(a: Contender, b: Contender) -> Bool {
  still_to_make_up(a) < still_to_make_up(b)
    or (still_to_make_up(a) == still_to_make_up(b) and a.precedence < b.precedence)
}

// Whether the only change is that one of a contender's unseen leaves has been seen.
pub spec fn is_pick_at(before: [Contender], after: [Contender], at: Int) -> Bool {
  0 <= at < before.size
    and after.size == before.size
    and after == before.with_item_at(at, after[at])
    and after[at].seen == before[at].seen + 1
    and after[at].unseen == before[at].unseen - 1
    and has_only_new_counts(before[at], after[at])
}

pub spec fn has_only_new_counts(before: Contender, after: Contender) -> Bool {
  after == Contender { ..before, seen: after.seen, unseen: after.unseen }
}
