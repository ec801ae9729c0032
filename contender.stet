// The rule that says which of two siblings is further behind its share.

pub type Weight = Int where it >= 1

// One of the siblings that compete for a branch's picks.
pub data Contender {
  id: Size,
  weight: Weight,
  seen: Size,  // Its leaves that were seen before, or have been picked since.
  unseen: Size,
  precedence: Int,  // The lower one wins a tie.
}

// An exact fraction: how many picks each unit of weight is due. A contender's share is its weight
// times the pace.
pub data Pace { picks: Int, weight: i128 }

pub fn Pace.is_below(self, other: Pace) -> Bool { @picks * other.weight < other.picks * @weight }

pub fn Contender.is_exhausted(self) -> Bool { @unseen == 0 }

// How far it's behind its share. This is multiplied by the pace's weight, to keep it whole.
pub fn Contender.lag(self, pace: Pace) -> i128 { i128(@weight) * pace.picks - @seen * pace.weight }

// Whether this contender should get a pick before the other one does.
pub fn Contender.beats(self, other: Contender, pace: Pace) -> Bool {
  if @is_exhausted() or other.is_exhausted() { return not @is_exhausted() }
  lag = @lag(pace)
  other_lag = other.lag(pace)
  if lag == other_lag { @precedence < other.precedence } else { lag > other_lag }
}

// Returns the pace at which this contender would be as far behind as one that beats it now, if
// neither gets a pick. Only a heavier one's share grows fast enough for that to happen.
pub fn Contender.catches_up(self, winner: Contender) -> Pace? {
  if @is_exhausted() or @weight <= winner.weight { return none }
  Pace { picks: @seen - winner.seen, weight: @weight - winner.weight }
}
