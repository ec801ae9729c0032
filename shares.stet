// Shares out one branch's picks among its contenders.
//
// Shares are worked out among the contenders that still have leaves, as if the exhausted ones had
// never been there. That's how an exhausted one's turns go to the others, by their weights.

import ./contender { Contender, Pace }

// The pace counts the coming pick, so that somebody is always behind.
pub type Shares { contenders: List<Contender>, pace: Pace }

pub fn Shares.new(contenders: [Contender]) -> Shares {
  var pace = Pace { picks: 1, weight: 0 }
  for contender in contenders {
    if not contender.is_exhausted() {
      pace.picks += contender.seen
      pace.weight += contender.weight
    }
  }

  Shares { contenders, pace }
}

// Gives a pick to the contender that's furthest behind, and returns its id. Returns none if they're
// all exhausted.
pub fn Shares.pick(edit self) -> Size? {
  var best = 0
  for at, contender in @contenders {
    if contender.beats(@contenders[best], @pace) { best = at }
  }

  edit leader = try @contenders.get(best)
  if leader.is_exhausted() { return none }
  leader.seen += 1
  leader.unseen -= 1
  @pace.picks += 1
  if leader.is_exhausted() {
    @pace.picks -= leader.seen
    @pace.weight -= leader.weight
  }

  leader.id
}
