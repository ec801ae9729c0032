// Shares out one branch's picks among its contenders.
//
// Shares are worked out among the contenders that still have leaves, as if the exhausted ones had
// never been there. That's how an exhausted one's turns go to the others, by their weights.

import ./bracket { Bracket }
import ./contender { Contender, Pace }

// The pace counts the coming pick, so that somebody is always behind.
pub type Shares { bracket: Bracket, pace: Pace }

pub fn Shares.new(contenders: [Contender]) -> Shares {
  require contenders.size > 0

  var pace = Pace { picks: 1, weight: 0 }
  for contender in contenders {
    if not contender.is_exhausted() {
      pace.picks += contender.seen
      pace.weight += contender.weight
    }
  }

  Shares { bracket: Bracket.new(contenders, pace), pace }
}

// Gives a pick to the contender that's furthest behind, and returns its id. Returns none if they're
// all exhausted.
pub fn Shares.pick(edit self) -> Size? {
  leader = @bracket.winner()
  if leader.is_exhausted() { return none }

  // The bracket relies on the pace never falling. It rises even when the leader drops out, since
  // the leader has had less than its share.
  if leader.unseen > 1 {
    @pace.picks += 1
  } else {
    @pace.picks -= leader.seen
    @pace.weight -= leader.weight
  }

  @bracket.pick_winner(@pace)
  leader.id
}
