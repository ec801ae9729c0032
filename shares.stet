// Shares out one branch's picks among its contenders.
//
// Shares are worked out among the contenders that still have leaves, as if the exhausted ones had
// never been there. That's how an exhausted one's turns go to the others, by their weights.

import ./bracket { Bracket }
import ./contender { Contender, Pace }
import ./explanation { Reason, Standing, Step }

// The pace counts the coming pick, so that somebody is always behind.
pub type Shares { bracket: Bracket, pace: Pace, exhausted_count: Int }

pub fn Shares.new(contenders: [Contender]) -> Shares {
  require contenders.size > 0

  var pace = Pace { picks: 1, weight: 0 }
  for contender in contenders {
    if not contender.is_exhausted() {
      pace.picks += contender.seen
      pace.weight += contender.weight
    }
  }

  // One that never had a leaf hasn't run out.
  exhausted_count = contenders.count(contender => contender.is_exhausted() and contender.seen > 0)
  Shares { bracket: Bracket.new(contenders, pace), pace, exhausted_count }
}

// Gives a pick to the contender that's furthest behind, and returns its id. Returns none if they're
// all exhausted.
pub fn Shares.pick(edit self) -> Size? {
  leader = @bracket.winner()
  if leader.is_exhausted() { return none }

  // The bracket relies on the pace never falling. It rises even when the leader drops out, since
  // the leader has had less than its share.
  if leader.unseen > 1 {
    @pace.picks += 1
  } else {
    @pace.picks -= leader.seen
    @pace.weight -= leader.weight
    @exhausted_count += 1
  }

  @bracket.pick_winner(@pace)
  leader.id
}

// Returns the id that `pick` would return now, and the reasons for it.
pub fn Shares.explain(self, name_of: fn(Size) -> Text?) -> (Size, Step)? {
  leader = @bracket.winner()
  if leader.is_exhausted() { return none }

  var reason = Reason.only_one_left
  if @bracket.runner_up(@pace) is some(rival) and not rival.is_exhausted() {
    standing = @standing(rival, name_of(rival.id))
    is_tie = rival.lag(@pace) == leader.lag(@pace)
    reason = if is_tie { :won_tie(standing) } else { :furthest_behind(standing) }
  }

  step = Step {
    chosen: @standing(leader, name_of(leader.id)),
    reason,
    total_weight: @pace.weight,
    total_seen: @pace.picks - 1,
    exhausted_count: @exhausted_count,
  }

  (leader.id, step)
}

fn Shares.standing(self, contender: Contender, take branch: Text?) -> Standing {
  Standing {
    branch,
    weight: contender.weight,
    seen: contender.seen,
    unseen: contender.unseen,
    behind: F64(contender.lag(@pace)) / F64(@pace.weight),
  }
}
