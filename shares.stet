// Shares out one branch's picks among its contenders.
//
// The totals give the usual pace. The bracket keeps the cap, and knows who's furthest behind at the
// lesser of the two.

part proofs/shares

import ./bracket { Bracket, winner_is_best }
import ./cap { Cap, cap_in, cap_is_least, limit_rises, pick_raises_cap, stays_out_of_the_way }
import ./contender { Contender, carried_by, goes_before, had_by, is_pick_at, scaled_behind }
import ./explanation { Reason, Standing, Step }
import ./fraction { ExactFraction, Fraction, can_follow, is_at_most, lesser }
import ./totals {
  Totals, open_carried, open_seen, open_weight, pick_changes_one_part, run_out, usual_in,
  weighs_if_open,
}

pub type Shares { bracket: Bracket, totals: Totals }
  claim @bracket.is_current(pace_in(@contenders())) and @totals.are_of(@contenders())

pub fn Shares.new(contenders: [Contender]) -> Shares {
  require contenders.size > 0
  claim result.contenders() == contenders

  totals = Totals.of(contenders)
  pace = totals.usual.min(Cap.least_of(contenders).fraction())
  Shares { bracket: Bracket.new(contenders, pace), totals }
}

fn Shares.pace(self) -> Fraction {
  claim result.exact() == pace_in(@contenders())

  @totals.usual.min(@bracket.cap().fraction())
}

// Gives a pick to the contender that's furthest behind, and returns its id. Returns none if they're
// all exhausted.
pub fn Shares.pick(edit self) -> Size? {
  spec before = (old self).contenders()
  spec at = (old self).leader_at()

  claim (result is none) == every contender in before { contender.unseen == 0 }
  claim if result is some(id) {
    id == before[at].id and is_fair_pick(before, @contenders(), at)
  } else {
    identical(self, old self)
  }

  last_pace = @pace()
  proof winner_is_best(@bracket, last_pace.exact())
  proof weighs_if_open(before)
  leader = @bracket.winner()
  if leader.is_exhausted() { return none }
  picked = leader.after_pick()

  // The bracket relies on the pace never falling. A pick can't lower the cap, and the usual pace
  // rises even when the leader drops out, since the leader has had less than its share.
  spec after = before.with_item_at(at, picked)
  proof leader_is_behind(before, at)
  proof pick_raises_pace(before, after, at)

  @totals.count_pick(leader, picked)
  prove @totals.are_of(after) by { pick_changes_one_part(before, after, at) }
  pace = pace_after_pick(@bracket, picked, @totals.usual)
  @bracket.pick_winner(pace, last_pace)
  prove @contenders() == after
  leader.id
}

// The pace once the bracket's winner has become `picked`, given the usual pace by then.
fn pace_after_pick(bracket: Bracket, picked: Contender, usual: Fraction) -> Fraction {
  // The cap can only rise, so it isn't worth looking ahead for unless it's in the way now.
  if not bracket.cap().fraction().is_below(usual) { return usual }
  usual.min(bracket.cap_with(picked).fraction())
}

// Returns the id that `pick` would return now, and the reasons for it. `ranks` has the rank that
// each precedence stands for.
pub fn Shares.explain(self, ranks: [Int], name_of: fn(Size) -> Text?) -> (Size, Step)? {
  claim (result is none) == every contender in @contenders() { contender.unseen == 0 }
  claim if result is some((id, step)) {
    id == @contenders()[@leader_at()].id
      and is_furthest_behind(@contenders(), @leader_at())
      and explains(step, @contenders(), @leader_at(), ranks, name_of)
  }

  pace = @pace()
  proof winner_is_best(@bracket, pace.exact())
  proof weighs_if_open(@contenders())
  leader = @bracket.winner()
  if leader.is_exhausted() { return none }

  var reason = Reason.only_one_left
  if @bracket.runner_up(pace) is some(rival) and not rival.is_exhausted() {
    standing = standing_of(rival, pace, ranks, name_of(rival.id))
    is_tie = rival.score().scaled_behind(pace) == leader.score().scaled_behind(pace)
    reason = if is_tie { :won_tie(standing) } else { :furthest_behind(standing) }
  }

  step = Step {
    chosen: standing_of(leader, pace, ranks, name_of(leader.id)),
    reason,
    total_weight: @totals.usual.weight,
    total_seen: @totals.seen(),
    total_carried: @totals.carried,
    exhausted_count: @totals.exhausted_count,
    is_capped: @bracket.cap().fraction().is_below(@totals.usual),
  }

  (leader.id, step)
}

fn standing_of(contender: Contender, pace: Fraction, ranks: [Int], take branch: Text?) -> Standing {
  claim describes(result, contender, ranks, old branch)

  Standing {
    branch,
    weight: contender.weight,
    seen: contender.seen,
    unseen: contender.unseen,
    past_picks: contender.past_picks,
    excess: contender.excess,
    carried: contender.carried(),
    best_rank: ranks[contender.precedence],
    behind: F64(contender.score().scaled_behind(pace)) / F64(pace.weight),
  }
}

pub spec fn Shares.contenders(self) -> [Contender] { @bracket.contenders() }
pub spec fn Shares.leader_at(self) -> Int { @bracket.winner_at() }

pub spec fn pace_in(all: [Contender]) -> ExactFraction { lesser(usual_in(all), cap_in(all)) }

// Whether the cap is strictly below the usual pace.
pub spec fn is_capped(all: [Contender]) -> Bool { not is_at_most(usual_in(all), cap_in(all)) }

// Whether a contender still has leaves, and at this pace no other that does is further behind or
// wins a tie with it.
pub spec fn leads_at(all: [Contender], at: Int, pace: ExactFraction) -> Bool {
  0 <= at < all.size
    and all[at].unseen > 0
    and every other in all { not goes_before(other, all[at], pace) }
}

pub spec fn is_furthest_behind(all: [Contender], at: Int) -> Bool {
  leads_at(all, at, pace_in(all))
}

// The same, leaving out the leader.
pub spec fn is_runner_up(all: [Contender], at: Int, leader: Int) -> Bool {
  0 <= at < all.size
    and at != leader
    and all[at].unseen > 0
    and every other, c in all { other == leader or not goes_before(c, all[at], pace_in(all)) }
}

pub spec fn are_equally_behind(all: [Contender], a: Int, b: Int) -> Bool {
  require 0 <= a < all.size, 0 <= b < all.size

  scaled_behind(all[a], pace_in(all)) == scaled_behind(all[b], pace_in(all))
}

// Whether a step gives the true totals, the leader's standing and the runner-up's, and says rightly
// whether they tied and whether shares were capped.
pub spec fn explains(
  step: Step,
  all: [Contender],
  leader: Int,
  ranks: [Int],
  name_of: fn(Size) -> Text?,
) -> Bool {
  0 <= leader < all.size
    and describes(step.chosen, all[leader], ranks, name_of(all[leader].id))
    and step.total_weight == open_weight(all)
    and step.total_seen == open_seen(all)
    and step.total_carried == open_carried(all)
    and step.exhausted_count == run_out(all)
    and step.is_capped == is_capped(all)
    and match step.reason {
      :only_one_left => every at, other in all { at == leader or other.unseen == 0 }
      :furthest_behind(standing) | :won_tie(standing) => any at, rival in all {
        is_runner_up(all, at, leader)
          and describes(standing, rival, ranks, name_of(rival.id))
          and (step.reason is :won_tie(_)) == are_equally_behind(all, at, leader)
      }
    }
}

// This leaves out `behind`, which is rounded.
pub spec fn describes(standing: Standing, contender: Contender, ranks: [Int], name: Text?) -> Bool {
  standing.branch == name
    and standing.weight == contender.weight
    and standing.seen == contender.seen
    and standing.unseen == contender.unseen
    and standing.past_picks == contender.past_picks
    and standing.excess == contender.excess
    and standing.carried == carried_by(contender)
    and standing.best_rank == ranks.get(contender.precedence)
}

// Whether a pick went to the one that was furthest behind, and that one didn't already have its
// share.
pub spec fn is_fair_pick(before: [Contender], after: [Contender], at: Int) -> Bool {
  is_pick_at(before, after, at)
    and is_furthest_behind(before, at)
    and scaled_behind(before[at], pace_in(before)) > 0
}
