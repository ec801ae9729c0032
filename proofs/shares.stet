// Why the contender that's furthest behind has had less than its share, so that its pick can't
// lower the pace.

part of shares

// The shares add up to one more than the picks so far, so they can't all have been met.
proof fn someone_is_behind(all: [Contender], picks: Int, weight: Int) {
  claim if every c in all { c.unseen == 0 or picks * c.weight <= had_by(c) * weight } {
    open_weight(all) * picks <= (open_seen(all) + open_carried(all)) * weight
  }

  if all.size > 0 { someone_is_behind(all[..all.size - 1], picks, weight) }
}

// The leader has had less than its share, and so less than either the usual pace or the cap allows.
pub proof fn leader_is_behind(all: [Contender], at: Int) {
  require is_furthest_behind(all, at)
  claim scaled_behind(all[at], pace_in(all)) > 0 and scaled_behind(all[at], usual_in(all)) > 0
  claim every other in all {
    if other.unseen > 0 {
      had_by(all[at]) * other.weight < (had_by(other) + 1) * all[at].weight
    }
  }

  spec cap = cap_in(all)
  spec picks = open_seen(all) + open_carried(all) + 1
  spec had = had_by(all[at])
  prove open_weight(all) > 0

  // If shares are capped, the one that sets the cap is a whole pick behind.
  if not is_capped(all) {
    someone_is_behind(all, picks, open_weight(all))
    prove every c in all {
      c.unseen == 0 or scaled_behind(c, usual_in(all)) <= scaled_behind(all[at], usual_in(all))
    }
  }

  cap_is_least(all)
  prove had * cap.weight < cap.picks * all[at].weight
}

proof fn pick_raises_pace(before: [Contender], after: [Contender], at: Int) {
  require is_furthest_behind(before, at), is_pick_at(before, after, at)

  spec last = usual_in(before)
  spec usual = usual_in(after)
  claim can_follow(pace_in(before), pace_in(after))
  claim if is_at_most(usual, cap_in(before)) { pace_in(after) == usual }

  leader_is_behind(before, at)
  weighs_if_open(before)
  weighs_if_open(after)
  spec had = had_by(before[at])
  if after[at].unseen == 0 {
    prove usual.picks == last.picks - had and usual.weight == last.weight - before[at].weight
    prove had * last.weight < last.picks * before[at].weight
  } else {
    prove had <= had_by(after[at])
    prove usual.picks >= last.picks and usual.weight == last.weight
  }

  prove can_follow(last, usual)
  pick_raises_cap(before, after, at)
  limit_rises(cap_in(before), cap_in(after), last, usual)
  stays_out_of_the_way(cap_in(before), cap_in(after), usual)
}
