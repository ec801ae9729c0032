// Keeps the totals of one branch's contenders, which give the usual pace.
//
// They cover the contenders that still have leaves, as if the exhausted ones had never been there.
// That's how an exhausted one's turns go to the others, by their weights.

import ./contender { Contender, carried_by, is_pick_at }
import ./fraction { ExactFraction, Fraction }

pub data Totals {
  // The pace with no cap: what they have had, over their weights. It counts the coming pick too, so
  // that somebody is always behind.
  usual: Fraction = Fraction { picks: 1, weight: 0 },
  carried: Int = 0,
  exhausted_count: Int = 0,  // Those that had leaves, and have none left.
}

pub fn Totals.of(contenders: [Contender]) -> Totals {
  claim result.are_of(contenders)

  var totals = Totals {}
  for at, contender in contenders {
    invariant totals.are_of(contenders[..at])

    if not contender.is_exhausted() {
      totals.usual.weight += contender.weight
      totals.usual.picks += contender.had()
      totals.carried += contender.carried()
    } else if contender.holds_leaves() {
      totals.exhausted_count += 1
    }
  }

  totals
}

// Counts a pick for one of the contenders, which is given as it was before and after it.
pub fn Totals.count_pick(edit self, contender: Contender, picked: Contender) {
  if picked.is_exhausted() {
    @usual.weight -= contender.weight
    @usual.picks -= contender.had()
    @carried -= contender.carried()
    @exhausted_count += 1
  } else {
    @usual.picks += picked.had() - contender.had()
    @carried += picked.carried() - contender.carried()
  }
}

pub fn Totals.seen(self) -> Int { @usual.picks - @carried - 1 }

// The claims are written in terms of these definitions, whose arithmetic is exact.

pub spec fn Totals.are_of(self, all: [Contender]) -> Bool {
  @usual.exact() == usual_in(all)
    and @carried == open_carried(all)
    and @exhausted_count == run_out(all)
}

// The totals of the contenders that still have leaves.
pub spec fn open_seen(all: [Contender]) -> Int {
  all.sum(c => if c.unseen > 0 { c.seen } else { 0 })
}

pub spec fn open_carried(all: [Contender]) -> Int {
  all.sum(c => if c.unseen > 0 { carried_by(c) } else { 0 })
}

pub spec fn open_weight(all: [Contender]) -> Int {
  all.sum(c => if c.unseen > 0 { c.weight } else { 0 })
}

// The number that had leaves, and have none left.
pub spec fn run_out(all: [Contender]) -> Int { all.count(c => c.unseen == 0 and c.seen > 0) }

pub spec fn usual_in(all: [Contender]) -> ExactFraction {
  ExactFraction { picks: open_seen(all) + open_carried(all) + 1, weight: open_weight(all) }
}

pub proof fn weighs_if_open(all: [Contender]) {
  claim open_weight(all) >= 0
  claim (open_weight(all) == 0) == every c in all { c.unseen == 0 }
}

// A pick changes each total by as much as it changes one contender's part of it.
pub proof fn pick_changes_one_part(before: [Contender], after: [Contender], at: Int) {
  require is_pick_at(before, after, at)

  spec was = [before[at]]
  spec now = [after[at]]
  claim open_seen(after) - open_seen(before) == open_seen(now) - open_seen(was)
  claim open_carried(after) - open_carried(before) == open_carried(now) - open_carried(was)
  claim open_weight(after) - open_weight(before) == open_weight(now) - open_weight(was)
  claim run_out(after) - run_out(before) == run_out(now) - run_out(was)
}
