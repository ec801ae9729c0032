// A slow, plain version of the spec. It keeps no totals, and counts the leaves again at every step.

import ./samples { Sample }

// A child of a branch, or else the branch's own leaves.
pub data Sibling {
  child: Text?,
  weight: Int,
  seen: Int,
  unseen: List<Int>,  // Best first.
  best: (Int, Int),   // The rank and position of its best leaf.
  past_picks: Int,
  excess: Int = 0,
  carried: Int = 0,
}

pub fn Sibling.had(self) -> Int { @seen + @carried }

// Returns the siblings in a branch that have any leaves, seen or not.
pub fn siblings_in(sample: Sample, branch: [Text]) -> List<Sibling> {
  var siblings = List<Sibling>()
  for child, in_added_order in sample.members_by_child(branch) {
    members = in_added_order.sorted_by(at => sample.leaves[at].rank)
    best = members[0]
    siblings.push(Sibling {
      child,
      weight: sample.weight_of(branch, child),
      seen: members.count(at => sample.leaves[at].is_seen),
      unseen: members.filter(at => not sample.leaves[at].is_seen),
      best: (sample.leaves[best].rank, best),
      past_picks: past_picks_of(sample, branch, child),
    })
  }

  // The least of the levels is also the least once each is multiplied by a weight and rounded down.
  levels = siblings.map(sibling => (i128(sibling.past_picks), sibling.weight))
  for edit sibling in siblings {
    due = levels.map(((picks, weight)) => picks * sibling.weight / weight).min()
    sibling.excess = sibling.past_picks - Int(due else panic("it has a level itself"))
    sibling.carried = min(sibling.excess, sample.rate * (sibling.seen + 1))
  }

  siblings
}

fn past_picks_of(sample: Sample, branch: [Text], child: Text?) -> Int {
  sample.past_entries
    .filter(entry => entry.place.first_items(branch.size) == branch)
    .filter(entry => entry.place.get(branch.size) == child)
    .sum(entry => Int(entry.count))
}

// Returns the siblings that still have leaves, furthest behind first.
pub fn furthest_behind_first(siblings: [Sibling]) -> List<Sibling> {
  open = siblings.filter(sibling => not sibling.unseen.is_empty())
  (picks, weight) = share_per_weight(open)
  open.sorted_by(
    sibling => (-scaled_behind(sibling, picks, weight), to_make_up(sibling), sibling.best)
  )
}

// The lesser of the usual fraction and each sibling's (had + 1) / weight.
pub fn share_per_weight(open: [Sibling]) -> (Int, i128) {
  var picks = open.sum(sibling => sibling.had()) + 1, weight = total_weight(open)
  for sibling in open {
    if (sibling.had() + 1) * weight < picks * i128(sibling.weight) {
      picks = sibling.had() + 1
      weight = sibling.weight
    }
  }

  (picks, weight)
}

pub fn is_capped(open: [Sibling]) -> Bool {
  picks = open.sum(sibling => sibling.had()) + 1
  weight = total_weight(open)
  open.any(sibling => scaled_behind(sibling, picks, weight) > weight)
}

pub fn to_make_up(sibling: Sibling) -> Int { sibling.excess - sibling.carried }

// How far it's behind a share of picks * sibling.weight / weight, times `weight` to keep it whole.
pub fn scaled_behind(sibling: Sibling, picks: Int, weight: i128) -> i128 {
  picks * i128(sibling.weight) - sibling.had() * weight
}

pub fn total_weight(siblings: [Sibling]) -> i128 {
  var total: i128 = 0
  for sibling in siblings { total += sibling.weight }
  total
}

pub fn next_pick(sample: Sample) -> Int? {
  var branch = List<Text>()
  loop {
    open = furthest_behind_first(siblings_in(sample, branch))
    chosen = try open.first()
    branch.push(chosen.child else return chosen.unseen[0])
  }
}
