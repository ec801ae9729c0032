// A slow, plain version of the spec. It keeps no totals, and counts the leaves again at every step.

import spread { Standing, Step }
import ./samples { Sample, SmallSample, wide_sample }

// A child of a branch, or else the branch's own leaves.
data Sibling {
  child: Text?,
  weight: Int,
  seen: Int,
  unseen: List<Int>,  // Best first.
  best: (Int, Int),   // The rank and position of its best leaf.
}

// Returns the siblings in a branch that have any leaves, seen or not.
fn siblings_in(sample: Sample, branch: [Text]) -> List<Sibling> {
  var siblings = List<Sibling>()
  for child, in_added_order in sample.members_by_child(branch) {
    members = in_added_order.sorted_by(at => sample.leaves[at].rank)
    best = members[0]
    siblings.push(Sibling {
      child,
      weight: weight_of(sample, branch, child),
      seen: members.count(at => sample.leaves[at].is_seen),
      unseen: members.filter(at => not sample.leaves[at].is_seen),
      best: (sample.leaves[best].rank, best),
    })
  }

  siblings
}

fn weight_of(sample: Sample, branch: [Text], child: Text?) -> Int {
  var place = copy branch
  if child is some(name) { place.push(name) }
  given = sample.weightings.filter(w => w.place == place and w.is_own_leaves == (child is none))
  in_turn = given.sorted_by(weighting => sample.turn_of(weighting))
  in_turn.last()?.weight else 1
}

// Returns the siblings that still have leaves, furthest behind first.
fn by_lag(siblings: [Sibling]) -> List<Sibling> {
  open = siblings.filter(sibling => not sibling.unseen.is_empty())
  picks = open.sum(sibling => sibling.seen) + 1
  weight = total_weight(open)

  // A share is picks * sibling.weight / weight, and multiplying through keeps it whole.
  open.sorted_by(sibling => (sibling.seen * weight - picks * i128(sibling.weight), sibling.best))
}

fn total_weight(siblings: [Sibling]) -> i128 {
  var total: i128 = 0
  for sibling in siblings { total += sibling.weight }
  total
}

fn next_pick(sample: Sample) -> Int? {
  var branch = List<Text>()
  loop {
    open = by_lag(siblings_in(sample, branch))
    chosen = try open.first()
    branch.push(chosen.child else return chosen.unseen[0])
  }
}

test "the picks are those of the plain version" (small: SmallSample) {
  expect_picks(small.sample())
}

test "each explanation gives the plain version's reasons" (small: SmallSample) {
  expect_explanations(small.sample())
}

test "picks and explanations are the plain version's among many siblings too" (seed: u32) {
  // Small weights make for ties, and large ones for near misses.
  sample = wide_sample(seed, most_weight: each(3, 1000, Int.max_value()))
  expect_picks(sample)
  expect_explanations(sample)
}

fn expect_picks(sample: Sample) {
  var picker = sample.tree().picker(), so_far = copy sample
  while next_pick(so_far) is some(expected) {
    expect picker.next() == expected
    so_far.leaves[expected].is_seen = true
  }

  expect picker.next() is none
}

fn expect_explanations(sample: Sample) {
  var picker = sample.tree().picker(), so_far = copy sample
  while next_pick(so_far) is some(expected) {
    (item, why) = picker.next_explained() else panic("the picks ended early")
    leaf = sample.leaves[expected]
    expect item == expected and why.rank == leaf.rank
    expect why.path() == leaf.place
    expect why.steps.size == leaf.place.size + 1
    for depth, step in why.steps { expect_step(step, siblings_in(so_far, leaf.place[..depth])) }
    so_far.leaves[expected].is_seen = true
  }

  expect picker.next_explained() is none
}

fn expect_step(step: Step, siblings: [Sibling]) {
  open = by_lag(siblings)
  expect step.total_weight == total_weight(open)
  expect step.total_seen == open.sum(sibling => sibling.seen)
  expect step.exhausted_count == siblings.size - open.size
  expect_standing(step.chosen, open[0], step)
  match step.reason {
    :only_one_left => expect open.size == 1
    :furthest_behind(runner_up) | :won_tie(runner_up) => {
      expect_standing(runner_up, open[1], step)
      expect (step.reason is :won_tie(_)) == (runner_up.behind == step.chosen.behind)
    }
  }
}

fn expect_standing(standing: Standing, sibling: Sibling, step: Step) {
  expect standing.branch == sibling.child
  expect standing.weight == sibling.weight
  expect standing.seen == sibling.seen and standing.unseen == sibling.unseen.size
  share = F64(step.total_seen + 1) * F64(sibling.weight) / F64(step.total_weight)
  expect (standing.behind - (share - F64(sibling.seen))).abs() < 1e-9
}
