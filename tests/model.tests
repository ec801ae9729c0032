// A slow, plain version of the spec. It keeps no totals, and counts the leaves again at every step.

import spread { Explanation, Standing, Step }
import ./samples { History, Sample, SmallSample, wide_sample }

// A child of a branch, or else the branch's own leaves.
data Sibling {
  child: Text?,
  weight: Int,
  seen: Int,
  unseen: List<Int>,  // Best first.
  best: (Int, Int),   // The rank and position of its best leaf.
  past_picks: Int,
  excess: Int = 0,
  carried: Int = 0,
}

fn Sibling.had(self) -> Int { @seen + @carried }

// Returns the siblings in a branch that have any leaves, seen or not.
fn siblings_in(sample: Sample, branch: [Text]) -> List<Sibling> {
  var siblings = List<Sibling>()
  for child, in_added_order in sample.members_by_child(branch) {
    members = in_added_order.sorted_by(at => sample.leaves[at].rank)
    best = members[0]
    siblings.push(Sibling {
      child,
      weight: sample.weight_of(branch, child),
      seen: members.count(at => sample.leaves[at].is_seen),
      unseen: members.filter(at => not sample.leaves[at].is_seen),
      best: (sample.leaves[best].rank, best),
      past_picks: past_picks_of(sample, branch, child),
    })
  }

  // The least of the levels is also the least once each is multiplied by a weight and rounded down.
  levels = siblings.map(sibling => (i128(sibling.past_picks), sibling.weight))
  for edit sibling in siblings {
    due = levels.map(((picks, weight)) => picks * sibling.weight / weight).min()
    sibling.excess = sibling.past_picks - Int(due else panic("it has a level itself"))
    sibling.carried = min(sibling.excess, sample.rate * (sibling.seen + 1))
  }

  siblings
}

fn past_picks_of(sample: Sample, branch: [Text], child: Text?) -> Int {
  sample.past_entries
    .filter(entry => entry.place.first_items(branch.size) == branch)
    .filter(entry => entry.place.get(branch.size) == child)
    .sum(entry => Int(entry.count))
}

// Returns the siblings that still have leaves, furthest behind first.
fn by_lag(siblings: [Sibling]) -> List<Sibling> {
  open = siblings.filter(sibling => not sibling.unseen.is_empty())
  (picks, weight) = share_per_weight(open)
  open.sorted_by(sibling => (-lag(sibling, picks, weight), to_make_up(sibling), sibling.best))
}

// The lesser of the usual fraction and each sibling's (had + 1) / weight.
fn share_per_weight(open: [Sibling]) -> (Int, i128) {
  var picks = open.sum(sibling => sibling.had()) + 1, weight = total_weight(open)
  for sibling in open {
    if (sibling.had() + 1) * weight < picks * i128(sibling.weight) {
      picks = sibling.had() + 1
      weight = sibling.weight
    }
  }

  (picks, weight)
}

fn is_capped(open: [Sibling]) -> Bool {
  picks = open.sum(sibling => sibling.had()) + 1
  weight = total_weight(open)
  open.any(sibling => lag(sibling, picks, weight) > weight)
}

fn to_make_up(sibling: Sibling) -> Int { sibling.excess - sibling.carried }

// A share is picks * sibling.weight / weight, and multiplying through keeps it whole.
fn lag(sibling: Sibling, picks: Int, weight: i128) -> i128 {
  picks * i128(sibling.weight) - sibling.had() * weight
}

fn total_weight(siblings: [Sibling]) -> i128 {
  var total: i128 = 0
  for sibling in siblings { total += sibling.weight }
  total
}

fn next_pick(sample: Sample) -> Int? {
  var branch = List<Text>()
  loop {
    open = by_lag(siblings_in(sample, branch))
    chosen = try open.first()
    branch.push(chosen.child else return chosen.unseen[0])
  }
}

test "the picks are those of the plain version" (small: SmallSample) {
  expect_picks(small.sample())
}

test "each explanation gives the plain version's reasons" (small: SmallSample) {
  expect_explanations(small.sample())
}

test "picks and explanations are the plain version's among many siblings too" (seed: u32) {
  // Small weights make for ties, and large ones for near misses.
  sample = wide_sample(seed, most_weight: each(3, 1000, Int.max_value()))
  expect_picks(sample)
  expect_explanations(sample)
}

test "picks and explanations are the plain version's with past picks too" (
  small: SmallSample,
  history: History,
) {
  sample = small.sample().with_history(history)
  expect_picks(sample)
  expect_explanations(sample)
}

test "they're the plain version's with past picks among many siblings too" (seed: u32) {
  (most_weight, most, rate) =
    each((1, 4, 1), (3, 20, 2), (1000, 1000, 30), (Int.max_value(), 1_000_000_000, 100))

  sample = wide_sample(seed, most_weight).with_past_picks(seed, most, rate)
  expect_picks(sample)
  expect_explanations(sample)
}

// This takes the counts from the plain version, but nothing about shares.
test "no sibling is passed over once it's due a whole pick" (
  small: SmallSample,
  history: History,
  seed: u32,
) {
  sample = each(
    small.sample(),
    small.sample().with_history(history),
    wide_sample(seed, most_weight: 9).with_past_picks(seed, most: 20, rate: 5),
  )

  expect_of_each_choice(sample, (chosen, open) => {
    open.all(other => chosen.had() * other.weight < (other.had() + 1) * chosen.weight)
  })
}

test "with equal weights, the picks are those that there would be with no cap" (
  small: SmallSample,
  history: History,
  seed: u32,
) {
  sample = each(
    Sample { ..small.sample(), weightings: [] }.with_history(history),
    wide_sample(seed, most_weight: 1).with_past_picks(seed, most: 20, rate: 5),
  )

  expect_of_each_choice(sample, (chosen, open) => {
    picks = open.sum(sibling => sibling.had()) + 1
    first = open.min_by(sibling => {
      (-lag(sibling, picks, open.size), to_make_up(sibling), sibling.best)
    })

    first == chosen
  })
}

// At each level of each pick, `is_right` is given the chosen sibling and all that had leaves left.
fn expect_of_each_choice(sample: Sample, is_right: fn(Sibling, [Sibling]) -> Bool) {
  var so_far = copy sample
  for pick in sample.picks() {
    place = sample.leaves[pick].place
    for depth in 0..=place.size {
      open = siblings_in(so_far, place[..depth]).filter(sibling => not sibling.unseen.is_empty())
      expect open.first_where(sibling => sibling.child == place.get(depth)) is some(chosen)
        and is_right(chosen, open)
    }

    so_far.leaves[pick].is_seen = true
  }
}

fn expect_picks(sample: Sample) {
  var picker = sample.tree().picker(), so_far = copy sample
  while next_pick(so_far) is some(expected) {
    expect picker.next() == expected
    so_far.leaves[expected].is_seen = true
  }

  expect picker.next() is none
}

fn expect_explanations(sample: Sample) {
  var picker = sample.tree().picker(), so_far = copy sample
  while next_pick(so_far) is some(expected) {
    (item, why) = picker.next_explained() else panic("the picks ended early")
    leaf = sample.leaves[expected]
    expect item == expected and why.rank == leaf.rank
    expect why.path() == leaf.place
    expect why.steps.size == leaf.place.size + 1
    levels = List.filled_by(why.steps.size, depth => siblings_in(so_far, leaf.place[..depth]))
    for depth, step in why.steps { expect_step(step, levels[depth]) }
    expect_true_words(why, levels, leaf.rank)
    so_far.leaves[expected].is_seen = true
  }

  expect picker.next_explained() is none
}

fn expect_step(step: Step, siblings: [Sibling]) {
  open = by_lag(siblings)
  expect step.total_weight == total_weight(open)
  expect step.total_seen == open.sum(sibling => sibling.seen)
  expect step.total_carried == open.sum(sibling => sibling.carried)
  expect step.exhausted_count == siblings.size - open.size
  expect step.is_capped == is_capped(open)
  expect_standing(step.chosen, open[0], open)
  match step.reason {
    :only_one_left => expect open.size == 1
    :furthest_behind(runner_up) | :won_tie(runner_up) => {
      expect_standing(runner_up, open[1], open)
      expect (step.reason is :won_tie(_)) == (runner_up.behind == step.chosen.behind)
    }
  }
}

fn expect_standing(standing: Standing, sibling: Sibling, open: [Sibling]) {
  expect standing.branch == sibling.child
  expect standing.weight == sibling.weight
  expect standing.seen == sibling.seen and standing.unseen == sibling.unseen.size
  expect standing.best_rank == sibling.best.0
  expect standing.past_picks == sibling.past_picks
  expect standing.excess == sibling.excess and standing.carried == sibling.carried
  (picks, weight) = share_per_weight(open)
  share = F64(picks) * F64(sibling.weight) / F64(weight)
  expect (standing.behind - (share - F64(sibling.had()))).abs() < 1e-9
  expect standing.behind <= 1.0
}

// Reads a printed explanation as its user would, and checks each thing that it says. `levels` has
// the siblings in each branch on the way down.
fn expect_true_words(why: Explanation, levels: [List<Sibling>], rank: Int) {
  text = "{why}"
  lines = text.lines()

  // Own leaves that never had a sibling need no line.
  own_level = levels[levels.size - 1]
  expect lines.size == levels.size + (if own_level.size > 1 { 1 } else { 0 })
  for depth, line in lines[..lines.size - 1] { expect_true_line(line, levels[depth]) }
  left = by_lag(own_level)[0].unseen.size
  expect lines[lines.size - 1].starts_with("rank {rank}: first of {left} lea")
}

fn expect_true_line(line: Str, siblings: [Sibling]) {
  open = by_lag(siblings)
  chosen = open[0]
  run_out = siblings.size - open.size
  expect line.starts_with("{name_of(chosen)}: ")
  expect line.ends_with("had run out") == (run_out > 0)
  expect line.contains("; {run_out} sibling") == (run_out > 0)
  expect line.contains("capped") == is_capped(open)
  expect line.cut_text("; {run_out} sibling").0.ends_with("; shares were capped") == is_capped(open)
  expect line.contains("the only one") == (open.size == 1)
  rival = open.get(1) else return

  seen = open.sum(sibling => sibling.seen)
  weight = total_weight(open)
  carried = open.sum(sibling => sibling.carried)
  (picks, per_weight) = share_per_weight(open)
  ours = lag(chosen, picks, per_weight)
  theirs = lag(rival, picks, per_weight)
  end = if carried > 0 { ", carried {chosen.carried} of {carried})" } else { ")" }
  expect line.contains("(weight {chosen.weight} of {weight}, seen {chosen.seen} of {seen}{end}")
  expect_lag_after(line, "{name_of(chosen)}: ", F64(ours) / F64(per_weight))

  is_tie = ours == theirs
  is_by_history = is_tie and to_make_up(chosen) != to_make_up(rival)
  is_by_leaf = is_tie and not is_by_history
  amounts = "less still to make up for, {to_make_up(chosen)} against {to_make_up(rival)}"
  expect line.contains("won a tie with {name_of(rival)}") == is_tie
  expect line.contains("make up for") == is_by_history
  expect line.split(';').any(part => part.ends_with(amounts)) == is_by_history
  expect line.contains("by rank") == (is_by_leaf and chosen.best.0 < rival.best.0)
  expect line.contains("added later") == (is_by_leaf and chosen.best.0 == rival.best.0)
  expect line.contains("next was") == not is_tie
  if not is_tie {
    expect_lag_after(line, "next was {name_of(rival)}, ", F64(theirs) / F64(per_weight))
  }
}

fn name_of(sibling: Sibling) -> Str { sibling.child else "(own leaves)" }

fn expect_lag_after(line: Str, lead: Str, behind: F64) {
  words = (line.cut_text(lead).1 else panic("`{line}` lacks `{lead}`")).words().list()
  expect words[0].to_float() is some(size) and (size - behind.abs()).abs() <= 0.005 + 1e-9
  expect words[1].starts_with(if behind < 0.0 { "ahead" } else { "behind" })
}
