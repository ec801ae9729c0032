// Compares a picker's picks and explanations with those of the plain version, on generated trees.

import spread { Explanation, Standing, Step }
import ./model {
  Sibling, furthest_behind_first, is_capped, next_pick, scaled_behind, share_per_weight,
  siblings_in, to_make_up, total_weight,
}
import ./samples { History, Sample, SmallSample, wide_sample }

test "the picks are those of the plain version" (small: SmallSample) {
  expect_picks(small.sample())
}

test "each explanation gives the plain version's reasons" (small: SmallSample) {
  expect_explanations(small.sample())
}

test "picks and explanations are the plain version's among many siblings too" (seed: u32) {
  // Small weights make for ties, and large ones for near misses.
  sample = wide_sample(seed, most_weight: each(3, 1000, Int.max_value()))
  expect_picks(sample)
  expect_explanations(sample)
}

test "picks and explanations are the plain version's with past picks too" (
  small: SmallSample,
  history: History,
) {
  sample = small.sample().with_history(history)
  expect_picks(sample)
  expect_explanations(sample)
}

test "they're the plain version's with past picks among many siblings too" (seed: u32) {
  (most_weight, most, rate) =
    each((1, 4, 1), (3, 20, 2), (1000, 1000, 30), (Int.max_value(), 1_000_000_000, 100))

  sample = wide_sample(seed, most_weight).with_past_picks(seed, most, rate)
  expect_picks(sample)
  expect_explanations(sample)
}

fn expect_picks(sample: Sample) {
  var picker = sample.tree().picker(), so_far = copy sample
  while next_pick(so_far) is some(expected) {
    expect picker.next() == expected
    so_far.leaves[expected].is_seen = true
  }

  expect picker.next() is none
}

fn expect_explanations(sample: Sample) {
  var picker = sample.tree().picker(), so_far = copy sample
  while next_pick(so_far) is some(expected) {
    (item, why) = picker.next_explained() else panic("the picks ended early")
    leaf = sample.leaves[expected]
    expect item == expected and why.rank == leaf.rank
    expect why.path() == leaf.place
    expect why.steps.size == leaf.place.size + 1
    levels = List.filled_by(why.steps.size, depth => siblings_in(so_far, leaf.place[..depth]))
    for depth, step in why.steps { expect_step(step, levels[depth]) }
    expect_true_words(why, levels, leaf.rank)
    so_far.leaves[expected].is_seen = true
  }

  expect picker.next_explained() is none
}

fn expect_step(step: Step, siblings: [Sibling]) {
  open = furthest_behind_first(siblings)
  expect step.total_weight == total_weight(open)
  expect step.total_seen == open.sum(sibling => sibling.seen)
  expect step.total_carried == open.sum(sibling => sibling.carried)
  expect step.exhausted_count == siblings.size - open.size
  expect step.is_capped == is_capped(open)
  expect_standing(step.chosen, open[0], open)
  match step.reason {
    :only_one_left => expect open.size == 1
    :furthest_behind(runner_up) | :won_tie(runner_up) => {
      expect_standing(runner_up, open[1], open)
      expect (step.reason is :won_tie(_)) == (runner_up.behind == step.chosen.behind)
    }
  }
}

fn expect_standing(standing: Standing, sibling: Sibling, open: [Sibling]) {
  expect standing.branch == sibling.child
  expect standing.weight == sibling.weight
  expect standing.seen == sibling.seen and standing.unseen == sibling.unseen.size
  expect standing.best_rank == sibling.best.0
  expect standing.past_picks == sibling.past_picks
  expect standing.excess == sibling.excess and standing.carried == sibling.carried
  (picks, weight) = share_per_weight(open)
  share = F64(picks) * F64(sibling.weight) / F64(weight)
  expect (standing.behind - (share - F64(sibling.had()))).abs() < 1e-9
  expect standing.behind <= 1.0
}

// Reads a printed explanation as its user would, and checks each thing that it says. `levels` has
// the siblings in each branch on the way down.
fn expect_true_words(why: Explanation, levels: [List<Sibling>], rank: Int) {
  text = "{why}"
  lines = text.lines()

  // Own leaves that never had a sibling need no line.
  own_level = levels[levels.size - 1]
  expect lines.size == levels.size + (if own_level.size > 1 { 1 } else { 0 })
  for depth, line in lines[..lines.size - 1] { expect_true_line(line, levels[depth]) }
  left = furthest_behind_first(own_level)[0].unseen.size
  expect lines[lines.size - 1].starts_with("rank {rank}: first of {left} lea")
}

fn expect_true_line(line: Str, siblings: [Sibling]) {
  open = furthest_behind_first(siblings)
  chosen = open[0]
  run_out = siblings.size - open.size
  expect line.starts_with("{name_of(chosen)}: ")
  expect line.ends_with("had run out") == (run_out > 0)
  expect line.contains("; {run_out} sibling") == (run_out > 0)
  expect line.contains("capped") == is_capped(open)
  expect line.cut_text("; {run_out} sibling").0.ends_with("; shares were capped") == is_capped(open)
  expect line.contains("the only one") == (open.size == 1)
  rival = open.get(1) else return

  seen = open.sum(sibling => sibling.seen)
  weight = total_weight(open)
  carried = open.sum(sibling => sibling.carried)
  (picks, per_weight) = share_per_weight(open)
  ours = scaled_behind(chosen, picks, per_weight)
  theirs = scaled_behind(rival, picks, per_weight)
  end = if carried > 0 { ", carried {chosen.carried} of {carried})" } else { ")" }
  expect line.contains("(weight {chosen.weight} of {weight}, seen {chosen.seen} of {seen}{end}")
  expect_behind_after(line, "{name_of(chosen)}: ", F64(ours) / F64(per_weight))

  is_tie = ours == theirs
  is_by_history = is_tie and to_make_up(chosen) != to_make_up(rival)
  is_by_leaf = is_tie and not is_by_history
  amounts = "less still to make up for, {to_make_up(chosen)} against {to_make_up(rival)}"
  expect line.contains("won a tie with {name_of(rival)}") == is_tie
  expect line.contains("make up for") == is_by_history
  expect line.split(';').any(part => part.ends_with(amounts)) == is_by_history
  expect line.contains("by rank") == (is_by_leaf and chosen.best.0 < rival.best.0)
  expect line.contains("added later") == (is_by_leaf and chosen.best.0 == rival.best.0)
  expect line.contains("next was") == not is_tie
  if not is_tie {
    expect_behind_after(line, "next was {name_of(rival)}, ", F64(theirs) / F64(per_weight))
  }
}

fn name_of(sibling: Sibling) -> Str { sibling.child else "(own leaves)" }

fn expect_behind_after(line: Str, lead: Str, behind: F64) {
  words = (line.cut_text(lead).1 else panic("`{line}` lacks `{lead}`")).words().list()
  expect words[0].to_float() is some(size) and (size - behind.abs()).abs() <= 0.005 + 1e-9
  expect words[1].starts_with(if behind < 0.0 { "ahead" } else { "behind" })
}
