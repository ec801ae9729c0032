// The rules that must always hold, tested on what a caller gets from generated trees.

import spread { CatchUpRate, PastPicks }
import ./model { Sibling, scaled_behind, siblings_in, to_make_up }
import ./samples { History, PastEntry, Place, Sample, Small, SmallSample, wide_sample }

test "every unseen leaf is yielded exactly once, and no seen one is" (
  small: SmallSample,
  history: History,
) {
  sample = each(small.sample(), small.sample().with_history(history))
  unseen = List.filled_by(sample.leaves.size, at => at).filter(at => not sample.leaves[at].is_seen)
  expect sample.picks().sorted() == unseen
}

test "sibling leaves keep their rank order" (small: SmallSample, history: History) {
  sample = each(small.sample(), small.sample().with_history(history))
  picks = sample.picks()
  for at, later in picks {
    for earlier in picks[..at] {
      if sample.leaves[earlier].place == sample.leaves[later].place {
        expect (sample.leaves[earlier].rank, earlier) < (sample.leaves[later].rank, later)
      }
    }
  }
}

test "equal siblings that still have leaves are within one pick" (places: List<(Place, Small)>) {
  expect_of_each_pair(equal_and_unseen(places), (most, n) => most - n <= 1)
}

test "history never shuts a branch out" (places: List<(Place, Small)>, history: History) {
  sample = equal_and_unseen(places).with_history(history)
  expect_of_each_pair(sample, (most, n) => most <= (sample.rate + 1) * (n + 1))
}

fn equal_and_unseen(places: [(Place, Small)]) -> Sample {
  leaves = places.map(((place, rank)) => (place, rank, false))
  SmallSample { leaves, weightings: [] }.sample()
}

// At each level after each pick, `is_right` is given the seen leaves of any two siblings that still
// have leaves.
fn expect_of_each_pair(sample: Sample, is_right: fn(Int, Int) -> Bool) {
  var so_far = copy sample
  for pick in sample.picks() {
    so_far.leaves[pick].is_seen = true
    place = sample.leaves[pick].place
    for depth in 0..=place.size {
      counts = counts_of_open_siblings(so_far, place[..depth])
      expect counts.all(a => counts.all(b => is_right(a, b)))
    }
  }
}

fn counts_of_open_siblings(sample: Sample, branch: [Text]) -> List<Int> {
  sample.members_by_child(branch).filter_map((_, members) => {
    seen = members.count(at => sample.leaves[at].is_seen)
    if seen < members.size { some(seen) } else { none }
  })
}

// This takes the counts from the plain version, but nothing about shares.
test "no sibling is passed over once it's due a whole pick" (
  small: SmallSample,
  history: History,
  seed: u32,
) {
  sample = each(
    small.sample(),
    small.sample().with_history(history),
    wide_sample(seed, most_weight: 9).with_past_picks(seed, most: 20, rate: 5),
  )

  expect_of_each_choice(sample, (chosen, open) => {
    open.all(other => chosen.had() * other.weight < (other.had() + 1) * chosen.weight)
  })
}

test "with equal weights, the picks are those that there would be with no cap" (
  small: SmallSample,
  history: History,
  seed: u32,
) {
  sample = each(
    Sample { ..small.sample(), weightings: [] }.with_history(history),
    wide_sample(seed, most_weight: 1).with_past_picks(seed, most: 20, rate: 5),
  )

  expect_of_each_choice(sample, (chosen, open) => {
    picks = open.sum(sibling => sibling.had()) + 1
    first = open.min_by(sibling => {
      (-scaled_behind(sibling, picks, open.size), to_make_up(sibling), sibling.best)
    })

    first == chosen
  })
}

// At each level of each pick, `is_right` is given the chosen sibling and all that had leaves left.
fn expect_of_each_choice(sample: Sample, is_right: fn(Sibling, [Sibling]) -> Bool) {
  var so_far = copy sample
  for pick in sample.picks() {
    place = sample.leaves[pick].place
    for depth in 0..=place.size {
      open = siblings_in(so_far, place[..depth]).filter(sibling => not sibling.unseen.is_empty())
      expect open.first_where(sibling => sibling.child == place.get(depth)) is some(chosen)
        and is_right(chosen, open)
    }

    so_far.leaves[pick].is_seen = true
  }
}

test "with no past picks, the rate changes no pick" (small: SmallSample, rate: CatchUpRate) {
  expect Sample { ..small.sample(), rate }.picks() == small.sample().picks()
}

test "past picks that are in proportion at every level change no pick" (
  small: SmallSample,
  seed: u32,
  total: PastPicks,
  rate: CatchUpRate,
) {
  sample = each(small.sample(), wide_sample(seed, most_weight: 3))
  expect sample.with_history_in_proportion(each(total, 1_000_000), rate).picks() == sample.picks()
}

test "asking for more never changes the picks already made" (
  small: SmallSample,
  history: History,
  sizes: List<Small>,
) {
  sample = each(small.sample(), small.sample().with_history(history))
  var picker = sample.tree().picker(), picks = List<Int>(), asked = 0
  all = sample.picks()
  for size in sizes {
    picks.append(picker.next_batch(size))
    asked += size
    expect picks == all.first_items(asked)
  }
}

test "a new picker carries on where an old one stopped, if its picks are seen" (
  small: SmallSample,
  history: History,
) {
  sample = each(small.sample(), small.sample().with_history(history))
  picks = sample.picks()
  var later = copy sample
  for at, pick in picks {
    later.leaves[pick].is_seen = true
    expect later.picks() == picks[at + 1..]
  }
}

type Call = next | next_batch(Small) | next_explained | start_again

// The proof of carrying on is about a tree whose branches were made in the same order, and here
// they may not be.
test "any mix of calls and new pickers gives the same list" (seed: u32, calls: List<Call>) {
  var sample = wide_sample(seed, most_weight: 3)
  if each(false, true) { sample = sample.with_past_picks(seed, most: 9, rate: 2) }
  all = sample.picks()
  var picker = sample.tree().picker(), picks = List<Int>()
  for call in calls {
    match call {
      :next => if picker.next() is some(item) { picks.push(item) }
      :next_batch(size) => picks.append(picker.next_batch(size))
      :next_explained => if picker.next_explained() is some((item, _)) { picks.push(item) }
      :start_again => {
        for pick in picks { sample.leaves[pick].is_seen = true }
        picker = with_leaves_last(sample).tree().picker()
      }
    }
  }

  expect picks + (take picker).list() == all
}

fn with_leaves_last(sample: Sample) -> Sample {
  var weightings = sample.weightings.sorted_by(weighting => sample.turn_of(weighting))
  for edit weighting in weightings { weighting.leaves_before = 0 }
  past_entries =
    sample.past_entries.reversed().map(entry => PastEntry { ..entry, leaves_before: 0 })
  Sample { ..sample, weightings, past_entries }
}
