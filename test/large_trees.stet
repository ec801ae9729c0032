// The weights and past picks that test/large.stet and slow/times.stet give to their wide trees,
// whose branches are named by their numbers, from 0 up.

import spread { CatchUpRate, PastPicks, Tree, Weight }

pub const million = 1_000_000

// These give each number below `limit` once, in a jumbled order that's the same on every run, and
// then start again. Any prime step would do that isn't a factor of the limit. The two steps differ
// so that a branch's weight says nothing about its past picks.
pub fn jumbled(n: Int, limit: Int) -> Int { n * 7919 % limit }
fn jumbled_differently(n: Int, limit: Int) -> Int { n * 104_729 % limit }

// The limit is just over a million, so no two are the same, and the branches keep overtaking each
// other.
pub fn weight_of(branch: Int) -> Weight { Weight(1 + jumbled(branch, limit: 1_000_003)) }

// The first branch has none, and each count is shared by about one branch in a thousand.
pub fn past_picks_of(branch: Int) -> PastPicks {
  PastPicks(jumbled_differently(branch, limit: 1009))
}

pub fn with_weights(take tree: Tree<Int>, branch_count: Int) -> Tree<Int> {
  for n in 0..branch_count { tree.set_weight(["{n}"], weight_of(n)) }
  tree
}

pub fn with_past_picks(take tree: Tree<Int>, branch_count: Int, rate: CatchUpRate) -> Tree<Int> {
  for n in 0..branch_count { tree.add_past_picks(["{n}"], past_picks_of(n)) }
  tree.set_catch_up_rate(rate)
  tree
}
