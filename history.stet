// The rule that says how many of its past picks each sibling has to make up for.
//
// Past picks that are in proportion to the weights need no making up for. So the sibling with the
// fewest for its weight sets a level, and only what's above that level is an excess.

part proofs/history

import ./contender { CatchUpRate, Contender, has_only_new_counts }
import ./fraction { ExactFraction, Fraction, is_at_most, lesser }

// Gives each of a branch's contenders its excess, and the rate at which it will carry that.
pub fn set_excesses(edit siblings: List<Contender>, rate: CatchUpRate) {
  claim siblings == with_excesses(old siblings, rate)

  level = level_of(siblings)
  for edit sibling in siblings {
    sibling.excess = excess_over(level, sibling)
    sibling.rate = rate
  }
}

// Those that have run out count too. Otherwise a list that's resumed would have another level.
fn level_of(siblings: [Contender]) -> Fraction? {
  claim result?.exact() == level_in(siblings)

  var least: Fraction? = none
  for at, sibling in siblings {
    invariant least?.exact() == level_in(siblings[..at])

    if not sibling.holds_leaves() { continue }
    own = Fraction { picks: sibling.past_picks, weight: sibling.weight }
    least = if least is some(earlier) { earlier.min(own) } else { own }
  }

  least
}

fn excess_over(level: Fraction?, sibling: Contender) -> Int {
  if sibling.past_picks == 0 or not sibling.holds_leaves() { return 0 }
  least = level else panic("there's a level if any sibling holds a leaf")
  sibling.past_picks - Int(least.picks * i128(sibling.weight) / least.weight)
}

// The claims are written in terms of these definitions, whose arithmetic is exact.

pub spec fn has_a_leaf(sibling: Contender) -> Bool { sibling.seen + sibling.unseen > 0 }

spec fn past_per_weight(sibling: Contender) -> ExactFraction {
  ExactFraction { picks: sibling.past_picks, weight: sibling.weight }
}

// The least past picks over weight, of the siblings that hold any leaf.
pub spec fn level_in(all: [Contender]) -> ExactFraction? {
  opaque

  claim if result is some(level) {
    level.picks >= 0
      and level.weight > 0
      and (any c in all { has_a_leaf(c) and level == past_per_weight(c) })
      and every c in all {
        if has_a_leaf(c) { is_at_most(level, past_per_weight(c)) }
      }
  } else {
    every c in all { not has_a_leaf(c) }
  }

  last = all.last() else return none
  earlier = level_in(all[..all.size - 1])
  if not has_a_leaf(last) { return earlier }
  if earlier is some(level) { lesser(level, past_per_weight(last)) } else { past_per_weight(last) }
}

pub spec fn excess_at(all: [Contender], at: Int) -> Int {
  opaque

  require 0 <= at < all.size
  claim 0 <= result <= all[at].past_picks

  sibling = all[at]
  if level_in(all) is some(level) and has_a_leaf(sibling) {
    sibling.past_picks - level.picks * sibling.weight / level.weight
  } else {
    0
  }
}

pub spec fn are_in_proportion(all: [Contender]) -> Bool {
  every a in all {
    every b in all {
      if has_a_leaf(a) and has_a_leaf(b) { a.past_picks * b.weight == b.past_picks * a.weight }
    }
  }
}

// Past picks that are in proportion to the weights leave nothing to make up for.
pub proof fn proportion_leaves_no_excess(all: [Contender], at: Int) {
  require 0 <= at < all.size, are_in_proportion(all)
  claim excess_at(all, at) == 0
}

pub spec fn with_excesses(all: [Contender], rate: CatchUpRate) -> [Contender] {
  opaque

  claim result.size == all.size
  claim every at, c in result {
    c == Contender { ..all[at], excess: excess_at(all, at), rate }
  }

  range_list(0, all.size).map(at => Contender { ..all[at], excess: excess_at(all, at), rate })
}

// A contender as it was before its excess was set.
pub spec fn bare(contender: Contender) -> Contender {
  Contender { ..contender, excess: 0, rate: 1 }
}

// Whether each has the excess and the rate that `set_excesses` would give it.
pub spec fn has_excesses(all: [Contender], rate: Int) -> Bool {
  opaque
  every at, c in all { c.excess == excess_at(all, at) and c.rate == rate }
}
