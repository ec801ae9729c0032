// The rule that keeps every sibling within one pick of its share.
//
// Without it, a sibling that's far ahead would raise the others' shares, and a heavy one's most. So
// the heavy one would get every pick, while a light one that had had none went on waiting.

part proofs/cap

import ./contender { Contender, had_by, is_pick_at }
import ./fraction { ExactFraction, Fraction, can_follow, is_at_most, lesser }

// The pace at which a contender would be one pick behind. This is a Fraction in half the space,
// since it only needs one contender's weight. Every game of a bracket keeps and compares one, so a
// whole Fraction would make picks slower.
pub data Cap { picks: Int, weight: Int } where picks >= 1 and weight >= 0

// One over zero is above every pace.
const no_cap = Cap { picks: 1, weight: 0 }

pub fn Cap.of(contender: Contender) -> Cap {
  claim result.exact() == cap_of(contender)

  if contender.is_exhausted() { return no_cap }
  Cap { picks: contender.had() + 1, weight: contender.weight }
}

pub fn Cap.least_of(contenders: [Contender]) -> Cap {
  claim result.exact() == cap_in(contenders)

  var least = no_cap
  for at, contender in contenders {
    invariant least.exact() == cap_in(contenders[..at])

    if not contender.is_exhausted() { least = least.min(Cap.of(contender)) }
  }

  least
}

pub fn Cap.fraction(self) -> Fraction { Fraction { picks: @picks, weight: @weight } }

pub fn Cap.min(self, other: Cap) -> Cap {
  claim result.exact() == lesser(@exact(), other.exact())

  if other.fraction().is_below(@fraction()) { other } else { self }
}

// The claims are written in terms of these definitions, whose arithmetic is exact.

pub spec fn Cap.exact(self) -> ExactFraction { ExactFraction { picks: @picks, weight: @weight } }

pub spec fn cap_of(contender: Contender) -> ExactFraction {
  if contender.unseen == 0 { return no_cap.exact() }
  ExactFraction { picks: had_by(contender) + 1, weight: contender.weight }
}

// The least (had + 1) / weight of the siblings that still have leaves.
pub spec fn cap_in(all: [Contender]) -> ExactFraction {
  opaque

  claim is_cap(result)
  claim result == no_cap.exact() or any c in all { c.unseen > 0 and result == cap_of(c) }

  last = all.last() else return no_cap.exact()
  lesser(cap_in(all[..all.size - 1]), cap_of(last))
}

spec fn is_cap(cap: ExactFraction) -> Bool { cap.picks >= 1 and cap.weight >= 0 }
