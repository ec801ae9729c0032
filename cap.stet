// The rule that keeps every sibling within one pick of its share.
//
// Without it, a sibling that's far ahead would raise the others' shares, and a heavy one's most. So
// the heavy one would get every pick, while a light one that had had none went on waiting.

part proofs/cap

import ./contender { Contender, Pace, can_follow, had_by, is_pick_at }

// The pace at which a contender would be one pick behind. It's a fraction too, but half the size of
// a Pace, since every game of a bracket has one.
pub data Cap { picks: Int, weight: Int } where picks >= 1 and weight >= 0

// One over zero is above every pace.
pub const no_cap = Cap { picks: 1, weight: 0 }

pub fn Cap.of(contender: Contender) -> Cap {
  claim result == cap_of(contender)

  if contender.is_exhausted() { return no_cap }
  Cap { picks: contender.seen + contender.carried() + 1, weight: contender.weight }
}

pub fn Cap.min(self, other: Cap) -> Cap {
  claim result == lower(self, other)

  if i128(other.picks) * @weight < i128(@picks) * other.weight { other } else { self }
}

pub fn Cap.is_below(self, pace: Pace) -> Bool { @picks * pace.weight < i128(pace.picks) * @weight }

// The lesser of the usual pace and the cap.
pub fn Cap.limit(self, usual: Pace) -> Pace {
  claim result == limited(self, usual)

  if @is_below(usual) { Pace { picks: @picks, weight: @weight } } else { usual }
}

// The claims are written in terms of these definitions, whose arithmetic is exact.

pub spec fn cap_of(contender: Contender) -> Cap {
  if contender.unseen == 0 { return no_cap }
  Cap { picks: had_by(contender) + 1, weight: contender.weight }
}

pub spec fn is_at_most(a: Cap, b: Cap) -> Bool { a.picks * b.weight <= b.picks * a.weight }

pub spec fn lower(a: Cap, b: Cap) -> Cap {
  if is_at_most(a, b) { a } else { b }
}

pub spec fn limited(cap: Cap, usual: Pace) -> Pace {
  if cap.picks * usual.weight >= usual.picks * cap.weight { return usual }
  Pace { picks: cap.picks, weight: cap.weight }
}

// The least (had + 1) / weight of the siblings that still have leaves.
pub spec fn cap_in(all: [Contender]) -> Cap {
  opaque

  claim result == no_cap or any c in all { c.unseen > 0 and result == cap_of(c) }

  last = all.last() else return no_cap
  lower(cap_in(all[..all.size - 1]), cap_of(last))
}
