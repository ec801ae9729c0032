// Why caps can be combined in any grouping, and why a pick never lowers the pace.

part of cap

pub proof fn cap_is_least(all: [Contender]) {
  claim every c in all { is_at_most(cap_in(all), cap_of(c)) }

  last = all.last() else return
  spec earlier = all[..all.size - 1]
  cap_is_least(earlier)
}

proof fn lesser_regroups(a: ExactFraction, b: ExactFraction, c: ExactFraction) {
  require is_cap(a), is_cap(b), is_cap(c)
  claim lesser(lesser(a, b), c) == lesser(a, lesser(b, c))
}

pub proof fn cap_in_both(left: [Contender], right: [Contender]) {
  claim cap_in(left + right) == lesser(cap_in(left), cap_in(right))

  last = right.last() else return
  spec earlier = right[..right.size - 1]
  cap_in_both(left, earlier)
  lesser_regroups(cap_in(left), cap_in(earlier), cap_of(last))
}

pub proof fn pick_raises_cap(before: [Contender], after: [Contender], at: Int) {
  require is_pick_at(before, after, at)
  claim is_at_most(cap_in(before), cap_in(after))

  cap_is_least(before)
  prove is_at_most(cap_of(before[at]), cap_of(after[at]))
}

// The lesser of two fractions can't fall if neither does.
pub proof fn limit_rises(
  last_cap: ExactFraction,
  cap: ExactFraction,
  last: ExactFraction,
  usual: ExactFraction,
) {
  require is_cap(last_cap), is_cap(cap)
  require is_at_most(last_cap, cap), can_follow(last, usual), last.picks >= 1, usual.picks >= 1
  claim can_follow(lesser(last, last_cap), lesser(usual, cap))
}

pub proof fn stays_out_of_the_way(
  last_cap: ExactFraction,
  cap: ExactFraction,
  usual: ExactFraction,
) {
  require is_cap(last_cap), is_cap(cap)
  require is_at_most(last_cap, cap), usual.weight >= 0, usual.picks >= 1
  claim if is_at_most(usual, last_cap) { is_at_most(usual, cap) }
}
