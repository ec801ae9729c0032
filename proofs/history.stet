// Why the excesses depend on the past picks and the weights, and not on which leaves were seen.

part of history

pub spec fn has_same_past(a: [Contender], b: [Contender]) -> Bool {
  a.size == b.size and every at in 0..a.size {
    a[at].past_picks == b[at].past_picks
      and a[at].weight == b[at].weight
      and has_a_leaf(a[at]) == has_a_leaf(b[at])
  }
}

proof fn same_level(a: [Contender], b: [Contender]) {
  require has_same_past(a, b)
  claim level_in(a) == level_in(b)

  // Each sibling in turn lowers both levels, or neither.
  if a.size > 0 { same_level(a[..a.size - 1], b[..b.size - 1]) }
}

pub proof fn same_excesses(a: [Contender], b: [Contender]) {
  require has_same_past(a, b)
  claim every at in 0..a.size { excess_at(a, at) == excess_at(b, at) }

  same_level(a, b)  // An excess depends on the other siblings only through the level.
}

pub proof fn excesses_are_set(all: [Contender], rate: CatchUpRate) {
  claim has_excesses(with_excesses(all, rate), rate)

  same_excesses(all, with_excesses(all, rate))  // Setting them doesn't move the level.
}

pub proof fn excesses_are_settled(a: [Contender], b: [Contender], rate: Int) {
  require has_excesses(a, rate), has_excesses(b, rate), a.size == b.size
  require every at in 0..a.size { bare(a[at]) == bare(b[at]) }
  claim a == b

  same_excesses(a, b)  // That leaves no field to differ in.
}

// Whether the only change is to how many of their leaves have been seen.
pub spec fn is_recount(before: [Contender], after: [Contender]) -> Bool {
  after.size == before.size and every at in 0..before.size {
    has_only_new_counts(before[at], after[at])
      and after[at].seen + after[at].unseen == before[at].seen + before[at].unseen
  }
}

pub proof fn excesses_stay(before: [Contender], after: [Contender], rate: Int) {
  require has_excesses(before, rate), is_recount(before, after)
  claim has_excesses(after, rate)

  same_excesses(before, after)
}
