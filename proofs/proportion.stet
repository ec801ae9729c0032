// Why past picks that are in proportion to the weights change no pick. They leave no excess, so
// nothing is carried and nothing is left to make up for.

part of spread

proof fn leads_as_without_history(all: [Contender], rate: Int, at: Int) {
  require has_excesses(all, rate), are_in_proportion(all), is_furthest_behind(all, at)
  claim is_furthest_behind(without_history(all), at)

  has_nothing_to_make_up(all, rate)
  same_one_leads(all, without_history(all), at)
}

proof fn same_but_for_history<Item: Owned>(a: Tree<Item>, b: Tree<Item>, id: Int) {
  require a.differs_only_in_history(b), 0 <= id < a.branches.size
  claim a.order() == b.order() and identical(a.ranked(), b.ranked())
  claim have_same_counts(a.siblings(id), b.siblings(id))

  prove every at in 0..a.siblings(id).size {
    a.sibling(id, at) == Contender { ..b.sibling(id, at), past_picks: a.sibling(id, at).past_picks }
  } by {
    prove every branch in 0..a.branches.size { a.is_in(branch, id, at) == b.is_in(branch, id, at) }
  }
}

spec fn have_same_counts(a: [Contender], b: [Contender]) -> Bool {
  a.size == b.size and every at in 0..a.size {
    a[at].weight == b[at].weight
      and a[at].seen == b[at].seen
      and a[at].unseen == b[at].unseen
      and a[at].precedence == b[at].precedence
  }
}

proof fn same_totals(a: [Contender], b: [Contender]) {
  require have_same_counts(a, b), has_no_excess(a), has_no_excess(b)
  claim open_seen(a) == open_seen(b) and open_weight(a) == open_weight(b)
  claim open_carried(a) == open_carried(b) and cap_in(a) == cap_in(b)

  if a.size > 0 { same_totals(a[..a.size - 1], b[..b.size - 1]) }
}

proof fn same_one_leads(a: [Contender], b: [Contender], at: Int) {
  require have_same_counts(a, b), has_no_excess(a), has_no_excess(b), is_furthest_behind(a, at)
  claim is_furthest_behind(b, at)

  same_totals(a, b)
  prove pace_in(a) == pace_in(b)
  prove every other in 0..a.size { not goes_before(b[other], b[at], pace_in(b)) } by {
    prove not goes_before(a[other], a[at], pace_in(a))
  }
}

proof fn has_nothing_to_make_up(all: [Contender], rate: Int) {
  require has_excesses(all, rate), are_in_proportion(all)
  claim has_no_excess(all)

  // Each one is exactly at the level.
  prove every at, c in all { c.excess == 0 } by { proportion_leaves_no_excess(all, at) }
}

proof fn same_leader<Item: Owned>(a: Tree<Item>, b: Tree<Item>, id: Int) {
  require a.differs_only_in_history(b), a.is_in_proportion(), b.is_in_proportion()
  require 0 <= id < a.branches.size
  claim if a.leader(id) is some(at) { b.leader(id) == at }

  at = a.leader(id) else return
  same_but_for_history(a, b, id)
  has_nothing_to_make_up(a.siblings(id), a.rate)
  has_nothing_to_make_up(b.siblings(id), b.rate)  // And likewise in the other tree.
  same_one_leads(a.siblings(id), b.siblings(id), at)
  only_one_leads(b, id, at)
}

proof fn same_way_down<Item: Owned>(a: Tree<Item>, b: Tree<Item>, id: Int) {
  require a.differs_only_in_history(b), a.is_in_proportion(), b.is_in_proportion()
  require 0 <= id < a.branches.size
  claim a.next_below(id) == b.next_below(id)
  decreases a.branches.size - id

  same_leader(a, b, id)  // If either tree has a leader here, the other has the same one.
  same_leader(b, a, id)
  if a.leader(id) is some(at) and at > 0 { same_way_down(a, b, a.child(id, at)) }
}

proof fn stays_in_proportion<Item: Owned>(tree: Tree<Item>, place: Int) {
  require tree.is_in_proportion(), 0 <= place < tree.leaves.size, not tree.ranked()[place].is_seen

  spec later = tree.with_seen(tree.order()[place])
  claim later.is_in_proportion()

  prove every id in 0..tree.branches.size { are_in_proportion(later.siblings(id)) } by {
    seeing_is_counted_once(tree, place, id)
    prove has_same_past(tree.siblings(id), later.siblings(id))
  }
}
