// Turns a Tree into a Picker, and walks from the root to a leaf for each pick.

part of spread

// Yields a tree's leaves, one at a time.
pub type Picker<Item: Owned> {
  // A branch's contenders are its children, and its own leaves, which compete together under the
  // branch's own id.
  shares: List<Shares>,
  queues: List<Deque<Leaf<Item>>>,  // Each branch's own leaves that are still to come, in order.
  names: List<Text>,
  ranks: List<Int>,  // Every leaf's rank, in order. A contender's precedence is a position here.
  tree: ProofOnly<Tree<Item>>,  // The tree that it lists, with the picks so far marked as seen.
}
  claim is_linked(@shares, @tree.homes) and adds_up(@shares, @tree.homes, none)
  claim matches_queues(@shares, @queues) and are_queues_of(@queues, @tree)
  claim are_shares_of(@shares, @tree) and are_names_of(@names, @tree.branches)
  claim @ranks == @tree.ranks_in_order()

// Starts listing the leaves. Later changes to the tree don't affect the picker.
pub fn Tree.picker(take self) -> Picker<Item> {
  claim identical(result.tree, old self) and identical(result.remaining(), (old self).listing())

  spec tree = self
  Tree { branches, leaves, rate, homes } = take self
  ranked = in_rank_order(leaves)
  proof stable_sort_is_ranked(tree, ranked)
  ranks = ranked.map(leaf => leaf.rank)
  (queues, own_leaves) = deal_to_branches(ranked, branches)
  shares = shares_of(branches, own_leaves, rate, homes)
  proof shares_start_true(shares, tree)
  proof queues_match_shares(queues, shares, tree)
  names = branches.map(branch => branch.name)
  Picker { shares, queues, names, ranks, tree: proof_only(tree) }
}

fn in_rank_order<Item: Owned>(take leaves: List<Leaf<Item>>) -> List<Leaf<Item>> {
  // `sort_by_int` is a little faster, but can't be proved stable for every Item (see proved.stet).
  leaves.sort_by(leaf => leaf.rank)
  leaves
}

// Gives each branch a queue of its own unseen leaves, and a contender that counts all of its own.
// Both come from one pass, since a second one over the leaves is measurably slower.
fn deal_to_branches<Item: Owned>(
  take ranked: List<Leaf<Item>>,
  branches: [Branch],
) -> (List<Deque<Leaf<Item>>>, List<Contender>) {
  proved require every leaf in ranked { leaf.branch < branches.size }
  claim result.0.size == branches.size and result.1.size == branches.size
  claim every id, queue in result.0 { identical(queue.items(), unseen_in(old ranked, id)) }
  claim every id, own in result.1 { counts_own_leaves(own, id, branches[id], old ranked) }

  var queues = List.filled_by(branches.size, _ => Deque<Leaf<Item>>())
  var own_leaves = List.filled_by(branches.size, id => {
    without_leaves(id, branches[id].own_leaves_weight, branches[id].own_leaves_past_picks)
  })

  for place, leaf in take ranked {
    // The prover can search for this, but would have to again for each user's type of leaf.
    invariant every id, queue in queues {
      identical(queue.items(), unseen_in((old ranked)[..place], id))
    }

    // And likewise for the counts.
    invariant every id, own in own_leaves {
      counts_own_leaves(own, id, branches[id], (old ranked)[..place])
    }

    edit own = own_leaves[leaf.branch]

    // Seen leaves count here too. Otherwise a list that's resumed would break its ties differently.
    own.precedence = min(own.precedence, place)
    if leaf.is_seen {
      own.seen += 1
    } else {
      own.unseen += 1
      queues[leaf.branch].push_back(leaf)
    }
  }

  (queues, own_leaves)
}

fn without_leaves(id: Size, weight: Weight, past_picks: PastTotal) -> Contender {
  Contender { id, weight, seen: 0, unseen: 0, precedence: Int.max_value(), past_picks }
}

// Works from the last branch to the first, so that a branch's children are added up before it is.
fn shares_of(
  branches: [Branch],
  take own_leaves: List<Contender>,
  rate: CatchUpRate,
  homes: ProofOnly<List<Home>>,
) -> List<Shares> {
  proved require is_tree(branches, homes), own_leaves.size == branches.size
  proved require every id, own in own_leaves { own.id == id }
  claim result.size == branches.size and is_linked(result, homes) and adds_up(result, homes, none)
  claim every id, own in old own_leaves { bare(result[id].contenders()[0]) == bare(own) }
  claim every id, shares in result { has_children(shares, branches, id) }
  claim every shares in result { has_excesses(shares.contenders(), rate) }

  // Each branch's total takes the place of its own leaves.
  spec own_counts = own_leaves
  var totals = own_leaves, shares = List<Shares>(), contenders = List<Contender>()
  shares.reserve(branches.size)
  for id, branch in reverse branches {
    invariant totals.size == branches.size and shares.size == branches.size - id
    invariant every b in 0..id { totals[b] == own_counts[b] }
    invariant every b in id..branches.size {
      is_built(shares[branches.size - 1 - b], b, branches[b], own_counts[b], totals, rate)
    }

    contenders.clear()
    contenders.push(totals[id])
    for _, child in branch.children { contenders.push(totals[child]) }
    prove contenders == [totals[id]] + branch.children.values().map(child => totals[child])
    totals[id] = combined(id, branch, contenders)
    proof excesses_are_set(contenders, rate)
    proof excesses_keep_total(totals[id], contenders, rate)
    set_excesses(edit contenders, rate)
    shares.push(Shares.new(contenders))
  }

  shares.reverse()
  prove every b, branch in branches { is_built(shares[b], b, branch, own_counts[b], totals, rate) }
  shares
}

// A branch as its parent sees it, which is as all of the leaves below it.
fn combined(id: Size, branch: Branch, parts: [Contender]) -> Contender {
  proved require parts.size > 0
  claim result.id == id and result.weight == branch.weight and is_total_of(result, parts)
  claim result.past_picks == branch.past_picks

  var total = without_leaves(id, branch.weight, branch.past_picks)
  for at, part in parts {
    invariant if at == 0 {
      total.precedence == Int.max_value()
    } else {
      is_best_of(total.precedence, parts[..at])
    }

    total.seen += part.seen
    total.unseen += part.unseen
    total.precedence = min(total.precedence, part.precedence)
  }

  total
}

pub Picker<Item> is Iterator {
  // Returns the next leaf, or none if there are no more.
  fn next(edit self) -> Item? {
    claim is_next_of((old self).remaining(), result, @remaining())
    claim identical(@tree, (old @tree).after(1))
    claim terminates

    // This is proved again for each user's type of leaf, which can time out without these steps.
    proof ends_with_the_root(@shares, @tree)
    proof listing_moves_on(@tree)
    var at: Size = root
    loop {
      // The counts add up, but for the pick that's on its way down.
      invariant is_linked(@shares, @tree.homes) and adds_up(@shares, @tree.homes, at)
      invariant matches_queues(@shares, @queues)

      // The branches that it has yet to reach are untouched, and it's on the listing's way down.
      invariant every id in at..@shares.size { identical(@shares[id], (old @shares)[id]) }
      invariant is_counted_in(old @shares, @shares, none)
      invariant @tree.next_below(at) == @tree.next_below(root)
      decreases @shares.size - at

      // Only the root can be exhausted here, since no pick descends into an exhausted branch.
      prove at == root or any part in @shares[at].contenders() { part.unseen > 0 }
      spec before = @shares
      chosen = try @shares[at].pick()
      proof pick_moves_down(before, @shares, @tree.homes, at)
      proof descends_as_listed(old @shares, @tree, at)
      if chosen == at { break }
      at = chosen
    }

    prove not @queues[at].is_empty()  // So the panic can't happen.
    leaf = @queues[at].pop_front() else panic("a contender's unseen leaves are in its queue")

    // It's the tree's next pick, and the queues and the counts are right for the tree that follows.
    proof queues_move_up(old @queues, @queues, @tree, at, leaf.item)
    spec place = @tree.best_unseen(at) else 0
    proof shares_stay_true(old @shares, @shares, @tree, place)
    proof seeing_keeps_order(@tree, place)  // So the ranks stay as they are.
    prove @tree.next_pick() == @tree.order()[place]
    @tree = proof_only(@tree.after(1))
    leaf.item
  }
}

// Returns the next few leaves, or all that are left if there aren't that many.
pub fn Picker.next_batch(edit self, count: Size) -> List<Item> {
  claim result.size == min(count, (old self).remaining().size)
  claim identical((old self).remaining(), result + @remaining())
  claim identical(@tree, (old @tree).after(result.size))
  claim terminates

  var items = List<Item>()
  while items.size < count {
    invariant items.size <= count and identical((old self).remaining(), items + @remaining())

    // The prover can search for this, but would have to again for each user's type of leaf.
    invariant identical(@tree, (old @tree).after(items.size))

    proof listing_moves_on(@tree)
    items.push(@next() else break)
  }

  items
}

// Returns the leaf that `next` would, along with the reasons for picking it.
pub fn Picker.next_explained(edit self) -> (Item, Explanation)? {
  claim is_next_of((old self).remaining(), result?.0, @remaining())
  claim identical(@tree, (old @tree).after(1))
  claim if result is some((_, why)) { (old @tree).is_explained_by(why) }
  claim terminates

  why = try @explain_next()
  (try @next(), why)
}

fn Picker.explain_next(self) -> Explanation? {
  claim if result is some(why) { @tree.is_explained_by(why) } else { @tree.next_pick() is none }
  claim terminates

  var at: Size = root, steps = List<Step>()
  proof nothing_is_above_the_root(@tree)
  loop {
    invariant at < @shares.size and @tree.next_below(at) == @tree.next_below(root)
    invariant @tree.is_way_down(steps, at)
    decreases @shares.size - at

    proof none_listed_if_exhausted(@shares, @tree, at)
    (chosen, step) = try @shares[at].explain(@ranks, id => if id == at { none } else { @names[id] })
    proof descends_as_listed(@shares, @tree, at)
    prove @tree.is_step_in(step, at)
    proof one_more_step(@tree, steps, step, at, @shares[at].leader_at())
    steps.push(step)
    if chosen == at {
      proof queue_starts_with_best(@queues, @tree, at)
      proof steps_spell_path(@tree, steps, at)
      return Explanation { steps, rank: @queues[at][0].rank }
    }

    at = chosen
  }
}

// The claims above are written in terms of these definitions.

// The items that it has yet to yield, in order.
pub spec fn Picker.remaining(self) -> [Item] { @tree.listing() }

// Whether a call took the first item of a list and left the rest, or found the list empty.
spec fn is_next_of<Item: Owned>(before: [Item], taken: Item?, after: [Item]) -> Bool {
  item = taken else return before.is_empty() and after.is_empty()
  identical(before, [item] + after)
}
