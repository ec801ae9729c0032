// Trees for the tests to generate. A leaf's item is its position in the sample.

import random
import spread { CatchUpRate, PastPicks, Tree, Weight }

pub data Sample {
  leaves: List<Leaf>,
  weightings: List<Weighting>,
  past_entries: List<PastEntry> = [],
  rate: CatchUpRate = 1,
}

pub data Leaf { place: List<Text>, rank: Int, is_seen: Bool }

// It's set once this many leaves have been added, or at the end if there aren't that many.
pub data Weighting { place: List<Text>, is_own_leaves: Bool, weight: Weight, leaves_before: Int }

// One call of `add_past_picks`, which is made at a turn as a weight is set.
pub data PastEntry { place: List<Text>, count: PastPicks, leaves_before: Int }

// With only three names and three levels, leaves often share a branch.
pub type Name = a | b | c
pub type Place = List<Name> where it.size <= 3
pub type Small = Int where 1 <= it <= 5

// Each entry has the fields of a Leaf or a Weighting.
pub data SmallSample {
  leaves: List<(Place, Small, Bool)>,
  weightings: List<(Place, Bool, Small, Size)>,
}

pub fn SmallSample.sample(self) -> Sample {
  Sample {
    leaves: @leaves.map(((place, rank, is_seen)) => Leaf { place: names(place), rank, is_seen }),
    weightings: @weightings.map(((place, is_own_leaves, weight, leaves_before)) => {
      Weighting { place: names(place), is_own_leaves, weight, leaves_before }
    }),
  }
}

// Small counts are made up for before a short list ends, and low rates take several picks to do it.
pub type SmallCount = few(Small) | any_count(PastPicks)
pub type SmallRate = low(Small) | any_rate(CatchUpRate)
pub data History { past_entries: List<(Place, SmallCount, Size)>, rate: SmallRate }

pub fn Sample.with_history(self, history: History) -> Sample {
  past_entries = history.past_entries.map(((place, count, leaves_before)) => PastEntry {
    place: names(place),
    count: match count {
      :few(n) => n
      :any_count(n) => n
    },
    leaves_before,
  })

  Sample {
    ..self,
    past_entries,
    rate: match history.rate {
      :low(n) => n
      :any_rate(n) => n
    },
  }
}

// Gives past picks to most of the places that have leaves, and to some that have none.
pub fn Sample.with_past_picks(self, seed: u32, most: PastPicks, rate: CatchUpRate) -> Sample {
  var rng = random.new(seed), past_entries = List<PastEntry>()
  for leaf in @leaves {
    var place = copy leaf.place
    if rng.chance(0.1) { place.push("gone") }
    count = PastPicks(rng.between(0, most))
    past_entries.push(PastEntry { place, count, leaves_before: rng.below(@leaves.size + 1) })
  }

  Sample { ..self, past_entries, rate }
}

// Shares out `total` past picks by weight, at every level. What doesn't divide evenly goes to
// a branch with no leaves.
pub fn Sample.with_history_in_proportion(self, total: PastPicks, rate: CatchUpRate) -> Sample {
  Sample { ..self, past_entries: @past_in_proportion([], total), rate }
}

fn Sample.past_in_proportion(self, branch: [Text], total: PastPicks) -> List<PastEntry> {
  children = @members_by_child(branch).keys()
  var past_entries = List<PastEntry>(), rest = total
  for child in children {
    level = total / children.sum(sibling => @weight_of(branch, sibling))
    count = PastPicks(level * @weight_of(branch, child))
    rest -= count
    if child is some(name) {
      past_entries.append(@past_in_proportion(branch + [name], count))
    } else {
      past_entries.push(PastEntry { place: branch, count, leaves_before: 0 })
    }
  }

  past_entries + [PastEntry { place: branch + ["gone"], count: rest, leaves_before: 0 }]
}

fn names(place: Place) -> List<Text> { place.map(name => Text(name.name)) }

// Up to 40 siblings at the root, and as many again inside one of them.
pub fn wide_sample(seed: u32, most_weight: Int) -> Sample {
  var rng = random.new(seed), sample = Sample { leaves: [], weightings: [] }
  width = rng.between(5, 40)
  for _ in 0..2 * width {
    name = "{rng.below(width)}"
    place: List<Text> = match rng.below(8) {
      0 => []
      1..=3 => ["0", name]
      else => [name]
    }

    sample.leaves.push(Leaf { place, rank: rng.between(-9, 9), is_seen: rng.chance(0.25) })
    sample.weightings.push(Weighting {
      place,
      is_own_leaves: rng.chance(0.25),
      weight: Weight(1 + rng.below(most_weight)),
      leaves_before: rng.below(3 * width),
    })
  }

  sample
}

pub fn Sample.tree(self) -> Tree<Int> {
  var tree = Tree<Int>.new()
  if @rate != 1 { tree.set_catch_up_rate(@rate) }
  for item in 0..=@leaves.size {
    for weighting in @weightings {
      if @turn_of(weighting) == item { weighting.apply(edit tree) }
    }

    for entry in @past_entries {
      if min(entry.leaves_before, @leaves.size) == item {
        tree.add_past_picks(entry.place.map(name => name[..]), entry.count)
      }
    }

    if @leaves.get(item) is some(leaf) {
      tree.add(leaf.place.map(name => name[..]), item, leaf.rank, leaf.is_seen)
    }
  }

  tree
}

pub fn Sample.turn_of(self, weighting: Weighting) -> Int {
  min(weighting.leaves_before, @leaves.size)
}

// The weight of a branch's child, or with none, of its own leaves.
pub fn Sample.weight_of(self, branch: [Text], child: Text?) -> Int {
  var place = copy branch
  if child is some(name) { place.push(name) }
  given = @weightings.filter(w => w.place == place and w.is_own_leaves == (child is none))
  in_turn = given.sorted_by(weighting => @turn_of(weighting))
  in_turn.last()?.weight else 1
}

fn Weighting.apply(self, edit tree: Tree<Int>) {
  path = @place.map(name => name[..])
  if @is_own_leaves {
    tree.set_own_leaves_weight(path, @weight)
  } else {
    tree.set_weight(path, @weight)
  }
}

pub fn Sample.picks(self) -> List<Int> { @tree().picker().list() }

// The positions of the leaves below a branch, by the child that they're in, or none for its own.
pub fn Sample.members_by_child(self, branch: [Text]) -> Map<Text?, List<Int>> {
  var members = Map<Text?, List<Int>>()
  for at, leaf in @leaves {
    if leaf.place.first_items(branch.size) == branch {
      members.get_or_insert(leaf.place.get(branch.size), []).push(at)
    }
  }

  members
}
