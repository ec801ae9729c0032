// Trees for the tests to generate. A leaf's item is its position in the sample.

import random
import spread { Tree, Weight }

pub data Sample { leaves: List<Leaf>, weightings: List<Weighting> }
pub data Leaf { place: List<Text>, rank: Int, is_seen: Bool }

// It's set once this many leaves have been added, or at the end if there aren't that many.
pub data Weighting { place: List<Text>, is_own_leaves: Bool, weight: Weight, leaves_before: Int }

// With only three names and three levels, leaves often share a branch.
pub type Name = a | b | c
pub type Place = List<Name> where it.size <= 3
pub type Small = Int where 1 <= it <= 5

// Each entry has the fields of a Leaf or a Weighting.
pub data SmallSample {
  leaves: List<(Place, Small, Bool)>,
  weightings: List<(Place, Bool, Small, Size)>,
}

pub fn SmallSample.sample(self) -> Sample {
  Sample {
    leaves: @leaves.map(((place, rank, is_seen)) => Leaf { place: names(place), rank, is_seen }),
    weightings: @weightings.map(((place, is_own_leaves, weight, leaves_before)) => {
      Weighting { place: names(place), is_own_leaves, weight, leaves_before }
    }),
  }
}

fn names(place: Place) -> List<Text> { place.map(name => Text(name.name)) }

// Up to 40 siblings at the root, and as many again inside one of them.
pub fn wide_sample(seed: u32, most_weight: Int) -> Sample {
  var rng = random.new(seed), sample = Sample { leaves: [], weightings: [] }
  width = rng.between(5, 40)
  for _ in 0..2 * width {
    name = "{rng.below(width)}"
    place: List<Text> = match rng.below(8) {
      0 => []
      1..=3 => ["0", name]
      else => [name]
    }

    sample.leaves.push(Leaf { place, rank: rng.between(-9, 9), is_seen: rng.chance(0.25) })
    sample.weightings.push(Weighting {
      place,
      is_own_leaves: rng.chance(0.25),
      weight: Weight(1 + rng.below(most_weight)),
      leaves_before: rng.below(3 * width),
    })
  }

  sample
}

pub fn Sample.tree(self) -> Tree<Int> {
  var tree = Tree<Int>.new()
  for item in 0..=@leaves.size {
    for weighting in @weightings {
      if @turn_of(weighting) == item { weighting.apply(edit tree) }
    }

    if @leaves.get(item) is some(leaf) {
      tree.add(leaf.place.map(name => name[..]), item, leaf.rank, leaf.is_seen)
    }
  }

  tree
}

pub fn Sample.turn_of(self, weighting: Weighting) -> Int {
  min(weighting.leaves_before, @leaves.size)
}

fn Weighting.apply(self, edit tree: Tree<Int>) {
  path = @place.map(name => name[..])
  if @is_own_leaves {
    tree.set_own_leaves_weight(path, @weight)
  } else {
    tree.set_weight(path, @weight)
  }
}

pub fn Sample.picks(self) -> List<Int> { @tree().picker().list() }

// The positions of the leaves below a branch, by the child that they're in, or none for its own.
pub fn Sample.members_by_child(self, branch: [Text]) -> Map<Text?, List<Int>> {
  var members = Map<Text?, List<Int>>()
  for at, leaf in @leaves {
    if leaf.place.first_items(branch.size) == branch {
      members.get_or_insert(leaf.place.get(branch.size), []).push(at)
    }
  }

  members
}
