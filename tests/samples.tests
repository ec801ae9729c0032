// Small trees for the tests to generate. A leaf's item is its position in the sample.

import spread { Tree }

// With only three names and three levels, leaves often share a branch.
pub type Name = a | b | c
pub type Place = List<Name> where it.size <= 3
pub type Small = Int where 1 <= it <= 5

pub data Leaf { place: Place, rank: Small, is_seen: Bool }

// It's set once this many leaves have been added, or at the end if there aren't that many.
pub data Weighting { place: Place, is_own_leaves: Bool, weight: Small, leaves_before: Size }

pub data Sample { leaves: List<Leaf>, weightings: List<Weighting> }

pub fn Sample.tree(self) -> Tree<Int> {
  var tree = Tree<Int>.new()
  for item in 0..=@leaves.size {
    for weighting in @weightings {
      if @turn_of(weighting) == item { weighting.apply(edit tree) }
    }

    if @leaves.get(item) is some(leaf) {
      tree.add(leaf.place.map(name => name.name), item, leaf.rank, leaf.is_seen)
    }
  }

  tree
}

pub fn Sample.turn_of(self, weighting: Weighting) -> Int {
  min(weighting.leaves_before, @leaves.size)
}

fn Weighting.apply(self, edit tree: Tree<Int>) {
  path = @place.map(name => name.name)
  if @is_own_leaves {
    tree.set_own_leaves_weight(path, @weight)
  } else {
    tree.set_weight(path, @weight)
  }
}

pub fn Sample.picks(self) -> List<Int> { @tree().picker().list() }

pub fn Leaf.is_under(self, branch: [Name]) -> Bool { @place.first_items(branch.size) == branch }
