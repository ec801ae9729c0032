// The spec's promises, tested on what a caller gets.

import ./samples { Leaf, Name, Place, Sample, Small }

test "every unseen leaf is yielded exactly once, and no seen one is" (sample: Sample) {
  unseen = List.filled_by(sample.leaves.size, at => at).filter(at => not sample.leaves[at].is_seen)
  expect sample.picks().sorted() == unseen
}

test "sibling leaves keep their rank order" (sample: Sample) {
  picks = sample.picks()
  for at, later in picks {
    for earlier in picks[..at] {
      if sample.leaves[earlier].place == sample.leaves[later].place {
        expect (sample.leaves[earlier].rank, earlier) < (sample.leaves[later].rank, later)
      }
    }
  }
}

test "equal siblings that still have leaves are within one pick" (places: List<(Place, Small)>) {
  var leaves = places.map(((place, rank)) => Leaf { place, rank, is_seen: false })
  sample = Sample { leaves, weightings: [] }
  for pick in sample.picks() {
    leaves[pick].is_seen = true
    place = leaves[pick].place
    for depth in 0..=place.size {
      counts = counts_of_open_siblings(leaves, place[..depth])
      expect counts.all(a => counts.all(b => a - b <= 1))
    }
  }
}

fn counts_of_open_siblings(leaves: [Leaf], branch: [Name]) -> List<Int> {
  [none, some(Name.a), some(Name.b), some(Name.c)].filter_map(child => {
    members = leaves.filter(leaf => leaf.is_under(branch) and leaf.place.get(branch.size) == child)
    seen = members.count(leaf => leaf.is_seen)
    if seen < members.size { some(seen) } else { none }
  })
}

test "asking for more never changes the picks already made" (sample: Sample, sizes: List<Small>) {
  var picker = sample.tree().picker(), picks = List<Int>(), asked = 0
  all = sample.picks()
  for size in sizes {
    picks.append(picker.next_batch(size))
    asked += size
    expect picks == all.first_items(asked)
  }
}

test "a new picker carries on where an old one stopped, if its picks are seen" (sample: Sample) {
  picks = sample.picks()
  var later = copy sample
  for at, pick in picks {
    later.leaves[pick].is_seen = true
    expect later.picks() == picks[at + 1..]
  }
}
