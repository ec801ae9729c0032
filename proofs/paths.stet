// How a Tree's paths name its branches.

part of spread

// Whether each branch's path is its parent's and then its name, which its parent finds it by.
spec fn has_paths(branches: [Branch], homes: [Home]) -> Bool {
  require is_tree(branches, homes)

  homes[root].path.is_empty()
    and (every id in 1..homes.size {
      home = homes[id]
      home.path == homes[home.parent].path + [branches[id].name]
        and branches[home.parent].children.entry_list()[home.at - 1].key == branches[id].name
    })
    and every id in 0..homes.size {
      every earlier in 0..id { homes[earlier].path != homes[id].path }
    }
}

proof fn one_more_prefix(path: [Str], depth: Int) {
  require 0 <= depth < path.size
  claim every other: List<Text> {
    other.is_prefix_of(path[..depth + 1])
      == (other.is_prefix_of(path[..depth]) or other == path[..depth + 1])
  }
}
