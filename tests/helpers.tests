// Builds the trees of the worked examples, and reads their lists.

import spread { Explanation, Picker, Step, Tree }

// Each branch is its path and its number of leaves. They're named by its initial and their rank.
pub fn tree_of(branches: [(Str, Int)], seen: Str = "") -> Tree<Text> {
  var tree = Tree<Text>.new()
  for (path, count) in branches {
    names = path.split('/').filter(name => not name.is_empty())
    initial = (names.last() else "root")[..1]
    for rank in 1..=count {
      leaf = "{initial}{rank}"
      tree.add(names, leaf, rank, is_seen: seen.words().has(leaf))
    }
  }

  tree
}

// The names of a branch's best few leaves.
pub fn best(initial: Str, count: Size) -> Text {
  List.filled_by(count, at => "{initial}{at + 1}").join(" ")
}

// Each word is a leaf's path, such as "a/b/1". The leaves are ranked in the order given, and those
// that end in "!" have been seen.
pub fn tree_of_files(files: Str) -> Tree<Text> {
  var tree = Tree<Text>.new()
  for file in files.words() {
    tree.add(folder_of(file), file, is_seen: file.ends_with("!"))
  }

  tree
}

pub fn folder_of(file: Str) -> List<Str> {
  var path = file.split('/').list()
  _ = path.pop()
  path
}

pub fn first(tree: Tree<Text>, count: Size) -> List<Text> {
  var picker = tree.picker()
  picker.next_batch(count)
}

pub fn start(tree: Tree<Text>, count: Size) -> Text { first(tree, count).join(" ") }
pub fn order(tree: Tree<Text>) -> Text { tree.picker().list().join(" ") }

pub fn explanations(tree: Tree<Text>) -> List<Explanation> {
  var picker = tree.picker(), all = List<Explanation>()
  while picker.next_explained() is some((_, why)) { all.push(why) }
  all
}

// The first pick is number 1.
pub fn step_of(tree: Tree<Text>, pick: Int, depth: Int = 0) -> Step {
  explanations(tree)[pick - 1].steps[depth]
}

// The next leaf, and then its explanation.
pub fn explained(edit picker: Picker<Text>) -> Text {
  (item, why) = picker.next_explained() else return "nothing"
  "{item}\n{why}"
}
