import ./tests/helpers { folder_of, order, tree_of_files }

test "an empty tree has no picks" {
  var picker = Tree<Text>.new().picker()
  expect picker.next() is none and picker.next() is none
}

test "branches take turns, and hand them on when they run out" {
  expect order(tree_of_files("a/1 a/2 a/3 a/4 b/1 c/1 c/2")) == "a/1 b/1 c/1 a/2 c/2 a/3 a/4"
}

test "picks are spread at every level" {
  expect order(tree_of_files("a/x/1 a/x/2 a/y/1 a/y/2 b/1 b/2"))
    == "a/x/1 b/1 a/y/1 b/2 a/x/2 a/y/2"
}

test "a branch's own leaves compete together, as one more branch" {
  expect order(tree_of_files("1 2 3 a/1 a/2 b/1")) == "1 a/1 b/1 2 a/2 3"
}

test "sibling leaves come by rank, and then in the order they were added" {
  var tree = Tree<Text>.new()
  tree.add(["a"], "last", rank: Int.max_value())
  tree.add(["a"], "second", rank: 5)
  tree.add(["a"], "first", rank: Int.min_value())
  tree.add(["a"], "third", rank: 5)
  expect order(tree) == "first second third last"
}

test "a tie goes to the branch with the best-ranked leaf" {
  var tree = Tree<Text>.new()
  tree.add([], "loose", rank: 3)
  tree.add(["a"], "plain", rank: 2)
  tree.add(["b", "deep"], "best", rank: 1)
  expect order(tree) == "best plain loose"
}

test "a name only means something under its parent, and may be any text" {
  var tree = tree_of_files("a/x/1 a/x/2 b/x/1")
  tree.add(["a/x"], "slash")
  tree.add([""], "blank")
  expect order(tree) == "a/x/1 b/x/1 slash blank a/x/2"
}

test "equal items are separate leaves" { expect order(tree_of_files("a/1 a/1")) == "a/1 a/1" }

test "weights apply at each level" {
  var tree = tree_of_files("a/x/1 a/y/1 a/y/2 a/y/3 b/1 b/2")
  tree.set_weight(["a"], 2)
  tree.set_weight(["a", "y"], 3)
  expect order(tree) == "a/y/1 b/1 a/x/1 a/y/2 b/2 a/y/3"
}

test "a branch's own leaves have a weight of their own" {
  var tree = tree_of_files("1 2 3 4 a/1 a/2")
  tree.set_own_leaves_weight([], 2)
  expect order(tree) == "1 a/1 2 3 a/2 4"
}

test "the weight of the root, or of a branch with no leaves, makes no difference" {
  var tree = Tree<Text>.new()
  tree.set_weight([], 7)
  tree.set_weight(["empty"], 100)
  tree.set_weight(["b"], 1)
  for name in ["a", "a", "b", "b"] { tree.add([name], name) }
  expect order(tree) == "a b a b"
}

test "the last weight that was set holds, whatever is added after it" {
  var tree = tree_of_files("a/1 b/1")
  tree.set_weight(["b"], 9)
  tree.set_weight(["b"], 2)
  tree.set_own_leaves_weight(["b"], 3)
  for file in "a/2 b/x/1 b/2 b/3".words() { tree.add(folder_of(file), file) }
  expect order(tree) == "b/1 a/1 b/2 b/x/1 a/2 b/3"
}

test "a weight has to be at least 1" { expect Weight.of(each(0, -1)) is none and Weight.of(1) == 1 }

test "seen leaves aren't yielded, and their branch waits for the others to catch up" {
  expect order(tree_of_files("a/1! a/2 a/3! b/1 b/2 b/3")) == "b/1 b/2 a/2 b/3"
  expect order(tree_of_files("a/1! b/1!")) == ""
}

test "seen leaves count at every level, even in a branch that has run out" {
  expect order(tree_of_files("a/x/1! a/x/2! a/y/1 b/1 b/2 b/3")) == "b/1 b/2 a/y/1 b/3"
}

test "a batch carries on from the last one" {
  var picker = tree_of_files("a/1 a/2 b/1 b/2 c/1").picker()
  expect picker.next_batch(0).is_empty()
  expect picker.next_batch(2) == ["a/1", "b/1"]
  expect picker.next() == "c/1"
  expect picker.next_batch(30) == ["a/2", "b/2"]
  expect picker.next_batch(30).is_empty()
}

test "a picker works in a loop" {
  var files = List<Text>()
  for file in tree_of_files("a/1 a/2 b/1").picker() { files.push(file) }
  expect files == ["a/1", "b/1", "a/2"]
}

test "a tree can be changed and listed again while a picker is in use" {
  var tree = tree_of_files("a/1 a/2")
  var picker = tree.picker()
  expect picker.next() == "a/1"
  tree.add(["b"], "b/1")
  expect picker.next_batch(9) == ["a/2"]
  expect order(tree) == "a/1 b/1 a/2"
}

fn explained(edit picker: Picker<Text>) -> Text {
  (item, why) = picker.next_explained() else return "nothing"
  "{item}\n{why}"
}

test "each pick is explained in words" {
  var tree = tree_of_files("a/x/1! a/y/1 a/y/2 b/1 c/1! c/2! c/3 4")
  tree.set_weight(["a"], 5)
  var picker = tree.picker()
  expect explained(edit picker) == """
    a/y/1
    a: 1.00 behind (weight 5 of 8, seen 1 of 3); next was b, 0.40 behind; shares were capped
    y: the only one with leaves left; 1 sibling had run out
    rank 0: first of 2 leaves left
    """

  expect picker.next() == "a/y/2"
  expect explained(edit picker) == """
    b/1
    b: 1.00 behind (weight 1 of 3, seen 0 of 2); won a tie with (own leaves), whose best leaf has the same rank but was added later; 1 sibling had run out
    rank 0: first of 1 leaf left
    """

  expect explained(edit picker) == """
    4
    (own leaves): 1.00 behind (weight 1 of 2, seen 0 of 2); next was c, 1.00 ahead; shares were capped; 2 siblings had run out
    rank 0: first of 1 leaf left
    """

  expect picker.next() == "c/3"
  expect explained(edit picker) == "nothing"
}

test "a tie between equal ranks is explained by the order in which they were added" {
  var picker = tree_of_files("a/1 b/1").picker()
  expect explained(edit picker) == """
    a/1
    a: 0.50 behind (weight 1 of 2, seen 0 of 0); won a tie with b, whose best leaf has the same rank but was added later
    rank 0: first of 1 leaf left
    """
}

test "a tie that's won by rank gives both sides' best ranks, even of seen leaves" {
  var tree = Tree<Text>.new()
  tree.add(["b"], "b/1", rank: 3, is_seen: true)
  tree.add(["b"], "b/2", rank: 2)
  tree.add(["a"], "a/1", rank: 1, is_seen: true)
  tree.add(["a"], "a/2", rank: 9)
  var picker = tree.picker()
  (item, why) = picker.next_explained() else panic("the tree has leaves")
  step = why.steps[0]
  expect item == "a/2" and step.chosen.best_rank == 1
  expect step.reason is :won_tie(rival) and rival.best_rank == 2
  expect "{step}" == "a: 0.50 behind (weight 1 of 2, seen 1 of 2); won a tie with b by rank"
}

test "a name that could be misread is quoted in an explanation" {
  (name, shown) = each(
    ("(own leaves)", `"(own leaves)"`),
    ("", `""`),
    ("x\nrank 0: first of 1 leaf left", `"x\u{a}rank 0: first of 1 leaf left"`),
    ("\u{1b}[2K", `"\u{1b}[2K"`),
    ("shirts, tops", `"shirts, tops"`),
    ("café au lait", "café au lait"),
  )

  var tree = Tree<Text>.new()
  tree.add([name], "inside", rank: 1)
  tree.add([], "loose", rank: 2)
  var picker = tree.picker()
  expect explained(edit picker) == """
    inside
    {shown}: 0.50 behind (weight 1 of 2, seen 0 of 0); won a tie with (own leaves) by rank
    rank 1: first of 1 leaf left
    """
}

test "a choice that's too close for the rounded numbers isn't explained as a tie" {
  var tree = tree_of_files("a/1 b/1")
  tree.set_weight(["a"], Int.max_value() - 1)
  tree.set_weight(["b"], Int.max_value())
  var picker = tree.picker()
  (item, why) = picker.next_explained() else panic("the tree has leaves")
  expect item == "b/1" and why.steps[0].reason is :furthest_behind(_)
}

unique type Ticket { number: Int }

test "an item doesn't have to be copyable" {
  var tree = Tree<Ticket>.new()
  tree.add(["stalls"], Ticket { number: 7 })
  expect tree.picker().map(ticket => ticket.number) == [7]
}
