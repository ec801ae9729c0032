// Worked examples of the ways to take leaves from a picker.

import spread { Tree }
import ./helpers { order, tree_of, tree_of_files }

test "an empty tree has no picks" {
  var picker = Tree<Text>.new().picker()
  expect picker.next() is none and picker.next() is none
}

test "a batch carries on from the last one" {
  var picker = tree_of_files("a/1 a/2 b/1 b/2 c/1").picker()
  expect picker.next_batch(0).is_empty()
  expect picker.next_batch(2) == ["a/1", "b/1"]
  expect picker.next() == "c/1"
  expect picker.next_batch(30) == ["a/2", "b/2"]
  expect picker.next_batch(30).is_empty()
}

test "a picker works in a loop" {
  var files = List<Text>()
  for file in tree_of_files("a/1 a/2 b/1").picker() { files.push(file) }
  expect files == ["a/1", "b/1", "a/2"]
}

test "a tree can be changed and listed again while a picker is in use" {
  var tree = tree_of_files("a/1 a/2")
  var picker = tree.picker()
  expect picker.next() == "a/1"
  tree.add(["b"], "b/1")
  expect picker.next_batch(9) == ["a/2"]
  expect order(tree) == "a/1 b/1 a/2"
}

test "settings don't reach a picker that has started" {
  var tree = tree_of([("a", 4), ("b", 4)])
  var picker = tree.picker()
  expect picker.next() == "a1"
  tree.set_weight(["b"], 3)
  tree.add_past_picks(["a"], 5)
  tree.set_catch_up_rate(2)
  expect picker.next_batch(9).join(" ") == "b1 a2 b2 a3 b3 a4 b4"
  expect order(tree) == "b1 b2 b3 b4 a1 a2 a3 a4"
}

test "a picker can be copied midway" {
  var tree = tree_of([("a", 4), ("b", 3), ("c", 2)])
  tree.set_weight(["a"], 2)
  tree.add_past_picks(["b"], 3)
  var picker = tree.picker()
  expect picker.next_batch(3).join(" ") == "a1 c1 a2"
  var copied = copy picker
  expect copied.next_batch(9).join(" ") == "a3 c2 b1 a4 b2 b3"
  expect picker.next_batch(9).join(" ") == "a3 c2 b1 a4 b2 b3"
}

unique type Ticket { number: Int }

test "an item doesn't have to be copyable" {
  var tree = Tree<Ticket>.new()
  tree.add(["stalls"], Ticket { number: 7 })
  expect tree.picker().map(ticket => ticket.number) == [7]
}
