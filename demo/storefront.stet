// README.md's first example. A shopper has seen the wool socks, and clothes count double.

import spread { Tree }

fn main() {
  var tree = Tree<Text>.new()
  tree.add(["clothes", "socks"], "wool socks", rank: 1, is_seen: true)
  tree.add(["clothes", "socks"], "silk socks", rank: 2)
  tree.add(["clothes", "socks"], "ski socks", rank: 3)
  tree.add(["clothes", "hats"], "beret", rank: 4)
  tree.add(["kitchen"], "kettle", rank: 5)
  tree.add(["kitchen"], "whisk", rank: 6)
  tree.set_weight(["clothes"], 2)

  var picker = tree.picker()
  Console.print(picker.next_batch(3).join(", "))
  if picker.next_explained() is some((item, why)) { Console.print("{item}\n{why}") }
}
