// A shopper saw 40 pairs of socks last week, and no hats. Those socks have since been sold.

import spread { Tree }

fn main() {
  var tree = Tree<Text>.new()
  for rank in 1..=100 {
    tree.add(["socks"], "socks {rank}", rank)
    tree.add(["hats"], "hat {rank}", rank)
  }

  tree.add_past_picks(["socks"], 40)
  tree.set_catch_up_rate(2)

  var picker = tree.picker()
  Console.print(picker.next_batch(8).join(", "))
  if picker.next_explained() is some((item, why)) { Console.print("{item}\n{why}") }
}
