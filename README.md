# spread
Lists the leaves of a hierarchy so that any opening stretch is spread across its branches, at every
level. A reviewer's first thirty files won't all be from one folder, and a storefront won't open
with thirty kinds of socks.

Add it to a project with `stet add PATH_TO_THIS_FOLDER local/spread`.

```stet
import local/spread { Tree }

fn main() {
  var tree = Tree<Text>.new()
  tree.add(["clothes", "socks"], "wool socks", rank: 1, is_seen: true)
  tree.add(["clothes", "socks"], "silk socks", rank: 2)
  tree.add(["clothes", "socks"], "ski socks", rank: 3)
  tree.add(["clothes", "hats"], "beret", rank: 4)
  tree.add(["kitchen"], "kettle", rank: 5)
  tree.add(["kitchen"], "whisk", rank: 6)
  tree.set_weight(["clothes"], 2)

  var picker = tree.picker()
  Console.print(picker.next_batch(3).join(", "))
  if picker.next_explained() is some((item, why)) { Console.print("{item}\n{why}") }
}
```
```text
kettle, beret, silk socks
whisk
kitchen: 0.67 behind (weight 1 of 3, seen 1 of 4); next was clothes, 0.33 behind
rank 6: first of 1 leaf left
```
demo/main.stet does the same for a code review.

| Call | What it does |
|-|-|
| `tree.add(path, item, rank: 0, is_seen: false)` | Adds a leaf of any type, and any branches that are missing. The root's path is `[]`. |
| `tree.set_weight(path, weight)` | Gives a branch a weight other than 1. It's a whole number from 1 up. For one from outside, `Weight.of(n)` returns none if it isn't. |
| `tree.set_own_leaves_weight(path, weight)` | Does the same for the leaves that are directly in a branch. |
| `tree.picker()` | Starts a listing, which later changes to the tree don't affect. |
| `picker.next()` | Returns the next leaf, or none. A picker also works in a `for` loop. |
| `picker.next_batch(count)` | Returns the next `count` leaves, or all that are left. |
| `picker.next_explained()` | Returns the next leaf and an `Explanation`, which you can print, or read as data (explanation.stet). |

## How a leaf is picked
A pick starts at the root, and at each level descends into the sibling that's furthest behind:

    share  = (the siblings' seen leaves + 1) * its weight / the siblings' weights
    behind = share - its seen leaves

- **Seen leaves** are those marked `is_seen` and those picked so far, anywhere below a branch. To
  carry on in a later session, build the same tree and mark the earlier picks as seen. You get the
  rest of the same list.
- **A sibling that has run out** is left out of both totals, so the others share its turns by their
  weights.
- **A branch's own leaves** compete together, as one more sibling of its children. They come lowest
  rank first, and equal ranks come in the order that they were added.
- **A tie** goes to the sibling that holds the best leaf by that same order, seen or not.

A pick doesn't look at every sibling, and depth needs no recursion. Listing all of a million leaves
takes one to three seconds, even with a million siblings or 100,000 different weights.

## What's proved
- **Every unseen leaf comes exactly once.** A new picker holds just the unseen leaves. Each call of
  `next` removes one and returns it, and it returns none only when there are none left.
- **Sibling leaves come in rank order.**
- **Each pick goes to the sibling that's furthest behind,** at every level, and never to one that
  has run out or already has its share. The counts behind that choice are the true ones, including
  the leaves that were seen before.
- **With equal weights and nothing seen, siblings that still have leaves stay within one pick of
  each other.**

The proofs are checked for leaves of type Int, and cover the calls that return. Overflow is checked
at run time, but it would take billions of leaves and branches, even with the largest weights.

## What's only tested
- A path leads to the right branch, and a weight is set on the right one.
- Equal ranks keep their order, and a tie goes to the right sibling.
- Asking for more never changes the picks already made, whether by `next_batch` or by a new picker
  that has them as seen.
- An explanation gives the real reasons, and `next_explained` picks what `next` would.

The tests try these on generated trees, and compare the picks and explanations with a slow, plain
version (tests/model.tests).
