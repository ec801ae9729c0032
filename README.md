# spread
This package lists the leaves of a hierarchy so that any opening stretch is spread across its
branches, at every level. A reviewer's first thirty files won't all be from one folder, and a
storefront won't open with thirty kinds of socks. It can also favor a branch by a weight, allow for
earlier picks and explain each pick.

## Listing a tree
Add the package to a project with `stet add PATH_TO_THIS_FOLDER local/spread`. Put your leaves in a
`Tree`, each at the path of its branch, and then take as many as you need from the tree's picker.

```stet
import local/spread { Tree }

fn main() {
  var tree = Tree<Text>.new()
  tree.add(["clothes", "socks"], "wool socks", rank: 1, is_seen: true)
  tree.add(["clothes", "socks"], "silk socks", rank: 2)
  tree.add(["clothes", "socks"], "ski socks", rank: 3)
  tree.add(["clothes", "hats"], "beret", rank: 4)
  tree.add(["kitchen"], "kettle", rank: 5)
  tree.add(["kitchen"], "whisk", rank: 6)
  tree.set_weight(["clothes"], 2)

  var picker = tree.picker()
  Console.print(picker.next_batch(3).join(", "))
  if picker.next_explained() is some((item, why)) { Console.print("{item}\n{why}") }
}
```
```text
kettle, beret, silk socks
whisk
kitchen: 0.67 behind (weight 1 of 3, seen 1 of 4); next was clothes, 0.33 behind
rank 6: first of 1 leaf left
```
To try it, run `stet run demo/storefront.stet` in this folder. demo/main.stet does the same for a
code review.

| Call | What it does |
|-|-|
| `tree.add(path, item, rank: 0, is_seen: false)` | It adds a leaf, and any branches that are missing. The root's path is `[]`. An item can be of any type that holds no borrow and isn't `must finish`. |
| `tree.set_weight(path, weight)` | It gives a branch a weight other than 1. A weight is a whole number from 1 up. For one from outside, `Weight.of(n)` returns none if it isn't. |
| `tree.set_own_leaves_weight(path, weight)` | It does the same for the leaves that are directly in a branch. |
| `tree.add_past_picks(path, count)` | It adds 0 to 1,000,000,000 picks from earlier visits. Counts at one path add up, also beyond that limit. For one from outside, `PastPicks.of(n)` returns none if it's out of range. |
| `tree.set_catch_up_rate(rate)` | It sets how quickly past picks are made up for, from 1 to 100. The rate is 1 until it's set. For one from outside, use `CatchUpRate.of(n)`. |
| `tree.picker()` | It starts a listing, which later changes to the tree don't affect. A picker can be copied midway. |
| `picker.next()` | It returns the next leaf, or none. A picker also works in a `for` loop. |
| `picker.next_batch(count)` | It returns the next `count` leaves, or all that are left. |
| `picker.next_explained()` | It returns the next leaf and an `Explanation`, which you can print, or read as data (explanation.stet). |

## How a leaf is picked
A pick starts at the root, and at each level descends into the sibling that's furthest behind its
share:

    had    = its seen leaves + what it carries of its past picks, if it has any
    usual  = (what the siblings have had + 1) / the siblings' weights
    cap    = the least of each sibling's (had + 1) / weight
    share  = its weight * the lesser of usual and cap, exactly
    behind = share - had

- **The cap** keeps every sibling at most one pick behind. So while one that's far ahead waits, the
  others take turns by their weights. Where it's strictly below `usual`, an explanation's step has
  `is_capped`, and says `shares were capped`.
- **Seen leaves** are those marked `is_seen` and those picked so far, anywhere below a branch. To
  carry on in a later session, build the same tree, with the same past picks and rate, and mark the
  earlier picks as seen. You get the rest of the same list, so long as leaves of equal rank are
  added in the same order as before.
- **A sibling that has run out** is left out of both totals and the cap, along with what it carried,
  so the others share its turns by their weights.
- **A branch's own leaves** compete together, as one more sibling of its children. They come lowest
  rank first, and equal ranks come in the order that they were added.
- **A tie** goes to the sibling that holds the best leaf by that same order, seen or not, unless
  past picks settle it first, as the next section says.

## Allowing for earlier picks
There are two ways to tell a tree what was picked before.
- **Mark a leaf as seen** if it mustn't come again, as for the next page of the same list or a file
  that's been reviewed. Seen leaves count in full, at once. So after 40 socks and no hats, the next
  40 picks are all hats.
- **Add past picks** for history from earlier visits, which should tilt a list without taking it
  over, or when you only have counts. They hide no leaf, and count against a branch a few at a
  time. Those that count for a pick are what it **carries**.

You can use both, but don't give the same pick both ways, or it counts twice. To fetch the next
page, keep the past picks and the rate as they were, and mark the pages so far as seen.

```stet
import local/spread { Tree }

fn main() {
  var tree = Tree<Text>.new()
  for rank in 1..=100 {
    tree.add(["socks"], "socks {rank}", rank)
    tree.add(["hats"], "hat {rank}", rank)
  }

  tree.add_past_picks(["socks"], 40)
  tree.set_catch_up_rate(2)

  var picker = tree.picker()
  Console.print(picker.next_batch(8).join(", "))
  if picker.next_explained() is some((item, why)) { Console.print("{item}\n{why}") }
}
```
```text
hat 1, hat 2, hat 3, socks 1, hat 4, hat 5, hat 6, socks 2
hat 7
hats: 1.00 behind (weight 1 of 2, seen 6 of 8, carried 0 of 6); next was socks, 1.00 ahead; shares were capped
rank 7: first of 94 leaves left
```
To try it, run `stet run demo/shop.stet`.

### How past picks count
Past picks at a path count for that branch's own leaves, for the branch and for every branch above.
A branch with only past picks doesn't compete. Among the siblings that hold any leaf, seen or not:

    level   = the least of their past picks / weight, exactly
    excess  = its past picks - (level * its weight, rounded down)
    carried = the lesser of its excess and rate * (its seen leaves + 1)

The level and the excesses stay fixed through a listing, even when a sibling runs out. Between
equal siblings, one with many more past picks gets one turn for every `rate + 1` of the other's,
until they're made up for. That only holds once the other has nothing left to make up for itself, as
when it has the fewest past picks of all the siblings.

What a sibling has **still to make up for** is its excess less what it carries at that pick, in
whole picks, whatever its weight. A tie goes to the sibling with the least of that, and by the best
leaf only if that's equal too. So history that has been made up for settles no tie. Where history
does settle one, the explanation gives both amounts, as in `won a tie with socks by having less
still to make up for, 0 against 39`.

### Limits of past picks
If you add each visit's picks to the past picks, siblings that tie take turns from one visit to the
next. This has limits on short pages, and tests/visits.tests has an example of each.
- Two equal siblings that both have many more past picks than a third get the same turns, however
  far apart they are. With 1,000 at socks and 100 at hats, beside a gifts aisle with none, socks and
  hats split every page of 30 evenly. That's so even if every gift has been seen, and then the gap
  never closes.
- Siblings of different weights seldom tie, so a light one can wait through many visits while a new
  one catches up. Heavier ones can even fill every page, so that it's never shown. **A higher rate
  can bring light siblings onto short pages.** With 10 aisles of weight 3, 30 of weight 1 and pages
  of 10, ten light aisles don't come in 150 visits at a rate of 1. At a rate of 2, each heavy aisle
  gets 75 picks in those visits, and each light one 25.
- A heavy sibling among many light ones can get more of a page with history than without, even if
  it has had far more than its share.
- New siblings can fill whole pages until they've caught up, even with equal weights.

## Names in explanations
A printed explanation quotes a name that could be misread. It writes a character by its number, as
in `"\u{a0}hats"`, if it's unsafe to print, is white space other than the plain space, or is one of
Unicode's default ignorable code points, which include the joiners in emoji. The data has each name
as you gave it.

**Other look-alikes are left alone.** A name with a Cyrillic o is printed bare, and can pass for one
with a Latin o, or for `(own leaves)`. The empty Braille pattern still looks blank.

## Speed
On average a pick looks at few of the siblings, and depth needs no recursion. These are the seconds
that it took to start a picker and list all of a million leaves, with shuffled ranks unless a row
says otherwise. They're from a shared machine, where runs can differ by half. To measure yours, run
the program that `stet build slow/times.stet` makes.

| The leaves are in | Picks | With explanations |
|-|-|-|
| 17,000 branches, four levels deep | 1.5 | 3 |
| 100,000 siblings of different weights | 3 | 5 |
| A million equal siblings, with ranks in order | 1.5 | 2 |
| A million equal siblings | 5 | 7 |
| A million siblings of different weights | 5 | 7 |
| The same, with past picks | 6 | 8 |
| A million branches, 20 levels deep | 9 | 13 to 17 |

## What's proved
listing.stet defines a tree's whole list by the rules above, from the tree alone. Your own claims
can name it as `tree.listing()`, and what's left of it as `picker.remaining()`. The rules about that
list are in listing_promises.stet.

What's proved about fair turns holds within one list. None of it says that a branch reaches the
first page, on this visit or a later one (see "Limits of past picks").

- **The tree holds what you gave it.** `add` puts a leaf in the branch that its path names, and
  changes no other leaf and no weight. A weight is 1 until it's set, and setting one changes no
  other weight and no leaf. `add_past_picks` adds its count to a path's own leaves, its branch and
  those above, and changes no other count, weight or leaf. No other call changes past picks, and
  only `set_catch_up_rate` changes the rate.
- **A picker yields exactly that list,** by any mix of `next`, `next_batch` and `next_explained`.
  A batch is short, or a call returns none, only when the list has ended. So **asking for more never
  changes the picks already made.**
- **Every unseen leaf comes exactly once,** and no seen one does.
- **Sibling leaves come in rank order,** and equal ranks in the order that they were added.
- **Each pick goes to the sibling that's furthest behind,** at every level, and never to one that
  has run out or already has its share. The counts behind that choice are the true ones, including
  the leaves that were seen before and what's carried. A tie goes to the sibling with the least
  still to make up for, and then to the one that holds the best leaf.
- **No sibling is passed over once it's due a whole pick.** A sibling never gets a pick while its
  had / weight is at or above the (had + 1) / weight of another that still has leaves, whatever the
  others have had.
- **Among siblings of equal weight, the cap changes no pick.**
- **Of two siblings that still have leaves and are equally far behind, the pick never comes from the
  one with more still to make up for.**
- **With equal weights, nothing seen and no past picks, siblings that still have leaves stay within
  one pick of each other.**
- **History never shuts a branch out of a list.** While a sibling that still has leaves has had n
  picks, no other that still has leaves has had more than (rate + 1) * (n + 1), whatever the past
  picks. This is proved only for siblings of equal weight, in a tree with no leaf marked as seen.
- **Past picks that are in proportion to the weights leave nothing to make up for.** Among such
  siblings, a pick goes by weights and seen leaves alone, and a tie by the best leaf. If that's so
  at every level, the tree lists as the same tree would with no past picks, whatever the rate.
- **A new picker carries on where an old one stopped,** if its tree, past picks and rate are the
  same but for those picks being marked as seen.
- **An explanation's data gives the real reasons.** It has the leaf's rank and `path()`, and a step
  for each level. Each step has the true totals, and says whether shares were capped and whether the
  chosen sibling and the runner-up tied. For both, it has the true name, weight, counts, best rank,
  past picks, excess and carried. Its `behind` and its printed words are only tested.

### Where the proofs stop
- They cover the calls that return. Overflow and indexes are checked at run time, but an overflow
  would take hundreds of millions of both leaves and siblings, even with the largest weights and
  rate, or else nine billion calls that each add the most past picks.
- They're checked here for leaves of type Int, and the picker's also for Text and for a record that
  can't be copied. Your program's `stet prove` checks what it relies on again, for your type. That
  takes some seconds for each type, and test/import.sh tries it for one.
- For carrying on, and for history in proportion, "the same tree" also means that it has the same
  branches, even those with no leaves, and that they and its leaves were added in the same order.

## What's only tested
These are tested, and not proved:
- Building a tree again, with its picks marked as seen, gives one that carries on the list. The
  tests add the leaves in the same order, but may create the branches in another by setting weights
  and past picks first.
- That history in proportion changes no pick even if adding it creates branches.
- That aisles that tie take turns over several visits, for one shop, and what this page says of
  other visits and of the rate (tests/visits.tests).
- An explanation's rounded `behind`, and its wording, which includes what settled a tie. What it
  prints is checked against the plain version below, and any branch's name has to read back from it
  and hide no ignorable character, nor any white space but the plain space. Each of those is tried
  (tests/names.tests).
- That listing.stet says what this page does. The tests compare the picks and explanations with a
  separate plain version (tests/model.tests), on generated trees with up to 40 siblings, weights of
  any size, and with and without past picks.
- That large trees finish. test/large.stet lists a million leaves, among up to a million siblings,
  and a tree that's a million levels deep, with and without past picks. It checks explanations in
  some of the widest, capped and not, and in the deepest without past picks. Its one limit on time
  is 10 seconds for the first 10,000 picks among a million siblings.

## Which file holds what
| File | What it holds |
|-|-|
| spread.stet, picker.stet, explanation.stet | They have what users call: `Tree`, `Picker` and `Explanation`. |
| shares.stet | It gives out one branch's picks, using the files below. |
| contender.stet, history.stet | They say which of two siblings goes first, and what each has to make up for. |
| totals.stet, cap.stet, fraction.stet | They work out `usual` and `cap`, as exact fractions. |
| bracket.stet | It finds the sibling that's furthest behind without looking at them all. |
| listing.stet | It defines the list slowly and plainly, for the claims. Keep it apart from the code that it checks. |
| listing_promises.stet, picker_promises.stet | They say what's proved of a whole list, and of several calls of a picker. |
| proofs/, proved.stet | The folder has the lemmas, by subject, and the file has Stet prove the package as a user would. |
| tests/, shares.tests | They have the tests, by topic, with those on generated trees in rules.tests and against_model.tests. The helpers that they share are in helpers.tests, example_trees.tests, samples.tests and model.tests. |
| test/, slow/, demo/ | They have the scripts that the gate runs, the one that measures the times above, and the examples. |

To check a change, run `stet prove --thorough` and then `stet test --thorough --scripts`.
