# Notes

## Open questions about the spec
None.

## Rules that must always hold
1. I get every leaf that I haven't seen exactly once, and none that I have seen.
2. The leaves of one branch come in rank order.
3. At every level, my next pick comes from the branch that's furthest behind its share, counting
   what I'd already seen and what it carries of its past picks. A branch that has run out leaves its
   turns to its siblings. Shares are capped, so that no sibling is more than one pick behind.
4. With equal weights, nothing seen and no past picks, sibling branches that still have leaves are
   never more than one pick apart.
5. Asking for more never changes the picks that I already have. The same tree, past picks and rate,
   with my picks so far marked as seen, gives the rest of the same list.
6. An explanation gives the real reason for its pick, and asking for one changes no pick.
7. History never shuts a branch out. With equal weights and no leaf marked as seen, whatever the
   past picks, no sibling that still has leaves has had more than (rate + 1) * (n + 1) picks while
   another that still has leaves has had n.
8. Of two siblings that still have leaves and are equally far behind, the pick never goes to the one
   with more still to make up for.
9. A tree with no past picks, or with past picks in proportion to its weights at every level, lists
   as if there were no such thing as past picks.
10. A sibling never gets a pick while its had / weight is at or above the (had + 1) / weight of
    another that still has leaves, whatever the others have had. "Had" is seen leaves plus carried.
11. Where siblings have equal weights at every level, the cap changes no pick.
12. No printed name hides a character that's white space other than the plain space, or a default
    ignorable code point, and every name reads back exactly.

## Other rules
- A branch's own leaves compete together, as one more sibling of its children.
- "Behind" is a difference, counted in picks, and not a ratio.
- A weight is at least 1.
- Equal ranks go by the order in which the leaves were added.
- A tie goes to the sibling with the least still to make up for. That's its excess less what it
  carries at that pick, in whole picks, whatever its weight. If that's equal too, the best leaf
  settles it, seen or not. An explanation's runner-up is chosen in the same way.
- I can add 0 to 1,000,000,000 past picks at a time, at any path. They add up, also beyond that
  limit, and count for the branch's own leaves, the branch and every branch above. They're never
  yielded, and a branch with only past picks neither competes nor has run out.
- A tree has one catch-up rate, from 1 to 100, which is 1 until it's set.
- Among the siblings that hold any leaf, seen or not, the level is the least of their past picks /
  weight. A sibling's excess is its past picks less level * its weight, rounded down. Both stay
  fixed through a listing. It carries the lesser of its excess and rate * (its seen leaves + 1).
- A printed explanation has two decimals. Its brackets end with what's carried if the siblings that
  still have leaves carry anything. "The only one with leaves left" has no brackets, so there only
  the data says what's carried.
- A step is capped only where the cap is strictly below the usual share. Its line then ends with
  "; shares were capped", but for any words about siblings that had run out. Its totals are the true
  ones either way.
- A tie that history settled is printed with both amounts, as in "won a tie with socks by having
  less still to make up for, 0 against 39". As data it's a `won_tie` like any other.
- A printed explanation puts a branch's name in quotes if it's empty, is `(own leaves)`, starts or
  ends with a space, or has any of `: ; , "` or a character that's unsafe to print or of rule 12's
  two kinds. Inside them, such a character is written as in `\u{1b}`, and `"` and `\` get a
  backslash. In the explanation's data, names are just as I gave them.
