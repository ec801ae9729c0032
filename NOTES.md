# Notes

## Open questions about the spec
None.

## Rules that must always hold
1. I get every leaf that I haven't seen exactly once, and none that I have seen.
2. The leaves of one branch come in rank order.
3. At every level, my next pick comes from the sibling that's furthest behind its share. What it has
   had is its seen leaves and what it carries of its past picks. One that has run out leaves its
   turns to the others. Shares are capped, so that none is more than one pick behind. So a sibling
   never gets a pick while its had / weight is at or above the (had + 1) / weight of another that
   still has leaves, whatever the others have had.
4. Of the siblings that still have leaves and are equally far behind, the pick goes to the one with
   the least still to make up for. If that's equal too, the best leaf settles it, seen or not.
5. With equal weights, nothing seen and no past picks, sibling branches that still have leaves are
   never more than one pick apart.
6. Asking for more never changes the picks that I already have. The same tree, past picks and rate,
   with my picks so far marked as seen, gives the rest of the same list.
7. An explanation gives the real reason for its pick, and asking for one changes no pick.
8. History never shuts a branch out. With equal weights and no leaf marked as seen, whatever the
   past picks, no sibling that still has leaves has had more than (rate + 1) * (n + 1) picks while
   another that still has leaves has had n.
9. Past picks that are in proportion to the weights at every level change no pick, at any rate.
10. No printed name hides a character that's white space other than the plain space, or a default
    ignorable code point, and every name reads back exactly.

## Other rules
- An explanation's runner-up is the sibling that rules 3 and 4 put second. A tie with it is a
  `won_tie` in the data, whatever settled it.
- A step's totals are the true ones, even where shares were capped. A branch with only past picks
  isn't counted among the siblings that had run out.
- A printed explanation has two decimals. Its brackets end with what's carried if the siblings that
  still have leaves carry anything. "The only one with leaves left" has no brackets, so there only
  the data says what's carried.
- "Shares were capped" ends its line, but for any words about siblings that had run out.
- A branch's own leaves get no line of their own if none of its children holds a leaf, seen or not.
- A printed explanation puts a branch's name in quotes if it's empty, is `(own leaves)`, starts or
  ends with a space, or has any of `: ; , "` or a character that's written by its number. Inside the
  quotes, `"` and `\` get a backslash.
