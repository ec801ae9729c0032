# Reviews

## 2027-01-09, at 678b98a
**No bug found.** There are three things for the owner to decide, below.

### What I tried
- 6,000 random trees against a separate model in exact fractions, written from README.md and
  NOTES.md. They had up to four levels, many ties, seen leaves, the extremes of rank, weight and
  rate, up to a billion past picks a call, and calls in any order. Every pick and printed
  explanation agreed, but for rounding in the second decimal (0.825 prints as 0.82).
- Empty trees, calls after the end, the largest batch, and odd names for branches.
- A million leaves in nine shapes, with weights and past picks chosen to make siblings overtake each
  other. The slowest was 20 levels deep, at 8 s, or 13 s with explanations. A million siblings with
  shuffled ranks took 5 s, where README.md says one to three.
- Shoppers who come back up to 1,000 times, to try the limit that README.md names.
- Seven deliberate slips in a scratch copy, in code or in a claim. `stet prove` refused each. Two
  were in `add_past_picks`, so that's proved, despite the "Not proved" note about four of its lines.

### For the owner to decide
Each follows the formulas in the tickets exactly, so none is counted as a bug. But each goes against
the aim that history should tilt a list without taking it over, and goes beyond the limit that was
accepted ("a light one can still wait through many visits while a new one catches up").

Every aisle has 20 leaves, ranked 1 to 20, and aisles are added in order. Weights and the rate are 1
unless given, and no leaf is marked as seen. A visit takes 10 picks, and then adds each to its
aisle's past picks.

1. **A light aisle may never be shown, even with no new aisle.** There are 40 aisles and no past
   picks, and aisles 1 to 10 have weight 3. In 1,000 visits, aisles 31 to 40 never came, and 11 to
   30 came once each. By its weight, each was due about 167 picks. Aisles 1 to 10 had 998 each.
   Likewise, with two aisles of weights 4 and 1 and one pick a visit, the light one never came in
   1,000 visits. Should a light aisle get its turn in the end?
2. **History can give more of the page to the aisle that has had far too much.** Aisles 1 to 40 have
   50 past picks each, `new` has none, and `big` has weight 10 and 100,000. The page is
   `big big big big new big new 1 2 big`, which is six from `big`. With no past picks anywhere, it's
   `big 1 2 3 4 big 5 6 7 8`, which is two. A higher rate makes it worse: `big` gets seven at a rate
   of 3, and eight at 10. It also arises unaided: with just `big` and the 40 aisles, starting with
   no past picks, `big` had 30% of the picks in 1,000 visits, where its weight is due 20%. Should
   the aisle that's furthest ahead in history ever gain by it?
3. **New aisles can take whole pages, even with equal weights.** Aisles 1 to 40 have 50 past picks
   each, and five are new. The first 25 visits have only the new five. With 1,000 past picks each,
   the first 500 do. A single new aisle takes the first five pages at a rate of 9. Is that wanted?
