# Reviews

## 2027-01-09, at 678b98a
**No bug found.** There are three things for the owner to decide, below.

### What I tried
- 6,000 random trees against a separate model in exact fractions, written from README.md and
  NOTES.md. They had up to four levels, many ties, seen leaves, the extremes of rank, weight and
  rate, up to a billion past picks a call, and calls in any order. Every pick and printed
  explanation agreed, but for rounding in the second decimal (0.825 prints as 0.82).
- Empty trees, calls after the end, the largest batch, and odd names for branches.
- A million leaves in nine shapes, with weights and past picks chosen to make siblings overtake each
  other. The slowest was 20 levels deep, at 8 s, or 13 s with explanations. A million siblings with
  shuffled ranks took 5 s, where README.md says one to three.
- Shoppers who come back up to 1,000 times, to try the limit that README.md names.
- Seven deliberate slips in a scratch copy, in code or in a claim. `stet prove` refused each. Two
  were in `add_past_picks`, so that's proved, despite the "Not proved" note about four of its lines.

### For the owner to decide
Each follows the formulas in the tickets exactly, so none is counted as a bug. But each goes against
the aim that history should tilt a list without taking it over, and goes beyond the limit that was
accepted ("a light one can still wait through many visits while a new one catches up").

Every aisle has 20 leaves, ranked 1 to 20, and aisles are added in order. Weights and the rate are 1
unless given, and no leaf is marked as seen. A visit takes 10 picks, and then adds each to its
aisle's past picks.

1. **A light aisle may never be shown, even with no new aisle.** There are 40 aisles and no past
   picks, and aisles 1 to 10 have weight 3. In 1,000 visits, aisles 31 to 40 never came, and 11 to
   30 came once each. By its weight, each was due about 167 picks. Aisles 1 to 10 had 998 each.
   Likewise, with two aisles of weights 4 and 1 and one pick a visit, the light one never came in
   1,000 visits. Should a light aisle get its turn in the end?
2. **History can give more of the page to the aisle that has had far too much.** Aisles 1 to 40 have
   50 past picks each, `new` has none, and `big` has weight 10 and 100,000. The page is
   `big big big big new big new 1 2 big`, which is six from `big`. With no past picks anywhere, it's
   `big 1 2 3 4 big 5 6 7 8`, which is two. A higher rate makes it worse: `big` gets seven at a rate
   of 3, and eight at 10. It also arises unaided: with just `big` and the 40 aisles, starting with
   no past picks, `big` had 30% of the picks in 1,000 visits, where its weight is due 20%. Should
   the aisle that's furthest ahead in history ever gain by it?
3. **New aisles can take whole pages, even with equal weights.** Aisles 1 to 40 have 50 past picks
   each, and five are new. The first 25 visits have only the new five. With 1,000 past picks each,
   the first 500 do. A single new aisle takes the first five pages at a rate of 9. Is that wanted?

## 2027-01-09, a second look, at f6f7b3e
**No bug found.** There are three more things for the owner to decide, and those above still stand.

### What I tried
- The package as other projects use it. Each of 22 types of leaf was released and run in a project
  of its own: floats, optionals, stored functions, a type that can't be copied, trees, pickers and
  others. So was one program with four types and a generic claim about `listing()`.
- The tests as JavaScript, as Wasm and optimized. All 82 pass each way.
- 5,000 random trees, each changed in ways that should change no pick, and none did: weights times
  10^18, ranks moved to the least Int, branches renamed, past picks given in two calls, empty
  branches added, settings given before the leaves, and the whole tree put inside another. Each also
  gave the same list when it was built again for every page, with the earlier pages marked as seen.
- Copying a picker midway, changing its tree, and passing an explanation's `path()` to the tree.
- 1,000 shops with aisles inside departments, equal weights and a returning shopper. Every aisle was
  shown in the end, though the slowest shop took 1,564 visits.
- Nine more large shapes, at two sizes, with memory. Time grew about in step with size, and no pick
  took over 40 ms. The slowest was a million leaves in four million branches, at 11 s with
  explanations, and 2.6 GB. A branch costs about 650 bytes.
- `stet publish` passes, but warns that programs that trust the package still have to prove the
  claims that they rely on, because some claims use definitions from proofs/.

### For the owner to decide
The first two follow the formulas in the tickets exactly, so they aren't counted as bugs, but
README.md's limits don't cover them. Leaves are ranked from 1 up, and added a branch at a time.
Weights and the rate are 1 unless given.

1. **Files reviewed in one folder can keep a second folder off the page, in favour of a third.**
   `src` has weight 3 and 100 leaves, `docs` has 100, and neither has any seen. `tests` has 100 seen
   leaves and one unseen. There are no past picks. The first 68 picks are all from `src`, though
   `docs` has had none and is due one for every three of `src`. SPEC.md says that a reviewer with
   time for thirty files shouldn't get them all from one folder. With that last leaf of `tests` seen
   too, the first 30 are 23 from `src` and 7 from `docs`. With 50 seen and 50 unseen in `tests`, the
   first 35 are all from `src`. Should one sibling's seen leaves change how the others split their
   turns?
2. **An aisle with nothing left to show can switch history off for the others.** `socks` and `hats`
   have 100 leaves each, with 1,000 and 100 past picks. A visit takes 30 picks, and adds each to its
   aisle's past picks. Each of 50 visits has 10 socks and 20 hats. Now add `gifts`, with one leaf,
   marked as seen, and no past picks. Each of the 50 visits has 15 and 15, so the gap of 900 never
   narrows. README.md says that the one with many more past picks gets one turn for every two of
   the other's. An earlier ticket asks for the level to stay when a sibling runs out within a list,
   but here `gifts` can never catch up, on any visit. Is that wanted?
3. **A branch's name can still pass for `(own leaves)`, or for nothing, in a printed explanation.**
   `(own\u{a0}leaves)` and `(own leaves)\u{200b}` are printed without quotes, and look just like a
   branch's own leaves. `\u{200b}` and `\u{3000}` look blank, and `\u{a0}hats` isn't quoted although
   it starts with a no-break space. The picks aren't affected. NOTES.md says that a name is quoted
   if it "starts or ends with a space". Should that cover other spaces than ASCII's, and invisible
   characters?
