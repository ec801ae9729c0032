# Notes

## Open questions about the spec
- **What is a leaf's share when it sits beside branches,** as a file does beside folders? Here a
  branch's own leaves compete together, as one more branch. If each had a share of its own, a
  folder of thirty loose files could fill a reviewer's whole list.
- **Is "furthest behind" a difference or a ratio?** Here it's a difference, counted in picks. By
  ratio, a branch with half of the weight and a hundred light siblings would get either nearly all
  of the first thirty picks or nearly none.
- **Can a weight be 0?** Here it can't. It would suggest "never", and every unseen leaf has to come.
- **What settles a tie between equal ranks?** Here it's the order in which the leaves were added. So
  a tree that's built again from an unordered source, with no ranks, is as well spread but may not
  carry on the same list. Going by name would avoid that between branches, but would always favor
  those early in the alphabet.

## Rules that must always hold
1. I get every leaf that I haven't seen exactly once, and none that I have seen.
2. The leaves of one branch come in rank order.
3. At every level, my next pick comes from the branch that's furthest behind its share, counting
   what I'd already seen. A branch that has run out leaves its turns to its siblings.
4. With equal weights and nothing seen, sibling branches that still have leaves are never more than
   one pick apart.
5. Asking for more never changes the picks that I already have.
6. An explanation gives the real reason for its pick, and asking for one changes no pick.

## Other rules
- A printed explanation puts a branch's name in quotes if it's empty, is `(own leaves)`, starts or
  ends with a space, or has any of `: ; , "` or a character that's unsafe to print. Inside them,
  that character is written as in `\u{1b}`, and `"` and `\` get a backslash. In the explanation's
  data, names are just as I gave them.
