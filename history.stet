// The rule that says how many of its past picks each sibling has to make up for.
//
// Past picks that are in proportion to the weights need no making up for. So the sibling with the
// fewest for its weight sets a level, and only what's above that level is an excess.

import ./contender { CatchUpRate, Contender, Pace }

// Gives each of a branch's contenders its excess, and the rate at which it will carry that.
pub fn set_excesses(edit siblings: List<Contender>, rate: CatchUpRate) {
  level = level_of(siblings)
  for edit sibling in siblings {
    sibling.excess = excess_over(level, sibling)
    sibling.rate = rate
  }
}

// Those that have run out count too. Otherwise a list that's resumed would have another level.
fn level_of(siblings: [Contender]) -> Pace? {
  var least: Pace? = none
  for sibling in siblings {
    if not sibling.holds_leaves() { continue }
    own = Pace { picks: sibling.past_picks, weight: sibling.weight }
    least = if least is some(earlier) and not own.is_below(earlier) { earlier } else { own }
  }

  least
}

fn excess_over(level: Pace?, sibling: Contender) -> Int {
  if sibling.past_picks == 0 or not sibling.holds_leaves() { return 0 }
  pace = level else panic("there's a level if any sibling holds a leaf")
  sibling.past_picks - Int(pace.picks * i128(sibling.weight) / pace.weight)
}
