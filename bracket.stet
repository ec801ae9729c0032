// Finds the contender that's furthest behind, without looking at them all for each pick.
//
// The contenders play a knockout tournament, whose results are kept. A result can only change if
// its winner gets a pick, or if the pace rises until a heavier loser catches up. So each game notes
// the pace at which that could first happen, and only the games that are in doubt are played again.
// This is known as a kinetic tournament.

part proofs/bracket

import ./cap { Cap, cap_in, cap_in_both }
import ./contender { Contender, Score, goes_before, had_by, is_pick_at, is_score_of }
import ./fraction { ExactFraction, Fraction, at_most_in_turn, can_follow, is_at_most }

pub type Bracket = seat(Contender) | game(Game)

type Game { left: Bracket, right: Bracket, outcome: Outcome, cap: Cap }
  claim @cap.exact() == cap_in(@left.contenders() + @right.contenders())

// The outcome stands, along with those of the games that led to it, while the pace is below the
// expiry. With no expiry, it stands at any higher pace.
type Outcome { winner: Score, is_left: Bool, expiry: Fraction? }

pub fn Bracket.new(contenders: [Contender], pace: Fraction) -> Bracket {
  require contenders.size > 0
  claim result.contenders() == contenders and result.is_current(pace.exact())
  claim terminates

  if contenders.size == 1 { return :seat(contenders[0]) }
  middle = contenders.size / 2

  // allow(deep-input): each level halves the contenders.
  left = Bracket.new(contenders[..middle], pace)
  right = Bracket.new(contenders[middle..], pace)
  outcome = play(left, right, pace)
  proof cap_in_both(left.contenders(), right.contenders())
  cap = left.cap().min(right.cap())
  :game(Game { left, right, outcome, cap })
}

pub fn Bracket.cap(self) -> Cap {
  claim result.exact() == cap_in(@contenders())

  match self {
    :seat(contender) => Cap.of(contender)
    :game(game) => game.cap
  }
}

// What the cap would be with this contender in the winner's seat.
pub fn Bracket.cap_with(self, winner: Contender) -> Cap {
  claim result.exact() == cap_in(@contenders().with_item_at(@winner_at(), winner))

  :game(game) = self else return Cap.of(winner)
  spec left = game.left.contenders()
  spec right = game.right.contenders()
  if game.outcome.is_left {
    proof cap_in_both(left.with_item_at(game.left.winner_at(), winner), right)
    game.left.cap_with(winner).min(game.right.cap())
  } else {
    proof cap_in_both(left, right.with_item_at(game.right.winner_at(), winner))
    game.left.cap().min(game.right.cap_with(winner))
  }
}

pub fn Bracket.winner(self) -> Contender {
  match self {
    :seat(contender) => contender
    :game(game) => if game.outcome.is_left { game.left.winner() } else { game.right.winner() }
  }
}

// The winner's score, which is at hand without going down to its seat.
fn Bracket.score(self) -> Score {
  match self {
    :seat(contender) => contender.score()
    :game(game) => game.outcome.winner
  }
}

// Returns the best of the others, if there are any. It must have lost to the winner.
pub fn Bracket.runner_up(self, pace: Fraction) -> Contender? {
  proved require @is_current(pace.exact()), pace.weight > 0
  claim (result is none) == (@contenders().size == 1)
  claim if result is some(second) { @has_runner_up(second, pace.exact()) }

  (try @best_beaten(pace)).winner()
}

// Returns the runner-up's part of the bracket. Going by scores saves visiting the others' seats.
fn Bracket.best_beaten(self, pace: Fraction) -> read Bracket? {
  proved require @is_current(pace.exact()), pace.weight > 0
  claim (result is none) == (@contenders().size == 1)
  claim if result is some(part) {
    part.is_current(pace.exact()) and @has_runner_up(part.winner(), pace.exact())
  }

  :game(game) = self else return none
  proof winner_is_best(game.left, pace.exact())
  proof winner_is_best(game.right, pace.exact())
  winners = if game.outcome.is_left { game.left } else { game.right }
  losers = if game.outcome.is_left { game.right } else { game.left }
  earlier = winners.best_beaten(pace) else return losers
  prove is_score_of(earlier.score(), earlier.winner())
    and is_score_of(losers.score(), losers.winner())
  if earlier.score().beats(losers.score(), pace) { earlier } else { losers }
}

fn Bracket.expiry(self) -> Fraction? {
  match self {
    :seat(_) => none
    :game(game) => game.outcome.expiry
  }
}

// Counts a pick for the winner, and moves on to a new pace, which can't be lower than the last.
pub fn Bracket.pick_winner(edit self, pace: Fraction, last_pace: Fraction) {
  proved require @is_current(last_pace.exact()), can_follow(last_pace.exact(), pace.exact())
  claim @is_current(pace.exact())
  claim is_pick_at((old self).contenders(), @contenders(), (old self).winner_at())

  match edit self {
    :seat(contender) => contender = contender.after_pick()
    :game(game) => {
      if game.outcome.is_left {
        game.left.pick_winner(pace, last_pace)
        game.right.advance(pace, last_pace)
      } else {
        game.left.advance(pace, last_pace)
        game.right.pick_winner(pace, last_pace)
      }

      proof cap_in_both(game.left.contenders(), game.right.contenders())
      game.cap = game.left.cap().min(game.right.cap())
      game.outcome = play(game.left, game.right, pace)
    }
  }
}

// Plays the games again that have expired at this pace.
fn Bracket.advance(edit self, pace: Fraction, last_pace: Fraction) {
  proved require @is_current(last_pace.exact()), can_follow(last_pace.exact(), pace.exact())
  claim @is_current(pace.exact()) and @contenders() == (old self).contenders()

  proof stays_current(self, last_pace.exact(), pace.exact())
  proof stays_at_same_pace(self, last_pace.exact(), pace.exact())
  :game(game) = edit self else return
  expiry = game.outcome.expiry else return
  if pace.is_below(expiry) { return }

  // The cap can hold the pace still for many picks. A game that's tied there expires at that very
  // pace, and would be played again for every one of them.
  if not last_pace.is_below(pace) { return }
  game.left.advance(pace, last_pace)
  game.right.advance(pace, last_pace)
  game.outcome = play(game.left, game.right, pace)
}

inline fn play(left: Bracket, right: Bracket, pace: Fraction) -> Outcome {
  proved require left.is_current(pace.exact()), right.is_current(pace.exact())
  claim result.is_current(left, right, pace.exact())

  is_left = not right.score().beats(left.score(), pace)
  winner = if is_left { left.score() } else { right.score() }
  loser = if is_left { right.score() } else { left.score() }

  earlier_games = sooner(left.expiry(), right.expiry())
  expiry = sooner(loser.catches_up(winner), earlier_games)

  // So it expires no later than either of the games that led to it.
  proof no_later_in_turn(expiry, earlier_games, left.expiry())
  proof no_later_in_turn(expiry, earlier_games, right.expiry())  // And likewise on the right.
  Outcome { winner, is_left, expiry }
}

fn sooner(a: Fraction?, b: Fraction?) -> Fraction? {
  proved require is_expiry(a), is_expiry(b)
  claim result == a or result == b
  claim is_no_later(result, a) and is_no_later(result, b)

  first = a else return b
  second = b else return a
  if first.is_below(second) { a } else { b }
}

// The contenders, from left to right.
pub spec fn Bracket.contenders(self) -> [Contender] {
  claim result.size > 0

  match self {
    :seat(contender) => [contender]
    :game(game) => game.left.contenders() + game.right.contenders()
  }
}

// The winner's position among them.
pub spec fn Bracket.winner_at(self) -> Int {
  claim 0 <= result < @contenders().size

  :game(game) = self else return 0
  if game.outcome.is_left { return game.left.winner_at() }
  game.left.contenders().size + game.right.winner_at()
}

// Whether this is one of the contenders beside the winner, and none of the rest goes before it.
pub spec fn Bracket.has_runner_up(self, second: Contender, pace: ExactFraction) -> Bool {
  (any at, other in @contenders() { at != @winner_at() and other == second })
    and every at, other in @contenders() {
      at == @winner_at() or not goes_before(other, second, pace)
    }
}

// Whether every game's outcome is right at this pace, and expires soon enough.
pub spec fn Bracket.is_current(self, pace: ExactFraction) -> Bool {
  :game(game) = self else return true
  game.left.is_current(pace)
    and game.right.is_current(pace)
    and game.outcome.is_current(game.left, game.right, pace)
}
