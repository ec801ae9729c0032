// Finds the contender that's furthest behind, without looking at them all for each pick.
//
// The contenders play a knockout tournament, whose results are kept. A result can only change if
// its winner gets a pick, or if the pace rises until a heavier loser catches up. So each game notes
// the pace at which that could first happen, and only the games that are in doubt are played again.
// This is known as a kinetic tournament.

import ./contender { Contender, Pace }

pub type Bracket = seat(Contender) | game(Game)

type Game { left: Bracket, right: Bracket, outcome: Outcome }

// The outcome stands, along with those of the games that led to it, while the pace is below the
// expiry. With no expiry, it stands at any higher pace.
type Outcome { winner: Contender, is_left: Bool, expiry: Pace? }

pub fn Bracket.new(contenders: [Contender], pace: Pace) -> Bracket {
  require contenders.size > 0

  if contenders.size == 1 { return :seat(contenders[0]) }
  middle = contenders.size / 2
  left = Bracket.new(contenders[..middle], pace)
  right = Bracket.new(contenders[middle..], pace)
  outcome = play(left, right, pace)
  :game(Game { left, right, outcome })
}

pub fn Bracket.winner(self) -> Contender {
  match self {
    :seat(contender) => contender
    :game(game) => game.outcome.winner
  }
}

// Returns the best of the others, if there are any. It must have lost to the winner.
pub fn Bracket.runner_up(self, pace: Pace) -> Contender? {
  :game(game) = self else return none
  loser = if game.outcome.is_left { game.right.winner() } else { game.left.winner() }
  earlier = if game.outcome.is_left {
    game.left.runner_up(pace)
  } else {
    game.right.runner_up(pace)
  }

  if earlier is some(rival) and rival.beats(loser, pace) { rival } else { loser }
}

fn Bracket.expiry(self) -> Pace? {
  match self {
    :seat(_) => none
    :game(game) => game.outcome.expiry
  }
}

// Counts a pick for the winner, and moves on to a new pace, which can't be lower than the last.
pub fn Bracket.pick_winner(edit self, pace: Pace) {
  match edit self {
    :seat(contender) => {
      contender.seen += 1
      contender.unseen -= 1
    }
    :game(game) => {
      if game.outcome.is_left {
        game.left.pick_winner(pace)
        game.right.advance(pace)
      } else {
        game.left.advance(pace)
        game.right.pick_winner(pace)
      }

      game.outcome = play(game.left, game.right, pace)
    }
  }
}

// Plays the games again that have expired at this pace.
fn Bracket.advance(edit self, pace: Pace) {
  :game(game) = edit self else return
  expiry = game.outcome.expiry else return
  if pace.is_below(expiry) { return }
  game.left.advance(pace)
  game.right.advance(pace)
  game.outcome = play(game.left, game.right, pace)
}

fn play(left: Bracket, right: Bracket, pace: Pace) -> Outcome {
  is_left = not right.winner().beats(left.winner(), pace)
  winner = if is_left { left.winner() } else { right.winner() }
  loser = if is_left { right.winner() } else { left.winner() }
  expiry = sooner(loser.catches_up(winner), sooner(left.expiry(), right.expiry()))
  Outcome { winner, is_left, expiry }
}

fn sooner(a: Pace?, b: Pace?) -> Pace? {
  first = a else return b
  second = b else return a
  if first.is_below(second) { a } else { b }
}
