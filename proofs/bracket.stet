// Why the outcomes that a bracket keeps are still right.

part of bracket

spec fn Outcome.is_current(self, left: Bracket, right: Bracket, pace: ExactFraction) -> Bool {
  loser = if @is_left { right.winner() } else { left.winner() }
  winner = if @is_left { left.winner() } else { right.winner() }
  is_score_of(@winner, winner)
    and loses(loser, winner, pace)
    and is_expiry(@expiry)
    and expires_in_time(@expiry, loser, winner)
    and is_no_later(@expiry, left.expiry())
    and is_no_later(@expiry, right.expiry())
}

spec fn loses(loser: Contender, winner: Contender, pace: ExactFraction) -> Bool {
  pace.weight == 0 or not goes_before(loser, winner, pace)
}

spec fn is_expiry(expiry: Fraction?) -> Bool {
  if expiry is some(pace) { pace.weight > 0 } else { true }
}

// Whether a heavier loser is still no further behind than the winner when the game expires.
spec fn expires_in_time(expiry: Fraction?, loser: Contender, winner: Contender) -> Bool {
  if loser.unseen == 0 or loser.weight <= winner.weight { return true }
  caught_up = ExactFraction {
    picks: had_by(loser) - had_by(winner),
    weight: loser.weight - winner.weight,
  }

  expiry is some(pace) and is_at_most(pace.exact(), caught_up)
}

spec fn is_no_later(a: Fraction?, b: Fraction?) -> Bool {
  second = b else return true
  a is some(first) and is_at_most(first.exact(), second.exact())
}

spec fn has_expired(expiry: Fraction?, pace: ExactFraction) -> Bool {
  expiry is some(limit) and is_at_most(limit.exact(), pace)
}

proof fn no_later_in_turn(a: Fraction?, b: Fraction?, c: Fraction?) {
  require is_expiry(a), is_expiry(b), is_expiry(c), is_no_later(a, b), is_no_later(b, c)
  claim is_no_later(a, c)

  if a is some(x) and b is some(y) and c is some(z) {
    // Expiries are compared as fractions.
    at_most_in_turn(x.exact(), y.exact(), z.exact())
  }
}

proof fn expires_first(a: Fraction?, b: Fraction?, pace: ExactFraction) {
  require is_expiry(a), is_expiry(b), is_no_later(a, b), pace.weight >= 0
  claim if has_expired(b, pace) { has_expired(a, pace) }

  if a is some(x) and b is some(y) {
    // The pace has reached b, which is no sooner than a.
    at_most_in_turn(x.exact(), y.exact(), pace)
  }
}

proof fn lighter_falls_back(
  extra_weight: Int,
  extra_had: Int,
  last: ExactFraction,
  pace: ExactFraction,
) {
  require extra_weight <= 0, can_follow(last, pace), pace.weight > 0

  spec gap_before = extra_weight * last.picks - extra_had * last.weight
  spec gap = extra_weight * pace.picks - extra_had * pace.weight
  claim if gap_before <= 0 { gap <= 0 }
  claim if gap_before < 0 { gap < 0 }

  // The pace has risen, which favors the heavier one.
  prove extra_weight * (pace.picks * last.weight - last.picks * pace.weight) <= 0
}

proof fn heavier_is_short(
  extra_weight: Int,
  extra_had: Int,
  limit: ExactFraction,
  pace: ExactFraction,
) {
  require extra_weight > 0, limit.weight > 0, pace.weight > 0
  require is_at_most(limit, ExactFraction { picks: extra_had, weight: extra_weight })
  require not is_at_most(limit, pace)
  claim extra_weight * pace.picks < extra_had * pace.weight

  // Its extra weight has earned it less at this pace than it would at the limit.
  prove extra_weight * pace.picks * limit.weight < extra_weight * limit.picks * pace.weight
}

proof fn still_loses(
  loser: Contender,
  winner: Contender,
  expiry: Fraction?,
  last: ExactFraction,
  pace: ExactFraction,
) {
  require loses(loser, winner, last), can_follow(last, pace)
  require is_expiry(expiry), expires_in_time(expiry, loser, winner), not has_expired(expiry, pace)
  claim loses(loser, winner, pace)

  if pace.weight == 0 or loser.unseen == 0 { return }
  extra_weight = loser.weight - winner.weight
  extra_had = had_by(loser) - had_by(winner)
  if extra_weight <= 0 {
    lighter_falls_back(extra_weight, extra_had, last, pace)
  } else if expiry is some(limit) {
    // It only catches up at the expiry.
    heavier_is_short(extra_weight, extra_had, limit.exact(), pace)
  }
}

proof fn stays_current(bracket: Bracket, last: ExactFraction, pace: ExactFraction) {
  require bracket.is_current(last), can_follow(last, pace)
  claim has_expired(bracket.expiry(), pace) or bracket.is_current(pace)

  if bracket is :game(game) and not has_expired(bracket.expiry(), pace) {
    loser = if game.outcome.is_left { game.right.winner() } else { game.left.winner() }
    still_loses(loser, bracket.winner(), game.outcome.expiry, last, pace)

    // The earlier games can't have expired either.
    expires_first(game.outcome.expiry, game.left.expiry(), pace)
    expires_first(game.outcome.expiry, game.right.expiry(), pace)  // And likewise on the right.
    stays_current(game.left, last, pace)
    stays_current(game.right, last, pace)
  }
}

proof fn stays_at_same_pace(bracket: Bracket, last: ExactFraction, pace: ExactFraction) {
  require bracket.is_current(last), can_follow(last, pace)
  claim if is_at_most(pace, last) { bracket.is_current(pace) }

  if bracket is :game(game) and is_at_most(pace, last) {
    loser = if game.outcome.is_left { game.right.winner() } else { game.left.winner() }
    if pace.weight > 0 {
      same_gap(
        loser.weight - bracket.winner().weight,
        had_by(loser) - had_by(bracket.winner()),
        last,
        pace,
      )
    }

    stays_at_same_pace(game.left, last, pace)
    stays_at_same_pace(game.right, last, pace)
  }
}

proof fn same_gap(extra_weight: Int, extra_had: Int, last: ExactFraction, pace: ExactFraction) {
  require can_follow(last, pace), pace.weight > 0, is_at_most(pace, last)

  spec gap_before = extra_weight * last.picks - extra_had * last.weight
  spec gap = extra_weight * pace.picks - extra_had * pace.weight
  claim (gap_before < 0) == (gap < 0) and (gap_before > 0) == (gap > 0)
}

pub proof fn winner_is_best(bracket: Bracket, pace: ExactFraction) {
  require bracket.is_current(pace)
  claim bracket.contenders()[bracket.winner_at()] == bracket.winner()
  claim if pace.weight != 0 {
    every other in bracket.contenders() { not goes_before(other, bracket.winner(), pace) }
  }

  if bracket is :game(game) {
    winner_is_best(game.left, pace)
    winner_is_best(game.right, pace)
  }
}
