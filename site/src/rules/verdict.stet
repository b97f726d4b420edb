// What a finished game shows. The most that a score can be is surprising: no finding is a proof.
import ./chance { ordinary_rate }
import ./game { Game }

pub const one_in_twenty = 0.05
pub const one_in_a_thousand = 0.001

pub type Finding = within_limit | luck | surprising | very_surprising

pub fn Finding.is_surprise(self) -> Bool {
  claim result == (self != :within_limit and self != :luck)

  self is :surprising | :very_surprising
}

// How often the best ordinary strategy does at least this well. With fair coins, players who change
// their plan between rounds do no better, since no plan has more than three chances in four.
pub fn ordinary_chance(wins: Int, rounds: Int) -> F64 {
  claim identical(result, chance.at_least(wins, rounds, 0.75))

  chance.at_least(wins, rounds, ordinary_rate)
}

pub fn finding(wins: Int, rounds: Int) -> Finding {
  claim (result == :within_limit) == (4 * wins <= 3 * rounds)

  // Being above three in four is never enough by itself.
  claim result.is_surprise() == (4 * wins > 3 * rounds and ordinary_chance(wins, rounds) <= 0.05)
  claim (result == :very_surprising)
    == (4 * wins > 3 * rounds and ordinary_chance(wins, rounds) <= 0.001)

  if 4 * wins <= 3 * rounds { return :within_limit }
  by_luck = ordinary_chance(wins, rounds)
  if by_luck <= one_in_twenty {
    if by_luck <= one_in_a_thousand { :very_surprising } else { :surprising }
  } else {
    :luck
  }
}

pub fn verdict(game: Game) -> Finding? {
  claim (result is not none) == (game.entries.size == game.planned)
  claim if result is some(found) { found == finding(game.score().wins, game.planned) }

  // Nobody gets a verdict by quitting while they're ahead, or by leaving a bad round unscored.
  claim if game.is_stopped or game.open is not none { result is none }

  if not game.is_finished() { return none }
  finding(game.score().wins, game.planned)
}

// Whether the game is a surprise, and wouldn't have been one as first entered.
pub fn rests_on_correction(game: Game) -> Bool {
  claim result
    == (game.entries.size == game.planned
      and finding(game.score().wins, game.planned).is_surprise()
      and not finding(game.wins_as_first_entered(), game.planned).is_surprise())

  // No doubt is cast on a game that the host never corrected.
  claim if result { game.corrections() > 0 }

  found = verdict(game) else return false
  found.is_surprise() and not finding(game.wins_as_first_entered(), game.planned).is_surprise()
}

// The lowest score that would be a surprise. It's none if even a perfect score wouldn't be.
pub fn wins_to_surprise(rounds: Int) -> Int? {
  claim if result is some(needed) { needed <= rounds and finding(needed, rounds).is_surprise() }
  claim every wins in 0..(result else rounds + 1) { not finding(wins, rounds).is_surprise() }

  for wins in rounds * 3 / 4..=rounds {
    if finding(wins, rounds).is_surprise() { return wins }
  }

  none
}
