// The headline of a game or a challenge, wherever it's shown.
import ../rules/game { Game }
import ../rules/standing { Standing }
import ../rules/verdict { Finding, verdict }

pub const stopped_early = "Stopped early, so no verdict"

pub table of_finding(found: Finding) -> Str {
  :within_limit    => "Within the ordinary limit"
  :luck            => "Above three in four, but it could be luck"
  :surprising      => "Surprising, but not proof"
  :very_surprising => "Very surprising, but not proof"
}

// No headline mentions proof, except to say that a surprise isn't one.
claim every found: Finding {
  if found.is_surprise() {
    of_finding(found).ends_with(", but not proof")
  } else {
    not of_finding(found).contains("proof")
  }
}

// A game's headline on the board and in the band. It's none until the game is over.
pub fn of_game(game: Game) -> Text? {
  claim (result is none) == not game.is_over()
  claim if verdict(game) is some(found) { result == of_finding(found) }
  claim if game.is_stopped { result == stopped_early }

  if verdict(game) is some(found) { return of_finding(found) }
  if game.is_stopped { stopped_early } else { none }
}

pub fn of_challenge(standing: Standing) -> Text {
  match standing.state() {
    :full(found) => of_finding(found)
    :stopped => stopped_early
    :enough_wins => "Enough wins, if it runs to the end"
    :in_reach(needed) => "It will take {needed.with_commas()} wins to surprise"
    :out_of_reach => "A surprise is out of reach"
  }
}
