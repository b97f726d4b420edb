// The host's desk: the day's games, which are saved at every tap.
import storage
import ./rules/day { Day, Move }
import ./rules/game { Game, Names, Planned }
import ./rules/round { Round }

// This area outlasts a crash of the browser, which would otherwise lose started rounds.
live saved = storage.slot("day", Day(), area: :unsent)

// The game that the host last put away to set up another.
var put_away: Game? = none

pub live games = @saved.value.games
pub live is_playing = @saved.value.is_playing()
pub live is_unreadable = @saved.is_unreadable

// The game on the scoreboard. A finished one stays up until the host calls the next pair.
pub live current: Game? = if @is_playing or @games.last() != @put_away {
  @games.last()
} else {
  none
}

pub fn leave_game() { @put_away = @games.last() }

pub fn begin(names: Names, planned: Planned) {
  @put_away = none
  _ = @saved.change(day => day.begin(names, planned))
}

pub fn make(move: Move) {
  count = @games.size
  @saved.change(day => day.make(move))

  // Dropping a game that never started leads back to setup, and not to the game before it.
  if @games.size < count { leave_game() }
}

// Returns false if play has moved on from that round.
pub fn correct(game: Int, index: Int, round: Round) -> Bool {
  @saved.change(day => day.correct(game, index, round))
}

pub fn clear() { _ = @saved.change(day => day.clear()) }
