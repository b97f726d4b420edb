// The host's desk: the day's games and challenges, which are saved at every tap.
import router
import storage
import ./rules/challenge { Length }
import ./rules/day { Change, Day, Move }
import ./rules/game { Game, Names, Planned }
import ./rules/round { Round }
import ./rules/standing

// This area outlasts a crash of the browser, which would otherwise lose started rounds. The
// page gives its own warning of a failed save, since the usual one stays away once it's dismissed.
live saved = storage.slot("day", Day(), area: :unsent, shows_notice: false)

// The game that the host last put away to set up another. It's kept as first entered, so that a
// correction doesn't bring it back.
var put_away: Game? = none
live latest_as_first_entered = @games.last().map(game => game.as_first_entered())

pub live today = @saved.value
pub live games = @saved.value.games
pub live challenges = standing.all(@today)
pub live is_playing = @saved.value.is_playing()
pub live is_unreadable = @saved.is_unreadable
pub live is_unsaved = @saved.has_failed

task guard_unsaved_rounds {
  run while @is_unsaved

  await router.ask_before_leaving("Leave, and lose the rounds that couldn't be saved?")
}

// The game on the scoreboard. A finished one stays up until the host calls the next pair.
pub live current: Game? = if @is_playing or @latest_as_first_entered != @put_away {
  @games.last()
} else {
  none
}

pub fn leave_game() { @put_away = @latest_as_first_entered }

pub fn begin(names: Names, planned: Planned) {
  @put_away = none
  _ = record(:begin(names, planned))
}

pub fn make(move: Move) {
  claim Day.make(_, move) called

  count = @games.size
  _ = record(:make(move))

  // Dropping a game that never started leads back to setup, and not to the game before it.
  if @games.size < count { leave_game() }
}

// Returns false if play has moved on from that round.
pub fn correct(game: Int, seen: Game, index: Int, round: Round) -> Bool {
  record(:correct(game, seen, index, round))
}

// Returns false if a game is in progress or a challenge is running.
pub fn fix_challenge(planned: Length) -> Bool { record(:fix_challenge(planned)) }

// Returns false if play has moved on since the host saw that day.
pub fn stop_challenge(seen: Day) -> Bool { record(:stop_challenge(seen)) }

// This and `clear` are the only two ways to the saved day, as the claims in app.stet make sure.
// Returns false if the change was refused.
fn record(change: Change) -> Bool {
  claim Day.apply(_, change) called

  @saved.change(day => day.apply(change))
}

// Returns false if play has moved on since the host saw that day.
pub fn clear(seen: Day) -> Bool {
  claim Day.clear(_, seen) called

  @saved.change(day => day.clear(seen))
}
