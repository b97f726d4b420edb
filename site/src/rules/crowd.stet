// All that the crowd's screen is told about the day. Players may glimpse it, so it has nothing of
// a round in progress.
import ./day { Day }
import ./game { Game, Score }
import ./round { Tap }
import ./standing { Standing }

pub type Showing = latest(Standing) | totals(Score)

pub fn showing(day: Day) -> Showing {
  claim match result {
    :latest(latest) => standing.all(day).last() == latest
    :totals(score) => day.challenges.is_empty() and score.played() == day.scored()
  }

  match standing.all(day).last() {
    some(latest) => :latest(latest)
    none => :totals(Score.of(day.entries()))
  }
}

// The game that has the day's latest scored round.
pub fn latest_pair(day: Day) -> Game? {
  (try day.games.last_where(game => not game.entries.is_empty())).without_open_round()
}

// No tap changes it, whether that starts a round or goes into the open one.
pub proof fn hides_taps(day: Day, tap: Tap) { claim showing(tapped(day, tap)) == showing(day) }

fn tapped(take day: Day, tap: Tap) -> Day {
  day.make(:tap(tap))
  day
}
