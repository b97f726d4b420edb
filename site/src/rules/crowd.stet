// All that the crowd's screen is told about the day. Players may glimpse it, so it has nothing of
// a round in progress.
import ./day { Day }
import ./game { Game, Score }
import ./round { Tap }
import ./standing { Standing }
import ./verdict { verdict }

pub type Showing = latest(Standing) | totals(Score)

pub fn showing(day: Day) -> Showing {
  claim match result {
    :latest(latest) => standing.all(day).last() == latest
    :totals(score) => day.challenges.is_empty() and score.played() == day.scored()
  }

  match standing.all(day).last() {
    some(latest) => :latest(latest)
    none => :totals(day.score())
  }
}

// The game that has the day's latest scored round.
pub fn latest_pair(day: Day) -> Game? {
  claim (result is none) == day.games.all(game => game.entries.is_empty())
  claim every i, game in day.games {
    if not game.entries.is_empty()
        and (every j in i + 1..day.games.size { day.games[j].entries.is_empty() }) {
      result is some(shown) and agree(shown, game)
    }
  }

  // Players may glimpse the band, so it can't be handed a coin that's still in play.
  claim if result is some(shown) { shown.open is none }

  (try day.games.last_where(game => not game.entries.is_empty())).without_open_round()
}

// Whether two games have the same names, scored rounds, score and verdict, and the same end.
spec fn agree(a: Game, b: Game) -> Bool {
  (a.names == b.names and a.planned == b.planned and a.entries == b.entries)
    and (a.is_stopped == b.is_stopped and a.is_over() == b.is_over())
    and (a.score() == b.score() and verdict(a) == verdict(b))
}

// No tap changes either, whether that starts a round or goes into the open one.
pub proof fn hides_taps(day: Day, tap: Tap) {
  claim showing(tapped(day, tap)) == showing(day)
  claim latest_pair(tapped(day, tap)) == latest_pair(day)
}

fn tapped(take day: Day, tap: Tap) -> Day {
  day.make(:tap(tap))
  day
}
