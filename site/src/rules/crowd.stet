// All that the crowd's screen is told about the day. Players may glimpse it, so it has nothing of
// a round in progress.
import ./day { Day }
import ./game { Score }
import ./standing { Standing }

pub type Showing = latest(Standing) | totals(Score)

pub fn showing(day: Day) -> Showing {
  match standing.all(day).last() {
    some(latest) => :latest(latest)
    none => :totals(Score.of(day.entries()))
  }
}
