// How a challenge stands: the scored rounds that it holds, and what they show.
import ./challenge { Challenge, Length }
import ./day { Day }
import ./game { Entry, Score, count_corrections, count_wins_as_first_entered }
import ./verdict { Finding, finding, wins_to_surprise }

pub data Standing { number: Int, planned: Length, is_stopped: Bool, entries: List<Entry> }

// Every challenge of the day, from the first.
pub fn all(day: Day) -> List<Standing> {
  claim result.size == day.challenges.size
  claim every i, it in result {
    it.number == i + 1
      and it.planned == day.challenges[i].planned
      and it.is_stopped == (day.challenges[i].stopped_after is not none)
  }

  // Each has just the scored rounds that it holds, in order.
  claim every i, it in result {
    it.entries == day.entries()[day.challenges[i].start..min(day.challenges[i].end(), day.scored())]
  }

  // None has more rounds than it planned, and the download agrees on which they are.
  claim every it in result { it.entries.size <= it.planned }
  claim every i, it in result {
    every place in 0..day.scored() {
      (day.holder(place) == some(it.number))
        == (0 <= place - day.challenges[i].start < it.entries.size)
    }
  }

  // Nobody gets a verdict by stopping while they're ahead.
  claim every it in result {
    if it.is_stopped { it.verdict() is none }
  }

  entries = day.entries()
  List.filled_by(day.challenges.size, index => of(index + 1, day.challenges[index], entries))
}

fn of(number: Int, challenge: Challenge, entries: [Entry]) -> Standing {
  Standing {
    number,
    planned: challenge.planned,
    is_stopped: challenge.stopped_after is not none,
    entries: entries[challenge.start..min(challenge.end(), entries.size)],
  }
}

// The number of the challenge whose last round was scored in the latest game, if that filled it.
pub fn filled_by_latest_game(day: Day) -> Int? {
  scored = day.scored()
  before = scored - (try day.games.last()).entries.size
  index =
    try day.challenges.find_where(it => it.stopped_after is none and before < it.end() <= scored)
  index + 1
}

pub fn Standing.is_full(self) -> Bool { @entries.size == @planned }

pub fn Standing.is_running(self) -> Bool { not @is_full() and not @is_stopped }

pub fn Standing.score(self) -> Score {
  claim result.wins + result.losses == @entries.size
  claim result.wins == @entries.count(entry => entry.round.is_won())

  Score.of(@entries)
}

pub fn Standing.verdict(self) -> Finding? {
  claim (result is not none) == (@entries.size == @planned)
  claim if result is some(found) { found == finding(@score().wins, @planned) }

  if not @is_full() { return none }
  finding(@score().wins, @planned)
}

// The lowest score that would surprise, or none if winning every remaining round would fall short.
pub fn Standing.target(self) -> Int? {
  claim if result is some(needed) { wins_to_surprise(@planned) == some(needed) }

  // Nobody is told to give up while a surprise is possible, or to play for one that isn't.
  spec best = @score().wins + (@planned - @entries.size)
  claim (result is none) == every wins in 0..=best { not finding(wins, @planned).is_surprise() }
  claim if result is some(needed) { needed <= best }

  needed = try wins_to_surprise(@planned)
  if @planned - @score().losses < needed { return none }
  needed
}

// Whether it has reached the lowest score that would surprise once it's full.
pub fn Standing.has_enough_wins(self) -> Bool {
  claim result == any wins in 0..=@planned {
    wins <= @score().wins and finding(wins, @planned).is_surprise()
  }

  // Nobody is told that they have enough while losing the rest would leave them within the limit.
  claim if result { 4 * @score().wins > 3 * @planned }

  wins_to_surprise(@planned) is some(needed) and @score().wins >= needed
}

// It's in one of the last three only while it runs.
pub type State = full(Finding) | stopped | enough_wins | in_reach(needed: Int) | out_of_reach

pub fn Standing.state(self) -> State {
  claim match result {
    :full(found) => @verdict() == some(found)
    :stopped => @is_stopped and not @is_full()
    :enough_wins => @is_running() and @has_enough_wins()
    :in_reach(needed) => @is_running() and @target() == some(needed) and @score().wins < needed
    :out_of_reach => @is_running() and @target() is none and not @has_enough_wins()
  }

  // The order matters. One that has ended can still have enough wins, and one that has enough wins
  // still has a target.
  if @verdict() is some(found) { return :full(found) }
  if @is_stopped { return :stopped }
  if @has_enough_wins() { return :enough_wins }
  :in_reach(@target() else return :out_of_reach)
}

pub fn Standing.corrections(self) -> Int {
  claim (result > 0) == any entry in @entries { entry.original is not none }

  // A score can't differ from what was first entered unless a correction is owned up to.
  claim if result == 0 { @wins_as_first_entered() == @score().wins }

  count_corrections(@entries)
}

pub fn Standing.wins_as_first_entered(self) -> Int {
  claim result == @entries.count(entry => entry.first_entered().is_won())

  count_wins_as_first_entered(@entries)
}
