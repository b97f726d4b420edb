// Plays random days, and keeps each on paper too. The paper follows README.md's rules for
// challenges: it writes a challenge's number beside a round as that round starts, and knows nothing
// of places.
import json
import random { Rng }
import ./game { Names }
import ./round { Answer, Round }

// Ada says red on two tails, so a round is won if Max says red. His answer is none until it's
// tapped.
data Row { challenge: Int?, answer: Answer? = none, first_entered: Answer? = none }
data Sheet { planned: Length, is_stopped: Bool = false }

data Paper { rows: List<Row> = [], sheets: List<Sheet> = [], open: Row? = none }

fn Paper.rows_of(self, number: Int) -> List<Row> { @rows.filter(row => row.challenge == number) }

fn Paper.running(self) -> Int? {
  latest = try @sheets.last()
  if latest.is_stopped or @rows_of(@sheets.size).size == latest.planned { return none }
  @sheets.size
}

fn Paper.score_round(edit self) {
  row = @open.take() else return
  @rows.push(Row { ..row, first_entered: row.answer })
}

fn tap_in(edit day: Day, edit paper: Paper, answer: Answer?) {
  if not day.is_playing() or paper.open is not none { return }
  day.make(:tap(:coin(:left, :tails)))
  day.make(:tap(:coin(:right, :tails)))
  day.make(:tap(:answer(:left, :red)))
  if answer is some(given) { day.make(:tap(:answer(:right, given))) }
  paper.open = Row { challenge: paper.running(), answer }
}

fn take_step(edit day: Day, edit paper: Paper, edit rng: Rng) {
  answer = if rng.chance(0.8) { Answer.red } else { Answer.all[rng.below(3)] }
  is_between_games = not day.is_playing()
  match rng.below(100) {
    0..=9 => _ = day.begin(Names.from_typed("", ""), 4 + rng.below(12))
    10..=24 => {
      planned: Length = 20 + rng.below(3)
      is_allowed = is_between_games and paper.running() is none
      expect day.fix_challenge(planned) == is_allowed
      if is_allowed { paper.sheets.push(Sheet { planned }) }
    }
    25..=27 => {
      is_allowed = is_between_games and paper.running() is not none
      expect day.stop_challenge(copy day) == is_allowed
      if is_allowed {
        latest = paper.sheets.size - 1
        paper.sheets[latest].is_stopped = true
        if paper.rows_of(latest + 1).is_empty() { paper.sheets.truncate(latest) }
      }
    }
    28..=29 => {
      day.make(:stop)
      paper.score_round()
    }
    30..=39 => {
      seen = copy day.games.last() else return
      round = Round.of(:tails, :tails, :red, answer)
      if day.correct(day.games.size - 1, seen, seen.entries.size - 1, round) {
        paper.rows[paper.rows.size - 1].answer = answer
      }
    }
    40..=69 => tap_in(edit day, edit paper, if rng.chance(0.05) { none } else { answer })
    else => {
      day.make(:score_round)
      paper.score_round()
    }
  }
}

test "the challenges agree with a day that's kept on paper" {
  set_time_limit(120s)
  var rng = random.new(each(0..10)), day = Day(), paper = Paper {}
  for _ in 0..1500 {
    take_step(edit day, edit paper, edit rng)
    if paper.open is some(row) { expect day.holder(paper.rows.size) == row.challenge }
    standings = all(day)
    expect standings.size == paper.sheets.size
    for index, sheet in paper.sheets {
      (standing, rows) = (standings[index], paper.rows_of(index + 1))
      wins = rows.count(row => row.answer == some(:red))
      expect (standing.number, standing.planned) == (index + 1, sheet.planned)
      expect standing.entries.map(entry => entry.round.right.answer) == rows.map(row => row.answer)
      expect standing.score() == Score { wins, losses: rows.size - wins }
      expect standing.is_stopped == sheet.is_stopped
      expect standing.is_running() == (paper.running() == index + 1)
      expect standing.verdict()
        == if rows.size == sheet.planned { some(finding(wins, rows.size)) } else { none }
      expect standing.corrections() == rows.count(row => row.answer != row.first_entered)
      expect standing.wins_as_first_entered() == rows.count(row => row.first_entered == some(:red))
    }
  }

  for place, row in paper.rows { expect day.holder(place) == row.challenge }
  expect all(day).any(it => it.is_full()) and all(day).any(it => it.is_stopped)
  expect json.try_decode<Day>(json.encode(day)) == day
}

test "a surprise stays in reach up to the last loss that it can afford, whatever the wins" {
  (planned, needed, spare) = each((20, 19, 1), (200, 161, 39), (5000, 3801, 1199))
  (won, lost) = (Entry { round: Round.of(:tails, :tails, :red, :red) }, Entry { round: Round {} })
  entries = List.filled(each(0, 1, needed - 2), won) + List.filled(spare, lost)
  var standing = Standing { number: 1, planned, is_stopped: false, entries }
  expect standing.target() == some(needed)
  standing.entries.push(lost)
  expect standing.target() is none and standing.is_running() and standing.verdict() is none
}

test "it has enough wins just when losing every remaining round would still surprise" {
  (planned, needed) = each((20, 19), (200, 161), (5000, 3801))
  (won, lost) = (Entry { round: Round.of(:tails, :tails, :red, :red) }, Entry { round: Round {} })
  wins = each(0, needed - 1, needed, planned - 1)
  var standing = Standing { number: 1, planned, is_stopped: false, entries: List.filled(wins, won) }
  expect standing.has_enough_wins() == (wins >= needed) and standing.verdict() is none
  standing.entries.grow_by(planned - wins, lost)
  expect standing.verdict()?.is_surprise() == some(wins >= needed)
}
