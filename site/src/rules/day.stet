// All the games of an open day. Only the latest can be in progress.
import json { Json }
import ./game { Game, Names, Planned, carries_on }
import ./round { Round, Tap }

pub type Day { pub readonly games: List<Game> = [] }
  claim every i in 0..@games.size - 1 { @games[i].is_over() }
  // Short of clearing the whole day, a game in which a round was started is never dropped.
  claim every method except [clear] {
    every i, was in old @games {
      was.started() == 0 or (i < @games.size and carries_on(was, @games[i]))
    }
  }

pub Day is Json

pub type Move = tap(Tap) | score_round | stop

pub fn Day.new() -> Day { Day {} }

pub fn Day.is_playing(self) -> Bool { @games.last() is some(game) and not game.is_over() }

// Returns false if a game is still in progress.
pub fn Day.begin(edit self, names: Names, planned: Planned) -> Bool {
  claim result == not old @is_playing()
  claim if result { @games == old @games + [Game(names, planned)] }

  if @is_playing() { return false }
  @games.push(Game(names, planned))
  true
}

pub fn Day.make(edit self, move: Move) {
  // A tap is never ignored while a game is on.
  claim if old @is_playing() and move is :tap(_) {
    @games.last() is some(game) and game.open is not none
  }

  if not @is_playing() { return }
  latest = @games.size - 1
  match move {
    :tap(tap) => @games[latest].tap(tap)
    :score_round => @games[latest].score_round()
    // A game that's stopped before its first round has nothing to keep.
    :stop if @games[latest].started() == 0 => @games.truncate(latest)
    :stop => @games[latest].stop()
  }
}

// The game and round are named, since another tab may have moved on while the host was typing.
pub fn Day.correct(edit self, game: Int, index: Int, round: Round) -> Bool {
  game >= 0 and game == @games.size - 1 and @games[game].correct(index, round)
}

// Clears the board for a new day. Returns false if a game is still in progress.
pub fn Day.clear(edit self) -> Bool {
  claim if old @is_playing() { not result and identical(self, old self) } else { @games.is_empty() }

  if @is_playing() { return false }
  @games.clear()
  true
}

const pair = Names { left: "Ada", right: "Max" }

test "a game can't be escaped by beginning another or clearing the day" {
  var day = Day()
  expect day.begin(pair, 20)
  day.make(:tap(:coin(:left, :heads)))
  expect not day.begin(pair, 20) and not day.clear()
  day.make(:stop)
  expect day.begin(pair, 40)
  expect day.games.map(game => game.score().losses) == [1, 0]
  expect not day.correct(0, 0, Round {})
}

test "a game that's stopped before any round leaves no trace" {
  var day = Day()
  expect day.begin(pair, 20)
  day.make(:stop)
  expect day == Day()
}

test "a day reads back as it was saved" (moves: List<Move>) {
  var day = Day()
  for move in moves {
    _ = day.begin(pair, 4)
    day.make(move)
  }

  expect json.try_decode<Day>(json.encode(day)) == day
}
