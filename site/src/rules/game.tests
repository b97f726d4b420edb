const won = Round.of(:tails, :heads, :red, :red)
const lost = Round.of(:heads, :heads, :red, :red)

fn game_of(rounds: [Round], planned: Planned = 4) -> Game {
  var game = Game(Names.from_typed("", ""), planned)
  for round in rounds { game.play(round) }
  game
}

test "a game takes no more rounds than were planned" {
  var game = game_of([won, lost, won, won, won])
  game.tap(:coin(:left, :heads))
  expect game.is_finished() and game.open is none
  expect game.score() == Score { wins: 3, losses: 1 }
}

test "stopping scores a half-entered round as a loss" {
  var game = game_of([won])
  game.tap(:answer(:left, :red))
  game.stop()
  expect game.is_stopped and game.score() == Score { wins: 1, losses: 1 }
}

test "stopping in the last round finishes the game" {
  var game = game_of([won, won, won])
  game.tap(:coin(:right, :tails))
  game.stop()
  expect game.is_finished() and not game.is_stopped
}

test "a correction keeps what was first entered, however often it's made" {
  var game = game_of([won, lost])
  expect not game.correct(0, lost)
  expect game.correct(1, Round {}) and game.correct(1, won)
  expect (game.score().wins, game.wins_as_first_entered(), game.corrections()) == (2, 1, 1)
  expect game.correct(1, lost) and game.corrections() == 0
  game.tap(:coin(:left, :heads))
  expect not game.correct(1, won)
}

test "a saved game with more rounds than it planned isn't read" {
  saved = json.encode(game_of([won, won, won, won, won], planned: 5))
  expect json.try_decode<Game>(saved) is not none
  expect json.try_decode<Game>(saved.replace(`"planned":5`, `"planned":4`)) is none
}

expect Names.from_typed(" ", " Mo ").both() == "Alice and Mo"
expect Names.from_typed("Bob", "").both() == "Bob 1 and Bob 2"
