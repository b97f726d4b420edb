// All the games and challenges of an open day. Only the latest of each can be in progress.
import json { Json }
import ./challenge { Challenge, Length, are_in_order }
import ./game { Entry, Game, Names, Planned, Score, carries_on }
import ./round { Round, Tap }

pub type Day { pub readonly games: List<Game> = [], pub readonly challenges: List<Challenge> = [] }
  claim every i in 0..@games.size - 1 { @games[i].is_over() }
  claim @challenges.is_empty() or are_in_order(@challenges, scored_in(@games))
  claim every method except [clear] { keeps_games(old self, self) }
  claim every method except [clear] { keeps_challenges(old self, self) }

pub Day is Json

// Short of clearing the whole day, a game in which a round was started is never dropped, and only
// the latest game ever changes.
pub spec fn keeps_games(was: Day, now: Day) -> Bool {
  every i, game in was.games {
    if i < was.games.size - 1 {
      i < now.games.size and now.games[i] == game
    } else {
      game.started() == 0 or (i < now.games.size and carries_on(game, now.games[i]))
    }
  }
}

// The rounds that have been started, counting one that's open.
pub spec fn started(day: Day) -> Int { day.games.sum(game => game.started()) }

// Whether the challenge at this index holds the round at this place.
pub spec fn is_held(day: Day, index: Int, place: Int) -> Bool {
  0 <= index < day.challenges.size and day.challenges[index].holds(place)
}

// Short of clearing the whole day, a challenge keeps its length and its number, and one that has
// ended never changes. No round joins or leaves a challenge once it has started.
pub spec fn keeps_challenges(was: Day, now: Day) -> Bool {
  (every i, it in was.challenges {
    if i < now.challenges.size {
      now.challenges[i].planned == it.planned
        and now.challenges[i].start == it.start
        and (if it.end() <= was.scored() { now.challenges[i] == it })
    } else {
      it.start == started(was)
    }
  })
    and every place in 0..started(was) {
      every index: Int { is_held(now, index, place) == is_held(was, index, place) }
    }
}

spec fn scored_in(games: [Game]) -> Int { games.sum(game => game.entries.size) }

spec fn entries_in(games: [Game]) -> [Entry] { games.flat_map(game => game.entries) }

// The day's rounds are those of the earlier games, and then the latest's.
proof fn ends_with_latest(games: [Game]) {
  claim entries_in(games).size == scored_in(games)
  claim if games.last() is some(latest) {
    entries_in(games) == entries_in(games[..games.size - 1]) + latest.entries
  }

  if games.size > 0 { ends_with_latest(games[..games.size - 1]) }
}

proof fn wins_add_up(games: [Game]) {
  claim entries_in(games).count(entry => entry.round.is_won())
    == games.sum(game => game.score().wins)

  ends_with_latest(games)
  if games.size > 0 { wins_add_up(games[..games.size - 1]) }
}

pub type Move = tap(Tap) | score_round | stop

pub fn Day.new() -> Day { Day {} }

pub fn Day.is_playing(self) -> Bool {
  claim result == any game in @games { not game.is_over() }

  @games.last() is some(game) and not game.is_over()
}

// The day's scored rounds, each at its place.
pub fn Day.entries(self) -> List<Entry> {
  claim result.size == @scored()

  proof ends_with_latest(@games)
  @games.flat_map(game => game.entries)
}

pub fn Day.scored(self) -> Int { @games.sum(game => game.entries.size) }

// The totals of all the day's games. They're added up by game, so as not to copy every round.
pub fn Day.score(self) -> Score {
  claim result == Score.of(@entries())

  proof wins_add_up(@games)
  wins = @games.sum(game => game.score().wins)
  Score { wins, losses: @scored() - wins }
}

// A challenge runs until its last round has been scored, or it's stopped.
pub fn Day.has_running_challenge(self) -> Bool {
  claim result == any it in @challenges {
    it.stopped_after is none and @scored() < it.start + it.planned
  }

  @challenges.last() is some(latest) and @scored() < latest.end()
}

// The number of the challenge that holds the round at this place, whether it's open or scored.
pub fn Day.holder(self, place: Int) -> Int? {
  // No round is in two challenges.
  claim every index: Int { is_held(self, index, place) == (result == some(index + 1)) }

  // No round is skipped: the one that's open, or else the next, goes to the running challenge.
  claim if place == @scored() {
    if @has_running_challenge() { result == some(@challenges.size) } else { result is none }
  }

  @challenges.find_where(it => it.holds(place)).map(index => index + 1)
}

// Returns false if a game is still in progress.
pub fn Day.begin(edit self, names: Names, planned: Planned) -> Bool {
  claim result == not old @is_playing()
  claim if result {
    @games == old @games + [Game(names, planned)]
  } else {
    identical(self, old self)
  }

  claim @challenges == old @challenges and @entries() == old @entries()

  if @is_playing() { return false }
  @games.push(Game(names, planned))
  true
}

// What each move does to the game in progress.
spec fn is_made(move: Move, was: Game, now: Game) -> Bool {
  is_scored = now.open is none
    and if was.open is some(round) {
      now.entries == was.entries + [Entry { round }]
    } else {
      now.entries == was.entries
    }

  match move {
    :tap(tap) =>
      now.open == some((was.open else Round {}).with_tap(tap)) and now.entries == was.entries
    :score_round => is_scored and not now.is_stopped
    :stop => is_scored and now.is_over()
  }
}

pub fn Day.make(edit self, move: Move) {
  // A tap is never ignored while a game is on.
  claim if old @is_playing() and move is :tap(_) {
    @games.last() is some(game) and game.open is not none
  }

  claim if not old @is_playing() { identical(self, old self) }
  claim if old @is_playing() and old @games.last() is some(was) {
    if move == :stop and was.started() == 0 {
      @games + [was] == old @games
    } else {
      @games.size == old @games.size and @games.last() is some(now) and is_made(move, was, now)
    }
  }

  claim if move == :stop { not @is_playing() }

  // A round takes the next place as it's scored, and the earlier ones keep theirs.
  claim @challenges == old @challenges
  claim if move is not :tap(_) and old @games.last() is some(was) and was.open is some(round) {
    @entries() == old @entries() + [Entry { round }]
  } else {
    @entries() == old @entries()
  }

  if not @is_playing() { return }
  latest = @games.size - 1
  match move {
    :tap(tap) => @games[latest].tap(tap)
    :score_round => @games[latest].score_round()
    // A game that's stopped before its first round has nothing to keep.
    :stop if @games[latest].started() == 0 => @games.truncate(latest)
    :stop => @games[latest].stop()
  }
}

// The game and round are named, since another tab may have moved on while the host was typing.
pub fn Day.correct(edit self, game: Int, seen: Game, index: Int, round: Round) -> Bool {
  // No game is changed unless the host was looking at it, just as it stands.
  claim every i, was in old @games { @games.get(i) == was or was == seen }

  claim result
    == (old @games.last() is some(was)
      and game + 1 == old @games.size
      and was == seen
      and was.correctable() == some(index))
  claim if result { @games[game].entries[index].round == round } else { identical(self, old self) }

  // A correction never adds a round or a game, and never ends or reopens one.
  claim @games.size == old @games.size and @is_playing() == old @is_playing()
  claim every i, was in old @games { @games[i].started() == was.started() }

  // Whichever challenge holds the latest round sees the correction, and no other round moves.
  claim @challenges == old @challenges
  claim if result {
    @entries() == (old @entries())[..@scored() - 1] + [@games[game].entries[index]]
  }

  game == @games.size - 1 and @games.get(game) == seen and @games[game].correct(index, round)
}

// Returns false if a game is in progress or a challenge is running.
pub fn Day.fix_challenge(edit self, planned: Length) -> Bool {
  claim result == (not old @is_playing() and not old @has_running_challenge())
  claim if result {
    @challenges == old @challenges + [Challenge { planned, start: @scored() }]
      and @scored() == started(self)
      and @has_running_challenge()
  } else {
    identical(self, old self)
  }

  claim @games == old @games

  if @is_playing() or @has_running_challenge() { return false }
  @challenges.push(Challenge { planned, start: @scored() })
  true
}

// Returns false if a game is in progress, if no challenge is running, or if the day is no longer as
// the host had seen it.
pub fn Day.stop_challenge(edit self, seen: Day) -> Bool {
  claim result == (not old @is_playing() and old @has_running_challenge() and old self == seen)
  claim if result { not @has_running_challenge() } else { identical(self, old self) }
  claim @games == old @games

  // It's dropped if it has no rounds, and otherwise ends with the latest.
  claim if result and old @challenges.last() is some(was) {
    if was.start == started(self) {
      @challenges + [was] == old @challenges
    } else {
      @challenges.size == old @challenges.size
        and @challenges.last() is some(now)
        and now.stopped_after is not none
        and now.end() == started(self)
    }
  }

  if @is_playing() or not @has_running_challenge() or self != seen { return false }
  latest = @challenges.size - 1
  held = @scored() - @challenges[latest].start
  if held == 0 {
    @challenges.truncate(latest)
  } else {
    @challenges[latest] = Challenge { ..@challenges[latest], stopped_after: held }
  }

  true
}

// Everything that the host can do to the day, short of clearing it.
pub type Change =
  | begin(Names, Planned)
  | make(Move)
  | correct(game: Int, seen: Game, index: Int, round: Round)
  | fix_challenge(Length)
  | stop_challenge(seen: Day)

// Returns false if the change was refused.
pub fn Day.apply(edit self, change: Change) -> Bool {
  claim match change {
    :begin(names, planned) => Day.begin(_, names, planned) returned result
    :make(move) => Day.make(_, move) called
    :correct(game, seen, index, round) => Day.correct(_, game, seen, index, round) returned result
    :fix_challenge(planned) => Day.fix_challenge(_, planned) returned result
    :stop_challenge(seen) => Day.stop_challenge(_, seen) returned result
  }

  match change {
    :begin(names, planned) => @begin(names, planned)
    :make(move) => {
      @make(move)
      true
    }
    :correct(game, seen, index, round) => @correct(game, seen, index, round)
    :fix_challenge(planned) => @fix_challenge(planned)
    :stop_challenge(seen) => @stop_challenge(seen)
  }
}

// Clears the board for a new day. Returns false if a game is in progress, if a challenge is
// running, or if the day is no longer as the host had seen it.
pub fn Day.clear(edit self, seen: Day) -> Bool {
  // Nothing is erased unless the host was asked about it, just as it stands.
  claim every i, game in old @games { @games.get(i) == game or seen.games.get(i) == game }
  claim every i, it in old @challenges { @challenges.get(i) == it or seen.challenges.get(i) == it }

  claim if old @is_playing() or old @has_running_challenge() or old self != seen {
    not result and identical(self, old self)
  } else {
    result and @games.is_empty() and @challenges.is_empty()
  }

  if @is_playing() or @has_running_challenge() or self != seen { return false }
  self = Day()
  true
}

const pair = Names { left: "Ada", right: "Max" }

test "a game can't be escaped by beginning another or clearing the day" {
  var day = Day()
  expect day.begin(pair, 20)
  day.make(:tap(:coin(:left, :heads)))
  expect not day.begin(pair, 20) and not day.clear(copy day)
  day.make(:stop)
  expect day.begin(pair, 40)
  expect day.games.map(game => game.score().losses) == [1, 0]
  expect not day.correct(0, copy day.games[0], 0, Round {})
}

test "a game that's stopped before any round leaves no trace" {
  var day = Day()
  expect day.begin(pair, 20)
  day.make(:stop)
  expect day == Day()
}

test "a move does nothing once the game is over" (move: Move) {
  var day = Day()
  expect day.begin(pair, 4)
  day.make(:tap(:answer(:left, :red)))
  day.make(:stop)
  stopped = copy day
  day.make(move)
  expect day == stopped and not day.correct(0, stopped.games[0], 0, Round {})
}

test "a day reads back as it was saved" (moves: List<Move>) {
  var day = Day()
  for move in moves {
    _ = day.begin(pair, 4)
    day.make(move)
  }

  expect json.try_decode<Day>(json.encode(day)) == day
}

// The number of rounds that README.md says a browser has room for rests on this.
test "a game of 40 rounds is saved in under 4,000 characters" {
  var game = Game(pair, 40)
  for _ in 0..40 { game.play(Round.of(:heads, :heads, :blue, :blue)) }
  expect json.encode(Day { games: [game] }).size < 4000
}
