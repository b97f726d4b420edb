// One pair's game: a number of rounds that's fixed beforehand, and a record that only grows.
import json { Json }
import ./chance { Share }
import ./round { Round, Seat, Tap }

pub const fewest_rounds = 4
pub const most_rounds = 500

pub type Planned = Int where fewest_rounds <= it <= most_rounds, "Choose from 4 to 500 rounds."

pub data Names { left: Text, right: Text }

// A blank name gets the physicists' usual one, and two that are the same are told apart.
pub fn Names.from_typed(left: Str, right: Str) -> Names {
  first = if left.is_blank() { "Alice" } else { left.trim() }
  second = if right.is_blank() { "Bob" } else { right.trim() }
  if first == second { return Names { left: "{first} 1", right: "{second} 2" } }
  Names { left: first, right: second }
}

pub fn Names.at(self, seat: Seat) -> Str {
  if seat == :left { @left } else { @right }
}

pub fn Names.both(self) -> Text { "{@left} and {@right}" }

// A round that's been scored. If the host corrected it, `original` is what was first entered.
pub data Entry { round: Round, original: Round? = none }

pub fn Entry.first_entered(self) -> Round {
  claim if @original is some(original) { result == original } else { result == @round }

  @original else @round
}

pub fn count_corrections(entries: [Entry]) -> Int {
  entries.count(entry => entry.original is not none)
}

pub fn count_wins_as_first_entered(entries: [Entry]) -> Int {
  entries.count(entry => entry.first_entered().is_won())
}

pub data Score { wins: Int, losses: Int }

pub fn Score.of(entries: [Entry]) -> Score {
  wins = entries.count(entry => entry.round.is_won())
  Score { wins, losses: entries.size - wins }
}

pub fn Score.played(self) -> Int { @wins + @losses }

pub fn Score.share_won(self) -> Share { Share { hits: @wins, tries: @played() } }

pub type Game {
  pub readonly names: Names,
  pub readonly planned: Planned,
  pub readonly entries: List<Entry> = [],
  // The round that has been started and not yet scored.
  pub readonly open: Round? = none,
  pub readonly is_stopped: Bool = false,
}
  claim @entries.size + (if @open is none { 0 } else { 1 }) <= @planned
  // A game that's stopped leaves no round unscored.
  claim if @is_stopped { @open is none and @entries.size < @planned }
  claim every method { carries_on(old self, self) }

pub Game is Json

// What no change to a game may undo.
pub spec fn carries_on(was: Game, now: Game) -> Bool {
  now.planned == was.planned
    and now.names == was.names
    and now.started() >= was.started()
    and now.entries.size >= was.entries.size
    and (if was.is_stopped { now == was })
    // A round is final once the next has been started.
    and (every i in 0..was.started() - 1 { now.entries[i] == was.entries[i] })
    and every i in 0..was.entries.size {
      now.entries[i].first_entered() == was.entries[i].first_entered()
    }
}

pub fn Game.new(names: Names, planned: Planned) -> Game {
  claim result.planned == planned and result.started() == 0 and not result.is_over()
  claim result.names == names

  Game { names, planned }
}

pub fn Game.started(self) -> Int {
  claim if @open is not none { result == @entries.size + 1 } else { result == @entries.size }

  @entries.size + (if @open is none { 0 } else { 1 })
}

pub fn Game.is_finished(self) -> Bool { @entries.size == @planned }

pub fn Game.is_over(self) -> Bool {
  claim result == (@is_stopped or @entries.size >= @planned)

  @is_finished() or @is_stopped
}

pub fn Game.score(self) -> Score {
  claim result.wins + result.losses == @entries.size and result.played() == @entries.size
  claim result.wins == @entries.count(entry => entry.round.is_won())

  // Once a game is over, every round that was started is a win or a loss.
  claim if @is_over() { result.wins + result.losses == @started() }

  Score.of(@entries)
}

// The game as it stood before its open round was started.
pub fn Game.without_open_round(self) -> Game { Game { ..self, open: none } }

// The game as it would stand with no corrections.
pub fn Game.as_first_entered(self) -> Game {
  Game { ..self, entries: @entries.map(entry => Entry { round: entry.first_entered() }) }
}

// The number of wins before the first round, and then after each.
pub fn Game.running_wins(self) -> List<Int> {
  claim result.size == @entries.size + 1
  claim every played in 0..result.size {
    result[played] == @entries[..played].count(entry => entry.round.is_won())
  }

  List.filled_by(
    @entries.size + 1,
    played => @entries[..played].count(entry => entry.round.is_won()),
  )
}

// The first tap of a round starts it, and from then on it can't be taken back.
pub fn Game.tap(edit self, tap: Tap) {
  claim if old @is_over() {
    identical(self, old self)
  } else {
    @open == some((old @open else Round {}).with_tap(tap)) and @entries == old @entries
  }

  if @is_over() { return }
  @open = (@open else Round {}).with_tap(tap)
}

// Scores the open round as it stands, so one with anything missing is a loss.
pub fn Game.score_round(edit self) {
  claim @open is none
  claim if old @open is some(round) {
    @entries == old @entries + [Entry { round }]
  } else {
    identical(self, old self)
  }

  round = @open else return
  @entries.push(Entry { round })
  @open = none
}

// Ends the game early. If that scores its last round, it's finished and not stopped.
pub fn Game.stop(edit self) {
  claim @is_over() and @entries.size == old @started()
  claim if old @open is some(round) {
    @entries == old @entries + [Entry { round }]
  } else {
    @entries == old @entries
  }

  @score_round()
  @is_stopped = not @is_finished()
}

// Only the latest round can be corrected, and only until the next is started.
pub fn Game.correctable(self) -> Int? {
  claim (result is none) == (@is_stopped or @entries.is_empty() or @started() > @entries.size)
  claim if result is some(index) { index + 1 == @started() }

  if @open is none and not @is_stopped and not @entries.is_empty() {
    @entries.size - 1
  } else {
    none
  }
}

// Mends a slip of the host's finger. Returns false if it's too late for that round.
pub fn Game.correct(edit self, index: Int, round: Round) -> Bool {
  claim result == (old @correctable() == some(index))
  claim if result { @entries[index].round == round } else { identical(self, old self) }
  claim @entries.size == old @entries.size and @open == old @open and @is_stopped == old @is_stopped
  claim every i in 0..@entries.size { i == index or @entries[i] == old @entries[i] }

  // A round is marked as corrected just when it differs from what was first entered.
  claim if result {
    (@entries[index].original is none) == (round == old @entries[index].first_entered())
  }

  if @correctable() != some(index) { return false }
  first = @entries[index].first_entered()
  @entries[index] = Entry { round, original: if round != first { first } else { none } }
  true
}

pub fn Game.corrections(self) -> Int {
  claim result == @entries.count(entry => entry.original is not none)

  // A score can't differ from what was first entered unless a correction is owned up to.
  claim if result == 0 { @wins_as_first_entered() == @score().wins }

  count_corrections(@entries)
}

pub fn Game.wins_as_first_entered(self) -> Int {
  claim result == @entries.count(entry => entry.first_entered().is_won())

  count_wins_as_first_entered(@entries)
}

// Taps in a whole round and scores it.
pub fn Game.play(edit self, round: Round) {
  claim if old @is_over() or old @open is not none {
    identical(self, old self)
  } else {
    @entries == old @entries + [Entry { round }] and @open is none
  }

  if @is_over() or @open is not none { return }
  @open = round
  @score_round()
}
