// The short warnings that go beside a score: hints of signaling or unfair coins, and a game's
// marks.
import ../rules/checks { Comparison }
import ../rules/game { Game, Names }
import ../rules/round { Seat }
import ../rules/tally { Tally }
import ../words

// Who played the rounds that were checked. A challenge's come from every pair.
pub type Players = pair(Names) | every_pair

fn Players.whose(self, seat: Seat) -> Text {
  match self {
    :pair(names) => "{names.at(seat)}'s"
    :every_pair => if seat == :left { "the first players'" } else { "the second players'" }
  }
}

// A hint in the form "Bob's answers follow Alice's coin".
pub fn what_follows(hint: Comparison, players: Players) -> Text {
  "{players.whose(hint.seat)} {hint.subject.noun} follow {players.whose(hint.seat.other())} coin"
}

// What the two checks found, in a sentence each.
pub fn doubts(tally: Tally, players: Players) -> List<Text> {
  var found = List<Text>()
  if checks.signaling(tally) is :hint(hint) {
    found.push("There's a hint of signaling: {what_follows(hint, players)}.")
  }

  if checks.rare_pair(tally) is some(rare) {
    found.push("The coins look unfair: {words.coins(rare.left, rare.right)} came up too seldom.")
  }

  found
}

// A game's marks on the board and in the band. A challenge pools its games, which can hide one pair
// that cheats, so each game is checked alone, once it's over. A correction is marked at once.
pub fn marks(game: Game) -> List<Text> {
  var found = List<Text>()
  if game.is_over() {
    tally = Tally.of(game.entries)
    if checks.signaling(tally) is :hint(_) { found.push("A hint of signaling") }
    if checks.rare_pair(tally) is not none { found.push("The coins look unfair") }
  }

  if game.corrections() > 0 { found.push(words.corrected(game.wins_as_first_entered())) }
  found
}
