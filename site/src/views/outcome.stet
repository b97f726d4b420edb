// What the page says when a game is over.
import ../rules/game { Game }
import ../rules/tally { Tally }
import ../rules/verdict { Finding, verdict }
import ../words
import ./headlines
import ./hints
import ./score { Totals }

pub view Outcome(game: Game) {
  live found = verdict(game)

  <div class="outcome" data-finding={@found?.name}>
    <div class="words" role="status">
      <p class="pair">{game.names.both()}</p>
      if @found is some(found) {
        <h2>{headlines.of_finding(found)}</h2>
        <p class="reason">{reason(found, game.score().wins, game.planned)}</p>
      } else {
        <h2>{headlines.stopped_early}</h2>
        <p class="reason">
          "They played {game.entries.size} of the {game.planned} rounds that were fixed beforehand. "
          "Anyone can look lucky by choosing when to stop."
        </p>
      }
      for caution in cautions(game) { <p class="caution">{caution}</p> }
    </div>
    <Totals score={game.score()}/>
  </div>
}

table moral(found: Finding) -> Str {
  :within_limit    => "No entanglement is needed to explain it."
  :luck            => "The limit is an average, and a short game often lands above it."
  :surprising      => "When many pairs play, luck hands this to a few of them."
  :very_surprising => "Rule out a signal, unfair coins and slips in the record first."
}

fn reason(found: Finding, wins: Int, rounds: Int) -> Text {
  by_luck = words.odds(verdict.ordinary_chance(wins, rounds))
  "They won {wins} of the {rounds} rounds that were fixed beforehand. "
    + "The best ordinary strategy does at least that well {by_luck}. {moral(found)}"
}

// What anyone who reads the score should know before they trust it.
fn cautions(game: Game) -> List<Text> {
  var found = hints.doubts(Tally.of(game.entries), :pair(game.names))
  if game.corrections() > 0 {
    found.push(
      "The host corrected {game.corrections().with_noun("round", "rounds")}. As first entered, "
        + "they had {game.wins_as_first_entered().with_noun("win", "wins")}."
    )
  }

  found
}
