// The lab's score, with whatever should make a reader doubt it.
import ../bench
import ../rules/chance { quantum_rate }
import ../rules/game { Names }
import ../rules/tally { Tally }
import ../rules/verdict
import ../words
import ./hints
import ./undo_notices

pub view LabSummary(tally: Tally, stations: Names) {
  live won = tally.share_won()
  live rate = @won.rate() else 0.0

  <section class="stage dark summary">
    <h2>"{bench.label}: " <em>{words.percent(@rate)}</em></h2>
    <p>
      "It won {words.out_of(@won)} trials. If that number of trials was fixed beforehand, the best "
      "ordinary strategy does at least as well "
      "{words.odds(verdict.ordinary_chance(@won.hits, @won.tries))}."
    </p>
    for caution in cautions(tally, stations) { <p class="flagged">{caution}</p> }
    <p class="note">
      "On physicists' scale, that win rate is S = {(8.0 * @rate - 4.0).to_fixed(2)}, where the "
      "ordinary limit is 2. It's evidence only if no trial was left out, and the stations couldn't signal."
    </p>
    <button on.click={remove()}>"Remove these results"</button>
  </section>
}

fn remove() {
  if bench.remove() is some(undo) { undo_notices.tell_removed(undo) }
}

fn cautions(tally: Tally, stations: Names) -> List<Text> {
  var found = hints.doubts(tally, :pair(stations))
  unanswered = tally.count(round => not round.is_complete())
  if unanswered > 0 {
    found.push(
      "Trials with a missing answer are scored as losses: {unanswered.with_commas()} here."
    )
  }

  if verdict.finding(tally.wins(), tally.rounds()) == :within_limit {
    found.push("This doesn't beat three in four. Is heads–heads the pair on which answers differ?")
  }

  if chance.at_least(tally.wins(), tally.rounds(), quantum_rate) <= verdict.one_in_a_thousand {
    found.push("This is more than even perfect entangled light should win. Check the data.")
  }

  found
}
