// The screen on which the lab's results are pasted, and judged as a pair of players would be.
import widgets/toasts
import ../bench
import ../nav
import ../rules/chance { quantum_rate }
import ../rules/game { Names }
import ../rules/lab { Mistake, Problem }
import ../rules/pastes { Undo }
import ../rules/tally { Tally }
import ../rules/verdict
import ../words
import ./ladder { LadderCard }
import ./signals { SignalsCard }
import ./strategy { StrategyCard }

const stations = Names { left: "Station A", right: "Station B" }

pub view Laboratory() {
  if bench.results is some(tally) { <Summary tally={tally}/> }
  <div class="panels">
    if bench.results is some(tally) {
      <LadderCard rungs={[ladder.measured(bench.label, tally.share_won(), :light)]}/>
      <SignalsCard tally={tally} names={stations} is_whole={true}/>
      <StrategyCard tally={tally} names={stations}/>
    }
    <PasteForm/>
    if bench.results is none {
      <section class="panel"><h2>"What to paste"</h2><Format/></section>
    }
  </div>
}

view Summary(tally: Tally) {
  live won = tally.share_won()
  live rate = @won.rate() else 0.0

  <section class="stage dark summary">
    <h2>"{bench.label}: " <em>{words.percent(@rate)}</em></h2>
    <p>
      "It won {words.out_of(@won)} trials. If that number of trials was fixed beforehand, the best "
      "ordinary strategy does at least as well "
      "{words.odds(verdict.ordinary_chance(@won.hits, @won.tries))}."
    </p>
    for caution in cautions(tally) { <p class="flagged">{caution}</p> }
    <p class="note">
      "On physicists' scale, that win rate is S = {(8.0 * @rate - 4.0).to_fixed(2)}, where the "
      "ordinary limit is 2. It's evidence only if no trial was left out, and the stations couldn't signal."
    </p>
    <button on.click={remove()}>"Remove these results"</button>
  </section>
}

fn remove() {
  if bench.remove() is some(undo) { offer_undo("The lab's results were removed.", undo) }
}

// Several can be on offer at once, so each names the results that it would bring back.
fn replaced(undo: Undo) -> Text {
  earlier = undo.lost.results else panic("an Undo has results to bring back")
  "The earlier results, with {words.out_of(earlier.share_won())} won, were replaced."
}

action offer_undo(notice: Text, undo: Undo) {
  overlap if running

  is_pressed = await toasts.show_with_button(notice, "Undo")
  if is_pressed and not bench.undo(undo) {
    toasts.show("Other results have been pasted since, so those stay.", kind: :warning)
  }
}

fn cautions(tally: Tally) -> List<Text> {
  var found = signals.doubts(tally, stations)
  unanswered = tally.count(round => not round.is_complete())
  if unanswered > 0 {
    found.push(
      "Trials with a missing answer are scored as losses: {unanswered.with_commas()} here."
    )
  }

  if verdict.finding(tally.wins(), tally.rounds()) == :within_limit {
    found.push("This doesn't beat three in four. Is heads–heads the pair on which answers differ?")
  }

  if chance.at_least(tally.wins(), tally.rounds(), quantum_rate) <= verdict.one_in_a_thousand {
    found.push("This is more than even perfect entangled light should win. Check the data.")
  }

  found
}

view PasteForm() {
  var problem: Problem? = none

  fn fill(text: Str) {
    bench.fill_box(text)
    @problem = none
  }

  fn use_results() {
    way_back = bench.use_box() catch found {
      @problem = found
      return
    }

    @problem = none
    if way_back is some(undo) { offer_undo(replaced(undo), undo) }
    nav.scroll_to_top()
  }

  <form class="panel" on.submit={use_results()}>
    <h2>
      if bench.results is none { "Paste the lab's results" } else { "Paste other results" }
    </h2>
    <textarea
      aria-label="Lab results to read"
      placeholder="H, T, red, red, 1047\nH, H, red, blue, 1035\n…"
      spellcheck="false"
      value={bench.box_text}
      on.input={fill(value)}
    ></textarea>
    if @problem is some(problem) {
      <p class="alert danger" role="alert">{explain(problem)}</p>
    }
    <div class="row">
      <button class="primary">"Use these results"</button>
      if bench.box_text.is_blank() {
        <button type="button" on.click={fill(lab.example)}>"Fill in an example"</button>
      }
    </div>
    if bench.results is not none {
      <details><summary>"What to paste"</summary><Format/></details>
    }
  </form>
}

view Format() {
  <div class="format">
    <p>
      "In the lab, a pair of entangled photons plays the game. Each goes to its own station, where "
      "the coin picks a polarizer's angle, and the detector that clicks is the answer."
    </p>
    <p>
      "Give a line for each trial: " <strong>"coin A, coin B, answer A, answer B"</strong>
      ". A fifth column can count the trials that went that way. Commas, tabs, semicolons or "
      "spaces will do, and so will a first line that names the columns."
    </p>
    <ul>
      <li>
        "Heads is "
        <code>"H"</code>
        " or "
        <code>"1"</code>
        ", and tails is "
        <code>"T"</code>
        " or "
        <code>"0"</code> "."
      </li>
      <li>
        "Answers are "
        <code>"red blue"</code> ", "
        <code>"+1 -1"</code>
        " or "
        <code>"1 0"</code> ", written one way throughout."
      </li>
      <li>"No click is " <code>"?"</code> " or an empty cell, and is scored as a loss."</li>
      <li>"A note, or any other heading, starts with " <code>"#"</code> " and a space."</li>
    </ul>
  </div>
}

fn explain(problem: Problem) -> Text {
  match problem {
    :on_line(line, mistake) => "Line {line}: {explain_mistake(mistake)}"
    :no_trials => "There are no trials here yet."
    :no_such_pair(left, right) =>
      "There's no trial with {words.coins(left, right)}. The game needs all four pairs of coins."
  }
}

fn explain_mistake(mistake: Mistake) -> Text {
  match mistake {
    :bad_quotes => "its quotation marks don't pair up."
    :columns(found) =>
      "it has {found.with_noun("column", "columns")}, and needs 4, or 5 with a count."
    :uneven(found, expected) => "it has {found} columns, but the lines above have {expected}."
    :heading_order => "the columns have to be coin A, coin B, answer A, answer B. "
      + "If they already are, use those names."
    :heading_count(name) => "the fifth column has to be headed “count”, and not {quoted(name)}."
    :coin(cell) => "{quoted(cell)} isn't a coin. Write H or T, or 1 or 0. "
      + "If the line is a heading or a note, start it with # and a space."
    :answer(cell) => "{quoted(cell)} isn't an answer. Write red or blue, or ? if there was none."
    :count(cell) => "{quoted(cell)} isn't a count. Write a whole number, with digits only."
    :mixed_answers(earlier, later) =>
      "the answers have both {quoted(earlier)} and {quoted(later)}. "
        + "Write them all one way, with ? for no click."
    :too_many => "that makes more than a billion trials."
  }
}

fn quoted(cell: Str) -> Text { "“{cell.first_bytes(30)}”" }
