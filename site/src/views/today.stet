// The board of all the day's games. None can be taken off it alone, since keeping only the good
// games would make luck look like skill.
import browser
import fields
import extra/data_table
import widgets/dialog
import widgets/toasts
import ../desk
import ../nav
import ../rules/export
import ../rules/game { Game }
import ../rules/verdict { rests_on_correction, verdict }
import ../words
import ./challenges { EarlierChallenges, LatestChallenge }
import ./headlines
import ./hints
import ./ladder
import ./outcome { Outcome }
import ./report { LadderWithLab, Report }
import ./score { Strip }

data Line {
  number: Int,
  pair: Text,
  wins: Int,
  losses: Int,
  planned: Int,
  rate: F64,
  verdict: Text,
}

Line is fields.Fields

live everyone = desk.today.score()

pub view Today() {
  var opened: Int? = none

  // Another tab may have cleared the day, and begun a new game in that place.
  if @opened is some(index) and desk.games.get(index) is some(game) and game.is_over() {
    <div><button autofocus on.click={@opened = none}>"← All of today's games"</button></div>
    <section class="stage dark"><Outcome game={game}/><Strip game={game}/></section>
    <Report game={game}/>
  } else {
    <LatestChallenge/>
    <Games on.open={if desk.games[value].is_over() { @opened = value } else { nav.show(:game) }}/>
    <EarlierChallenges/>
  }
}

view Games(on.open: Int) {
  if desk.games.is_empty() {
    <section class="panel empty">
      <h2>"Nobody has played yet"</h2>
      <p>"Every game will be listed here, however it goes."</p>
      <button class="primary" on.click={nav.show(:game)}>"Set up a game"</button>
    </section>
  } else {
    <div class="panels">
      <Overview/>
      <LadderWithLab players={ladder.measured("Everyone today", @everyone.share_won(), :players)}/>
    </div>
    <Board on.open={on.open(value)}/>
  }
}

view Overview() {
  live findings = desk.games.filter_map(game => verdict(game))
  live made_by_correction = desk.games.count(game => rests_on_correction(game))
  live is_challenge_on = desk.today.has_running_challenge()

  <section class="panel overview">
    <h2>"The day so far"</h2>
    <dl class="stats">
      <div><dt>"Rounds"</dt><dd>{@everyone.played().with_commas()}</dd></div>
      <div><dt>"Wins"</dt><dd>{@everyone.wins.with_commas()}</dd></div>
      <div><dt>"Losses"</dt><dd>{@everyone.losses.with_commas()}</dd></div>
    </dl>
    if not @findings.is_empty() {
      <p class="tally">
        "Of {@findings.size.with_noun("finished game", "finished games")}, "
        "{@findings.count(found => found != :within_limit)} beat three in four, and "
        "{@findings.count(found => found.is_surprise())} did so by enough to surprise."
      </p>
    }
    if @made_by_correction > 0 {
      <p class="tally flagged">
        match @made_by_correction {
          1 => "1 surprise rests on a correction, and wasn't one as first entered."
          else => "{@made_by_correction} surprises rest on corrections, and weren't surprises as first entered."
        }
      </p>
    }
    <p class="note">
      "Luck alone can surprise in up to one game in twenty, so a busy day may well have a few. "
      {words.no_verdict_for_day}
    </p>
    <div class="row">
      <button on.click={Files.download(File([export.as_csv(desk.today)], "bell-game.csv"))}>
        "Download every round"
      </button>
      <button disabled={desk.is_playing or @is_challenge_on} on.click={await clear_day()}>
        "Clear the day"
      </button>
    </div>
    if @is_challenge_on {
      <p class="note">"The day can't be cleared while a challenge is running."</p>
    } else if desk.is_playing {
      <p class="note">"The day can be cleared once the current game is over."</p>
    }
  </section>
}

pub const clear_question = "Clear all of today's games?"

fn clear_day() {
  seen = desk.today
  also = if seen.challenges.is_empty() {
    ""
  } else {
    "That removes all of today's challenges too. "
  }

  is_sure = await dialog.confirm(
    clear_question,
    detail: "{also}This can't be undone, so download them first if you want them. The lab's results stay.",
    accept: "Clear them",
    is_destructive: true,
  )
  if is_sure and not desk.clear(seen) {
    toasts.show("Play has moved on in another tab, so nothing was cleared.", kind: :warning)
  }
}

view Board(on.open: Int) {
  live lines = List.filled_by(desk.games.size, index => line_for(index + 1, desk.games[index]))
  live columns = [
    data_table.column("pair", "Pair"),
    data_table.column("number", "Game", numeric: true),
    data_table.column("wins", "Wins", numeric: true),
    data_table.column("losses", "Losses", numeric: true),
    data_table.column("planned", "Planned", numeric: true),
    data_table.column("rate", "Win rate", numeric: true),
    data_table.column("verdict", "Verdict"),
  ]
  live table = data_table.table(@lines.reversed(), line => "{line.number}", @columns)

  <section class="panel board">
    <h2>"Today's games"</h2>
    <data_table.Table table={@table} label="Today's games">
      view cell(line, field) {
        game = desk.games.get(line.number - 1) else return
        match field {
          "pair" => <button class="link" on.click={on.open(line.number - 1)}>{line.pair}</button>
          "rate" => "{words.percent_of(game.score().share_won())}"
          "verdict" => <div>
            {line.verdict}
            // The checks are slow, so they're made only for the lines on show.
            for mark in hints.marks(game) { <p class="flagged">{mark}</p> }
          </div>
          else => "{@table.cell_text(line, field)}"
        }
      }
    </data_table.Table>
    <data_table.Footer table={@table}/>
  </section>
}

fn line_for(number: Int, game: Game) -> Line {
  score = game.score()
  Line {
    number,
    pair: game.names.both(),
    wins: score.wins,
    losses: score.losses,
    planned: game.planned,
    rate: score.share_won().rate() else 0.0,
    verdict: headlines.of_game(game) else "Still playing",
  }
}
