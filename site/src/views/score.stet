// The running score, as figures and as a strip of rounds.
import ../rules/game { Game, Score }
import ../words

pub view Totals(score: Score) {
  <dl class="totals">
    <div class="wins"><dt>"Wins"</dt><dd>{score.wins.with_commas()}</dd></div>
    <div class="losses"><dt>"Losses"</dt><dd>{score.losses.with_commas()}</dd></div>
    <div class="rate">
      <dt>"Win rate"</dt>
      <dd>{words.percent_of(score.share_won())}</dd>
    </div>
  </dl>
}

// One cell for each planned round, so the whole length is in view from the start.
pub view Strip(game: Game) {
  live score = game.score()

  <div
    class="strip"
    role="img"
    aria-label="{@score.wins} won and {@score.losses} lost, of {game.planned} planned rounds"
    style.grid-template-columns="repeat({game.planned.ceil_div(game.planned.ceil_div(60))}, 1fr)"
  >
    for index in 0..game.planned {
      <span data-state={cell_state(game, index)}></span>
    }
  </div>
}

fn cell_state(game: Game, index: Int) -> Str {
  entry = game.entries.get(index)
    else return if index < game.started() { "open" } else { "to come" }
  if entry.round.is_won() { "won" } else { "lost" }
}
