// The chart of the scores that luck hands out, with the players' own marked on it.
import ../rules/chance { exactly, guessing_rate, ordinary_rate }
import ../rules/game { Game }
import ../rules/verdict
import ../words
import ./chart { Axis, Legend, Light }

const top = 34.0
const bottom = 244.0

pub view LuckCard(game: Game, light: Light) {
  // A game that was stopped has no odds, since they would depend on why it was stopped.
  live has_odds = not game.is_stopped and not game.entries.is_empty()
  live rounds = if @has_odds { game.entries.size } else { game.planned }
  live wins: Int? = if @has_odds { game.score().wins } else { none }

  <section class="panel luck">
    <h2>"How surprising is it?"</h2>
    <p class="lead">{describe(game)}</p>
    <Spread rounds={@rounds} wins={@wins} light_rate={light.rate}/>
    <Legend light={light}>
      <li class="spread">"Best ordinary plan"</li>
      if @has_odds { <li class="spread as-good">"As good as this pair"</li> }
    </Legend>
  </section>
}

view Spread(rounds: Int, wins: Int?, light_rate: F64) {
  // Even guessers almost never score below a quarter, so the chart leaves that out.
  live lowest = min(rounds / 4, wins else rounds)
  live scores = List.filled_by(rounds - @lowest + 1, i => @lowest + i)
  live across = Axis { low: F64(@lowest) - 0.5, high: F64(rounds) + 0.5, start: 12.0, end: 488.0 }
  live tallest = [ordinary_rate, light_rate]
      .flat_map(rate => @scores.map(k => exactly(k, rounds, rate)))
      .max()
    else panic("there is always a score to draw")
  live up = Axis { low: 0.0, high: @tallest, start: bottom, end: top }

  fn curve(rate: F64) -> Text {
    chart.points(@scores.map(k => (@across.at(F64(k)), @up.at(exactly(k, rounds, rate)))))
  }

  <svg
    class="chart"
    viewBox="0 0 500 284"
    role="img"
    aria-label="How often each score comes up by luck"
  >
    for score in @scores {
      y = @up.at(exactly(score, rounds, ordinary_rate))
      x = @across.at(F64(score) - 0.43)
      <rect
        class="spread"
        class.as-good={wins is some(won) and score >= won}
        x={x}
        y={y}
        width={@across.at(F64(score) + 0.43) - x}
        height={bottom - y}
      />
      if score % chart.tick_step(rounds - @lowest) == 0 {
        <text x={@across.at(F64(score))} y="262" text-anchor="middle">"{score}"</text>
      }
    }
    <text x="250" y="281" text-anchor="middle">
      "wins in {rounds.with_noun("round", "rounds")}"
    </text>
    <polyline class="guessing" points={curve(guessing_rate)}/>
    <polyline class="entangled" points={curve(light_rate)}/>
    if wins is some(won) {
      x = @across.at(F64(won))
      <line class="players" x1={x} x2={x} y1="24" y2={bottom}/>
      <text class="players" x={x.clamp(60.0, 440.0)} y="16" text-anchor="middle">
        "this pair: {won}"
      </text>
    }
  </svg>
}

fn describe(game: Game) -> Text {
  if game.is_stopped { return "A game that stops early gets no odds." }
  (wins, rounds) = (game.score().wins, game.entries.size)
  if rounds == 0 {
    return "Here is how the scores of many such games would be spread."
  }

  by_plan = words.odds(verdict.ordinary_chance(wins, rounds))
  if not game.is_finished() {
    return "The best ordinary plan does at least this well {by_plan}. "
      + "That's a running figure, and only round {game.planned} gives a verdict."
  }

  "The best ordinary plan does at least this well {by_plan}. "
    + "Pure guessing does so {words.odds(chance.at_least(wins, rounds, guessing_rate))}."
}
