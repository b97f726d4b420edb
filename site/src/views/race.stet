// The chart of how far the players are ahead of, or behind, a pace of three wins in four.
import ../rules/chance { guessing_rate, ordinary_rate }
import ../rules/game { Game }
import ../rules/verdict
import ./chart { Axis, Legend, Light }

const left = 12.0
const right = 432.0
const top = 28.0
const bottom = 244.0

fn lead(wins: F64, rounds: Int) -> F64 { wins - ordinary_rate * F64(rounds) }

pub view RaceCard(game: Game, light: Light) {
  live planned = F64(game.planned)
  live running = game.running_wins()
  live leads = List.filled_by(@running.size, played => lead(F64(@running[played]), played))
  live across = Axis { low: 0.0, high: @planned, start: left, end: right }

  // There's room from pure guessing to a perfect game, and more if a line falls below that.
  live up = Axis {
    low: min(
      lead(min(guessing_rate, light.rate) * @planned, game.planned),
      @leads.min() else panic("the race has a start"),
    ),
    high: lead(@planned, game.planned),
    start: bottom,
    end: top,
  }

  live path =
    List.filled_by(@leads.size, played => (@across.at(F64(played)), @up.at(@leads[played])))
  live standing = describe(@leads[game.entries.size], game.entries.size)

  <section class="panel race">
    <h2>"The race against three in four"</h2>
    <p class="lead">{@standing}</p>
    <svg class="chart" viewBox="0 0 500 284" role="img" aria-label={@standing}>
      for round in 0..=game.planned by chart.tick_step(game.planned) {
        x = @across.at(F64(round))
        <line class="grid" x1={x} x2={x} y1={top} y2={bottom}/>
        <text x={x} y="262" text-anchor="middle">"{round}"</text>
      }
      <text x={(left + right) / 2.0} y="281" text-anchor="middle">"rounds played"</text>
      <Pace kind={:guessing} rate={guessing_rate} rounds={game.planned} up={@up}/>
      <Pace kind={:ordinary} rate={ordinary_rate} rounds={game.planned} up={@up}/>
      <Pace kind={:entangled} rate={light.rate} rounds={game.planned} up={@up}/>
      <FinishLine rounds={game.planned} up={@up}/>
      <polyline class="players" points={chart.points(@path)}/>
      if @path.last() is some((x, y)) { <circle class="players" cx={x} cy={y} r="5"/> }
    </svg>
    <Legend light={light}>
      <li class="players">"This pair"</li>
      <li class="ordinary">"Three in four"</li>
    </Legend>
  </section>
}

type PaceKind = guessing | ordinary | entangled

view Pace(kind: PaceKind, rate: F64, rounds: Int, up: Axis) {
  <line
    class={kind.name}
    x1={left}
    y1={up.at(0.0)}
    x2={right}
    y2={up.at(lead(rate * F64(rounds), rounds))}
  />
}

// The verdict is only given here, so this is the only place where a surprise is marked.
view FinishLine(rounds: Int, up: Axis) {
  live level = up.at(0.0)

  <line class="finish" x1={right} x2={right} y1={top} y2={bottom}/>
  <text x={right} y="16" text-anchor="middle">"finish"</text>
  <text x={right + 10.0} y={@level + 10.0}>"3 in 4"</text>
  if verdict.wins_to_surprise(rounds) is some(wins) {
    gate = up.at(lead(F64(wins), rounds))
    middle = max(top + 10.0, (top + gate) / 2.0)
    <line class="gate" x1={right} x2={right} y1={top} y2={gate}/>
    <text class="gate" x={right + 10.0} y={middle}>"surprise"</text>
    <text class="gate" x={right + 10.0} y={middle + 16.0}>
      "{wins}{if wins < rounds { "+" } else { "" }} wins"
    </text>
  }
}

fn describe(ahead: F64, played: Int) -> Text {
  if played == 0 {
    return "Each win steps up a quarter, and each loss drops three quarters."
  }

  after = "After {played.with_noun("round", "rounds")}, they're"
  if ahead == 0.0 { return "{after} level with a pace of three in four." }
  gap = if ahead.abs() == 1.0 { "1 win" } else { "{ahead.abs()} wins" }
  "{after} {gap} {if ahead > 0.0 { "ahead of" } else { "behind" }} a pace of three in four."
}
