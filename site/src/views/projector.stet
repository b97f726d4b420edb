// The crowd's screen. It has no controls, and hears no keys.
import ../rules/crowd { Showing }
import ../rules/game { Game }
import ./band { Band }
import ./challenge_card { ChallengeCard, DayCard }

pub view Projector(showing: Showing, pair: Game?) {
  <title>"The crowd's screen · Bell Game Scoreboard"</title>
  <main class="projector dark">
    <header class="masthead">
      <h1><span class="logo" aria-hidden="true"></span>"Bell Game Scoreboard"</h1>
      if showing is :latest(latest) { <p>{came_before(latest.number - 1)}</p> }
    </header>
    match showing {
      :latest(latest) => <ChallengeCard standing={latest}/>
      :totals(score) => <DayCard score={score}/>
    }
    <Band pair={pair}/>
  </main>
}

fn came_before(count: Int) -> Text {
  if count == 0 { return "No challenge came before this one" }
  "{count.with_noun("challenge", "challenges")} came before this one"
}
