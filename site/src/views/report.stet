// Everything that the page works out about one game.
import ../nav
import ../rules/game { Game }
import ../rules/tally { Tally }
import ./ladder { LadderCard, Rung }
import ./lights
import ./log { LogCard }
import ./luck { LuckCard }
import ./race { RaceCard }
import ./signals { SignalsCard }
import ./strategy { StrategyCard }

pub view Report(game: Game) {
  live tally = Tally.of(game.entries)

  <div class="panels">
    <RaceCard game={game} light={lights.charted}/>
    <LuckCard game={game} light={lights.charted}/>
    <LadderWithLab players={ladder.measured(game.names.both(), @tally.share_won(), :players)}/>
    <StrategyCard tally={@tally} names={game.names}/>
    <SignalsCard tally={@tally} names={game.names} is_whole={game.is_finished()}/>
    <LogCard game={game}/>
  </div>
}

pub view LadderWithLab(players: Rung) {
  if lights.lab is some(lab) {
    <LadderCard rungs={[players, lab]}/>
  } else {
    <LadderCard rungs={[players]}>
      <button on.click={nav.show(:lab)}>"Add the lab's results"</button>
    </LadderCard>
  }
}
