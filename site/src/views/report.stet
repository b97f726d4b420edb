// Everything that the page works out about one game.
import ../bench
import ../nav
import ../rules/chance { quantum_rate }
import ../rules/game { Game }
import ../rules/tally { Tally }
import ./chart { Light }
import ./ladder { LadderCard, Rung }
import ./log { LogCard }
import ./luck { LuckCard }
import ./race { RaceCard }
import ./signals { SignalsCard }
import ./strategy { StrategyCard }

// Until the lab's results are pasted, the charts show what theory allows.
live light = match bench.results?.share_won().rate() {
  some(rate) => Light { label: bench.label, rate }
  none => Light { label: "Perfect entangled light", rate: quantum_rate }
}

pub view Report(game: Game) {
  live tally = Tally.of(game.entries)

  <div class="panels">
    <RaceCard game={game} light={@light}/>
    <LuckCard game={game} light={@light}/>
    <LadderWithLab players={ladder.measured(game.names.both(), @tally.share_won(), :players)}/>
    <StrategyCard tally={@tally} names={game.names}/>
    <SignalsCard tally={@tally} names={game.names} is_whole={game.is_finished()}/>
    <LogCard game={game}/>
  </div>
}

pub view LadderWithLab(players: Rung) {
  if bench.results is some(lab) {
    <LadderCard rungs={[players, ladder.measured(bench.label, lab.share_won(), :light)]}/>
  } else {
    <LadderCard rungs={[players]}>
      <button on.click={nav.show(:lab)}>"Add the lab's results"</button>
    </LadderCard>
  }
}
