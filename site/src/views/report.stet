// Everything that the page works out about one game.
import ../rules/chance { quantum_rate }
import ../rules/game { Game }
import ../rules/tally { Tally }
import ./chart { Light }
import ./ladder { LadderCard }
import ./luck { LuckCard }
import ./race { RaceCard }
import ./signals { SignalsCard }
import ./strategy { StrategyCard }

pub view Report(game: Game) {
  live tally = Tally.of(game)
  live light = Light { label: "Perfect entangled light", rate: quantum_rate }

  <div class="panels">
    <RaceCard game={game} light={@light}/>
    <LuckCard game={game} light={@light}/>
    <LadderCard rungs={[ladder.measured(game.names.both(), @tally.share_won(), :players)]}>
      <p class="note">"The limit is on the average. Any one game can land above it by luck."</p>
    </LadderCard>
    <StrategyCard tally={@tally} names={game.names}/>
    <SignalsCard tally={@tally} names={game.names}/>
  </div>
}
