// Everything that the page works out about one game.
import ../rules/game { Game }
import ../rules/tally { Tally }
import ./ladder { LadderCard }
import ./signals { SignalsCard }
import ./strategy { StrategyCard }

pub view Report(game: Game) {
  live tally = Tally.of(game)

  <div class="panels">
    <LadderCard rungs={[ladder.measured(game.names.both(), @tally.share_won(), :players)]}>
      <p class="note">"The limit is on the average. Any one game can land above it by luck."</p>
    </LadderCard>
    <StrategyCard tally={@tally} names={game.names}/>
    <SignalsCard tally={@tally} names={game.names}/>
  </div>
}
