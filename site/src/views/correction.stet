// Mending a wrong tap in the round that was just scored.
import widgets/dialog
import widgets/toasts
import ../desk
import ../rules/game { Game }
import ../rules/round { Round, Seat }
import ./pad { Pad }

// This is fixed as the dialog opens, so that play in another tab can't change which round it's for.
data Target { game: Int, seen: Game, index: Int }

pub view CorrectButton(game: Game) {
  var target: Target? = none

  if game.correctable() is some(index) {
    <button
      class="ghost"
      on.click={@target = Target { game: desk.games.size - 1, seen: game, index }}
    >
      "Correct round {index + 1}"
    </button>
  }
  if @target is some(target) { <Correction target={target} on.close={@target = none}/> }
}

view Correction(target: Target, on.close) {
  var round = target.seen.entries[target.index].round

  fn save() {
    if not desk.correct(target.game, target.seen, target.index, @round) {
      toasts.show("Play has moved on, so that round can't be corrected now.", kind: :warning)
    }

    on.close()
  }

  <dialog.Dialog aria-label="Correct a round" on.close={on.close()}>
    <form class="stack" on.submit={save()}>
      <h2>"Correct round {target.index + 1}"</h2>
      <p class="muted">
        "This is for a wrong tap. The round still counts, and the verdict will say it was corrected."
      </p>
      <div class="pads">
        for seat in Seat.all {
          <Pad
            name={target.seen.names.at(seat)}
            seat={seat}
            side={@round.side(seat)}
            on.tap={@round = @round.with_tap(value)}
          />
        }
      </div>
      <footer>
        <button type="button" on.click={on.close()}>"Cancel"</button>
        <button class="primary" disabled={not @round.is_ready()}>
          if @round.is_won() { "Save as a win" } else { "Save as a loss" }
        </button>
      </footer>
    </form>
  </dialog.Dialog>
}
