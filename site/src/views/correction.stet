// Mending a wrong tap in the round that was just scored.
import widgets/dialog
import widgets/toasts
import ../desk
import ../rules/game { Game }
import ../rules/round { Round, Seat }
import ./pad { Pad }

// This is fixed as the dialog opens, so that play in another tab can't change which round it's for.
data Target { game: Int, seen: Game, index: Int }

var correcting: Target? = none

// This is always for the day's latest game, and says whose that is once it's been put away.
pub view CorrectButton() {
  if desk.games.last() is some(game) and game.correctable() is some(index) {
    <button
      class="offer"
      class.ghost={desk.current is not none}
      on.click={@correcting = Target { game: desk.games.size - 1, seen: game, index }}
    >
      "Correct round {index + 1}"
      if desk.current is none { " of {game.names.both()}'s game" }
    </button>
  }
}

// This is drawn apart from the button, so that it stays open if another tab starts a game.
pub view CorrectionDialog() {
  if @correcting is some(target) {
    <Correction target={target} on.close={@correcting = none}/>
  }
}

view Correction(target: Target, on.close) {
  var round = target.seen.entries[target.index].round

  fn save() {
    if not desk.correct(target.game, target.seen, target.index, @round) {
      toasts.show("Play has moved on, so that round can't be corrected now.", kind: :warning)
    }

    on.close()
  }

  <dialog.Dialog class="dark" aria-label="Correct a round" on.close={on.close()}>
    <form class="stack" on.submit={save()}>
      <h2>"Correct round {target.index + 1}"</h2>
      <p class="muted">
        "This is for a wrong tap. The round still counts, and the verdict will say it was corrected."
      </p>
      <div class="pads">
        for seat in Seat.all {
          <Pad
            name={target.seen.names.at(seat)}
            seat={seat}
            side={@round.side(seat)}
            on.tap={@round = @round.with_tap(value)}
          />
        }
      </div>
      <footer>
        <button type="button" on.click={on.close()}>"Cancel"</button>
        <button class="primary" disabled={not @round.is_ready()}>
          if @round.is_won() { "Save as a win" } else { "Save as a loss" }
        </button>
      </footer>
    </form>
  </dialog.Dialog>
}
