// The dark panel at the top of a game, where rounds are tapped in and the score is shown.
import widgets/dialog
import ../desk
import ../keys
import ../rules/game { Game }
import ../rules/round { Round, Seat, must_differ }
import ./correction { CorrectButton }
import ./outcome { Outcome }
import ./pad { KeyHint, Pad }
import ./score { Strip, Totals }
import ./setup

pub view LiveStage(game: Game) {
  live round = game.open else Round {}

  <section class="stage dark" aria-label="Scoreboard">
    if game.is_over() {
      <Outcome game={game}/>
    } else {
      <div class="court">
        for seat in Seat.all {
          <Pad
            name={game.names.at(seat)}
            seat={seat}
            side={@round.side(seat)}
            shows_keys={true}
            on.tap={desk.make(:tap(value))}
          />
        }
        <div class="middle">
          <h2>"Round {game.entries.size + 1} of {game.planned}"</h2>
          <Totals score={game.score()}/>
          <p class="prompt" role="status">{prompt(game)}</p>
          <button
            class="primary"
            aria-label="Score the round"
            disabled={not @round.is_ready()}
            on.click={desk.make(:score_round)}
          >
            "Score the round"
            <KeyHint shortcut={keys.score_key}/>
          </button>
        </div>
      </div>
    }
    <Strip game={game}/>
    <footer>
      if not game.is_over() {
        <p>"Keep this screen out of the players' sight until both have answered."</p>
      }
      <CorrectButton/>
      if game.is_over() {
        <button class="primary" on.click={setup.call_next_pair()}>"Next pair"</button>
      } else {
        <button class="ghost" on.click={await stop(game)}>
          if game.started() == 0 { "Back to setup" } else { "Stop early" }
        </button>
      }
    </footer>
  </section>
}

fn stop(game: Game) {
  if game.started() > 0 {
    is_sure = await dialog.confirm(
      "Stop this game early?",
      detail: stop_warning(game),
      accept: "Stop the game",
      decline: "Keep playing",
      is_destructive: true,
    )

    // Another tab may have moved on while the question was open.
    if not is_sure or desk.current != some(game) { return }
  }

  desk.make(:stop)
}

fn stop_warning(game: Game) -> Text {
  open_round = match game.open {
    none => ""
    some(round) if round.is_won() => "Round {game.started()} has started, and will count as a win. "
    some(_) => "Round {game.started()} has started, and will count as a loss. "
  }

  if game.started() == game.planned { return "{open_round}That will finish the game." }
  "{open_round}The game stays on today's board, but gets no verdict, "
    + "since that needs all {game.planned} rounds."
}

// Tells the host where the round stands.
fn prompt(game: Game) -> Text {
  if game.open is some(round) {
    if round.is_ready() { return outcome(round) }
    if round.left.coin is none or round.right.coin is none { return "Started. This round counts." }
    return if must_differ(round.left.coin, round.right.coin) {
      "Two heads: they must differ."
    } else {
      "They must match."
    }
  }

  latest = game.entries.last() else return "Flip! The first tap starts the round."
  "Round {game.entries.size} was {if latest.round.is_won() { "a win" } else { "a loss" }}. Flip again!"
}

fn outcome(round: Round) -> Text {
  if not round.is_complete() { return "A missing answer is a loss." }
  answers = if round.left.answer == round.right.answer { "They matched" } else { "They differed" }
  coins = if must_differ(round.left.coin, round.right.coin) { " on two heads" } else { "" }
  "{answers}{coins}: {if round.is_won() { "a win" } else { "a loss" }}."
}
