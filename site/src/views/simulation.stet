// Choosing a simulated pair, and watching it play.
import icons { Icon }
import ../demo { Demo }
import ../rules/robots { Robots }
import ../rules/round { Round, Seat }
import ./correction { CorrectButton }
import ./outcome { Outcome }
import ./score { Strip, Totals }
import ./tokens { CoinFace, Lamp }

pub view DemoChoices() {
  <h2 class="invitation">"Nobody to play with? Watch a simulated pair."</h2>
  <div class="choices">
    for robots in Robots.all {
      <button
        class="plain panel"
        aria-label="Watch the {robots.name}"
        on.click={demo.watch(robots)}
      >
        <span class="badge-icon for-{robots.name}">
          match robots {
            :guessers => <Icon name={icons.dices}/>
            :planners => <Icon name={icons.handshake}/>
            :photons => <Icon name={icons.sparkles}/>
            :whisperers => <Icon name={icons.ear}/>
          }
        </span>
        <strong>{robots.title}</strong>
        <span class="note">{robots.about}</span>
      </button>
    }
  </div>
}

pub view DemoStage(shown: Demo) {
  live game = shown.game
  live latest = @game.entries.last()?.round else Round {}

  <section class="stage dark" aria-label="Simulated game">
    if @game.is_over() {
      <Outcome game={@game}/>
    } else {
      <div class="duel">
        for seat in Seat.all {
          side = @latest.side(seat)
          <div class="robot">
            <h3>{@game.names.at(seat)}</h3>
            <div class="hand">
              if side.coin is some(coin) { <CoinFace coin={coin}/> }
              if side.answer is some(answer) { <Lamp answer={answer}/> }
            </div>
          </div>
          if seat == :left { <Totals score={@game.score()}/> }
        }
      </div>
    }
    <Strip game={@game}/>
    <footer>
      <p><span class="badge">"Simulation"</span> " This game isn't real, and isn't saved."</p>
      <CorrectButton/>
      <button on.click={demo.watch(shown.robots)}>"Run it again"</button>
      <button class="primary" on.click={demo.close()}>"Back to setup"</button>
    </footer>
  </section>
}
