// The first screen, which explains the game and fixes its length before anyone plays.
import ../desk
import ../nav
import ../rules/chance { quantum_rate }
import ../rules/game { Names, Planned }
import ../rules/round { coin_pairs, must_differ }
import ../rules/verdict
import ../words
import ./correction { CorrectButton }
import ./tokens { CoinPair, Lamp }

const usual_lengths: List<Planned> = [20, 40, 60, 100]

// These are outside the form, so that they outlast a look at another screen or a false start.
var left_name = ""
var right_name = ""
var planned: Planned? = 40

pub fn call_next_pair() {
  (@left_name, @right_name) = ("", "")
  desk.leave_game()
}

pub view Setup() {
  <section class="stage dark welcome">
    <div class="pitch">
      <h2>"Two players. No talking." <br/> <em>"Can you beat three in four?"</em></h2>
      <p>
        "Stand apart. Each flip a coin, then answer red or blue. However you plan it, you can't "
        "expect to win more than 75% of rounds. Entangled light can win 85%."
      </p>
      <RuleCards/>
    </div>
    <NewGameForm/>
    <footer><CorrectButton/></footer>
  </section>
}

view RuleCards() {
  <ul class="rules" aria-label="How to win a round">
    for (left, right) in coin_pairs key (left, right) {
      differs = must_differ(left, right)
      <li class.odd={differs}>
        <CoinPair left={left} right={right}/>
        <strong>
          if differs { "Differ" } else { "Match" }
        </strong>
        <span class="example">
          <Lamp answer={if left == right { :red } else { :blue }}/>
          <Lamp answer={if left == right and not differs { :red } else { :blue }}/>
        </span>
      </li>
    }
  </ul>
}

view NewGameForm() {
  fn begin() {
    desk.begin(Names.from_typed(@left_name, @right_name), @planned else return)
    nav.scroll_to_top()
  }

  <form on.submit={begin()}>
    <h3>"Who's playing?"</h3>
    <div class="names">
      <label>
        "First player"
        <input placeholder="Alice" maxlength="20" autocomplete="off" value={edit @left_name}/>
      </label>
      <label>
        "Second player"
        <input placeholder="Bob" maxlength="20" autocomplete="off" value={edit @right_name}/>
      </label>
    </div>
    <div class="length">
      <label>"Rounds" <input inputmode="numeric" value={edit @planned}/></label>
      <div class="segmented" role="group" aria-label="Usual lengths">
        for length in usual_lengths {
          <button
            type="button"
            aria-pressed={@planned == some(length)}
            on.click={@planned = length}
          >
            "{length}"
          </button>
        }
      </div>
    </div>
    <p class="outlook" aria-live="polite">{outlook(@planned)}</p>
    <button class="primary" disabled={@planned is none}>"Fix the rounds and start"</button>
  </form>
}

fn outlook(chosen: Planned?) -> Text {
  rounds = chosen else return "Choose from 4 to 500 rounds."
  wins = verdict.wins_to_surprise(rounds)
    else return "In {rounds} rounds, even a perfect score could easily be luck."
  by_light = words.odds(chance.at_least(wins, rounds, quantum_rate))
  "It will take {wins} wins in {rounds} to count as a surprise. "
    + "Perfect entangled light would get there {by_light}."
}
