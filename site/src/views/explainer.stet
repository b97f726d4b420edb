// Why three in four is the limit, with a plan that visitors can try to improve.
import ../rules/plan { Plan, Strategy }
import ../rules/round { Answer, Coin, coin_pairs, must_differ }
import ./tokens { CoinFace, CoinPair, Lamp }

pub view Explainer() {
  <PlanBuilder/>
  <div class="panels">
    <section class="panel">
      <h2>"Why no plan wins all four"</h2>
      <p>
        "Three of the cases need a match. Between them, they force all four of your planned "
        "answers to be the same color. Then on two heads you match as well, and lose."
      </p>
      <p>
        "Choosing at random, or changing your plan between rounds, only picks among the same "
        "sixteen plans. Staying silent is a loss. So with fair coins, no round has more than three "
        "chances in four."
      </p>
    </section>
    <section class="panel">
      <h2>"How light does better"</h2>
      <p>
        "Two entangled photons are measured far apart, each at an angle that its own coin picks. "
        "Each one's answers look like pure guessing, so they can't carry a message. Yet side by "
        "side, they win up to 85.4% of rounds."
      </p>
      <p>"No plan that's made beforehand can do that. This is Bell's theorem."</p>
    </section>
    <section class="panel">
      <h2>"Why the rounds are fixed first"</h2>
      <p>
        "An ordinary pair drifts above and below 75% as it plays. If it could stop when it was "
        "ahead, or drop a round that went badly, it would seem to beat the limit. So every started "
        "round counts, and only the last one brings a verdict."
      </p>
    </section>
    <section class="panel">
      <h2>"Why a high score isn't proof"</h2>
      <p>
        "The page asks how often the best ordinary plan would do as well. At 1 time in 20 or less "
        "it says “surprising”, and at 1 in 1,000 “very surprising”. Even then, luck, a signal or "
        "unfair coins could be behind it."
      </p>
    </section>
  </div>
}

view PlanBuilder() {
  var left = Plan { heads: :red, tails: :red }
  var right = Plan { heads: :red, tails: :red }
  live strategy = Strategy { left: @left, right: @right }

  <section class="stage dark builder">
    <div class="plans">
      <h2>"Try to find a plan that always wins"</h2>
      <p class="muted">"Each player sees only their own coin. Tap an answer to change it."</p>
      <PlanPicker name="Alice" plan={edit @left}/>
      <PlanPicker name="Bob" plan={edit @right}/>
    </div>
    <div class="cases">
      <ul>
        for (a, b) in coin_pairs key (a, b) {
          is_won = @strategy.play(a, b).is_won()
          <li class.won={is_won}>
            <CoinPair left={a} right={b}/>
            <span class="muted">
              if must_differ(a, b) { "must differ" } else { "must match" }
            </span>
            <Lamp answer={@left.answer(a)}/>
            <Lamp answer={@right.answer(b)}/>
            <strong>
              if is_won { "Win" } else { "Loss" }
            </strong>
          </li>
        }
      </ul>
      <p role="status">"This plan wins {@strategy.wins_in_four()} in 4."</p>
    </div>
  </section>
}

view PlanPicker(name: Str, edit plan: Plan) {
  <div class="picker">
    <strong>{name}</strong>
    <AnswerSwitch name={name} coin={:heads} answer={edit @plan.heads}/>
    <AnswerSwitch name={name} coin={:tails} answer={edit @plan.tails}/>
  </div>
}

view AnswerSwitch(name: Str, coin: Coin, edit answer: Answer) {
  <button
    aria-label="On {coin.name}, {name} says {@answer.name}"
    on.click={@answer = if @answer == :red { :blue } else { :red }}
  >
    <CoinFace coin={coin}/>
    "→"
    <Lamp answer={@answer}/>
    {@answer.name}
  </button>
}
