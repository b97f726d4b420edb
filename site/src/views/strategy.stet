// The card that shows the players' apparent strategy.
import ../rules/chance { Share }
import ../rules/game { Names }
import ../rules/habits { Habit, habit }
import ../rules/plan { Plan, Strategy }
import ../rules/round { Coin, Seat, coin_pairs }
import ../rules/tally { Tally }
import ../words
import ./tokens { CoinFace, CoinPair, SplitBar }

pub view StrategyCard(tally: Tally, names: Names) {
  <section class="panel strategy">
    <h2>"Apparent strategy"</h2>
    <p class="lead">{summary(habit(tally, :left), habit(tally, :right))}</p>
    <div class="players">
      for seat in Seat.all {
        silent = tally.share_silent(seat)
        <div class="player">
          <div>
            <p class="habit"><strong>{names.at(seat)}</strong> " {describe(habit(tally, seat))}"</p>
            if silent.hits > 0 {
              <p class="note">"No answer in {words.out_of(silent)} rounds."</p>
            }
          </div>
          for coin in Coin.all {
            <div class="answers">
              <CoinFace coin={coin}/>
              <SplitBar reds={tally.share_red(seat, coin)}/>
            </div>
          }
        </div>
      }
    </div>
    <h3>"Rounds won, by how the coins fell"</h3>
    <ul class="pairs">
      for (left, right) in coin_pairs key (left, right) {
        <PairWins left={left} right={right} won={tally.share_won_on(left, right)}/>
      }
    </ul>
  </section>
}

view PairWins(left: Coin, right: Coin, won: Share) {
  <li>
    <CoinPair left={left} right={right}/>
    <strong>{words.percent_of(won)}</strong>
    <small>{words.out_of(won)}</small>
  </li>
}

fn describe(found: Habit) -> Text {
  match found {
    :unclear => "hasn't shown a habit yet."
    :mixed => "mixes red and blue."
    :follows(plan, is_exact) => "{if is_exact { "always" } else { "mostly" }} says {colors(plan)}."
  }
}

fn colors(plan: Plan) -> Text {
  if plan.heads == plan.tails { return plan.heads.name }
  "{plan.heads.name} on heads and {plan.tails.name} on tails"
}

fn summary(left: Habit, right: Habit) -> Text {
  match (left, right) {
    (:unclear, _) | (_, :unclear) => "It takes three answers on each face of a coin to see a habit."
    (:follows(a, _), :follows(b, _)) => {
      wins = Strategy { left: a, right: b }.wins_in_four()
      best = if wins == 3 { ", which is as good as a plan gets" } else { "" }
      "This looks like a fixed plan that wins {wins} in 4{best}."
    }
    (:mixed, :mixed) => "Neither sticks to a plan, so any skill is in how their answers line up."
    else => "One seems to have a plan, and the other doesn't stick to one."
  }
}
