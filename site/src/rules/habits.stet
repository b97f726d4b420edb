// Reads a player's apparent strategy from their answers.
import ./chance { Share }
import ./plan { Plan }
import ./round { Answer, Coin, Seat }
import ./tally { Tally, counted }

// Fewer answers than this on a face of the coin aren't called a habit.
const fewest_answers = 3

// A plan is exact if the player never departed from it, even by keeping silent.
pub type Habit = unclear | follows(plan: Plan, is_exact: Bool) | mixed

spec fn times_said(tally: Tally, seat: Seat, coin: Coin, answer: Answer) -> Int {
  counted(tally, :said(seat, coin, none, answer))
}

spec fn times_answered(tally: Tally, seat: Seat, coin: Coin) -> Int {
  times_said(tally, seat, coin, :red) + times_said(tally, seat, coin, :blue)
}

spec fn is_usual(tally: Tally, seat: Seat, coin: Coin, answer: Answer) -> Bool {
  answer != :missing
    and 5 * times_said(tally, seat, coin, answer) >= 4 * times_answered(tally, seat, coin)
}

pub fn habit(tally: Tally, seat: Seat) -> Habit {
  claim (result == :unclear) == any coin: Coin { times_answered(tally, seat, coin) < 3 }
  claim if result == :mixed {
    any coin: Coin {
      not is_usual(tally, seat, coin, :red) and not is_usual(tally, seat, coin, :blue)
    }
  }

  claim if result is :follows(plan, _) {
    is_usual(tally, seat, :heads, plan.heads) and is_usual(tally, seat, :tails, plan.tails)
  }

  // Nobody is said to "always" give one color if they once gave the other, or were once silent.
  claim if result is :follows(plan, is_exact) {
    is_exact
      == (counted(tally, :silent(seat)) == 0 and every coin: Coin {
        times_said(tally, seat, coin, plan.answer(coin)) == times_answered(tally, seat, coin)
      })
  }

  on_heads = tally.share_red(seat, :heads)
  on_tails = tally.share_red(seat, :tails)
  if min(on_heads.tries, on_tails.tries) < fewest_answers { return :unclear }
  heads = usual_answer(on_heads) else return :mixed
  tails = usual_answer(on_tails) else return :mixed
  is_exact =
    is_unanimous(on_heads) and is_unanimous(on_tails) and tally.share_silent(seat).hits == 0
  :follows(Plan { heads, tails }, is_exact)
}

// The color that was given at least four times in five.
fn usual_answer(reds: Share) -> Answer? {
  if 5 * reds.hits >= 4 * reds.tries { return :red }
  if 5 * reds.hits <= reds.tries { return :blue }
  none
}

fn is_unanimous(reds: Share) -> Bool { reds.hits == 0 or reds.hits == reds.tries }
