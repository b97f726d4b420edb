// Reads a player's apparent strategy from their answers.
import ./chance { Share }
import ./plan { Plan }
import ./round { Answer, Seat }
import ./tally { Tally }

// Fewer answers than this on a face of the coin aren't called a habit.
const fewest_answers = 3

// A plan is exact if the player never departed from it.
pub type Habit = unclear | follows(plan: Plan, is_exact: Bool) | mixed

pub fn habit(tally: Tally, seat: Seat) -> Habit {
  on_heads = tally.share_red(seat, :heads)
  on_tails = tally.share_red(seat, :tails)
  if min(on_heads.tries, on_tails.tries) < fewest_answers { return :unclear }
  heads = usual_answer(on_heads) else return :mixed
  tails = usual_answer(on_tails) else return :mixed
  :follows(Plan { heads, tails }, is_unanimous(on_heads) and is_unanimous(on_tails))
}

// The color that was given at least four times in five.
fn usual_answer(reds: Share) -> Answer? {
  if 5 * reds.hits >= 4 * reds.tries { return :red }
  if 5 * reds.hits <= reds.tries { return :blue }
  none
}

fn is_unanimous(reds: Share) -> Bool { reds.hits == 0 or reds.hits == reds.tries }
