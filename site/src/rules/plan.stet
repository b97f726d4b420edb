// Ordinary strategies, in which each player's answer depends on their own coin alone.
import ./round { Answer, Coin, Round, coin_pairs }

// What one player answers on each face of their coin.
pub data Plan { heads: Answer, tails: Answer }

pub fn Plan.answer(self, coin: Coin) -> Answer {
  if coin == :heads { @heads } else { @tails }
}

pub data Strategy { left: Plan, right: Plan }

pub fn Strategy.play(self, left: Coin, right: Coin) -> Round {
  claim result == Round.of(left, right, @left.answer(left), @right.answer(right))

  Round.of(left, right, @left.answer(left), @right.answer(right))
}

// On how many of the four pairs of coins this strategy wins.
pub fn Strategy.wins_in_four(self) -> Int {
  // This is the three-in-four limit. It covers plans that stay silent on a coin, too.
  claim 0 <= result <= 3

  // The figure is the true count, and not just a number that's under the limit.
  claim result == coin_pairs.count(((left, right)) => @play(left, right).is_won())

  wins = [
    @play(:tails, :tails).is_won(),
    @play(:tails, :heads).is_won(),
    @play(:heads, :tails).is_won(),
    @play(:heads, :heads).is_won(),
  ]
  wins.count(is_won => is_won)
}

// The four plans that always give an answer.
pub const plans: List<Plan> = [
  Plan { heads: :red, tails: :red },
  Plan { heads: :blue, tails: :blue },
  Plan { heads: :red, tails: :blue },
  Plan { heads: :blue, tails: :red },
]

test "of the sixteen strategies, eight win three in four and eight win one" {
  scores = plans.flat_map(left => plans.map(right => Strategy { left, right }.wins_in_four()))
  expect scores.count(wins => wins == 3) == 8
  expect scores.count(wins => wins == 1) == 8
}
