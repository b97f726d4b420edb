import big { Nat }
import ./challenge
import ./game { Names, most_rounds }
import ./round { Round }

test "the findings for forty rounds" {
  expect [30, 31, 34].map(wins => finding(wins, 40)) == [:within_limit, :luck, :luck]
  expect [35, 38].map(wins => finding(wins, 40)) == [:surprising, :surprising]
  expect finding(39, 40) == :very_surprising
}

test "ten straight wins are still luck, and it takes eleven to surprise" {
  expect finding(10, 10) == :luck
  expect (wins_to_surprise(10), wins_to_surprise(11)) == (none, some(11))
}

test "a pair that stops on a winning streak gets no verdict" {
  var game = Game(Names.from_typed("", ""), 40)
  for _ in 0..39 { game.play(Round.of(:tails, :tails, :red, :red)) }
  expect verdict(game) is none
  game.stop()
  expect verdict(game) is none
}

// The model has no rounding. Of the 4ⁿ ways that the coins can land in n rounds, `ways[w]` counts
// those in which the best ordinary strategy wins exactly w.
test "every score of every game length agrees with exact arithmetic" {
  set_time_limit(120s)
  var ways: List<Nat> = [Nat.from_u64(1)]
  for rounds in 1..=most_rounds {
    ways = List.filled_by(rounds + 1, wins => {
      after_win = if wins > 0 { ways[wins - 1].mul(Nat.from_u64(3)) } else { Nat.zero() }
      if wins < rounds { after_win.add(ways[wins]) } else { after_win }
    })

    all_ways = Nat.from_u64(1).shl(2 * rounds)
    var as_good = Nat.zero()
    var lowest_surprise: Int? = none
    for wins in reverse 0..=rounds {
      as_good = as_good.add(ways[wins])
      expected: Finding = if wins * 4 <= rounds * 3 {
        :within_limit
      } else if as_good.mul(Nat.from_u64(1000)).compare(all_ways) <= 0 {
        :very_surprising
      } else if as_good.mul(Nat.from_u64(20)).compare(all_ways) <= 0 {
        :surprising
      } else {
        :luck
      }

      expect finding(wins, rounds) == expected
      if expected.is_surprise() { lowest_surprise = wins }
    }

    expect wins_to_surprise(rounds) == lowest_surprise
  }
}

fn times(number: Nat, factor: Int) -> Nat { number.mul(Nat.from_u64(u64(factor))) }

fn over(number: Nat, divisor: Int) -> Nat {
  number.div_rem(Nat.from_u64(u64(divisor)))?.quotient else panic("a divisor is never zero")
}

// Every score would be too many here, so this follows the lowest one that beats the odds. Of the 4ⁿ
// ways, `as_good` counts those with at least `needed` wins, and `just_short` those with one fewer.
test "at every length of a challenge, the findings change just where exact arithmetic says" {
  set_time_limit(120s)
  (odds, short, enough) = each(
    (20, Finding.luck, Finding.surprising),
    (1000, Finding.surprising, Finding.very_surprising),
  )
  var needed = 1, as_good = Nat.zero(), just_short = Nat.from_u64(1)
  for rounds in 1..=challenge.longest {
    as_good = times(as_good, 4).add(times(just_short, 3))
    just_short = over(times(just_short, rounds), rounds - needed + 1)
    while times(as_good, odds).compare(Nat.from_u64(1).shl(2 * rounds)) > 0 {
      just_short = over(times(just_short, 3 * (rounds - needed + 1)), needed)
      as_good = as_good.checked_sub(just_short) else panic("those ways were among them")
      needed += 1
    }

    if rounds < challenge.shortest { continue }
    expect finding(needed - 1, rounds) == short
    expect needed > rounds or finding(needed, rounds) == enough
    if odds == 20 { expect wins_to_surprise(rounds) == needed }
  }
}
