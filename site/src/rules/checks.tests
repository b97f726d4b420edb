import random
import ./round { Answer, Round }

// The left player always says red, and the right one hears the left coin and never loses.
fn whispered(each_pair: Size) -> Tally {
  var tally = Tally()
  for (a, b) in coin_pairs {
    tally.add(
      Round.of(a, b, :red, if (a, b) == (:heads, :heads) { :blue } else { :red }),
      each_pair,
    )
  }

  tally
}

test "a whisper shows in the listener's answers, once there are enough" {
  expect signaling(Tally()) == :too_few
  expect signaling(whispered(4)) == :too_few
  :hint(found) = signaling(whispered(5)) else panic("there should be a hint")
  expect (found.seat, found.own) == (:right, :heads)

  // There are 252 ways to split ten answers in half, two tails, and four comparisons.
  expect found.by_luck.is_near(8.0 / 252.0, 1e-9)
}

test "following one's own coin isn't signaling" {
  var tally = Tally()
  for (a, b) in coin_pairs {
    tally.add(Round.of(a, b, if a == :heads { :red } else { :blue }, :red), 100)
  }

  expect signaling(tally) == :no_hint and rare_pair(tally) is none
}

test "players who never report two heads are noticed" {
  var tally = Tally()
  for (a, b) in coin_pairs[..3] { tally.add(Round.of(a, b, :red, :red), 5) }
  expect rare_pair(tally) is none
  tally.add(Round.of(:tails, :tails, :red, :red), 1)
  found = rare_pair(tally) else panic("two heads should be rare")
  expect (found.left, found.right, found.share) == (:heads, :heads, Share { hits: 0, tries: 16 })
  expect found.by_luck.is_near(4.0 * 0.75.powi(16), 1e-9)
}

test "honest guessers set off each check in at most one game in twenty" {
  rounds = each(20, 40, 200)
  var rng = random.new(7), hints = 0, rare_pairs = 0
  for _ in 0..1000 {
    var tally = Tally()
    for _ in 0..rounds {
      (a, b) = coin_pairs[rng.below(4)]
      tally.add(Round.of(a, b, Answer.all[rng.below(2)], Answer.all[rng.below(2)]), 1)
    }

    if signaling(tally) is :hint(_) { hints += 1 }
    if rare_pair(tally) is not none { rare_pairs += 1 }
  }

  expect hints <= 50 and rare_pairs <= 50
}

test "whichever pair of coins is avoided is named, and rounds without both coins don't count" {
  avoided = coin_pairs[each(0..4)]
  var tally = Tally()
  for (a, b) in coin_pairs {
    if (a, b) != avoided { tally.add(Round.of(a, b, :red, :missing), 6) }
  }

  tally.add(Round {}.with_tap(:coin(:left, :heads)), 7)
  tally.add(Round {}.with_tap(:coin(:right, :tails)), 7)
  found = rare_pair(tally) else panic("the avoided pair should be rare")
  expect (found.left, found.right) == avoided and found.share == Share { hits: 0, tries: 18 }
}
