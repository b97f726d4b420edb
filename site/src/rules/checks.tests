import random { Rng }
import ./round { Answer, Round, Side }

// The left player always says red, and the right one hears the left coin and never loses.
fn whispered(each_pair: Size) -> Tally {
  var tally = Tally()
  for (a, b) in coin_pairs {
    tally.add(
      Round.of(a, b, :red, if (a, b) == (:heads, :heads) { :blue } else { :red }),
      each_pair,
    )
  }

  tally
}

test "a whisper shows in the listener's answers, once there are enough" {
  expect signaling(Tally()) == :too_few
  expect signaling(whispered(4)) == :too_few
  :hint(found) = signaling(whispered(5)) else panic("there should be a hint")
  expect (found.seat, found.own) == (:right, :heads)

  // There are 252 ways to split ten answers in half, two tails, and four comparisons.
  expect found.by_luck.is_near(8.0 / 252.0, 1e-9)
}

test "following one's own coin isn't signaling" {
  var tally = Tally()
  for (a, b) in coin_pairs {
    tally.add(Round.of(a, b, if a == :heads { :red } else { :blue }, :red), 100)
  }

  expect signaling(tally) == :no_hint and rare_pair(tally) is none
}

test "players who never report two heads are noticed" {
  var tally = Tally()
  for (a, b) in coin_pairs[..3] { tally.add(Round.of(a, b, :red, :red), 5) }
  expect rare_pair(tally) is none
  tally.add(Round.of(:tails, :tails, :red, :red), 1)
  found = rare_pair(tally) else panic("two heads should be rare")
  expect (found.left, found.right, found.share) == (:heads, :heads, Share { hits: 0, tries: 16 })
  expect found.by_luck.is_near(4.0 * 0.75.powi(16), 1e-9)
}

test "honest guessers set off each check in at most one game in twenty" {
  rounds = each(20, 40, 200)
  var rng = random.new(7), hints = 0, rare_pairs = 0
  for _ in 0..1000 {
    var tally = Tally()
    for _ in 0..rounds {
      (a, b) = coin_pairs[rng.below(4)]
      tally.add(Round.of(a, b, Answer.all[rng.below(2)], Answer.all[rng.below(2)]), 1)
    }

    if signaling(tally) is :hint(_) { hints += 1 }
    if rare_pair(tally) is not none { rare_pairs += 1 }
  }

  expect hints <= 50 and rare_pairs <= 50
}

test "whichever pair of coins is avoided is named, and rounds without both coins don't count" {
  avoided = coin_pairs[each(0..4)]
  var tally = Tally()
  for (a, b) in coin_pairs {
    if (a, b) != avoided { tally.add(Round.of(a, b, :red, :missing), 6) }
  }

  tally.add(Round {}.with_tap(:coin(:left, :heads)), 7)
  tally.add(Round {}.with_tap(:coin(:right, :tails)), 7)
  found = rare_pair(tally) else panic("the avoided pair should be rare")
  expect (found.left, found.right) == avoided and found.share == Share { hits: 0, tries: 18 }
}

test "honest guessers who are often silent get a hint in at most one game in twenty" {
  rounds = each(40, 200)
  var rng = random.new(7), hints = 0
  for _ in 0..1000 {
    var tally = Tally()
    for _ in 0..rounds {
      (a, b) = coin_pairs[rng.below(4)]
      tally.add(Round.of(a, b, Answer.all[rng.below(3)], Answer.all[rng.below(3)]), 1)
    }

    if signaling(tally) is :hint(_) { hints += 1 }
  }

  expect hints <= 50
}

test "a color wins a tie with a silence, however the two chances are rounded" {
  size = each(1000, 100_000, 10_000_000, 250_000_000)
  (color, other) = each((Answer.red, Answer.blue), (Answer.blue, Answer.red))
  for extra in 0..8 {
    // On heads, the left player's `color` and the right one's silence have the same counts.
    (many, few) = (size / 2 + 4 * F64(size).sqrt().to_int_clamped() + extra, size / 2 - extra)
    var tally = Tally()
    tally.add(Round.of(:heads, :heads, color, :missing), many)
    tally.add(Round.of(:heads, :heads, other, :red), size - many)
    for (a, b) in [(Coin.heads, Coin.tails), (Coin.tails, Coin.heads)] {
      tally.add(Round.of(a, b, color, :missing), few)
      tally.add(Round.of(a, b, other, :red), size - few - 7)
    }

    :hint(found) = signaling(tally) else panic("there should be a hint")
    expect (found.subject, found.seat, found.own) == (:colors, :left, :heads)
  }
}

test "the strongest hint is named, even among chances that are too small for floating point" {
  // On tails, the left player's silences split perfectly. On heads, the right one's answers do.
  (silent, answered) =
    each((1000, 2000), (2000, 1000), (1_000_001, 1_000_000), (1_000_000, 1_000_001))
  (answer, subject) = each((Answer.blue, Subject.colors), (Answer.missing, Subject.silences))
  var tally = Tally()
  tally.add(Round.of(:tails, :tails, :missing, :red), silent)
  tally.add(Round.of(:tails, :heads, :red, :red), 1000)
  tally.add(Round.of(:heads, :heads, :red, answer), answered)
  :hint(found) = signaling(tally) else panic("there should be a hint")
  expect (found.subject, found.seat, found.own)
    == if silent > answered { (:silences, :left, :tails) } else { (subject, :right, :heads) }
}

test "of four leaks, the widest is named, whoever's it is and at any size" (seed: u16) {
  var rng = random.new(seed)
  for each_pair in [100, 10_000, 1_000_000, 250_000_000] {
    // Everyone says red, except in a face's leaking rounds, all of which have a far coin of heads.
    widest = each_pair / 2 + rng.below(each_pair / 2)
    var widths = [widest, widest - 1, rng.below(widest), rng.below(widest)]
    rng.shuffle(edit widths)
    leaks = Map.of([0, 1, 2, 3], i => (every_face[i], (widths[i], Answer.all[1 + rng.below(2)])))
    var tally = Tally()
    for (a, b) in coin_pairs {
      (left, left_answer) = if b == :heads { leaks[(:left, a)] } else { (0, Answer.red) }
      (right, right_answer) = if a == :heads { leaks[(:right, b)] } else { (0, Answer.red) }
      both = min(left, right)
      tally.add(Round.of(a, b, left_answer, right_answer), both)
      tally.add(Round.of(a, b, left_answer, :red), left - both)
      tally.add(Round.of(a, b, :red, right_answer), right - both)
      tally.add(Round.of(a, b, :red, :red), each_pair - max(left, right))
    }

    :hint(found) = signaling(tally) else panic("there should be a hint")
    answer = if found.subject == :colors { Answer.blue } else { Answer.missing }
    expect leaks[(found.seat, found.own)] == (widest, answer)
  }
}

// What follows works out README.md's rule for a hint from a plain list of rounds, in whole numbers.

// One comparison, whose chance before any allowance is `ways` in `all_ways`.
data Worked {
  is_color: Bool,
  seat: Seat,
  own: Coin,
  heads: Share,
  tails: Share,
  ways: Int,
  all_ways: Int,
}

const every_face: List<(Seat, Coin)> = [
  (:left, :heads), (:left, :tails), (:right, :heads), (:right, :tails),
]

fn choose(n: Int, k: Int) -> Int {
  if k < 0 or k > n { return 0 }
  var ways = 1
  for i in 0..k { ways = ways * (n - i) / (i + 1) }
  ways
}

fn work_out(rounds: [Round], is_color: Bool, seat: Seat, own: Coin) -> Worked {
  shares = [Coin.heads, Coin.tails].map(far => {
    given = rounds
      .map(it => if seat == :left { (it.left, it.right) } else { (it.right, it.left) })
      .filter(((near, other)) => near.coin == some(own) and other.coin == some(far))
      .filter_map(((near, _)) => near.answer)
    if is_color {
      Share { hits: given.count(it => it == :red), tries: given.count(it => it != :missing) }
    } else {
      Share { hits: given.count(it => it == :missing), tries: given.size }
    }
  })

  (heads, tails) = (shares[0], shares[1])
  hits = heads.hits + tails.hits
  splits =
    List.filled_by(heads.tries + 1, k => choose(heads.tries, k) * choose(tails.tries, hits - k))
  ways = 2 * min(splits[..=heads.hits].sum(), splits[heads.hits..].sum())
  Worked { is_color, seat, own, heads, tails, ways, all_ways: splits.sum() }
}

fn any_side(edit rng: Rng, coin: Coin, answers: [Answer?]) -> Side {
  Side {
    coin: if rng.below(12) > 0 { coin } else { none },
    answer: answers[rng.below(answers.size)],
  }
}

// Long runs of one round make hints and ties common.
fn any_rounds(edit rng: Rng, answers: [Answer?]) -> List<Round> {
  var rounds = List<Round>()
  for (a, b) in coin_pairs {
    for count in [5 + rng.below(3), [0, 0, 0, 1, 2, 5][rng.below(6)]] {
      round = Round { left: any_side(edit rng, a, answers), right: any_side(edit rng, b, answers) }
      rounds.grow_by(count, round)
    }
  }

  rounds
}

test "the hint, its counts and its chance agree with whole numbers, with silences and without" {
  set_time_limit(120s)
  var answers: List<Answer?> = [:red, :red, :red, :red, :blue, none]
  answers.grow_by(each(0, 1, 3), :missing)
  var rng = random.new(11)
  for _ in 0..1000 {
    rounds = any_rounds(edit rng, answers)
    var tally = Tally()
    for round in rounds { tally.add(round, 1) }
    made = [true, false]
      .flat_map(is_color => every_face.map(((seat, own)) => work_out(rounds, is_color, seat, own)))
      .filter(it => it.is_color or it.heads.hits + it.tails.hits > 0)
    strongest = made.filter(a => made.all(b => a.ways * b.all_ways <= b.ways * a.all_ways))
    (ways, all_ways) = (made.size * strongest[0].ways, strongest[0].all_ways)
    if 20 * ways > all_ways {
      is_few = made.any(it => it.is_color and min(it.heads.tries, it.tails.tries) < 5)
      expect signaling(tally) == if is_few { :too_few } else { :no_hint }
      continue
    }

    :hint(found) = signaling(tally) else panic("there should be a hint")
    expect found.by_luck.is_near(F64(ways) / F64(all_ways), 1e-9)
    expect strongest
      .filter(it => it.is_color or not strongest.any(other => other.is_color))
      .map(it => (it.is_color, it.seat, it.own, it.heads, it.tails))
      .has(
        (found.subject == :colors, found.seat, found.own, found.partner_heads, found.partner_tails)
      )
  }
}
