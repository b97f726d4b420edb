import ./plan { Strategy, plans }
import ./round { Round, coin_pairs }

test "each of the sixteen strategies is recognized" {
  for left in plans {
    for right in plans {
      var tally = Tally()
      for (a, b) in coin_pairs { tally.add(Strategy { left, right }.play(a, b), 2) }
      expect habit(tally, :left) == :follows(left, true)
      expect habit(tally, :right) == :follows(right, true)
    }
  }
}

test "a habit needs three answers on each face, and survives one slip in five" {
  var tally = Tally()
  tally.add(Round.of(:heads, :heads, :red, :red), 4)
  tally.add(Round.of(:tails, :tails, :blue, :red), 2)
  expect habit(tally, :left) == :unclear
  tally.add(Round.of(:tails, :tails, :blue, :red), 1)
  tally.add(Round.of(:heads, :heads, :blue, :red), 1)
  expect habit(tally, :left) == :follows(Plan { heads: :red, tails: :blue }, false)
  tally.add(Round.of(:heads, :heads, :blue, :red), 1)
  expect habit(tally, :left) == :mixed
}
