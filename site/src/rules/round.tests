test "matching wins unless both coins show heads" {
  expect Round.of(:tails, :tails, :red, :red).is_won()
  expect Round.of(:heads, :tails, :blue, :blue).is_won()
  expect not Round.of(:tails, :heads, :red, :blue).is_won()
  expect not Round.of(:heads, :heads, :red, :red).is_won()
  expect Round.of(:heads, :heads, :blue, :red).is_won()
}

test "a missing answer neither matches nor differs" {
  expect not Round.of(:tails, :tails, :missing, :missing).is_won()
  expect not Round.of(:heads, :heads, :red, :missing).is_won()
}

test "a round is ready once it's complete, or an answer is known to be missing" {
  three_taps = Round {}
    .with_tap(:coin(:left, :heads))
    .with_tap(:coin(:right, :tails))
    .with_tap(:answer(:left, :red))
  expect not three_taps.is_ready()
  expect three_taps.with_tap(:answer(:right, :blue)) == Round.of(:heads, :tails, :red, :blue)
  expect three_taps.with_tap(:answer(:right, :blue)).is_ready()
  expect Round {}.with_tap(:answer(:right, :missing)).is_ready()
}
